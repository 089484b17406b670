#!/usr/bin/env python3
"""Edits the example in the built program, and checks what it saves and exports."""
import json
import pathlib
import shutil

from pty_driver import Worksheet

shutil.copytree(pathlib.Path(__file__).parent.parent / "example", "trip")
sheet = Worksheet("trip")
sheet.type("", until="Sydney")
sheet.type("jjjjjjlll18:00\r", until="Departure set")
sheet.type("x", until="Exported")
sheet.quit()

voyage = json.loads(pathlib.Path("trip/voyage.json").read_text())
assert voyage["legs"][3]["departure"]["local"] == "2027-03-11 18:00", voyage
for name in ["bridge.txt", "passenger.txt"]:
    lines = pathlib.Path("trip", name).read_text().splitlines()
    [departure] = [line for line in lines if line.endswith("Depart Suva")]
    assert departure.startswith("Thu 11 Mar 2027 18:00"), departure
