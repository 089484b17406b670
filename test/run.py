#!/usr/bin/env python3
"""Edits the example in the built program, and checks what it saves."""
import json
import pathlib
import shutil

from pty_driver import Worksheet

shutil.copytree(pathlib.Path(__file__).parent.parent / "example", "trip")
sheet = Worksheet("trip")
sheet.type("", until="Sydney")
sheet.type("jjjjjjlll18:00\r", until="Departure set")
sheet.quit()

voyage = json.loads(pathlib.Path("trip/voyage.json").read_text())
assert voyage["legs"][3]["departure"]["local"] == "2027-03-11 18:00", voyage
