#!/usr/bin/env python3
"""Follows README.md's example in the built program, and checks what it shows and exports."""
import pathlib
import shutil

from pty_driver import Worksheet

shutil.copytree(pathlib.Path(__file__).parent.parent / "example", "pacific")
sheet = Worksheet("pacific")
sheet.type("", until="Fuel 1,263.2 t")
sheet.type("jjjjlll", until="Leaving an hour later: 17.1 kn, +4.5 t.")
sheet.type("1900\r", until="Departure set: +4.5 t of fuel.")
assert sheet.screen.shows("17.1      167.7") and sheet.screen.shows("Fuel 1,267.7 t")
sheet.type("x", until="Exported bridge.txt and passenger.txt.")
sheet.quit()

for name, expected in [
    ("bridge.txt", "Tue 09 Mar 2027 19:00  +13:00  Tue 09 Mar 06:00  Depart Apia"),
    ("passenger.txt", "Tue 09 Mar 2027 19:00  Depart Apia"),
]:
    lines = pathlib.Path("pacific", name).read_text().splitlines()
    assert [line for line in lines if "Depart Apia" in line] == [expected]
