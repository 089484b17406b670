#!/usr/bin/env python3
"""Closes the terminal of a sheet that can't save, and carries on from its rescue file."""
import pathlib
import shutil

from pty_driver import Worksheet

trip = pathlib.Path("shared")
shutil.copytree(pathlib.Path(__file__).parent.parent / "example", trip)
late, early = Worksheet(trip), Worksheet(trip)
late.type("", until="Sydney")
early.type("jjlll+x", until="Exported")
early.quit()
theirs = {file.name: file.read_bytes() for file in trip.iterdir()}

late.type("", until="voyage.json has changed")
late.type("jjjjlll+", until="unsaved-1.json")
late.type("x", until="Not exported")
late.type("+", until="Tue 09 Mar 18:30")
late.close_terminal()

pathlib.Path("rescued").mkdir()
(trip / "unsaved-1.json").rename("rescued/voyage.json")
assert {file.name: file.read_bytes() for file in trip.iterdir()} == theirs

sheet = Worksheet("rescued")
sheet.type("", until="Sydney")
assert sheet.screen.shows("Sun 07 Mar 22:00") and sheet.screen.shows("Tue 09 Mar 18:30")
sheet.quit()
