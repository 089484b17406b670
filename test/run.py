#!/usr/bin/env python3
"""Opens the example in the built program."""
import pathlib
import shutil

from pty_driver import Worksheet

shutil.copytree(pathlib.Path(__file__).parent.parent / "example", "trip")
sheet = Worksheet("trip")
sheet.type("", until="Sydney")
sheet.quit()
