#!/usr/bin/env python3
"""Economizes 200 calls in under two seconds, with every quarter hour open to every time."""
import json
import pathlib
import shutil
import time
from datetime import datetime, timedelta

from pty_driver import Worksheet

CALLS = 200
folder = pathlib.Path("season")
shutil.copytree(pathlib.Path(__file__).parent.parent / "example", folder)
file = folder / "voyage.json"

# No port has windows, and the times are off the quarter hours, which leaves the most to try.
stretches = [{"miles": 4, "knots": knots} for knots in (6, 10, 14)]
legs = []
for i in range(CALLS - 1):
    start = datetime(2027, 1, 1, 17, 7) + timedelta(days=3 * i)
    legs.append({
        "departure": {"local": f"{start:%Y-%m-%d %H:%M}"},
        "arrival": {"local": f"{start + timedelta(hours=63, minutes=4):%Y-%m-%d %H:%M}"},
        "miles": 400 + i * 137 % 600,
        "slow_out": stretches,
        "slow_in": stretches,
    })

file.write_text(json.dumps({
    "ship": {**json.loads(file.read_text())["ship"], "rate_in_port": 24},
    "ports": [{"name": f"Port {i}", "offset": "+00:00", "least_stay": "6h"} for i in range(CALLS)],
    "legs": legs,
}))

sheet = Worksheet(folder)
sheet.type("", until="Port 1")
started = time.monotonic()
sheet.type("e", until="and saved")
seconds = time.monotonic() - started
print(f"{CALLS} calls took {seconds:.2f} s")
assert seconds < 2
sheet.type("e", until="Nothing to save")
sheet.type("x", until="Exported bridge.txt and passenger.txt.")
sheet.quit()


def times(legs):
    return [datetime.fromisoformat(leg[end]["local"]) for leg in legs for end in ("departure", "arrival")]


before, after = times(legs), times(json.loads(file.read_text())["legs"])
assert after != before and (after[0], after[-1]) == (before[0], before[-1])
for old, new in zip(before, after):
    assert new == old or (new.date() == old.date() and new.minute % 15 == 0), new
for arrival, departure in zip(after[1::2], after[2::2]):
    assert departure - arrival >= timedelta(hours=6), arrival
