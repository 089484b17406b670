#!/usr/bin/env python3
"""Exports 1,000 calls with some 3,000 quiet nights, and checks the nights with Python's own dates."""
import json
import pathlib
import re
import time
from datetime import date, datetime, timedelta

from pty_driver import Worksheet

CALLS = 1000
folder = pathlib.Path("quiet")
first = date(2027, 1, 1)

# Each leg has four nights for three hours, forward and back in turn, and then a night in port.
legs, quiet, expected = [], [], []
for i in range(CALLS - 1):
    nights = [first + timedelta(days=5 * i + n) for n in range(5)]
    legs.append({
        "departure": {"local": f"{nights[0]} 17:00"},
        "arrival": {"local": f"{nights[4]} 08:00"},
        "miles": 900,
    })

    # The legs go through every choice of quiet nights. With all four, the usual three are kept.
    free = [night for n, night in enumerate(nights[:4]) if not i // 2 >> n & 1]
    quiet += [night for night in nights if night not in free]
    used = (free or nights)[:3]
    expected += zip(used, {1: [3], 2: [2, 1], 3: [1, 1, 1]}[len(used)])

folder.mkdir()
(folder / "voyage.json").write_text(json.dumps({
    "ship": {"rates": [{"knots": 20, "tonnes_per_day": 150}]},
    "ports": [{"name": f"Port {i}", "offset": f"+0{i % 2 * 3}:00"} for i in range(CALLS)],
    "legs": legs,
    "quiet_nights": [f"{night}" for night in quiet],
}))

sheet = Worksheet(folder)
sheet.type("", until="Port 1")
started = time.monotonic()
sheet.type("\t\t\t\r", until="Leave it empty")
sheet.type(", 2026-12-31\r", until="Quiet nights: 2026-12-31, 2027-01-05")
sheet.type("x", until="Exported bridge.txt and passenger.txt.")
print(f"{len(quiet)} quiet nights took {time.monotonic() - started:.2f} s")
sheet.quit()

saved = json.loads((folder / "voyage.json").read_text())["quiet_nights"]
assert saved == ["2026-12-31"] + [f"{night}" for night in quiet]

told = re.findall(r"(.*) 02:00  Clocks go \w+ (\d)h", (folder / "passenger.txt").read_text())
assert expected == [
    (datetime.strptime(morning, "%a %d %b %Y").date() - timedelta(days=1), int(hours))
    for morning, hours in told
]
