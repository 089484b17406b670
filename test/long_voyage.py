#!/usr/bin/env python3
"""Fits and exports 1,000 calls, and checks the bridge's schedule with Python's own dates."""
import json
import pathlib
import re
from datetime import datetime, timedelta, timezone

from pty_driver import Worksheet

CALLS = 1000
TOP_SPEED = 20
folder = pathlib.Path("world")


def offset_of(port):
    """The ship goes east by three hours a leg, and so round the world many times."""
    return (port * 3 + 12) % 24 - 12


def local_time(port, utc):
    return {"local": f"{utc + timedelta(hours=offset_of(port)):%Y-%m-%d %H:%M}"}


# Every third leg is too long for its 61 hours, and many arrivals miss their window.
legs = []
for i in range(CALLS - 1):
    start = datetime(2027, 1, 1) + timedelta(days=3 * i)
    legs.append({
        "departure": local_time(i, start),
        "arrival": local_time(i + 1, start + timedelta(hours=61)),
        "miles": 1300 if i % 3 == 0 else 500,
    })
legs[0]["departure"]["is_pinned"] = True

folder.mkdir()
(folder / "voyage.json").write_text(json.dumps({
    "ship": {"rates": [{"knots": TOP_SPEED, "tonnes_per_day": 150}]},
    "ports": [
        {"name": f"Port {i}", "offset": f"{offset_of(i):+03}:00", "windows": ["06:00-12:00"]}
        for i in range(CALLS)
    ],
    "legs": legs,
}))

sheet = Worksheet(folder)
sheet.type("", until="IMPOSSIBLE")
sheet.type("f", until="Moved")
sheet.type("\t\t\x1b[F", until=f"Arrive Port {CALLS - 1}")
sheet.type("x", until="Exported bridge.txt and passenger.txt.")
sheet.quit()

fitted = json.loads((folder / "voyage.json").read_text())["legs"]
assert fitted[0]["departure"] == legs[0]["departure"]


def instant(port, time):
    zone = timezone(timedelta(hours=offset_of(port)))
    return datetime.fromisoformat(time["local"]).replace(tzinfo=zone)


bridge = (folder / "bridge.txt").read_text()
listed = re.findall(r" miles in (\d+)h(\d*),", bridge)
assert len(listed) == len(fitted) == CALLS - 1
for i, (leg, (hours, minutes)) in enumerate(zip(fitted, listed)):
    elapsed = instant(i + 1, leg["arrival"]) - instant(i, leg["departure"])
    assert elapsed == timedelta(hours=int(hours), minutes=int(minutes or 0)), leg
    assert elapsed >= timedelta(hours=leg["miles"] / TOP_SPEED), leg
    assert "06:00" <= leg["arrival"]["local"][-5:] <= "12:00", leg
