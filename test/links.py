#!/usr/bin/env python3
"""Exports through real links, under the program's real limits, which a fake disk doesn't have."""
import pathlib
import shutil

from pty_driver import Worksheet

example = pathlib.Path(__file__).parent.parent / "example" / "voyage.json"
trip = pathlib.Path("trip")


def export(link, target, until):
    """Makes one link to a file that holds the example, and presses x. Says if any file changed."""
    shutil.rmtree(trip, ignore_errors=True)
    trip.mkdir()
    (trip / link).symlink_to(target)
    for name in ["voyage.json", link]:
        shutil.copyfile(example, trip / name)

    before = {file.name: file.read_bytes() for file in trip.iterdir()}
    sheet = Worksheet(trip)
    sheet.type("", until="Sydney")
    sheet.type("x", until=until)
    sheet.quit()
    return {file.name: file.read_bytes() for file in trip.iterdir()} != before


for prefix in ["", "../trip/", f"{trip.absolute()}/"]:
    for link, target in [
        ("bridge.txt", "voyage.json"),
        ("voyage.json", "bridge.txt"),
        ("passenger.txt", "unsaved-1.json"),
        ("unsaved-1.json", "passenger.txt"),
        ("passenger.txt", "bridge.txt"),
    ]:
        assert not export(link, prefix + target, until="would be written over"), (link, target)

    assert export("bridge.txt", prefix + "b.txt", until="Exported")
    assert (trip / "b.txt").read_text().startswith("Bridge schedule")

assert export("unsaved-1.json", "../elsewhere.json", until="Exported")
