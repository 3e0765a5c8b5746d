#!/usr/bin/env python3
"""Checks that Chromium draws the dots of huge pictures where the file puts them, and nowhere else."""
import pathlib
import sys

sys.path.insert(0, str(pathlib.Path(__file__).parent.parent / "test"))
from chromium import CELL, browser
from film import STAGE, dots_of, scale_of, unanimated


def with_neighbors(cells):
    return {(x + across, y + down) for x, y in cells for across in (-1, 0, 1) for down in (-1, 0, 1)}


def check_places(arguments, density):
    print("checking", arguments, "at density", density, flush=True)
    with browser(density) as chromium:
        root = chromium.open(arguments)

        # The outlines go first, since their edges can come out a shade different when repainted.
        chromium.run("() => document.querySelectorAll('.scene').forEach(scene => scene.remove())")
        with_dots = chromium.screenshot(0)
        chromium.run("() => document.getElementById('dots').remove()")
        inked = chromium.changed_cells([with_dots, chromium.screenshot(0)], tolerance=0)

    scale = scale_of(root.find(STAGE))
    places = [dot.center(unanimated) * scale / CELL for dot in dots_of(root)]
    due = {(int(place.real), int(place.imag)) for place in places}
    stray, empty = inked - with_neighbors(due), due - with_neighbors(inked)
    assert not stray and not empty, f"{len(stray)} cells have stray dots, and {len(empty)} lack theirs"


for density in (1, 2):
    for arguments in ("200000", "400000", "1000000", "786432 --groups-of 3"):
        check_places(arguments, density)
