#!/usr/bin/env python3
"""Checks that in Chromium a small picture looks the same in a count with a huge one as it does alone."""
from chromium import browser


def check_looks_the_same(chromium, alone, with_huge, seconds):
    shots = []
    for arguments in (alone, with_huge):
        chromium.open(arguments)
        shots.append(chromium.screenshot(seconds))
    changed = chromium.changed_cells(shots, tolerance=1)  # Blending two shades rounds by 1 in 255.
    assert not changed, f"'{with_huge}' differs in {len(changed)} cells at density {chromium.density}"


for density in (1, 2):
    with browser(density) as chromium:
        check_looks_the_same(chromium, "8", "--numbers 8,499979", seconds=1)

        # This is the interlude, whose outlines are as wide as any.
        check_looks_the_same(chromium, "10 -i", "--numbers 10,999979 -i", seconds=5)
