#!/usr/bin/env python3
"""Checks the warning of tiny dots against the sizes of the dots in the file."""
import program
from film import SCENES, STAGE, SVG, at_rest, dots_of, numbers_in, scale_of


def check_warning(*arguments):
    """A run warns just when its file has dots under a pixel wide. Returns the number that it names."""
    _, root, stderr = program.run(*arguments)
    scenes, stage = root.findall(SCENES), root.find(STAGE)
    for index, scene in enumerate(scenes):
        view = at_rest(index, len(scenes))
        radius = max(dot.radius(view) for dot in dots_of(root))
        if round(2 * radius * scale_of(stage), 9) < 1:
            number = numbers_in(scene.find(SVG + "text").text)[0]
            [line] = stderr.decode().splitlines()
            assert line.startswith("dots: warning:") and numbers_in(line) == [number]
            return number
    assert not stderr
    return None


assert [number for number in range(1800, 1870) if check_warning(number)] == [1861, 1867]
assert check_warning(1840, 1880) == 1861
assert check_warning(1868, 1858) == 1867
assert check_warning("--numbers", "2,10000,1871,1861") == 1871
assert check_warning(4096) is None
assert check_warning(4096, "--interludes") == 4096
assert check_warning(2 * 1861) == 2 * 1861
assert check_warning(1814) is None and check_warning(1814, "--groups-of", 907) == 1814
assert check_warning(2022) == 2022 and check_warning(2022, "--groups-of", 337) is None
