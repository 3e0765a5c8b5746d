#!/usr/bin/env python3
"""Plays the built program's SVG, and checks each resting picture and each move from the file alone."""
import program
from arithmetic import scenes_of
from film import SCENES, SVG, at_rest, steady, unanimated
from move_checks import check_no_dot_flickers, check_regrouping, check_travel
from picture_checks import check_picture


def check_count(first, last, by=None, **options):
    direction = -1 if last < first else 1
    numbers = range(first, last + direction, direction * (by or 1))
    check_run([str(first), str(last)] + (["--by", str(by)] if by else []), numbers, **options)


def check_list(numbers, **options):
    check_run(["--numbers", ",".join(map(str, numbers))], numbers, **options)


def check_run(arguments, numbers, interludes, pace=None, repeat=False, groups_of=None):
    options = ["--interludes"] * interludes + ["--repeat"] * repeat
    options += ["--pace", f"{pace}s"] if pace else []
    options += ["--groups-of", groups_of] if groups_of else []
    root = program.run(*arguments, *options).root
    scenes = scenes_of(numbers, interludes, groups_of)
    assert len(root.findall(SCENES)) == len(scenes)

    # Each picture rests for the first half of its pace, and the last rest ends the count.
    length = len(scenes) - 0.5
    check_clocks(root, length * (pace or 4), repeat)
    check_picture(root, unanimated, scenes[0])
    pictures = []
    for index, scene in enumerate(scenes):
        print("checking", scene.number, scene.pair or "")
        picture = check_picture(root, at_rest(index, len(scenes)), scene)
        if pictures:
            check_regrouping(pictures[-1], picture)
            assert scenes[index - 1] != scene or picture == pictures[-1], "dots don't stay still"

            # A caption takes a tenth of the pace to fade out, and the next a tenth to fade in.
            check_travel(root, steady(index - 0.4, index - 0.1, length), pictures[-1], picture)
        pictures.append(picture)
    check_no_dot_flickers(root, pictures, length)


def check_clocks(root, seconds, repeat):
    """All the animations have to start, run and end together, in the way that `steady` assumes."""
    assert root.find(f".//{SVG}svg") is None, "an inner svg would run on its own clock"
    for animation in root.findall(".//*[@attributeName]"):
        settings = {"dur": f"{seconds:g}s", "calcMode": "spline"}
        settings |= {"repeatCount": "indefinite"} if repeat else {"fill": "freeze"}
        assert animation.tag == SVG + "animate"
        track = {"attributeName", "keyTimes", "keySplines", "values"}
        assert {name: value for name, value in animation.items() if name not in track} == settings


check_count(1, 130, interludes=True)
check_count(10, 30, interludes=False)
check_count(509, 513, interludes=True)
check_count(729, 729, interludes=False)
check_count(12, 40, interludes=True, pace=2.5, repeat=True)
check_count(97, 100, interludes=False, pace=0.25)
check_count(4, 4, interludes=True, pace=600, repeat=True)
check_count(70, 1, interludes=True)
check_count(7, 84, by=7, interludes=False)
check_count(200, 1, by=23, interludes=True, pace=2.5, repeat=True)
check_list([6, 24, 12, 8, 15, 12], interludes=False)
check_list([1, 256, 2, 243, 360, 97, 1], interludes=True, repeat=True)

# These have every move between two numbers up to 24, including from a number to itself.
for start in range(1, 25):
    there_and_back = [number for other in range(1, start + 1) for number in (start, other)]
    check_list(there_and_back, interludes=False)
    check_list(there_and_back, interludes=True)

for table in range(2, 13):
    check_count(table, 12 * table, by=table, interludes=False, groups_of=table)
check_count(12, 9, interludes=True, groups_of=3)
check_count(1, 60, interludes=False, groups_of=3)
check_count(84, 7, by=7, interludes=True, pace=2.5, repeat=True, groups_of=7)
check_list([30, 30, 120, 1, 60, 15, 50, 240], interludes=False, groups_of=15)

# In these, a ring's last pieces have to fill the gaps that others left.
check_list([841, 220], interludes=False)
check_list([232, 220], interludes=False, groups_of=29)
