#!/usr/bin/env python3
"""Pins what some counts show, however their files spell it, by the start of a SHA-256.

Each count has two digests. The first is of its dots, outlines, captions, timing and warning, and
the second is of where each dot goes in each move. They were taken from the program's own output at
commit 5c712b0, so they don't say that it's right, only that it shows what it showed then.

Renew a digest only when a change is meant to alter what that count shows, and never for a tidying,
a speedup or a new way to write the file. First see that playback.py passes, and look at the count
in a browser. Then copy the new digest from the failure, and say in the commit what changed, and why.
"""
import hashlib
import shlex

import program
from film import SCENES, STAGE, SVG, at_rest, dots_of, outlines_of, scale_of, track_of


def digest(shown):
    return hashlib.sha256(repr(shown).encode()).hexdigest()[:16]


def pictures_and_moves(arguments):
    _, root, stderr = program.run(*shlex.split(arguments))
    scenes, scale = root.findall(SCENES), scale_of(root.find(STAGE))

    def pixels(length):
        return round(length.real * scale, 6), round(length.imag * scale, 6)

    clocks = {(each.get("dur"), each.get("repeatCount")) for each in root.findall(".//*[@attributeName]")}
    pictures, moves, before = [sorted(clocks), stderr], [], {}
    for index, scene in enumerate(scenes):
        view = at_rest(index, len(scenes))
        places = {dot: pixels(dot.center(view)) for dot in dots_of(root) if dot.radius(view) > 0}
        pictures += [
            sorted((place, pixels(dot.radius(view)), dot.color(view)) for dot, place in places.items()),
            [(path.get("fill"), *map(pixels, [reach, *corners])) for path, corners, reach in outlines_of(scene)],
            [(line.text, sorted(line.items())) for line in scene.findall(SVG + "text")],
            track_of(scene, "opacity"),
        ]
        moves.append(sorted((before[dot], place) for dot, place in places.items() if dot in before))
        before = places
    return digest(pictures), digest(moves)


def check(pictures, moves, arguments):
    found = pictures_and_moves(arguments)
    assert found[0] == pictures, f"the pictures of '{arguments}' have changed, to {found[0]}"
    assert found[1] == moves, f"the moves of '{arguments}' have changed, to {found[1]}"


check("7098138d88a8c9b9", "cf1cbb66a638b486", "1")
check("831d3b63ce54aba9", "cf1cbb66a638b486", "360")
check("f294b2b05fe8f037", "6d2c95bdc7ebac2a", "1 300")
check("de48fcf2ea0a3f11", "c6fc1e16f97e0a61", "1 300 --interludes")
check("ceaf6e76b12c7dbf", "380c590a34badce6", "12 40 --interludes --pace 2.5s --repeat")
check("41d02cae44775f17", "009654ba58679a55", "1858 1868")
check("e8410b9857f4d40c", "1f04201aee60f904", "20013 20015 --interludes")
check("519e5b3abb849715", "bb47304c1b9c07dc", "7 84 --by 7")
check("8afa5be024d032a8", "70d89fa02c21280c", "200 1 --interludes")
check("6fc75b30ba95ec80", "e219b24148bb5a0f", "--numbers 6,24,12,8,15,12")
check("fedb3aa10fdeb47d", "b1b69389f9ed49e2", "--numbers '3, 4' --interludes")
check("cd3046a59f5ef3a3", "cf1cbb66a638b486", "5 9223372036854775807 --by 9223372036854775807")
check("9fe031bf7c9113fa", "cf1cbb66a638b486", "15 --groups-of 3")
check("fedb3aa10fdeb47d", "b1b69389f9ed49e2", "--numbers 3,4 --interludes --groups-of 3")
check("f784d7b02547d0f1", "cf1cbb66a638b486", "6 --groups-of 9223372036854775783")
check("0070e6b943f9b337", "138ca1bfdd4334c8", "--numbers 10000,1000,100,10,1 --interludes")
check("22500cfe25000a5b", "35956a8139b585df", "--numbers 6,100000,10 --interludes")
