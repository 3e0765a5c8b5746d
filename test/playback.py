#!/usr/bin/env python3
"""Plays the built program's SVG, and checks each resting picture and each move from the file alone."""
import cmath
import collections
import math

import program
from film import ROUNDING, SCENES, STAGE, SVG
from film import at_rest, dots_of, numbers_in, outlines_of, scale_of, steady, unanimated

# Places are rounded to whole units. That can move each end of two spokes by half a unit's diagonal.
SPOKE_ROUNDING = 4 * math.hypot(0.5, 0.5)

# A ring of up to this many dots has no two of one color.
RAINBOW = 337

# Upper bounds for DejaVu Sans, as fractions of the font size.
WIDTHS = collections.defaultdict(lambda: 0.64, {" ": 0.36, "m": 0.98} | dict.fromkeys("w=+×", 0.84))
DESCENT = 0.24

# Dots go by their order in the file. The groups include the whole of a product.
Picture = collections.namedtuple("Picture", "dots colors groups")


def is_prime(number):
    return number > 1 and all(number % divisor for divisor in range(2, number))


def factors_of(number):
    for divisor in range(number, 1, -1):
        if number % divisor == 0 and is_prime(divisor):
            return [divisor] + factors_of(number // divisor)
    return []


def nesting_of(number, groups_of):
    """The groups are arranged as that many dots would be, and each looks like its own number."""
    if groups_of and number % groups_of == 0:
        return factors_of(number // groups_of) + factors_of(groups_of)
    return factors_of(number)


def description_of(factors):
    if len(factors) <= 1:
        return "one dot" if not factors else "one pair" if factors == [2] else f"one ring of {factors[0]}"
    innermost = "pairs" if factors[-1] == 2 else f"rings of {factors[-1]}"
    return " groups of ".join(map(str, factors[:-1])) + " " + innermost


def check_clocks(root, seconds, repeat):
    """All the animations have to start, run and end together, in the way that `steady` assumes."""
    assert root.find(f".//{SVG}svg") is None, "an inner svg would run on its own clock"
    for animation in root.findall(".//*[@attributeName]"):
        settings = {"dur": f"{seconds:g}s", "calcMode": "spline"}
        settings |= {"repeatCount": "indefinite"} if repeat else {"fill": "freeze"}
        assert animation.tag == SVG + "animate"
        track = {"attributeName", "keyTimes", "keySplines", "values"}
        assert {name: value for name, value in animation.items() if name not in track} == settings


def distance_to_polygon(point, corners):
    edges = list(zip(corners, corners[1:] + corners[:1]))
    turns = [((point - a) * (b - a).conjugate()).imag for a, b in edges]
    if all(turn > 0 for turn in turns) or all(turn < 0 for turn in turns):
        return 0
    distances = []
    for a, b in edges:
        along = 0 if a == b else min(max(((point - a) / (b - a)).real, 0), 1)
        distances.append(abs(point - a - along * (b - a)))
    return min(distances)


def outlined_groups(scene, dots, paper):
    """Returns, for each outline, the set of dots that lie wholly inside it."""
    groups, shades = [], []
    for path, corners, reach in outlines_of(scene):
        inside = set()
        for index, (center, radius) in dots.items():
            distance = distance_to_polygon(center, corners)
            if distance + radius <= reach:
                inside.add(index)
            else:
                assert distance - radius >= reach, "an outline cuts through a dot"
        assert not any(group <= inside for group in groups), "an outline is painted over"
        behind = [paper] + [shade for group, shade in zip(groups, shades) if inside < group]
        assert path.get("stroke") == path.get("fill") != behind[-1], "an outline doesn't show"
        groups.append(inside)
        shades.append(path.get("fill"))
    return groups


def check_ring(parts, dots):
    """The parts, each a set of dots, have to be evenly spaced around a circle."""
    centers = [sum(dots[dot][0] for dot in part) / len(part) for part in parts]
    hub = sum(centers) / len(centers)
    spokes = sorted((center - hub for center in centers), key=cmath.phase)
    for step, spoke in enumerate(spokes):
        even = spokes[0] * cmath.rect(1, math.tau * step / len(spokes))
        assert abs(spoke - even) <= SPOKE_ROUNDING, "a ring isn't round and even"


def check_nesting(members, factors, groups, dots):
    if len(factors) <= 1:
        assert len(members) == math.prod(factors)
        assert not any(group < members for group in groups)
        check_ring([{dot} for dot in members], dots)
        return
    inner = [group for group in groups if group < members]
    parts = [group for group in inner if not any(group < other for other in inner)]
    assert len(parts) == factors[0] and set().union(*parts) == members
    check_ring(parts, dots)
    for part in parts:
        check_nesting(part, factors[1:], inner, dots)


def check_colors(colors, groups):
    outermost = [group for group in groups if not any(group < other for other in groups)]
    alike = [{dot for dot in colors if colors[dot] == color} for color in set(colors.values())]
    if outermost:
        assert sorted(alike, key=min) == sorted(outermost, key=min)
    else:
        assert len(alike) >= min(len(colors), RAINBOW)


def check_captions_fit(root, lines):
    """Each line has to be on the screen, and clear of the one above."""
    _, _, width, height = numbers_in(root.get("viewBox"))
    assert root.get("text-anchor") == "middle"
    bottom = 0
    for line in lines:
        middle, baseline, size = (int(line.get(name)) for name in ("x", "y", "font-size"))
        reach = size * sum(WIDTHS[character] for character in line.text) / 2
        assert reach <= middle <= width - reach, "a caption runs off the side"
        assert baseline - size >= bottom, "a caption's lines overlap"
        bottom = baseline + DESCENT * size
    assert bottom <= height, "a caption runs off the bottom"


def check_picture(root, view, number, pair, groups_of):
    [scene] = [each for each in root.findall(SCENES) if view(each, "opacity") != "0"]
    assert view(scene, "opacity") == "1"

    stage = root.find(STAGE)
    assert stage is root[-1], "the dots are painted over"
    for outlines in scene.findall(SVG + "g"):
        assert outlines.get("transform") == stage.get("transform")
        assert outlines.get("stroke-linecap") == outlines.get("stroke-linejoin") == "round"
    scale = scale_of(stage)
    width = numbers_in(root.get("viewBox"))[2] / scale
    dots, colors = {}, {}
    for index, dot in enumerate(dots_of(root)):
        radius = dot.radius(view)
        if radius > 0:
            dots[index] = (dot.center(view), radius)
            colors[index] = dot.color(view)
    assert len(dots) == number

    caption, description = scene.findall(SVG + "text")
    check_captions_fit(root, [caption, description])
    caption_top = (int(caption.get("y")) - int(caption.get("font-size"))) / scale
    discs = list(dots.values())
    for index, (center, radius) in enumerate(discs):
        assert radius <= center.real <= width - radius
        assert radius <= center.imag <= caption_top - radius
        assert all(abs(center - other) > radius + reach for other, reach in discs[:index])

    groups = outlined_groups(scene, dots, root.find(SVG + "rect").get("fill"))
    check_colors(colors, groups)
    if pair:
        assert caption.text == f"{number} = {pair[0]} + {pair[1]}" and description.text == "two primes"
        assert [len(group) for group in groups] == list(pair) and not groups[0] & groups[1]
        assert max(dots[dot][0].real for dot in groups[0]) < min(dots[dot][0].real for dot in groups[1])
        for group in groups:
            check_ring([{dot} for dot in group], dots)
        return Picture(dots, colors, groups)

    if groups_of and number % groups_of == 0:
        members = [dot for group in [set(dots)] + groups if len(group) == groups_of for dot in group]
        assert sorted(members) == sorted(dots), "a dot isn't in one of the table's groups"

    factors = nesting_of(number, groups_of)
    check_nesting(set(dots), factors, groups, dots)
    assert description.text == description_of(factors)
    if len(factors) > 1:
        assert caption.text == f"{number} = " + " × ".join(map(str, factors))
    else:
        assert caption.text == (f"{number} is prime" if factors else "1")
    return Picture(dots, colors, [set(dots)] + groups)


def rings_of(picture):
    """Returns each innermost group's dots, in their order around it."""
    rings = []
    for group in picture.groups:
        if not any(other < group for other in picture.groups):
            hub = sum(picture.dots[dot][0] for dot in group) / len(group)
            rings.append(sorted(group, key=lambda dot: cmath.phase(picture.dots[dot][0] - hub)))
    return rings


def are_neighbors(dots, ring):
    return sum(dot in dots and ring[at - 1] not in dots for at, dot in enumerate(ring)) <= 1


def most_that_fit(groups, rooms):
    """Taking the smallest first is best, since the groups are all of one size, or there are just two."""
    for fitted, size in enumerate(sorted(map(len, groups))):
        rooms = sorted(rooms)
        if rooms[-1] < size:
            return fitted
        rooms[-1] -= size
    return len(groups)


def groups_by_depth(picture):
    depths = collections.defaultdict(list)
    for group in picture.groups:
        depths[sum(group < other for other in picture.groups)].append(group)
    return [depths[depth] for depth in sorted(depths)]


def check_outside_in(old, new):
    nesting = [[set(new.dots)]] + groups_by_depth(new)
    for alike in groups_by_depth(old):
        whole = sum(group <= new.dots.keys() for group in alike)
        assert whole == most_that_fit(alike, [len(new.dots)]), "too few groups stay on the screen"
        for hosts, inner in zip(nesting, nesting[1:]):
            for host in hosts:
                landed = [group for group in alike if group <= host]
                parts = [part for part in inner if part <= host]
                whole = sum(group <= part for group in landed for part in parts)
                assert whole == most_that_fit(landed, map(len, parts)), "too few groups go on whole"


def check_no_room_is_wasted(old, new):
    """A new group may only have room to spare for groups of a size if none of those was broken up."""
    for size in {len(group) for group in old.groups}:
        supply = [group for group in old.groups if len(group) == size]
        for room in {len(host) for host in new.groups}:
            arrivals = [sum(group <= host for group in supply) for host in new.groups if len(host) == room]
            if sum(arrivals) < len(supply):
                assert set(arrivals) == {room // size}, f"a group of {size} is broken up needlessly"


def check_regrouping(old, new):
    assert old.dots.keys() <= new.dots.keys() or new.dots.keys() <= old.dots.keys(), "dots join and leave"
    check_outside_in(old, new)

    # In a count by ones, going from the outside in comes to the same as filling every new group.
    if len(new.dots) - len(old.dots) in (0, 1):
        check_no_room_is_wasted(old, new)

    for ring in rings_of(new):
        assert all(are_neighbors(group, ring) for group in old.groups if group <= set(ring))
    for ring in rings_of(old):
        assert all(are_neighbors(host, ring) for host in new.groups), "a ring is scattered"


def check_travel(root, view, old, new):
    assert all(view(scene, "opacity") == "0" for scene in root.findall(SCENES))
    cast, ink = dots_of(root), root.find(f"{SCENES}/{SVG}text").get("fill")
    present = old.dots | new.dots
    for dot, (center, _) in present.items():
        assert cast[dot].color(view) == old.colors.get(dot, ink)
        if dot not in old.dots or dot not in new.dots:
            assert cast[dot].center(view) == center
    assert all(drawn.radius(view) == 0 for dot, drawn in enumerate(cast) if dot not in present)


def check_no_dot_flickers(root, pictures, length):
    """A dot only shows or vanishes by joining or leaving, which takes all the time that the rest travel."""
    for dot, drawn in enumerate(dots_of(root)):
        times, sizes = drawn.size_track()
        keys = [at for at in range(1, len(sizes)) if (sizes[at - 1] == "0") != (sizes[at] == "0")]
        moves = [at for at in range(1, len(pictures)) if (dot in pictures[at - 1].dots) != (dot in pictures[at].dots)]
        for key, move in zip(keys, moves, strict=True):
            assert abs(times[key - 1] * length - (move - 0.5)) <= ROUNDING
            assert abs(times[key] * length - (move - 0.1)) <= ROUNDING


def check_count(first, last, by=None, **options):
    direction = -1 if last < first else 1
    numbers = range(first, last + direction, direction * (by or 1))
    check_run([str(first), str(last)] + (["--by", str(by)] if by else []), numbers, **options)


def check_list(numbers, **options):
    check_run(["--numbers", ",".join(map(str, numbers))], numbers, **options)


def check_run(arguments, numbers, interludes, pace=None, repeat=False, groups_of=None):
    expected = []
    for number in numbers:
        expected.append((number, None))
        pairs = [(p, number - p) for p in range(number // 2 + 1) if is_prime(p) and is_prime(number - p)]
        if interludes and number % 2 == 0 and pairs:
            expected.append((number, min(pairs, key=lambda pair: pair[1] - pair[0])))

    options = ["--interludes"] * interludes + ["--repeat"] * repeat
    options += ["--pace", f"{pace}s"] if pace else []
    options += ["--groups-of", groups_of] if groups_of else []
    root = program.run(*arguments, *options).root
    assert len(root.findall(SCENES)) == len(expected)

    # Each picture rests for the first half of its pace, and the last rest ends the count.
    length = len(expected) - 0.5
    check_clocks(root, length * (pace or 4), repeat)
    check_picture(root, unanimated, *expected[0], groups_of)
    pictures = []
    for index, (number, pair) in enumerate(expected):
        print("checking", number, pair or "")
        picture = check_picture(root, at_rest(index, len(expected)), number, pair, groups_of)
        if pictures:
            check_regrouping(pictures[-1], picture)
            assert expected[index - 1] != (number, pair) or picture == pictures[-1], "dots don't stay still"

            # A caption takes a tenth of the pace to fade out, and the next a tenth to fade in.
            check_travel(root, steady(index - 0.4, index - 0.1, length), pictures[-1], picture)
        pictures.append(picture)
    check_no_dot_flickers(root, pictures, length)


check_count(1, 130, interludes=True)
check_count(10, 30, interludes=False)
check_count(509, 513, interludes=True)
check_count(729, 729, interludes=False)
check_count(12, 40, interludes=True, pace=2.5, repeat=True)
check_count(97, 100, interludes=False, pace=0.25)
check_count(4, 4, interludes=True, pace=600, repeat=True)
check_count(70, 1, interludes=True)
check_count(7, 84, by=7, interludes=False)
check_count(200, 1, by=23, interludes=True, pace=2.5, repeat=True)
check_list([6, 24, 12, 8, 15, 12], interludes=False)
check_list([1, 256, 2, 243, 360, 97, 1], interludes=True, repeat=True)

# These have every move between two numbers up to 24, including from a number to itself.
for start in range(1, 25):
    there_and_back = [number for other in range(1, start + 1) for number in (start, other)]
    check_list(there_and_back, interludes=False)
    check_list(there_and_back, interludes=True)

for table in range(2, 13):
    check_count(table, 12 * table, by=table, interludes=False, groups_of=table)
check_count(12, 9, interludes=True, groups_of=3)
check_count(1, 60, interludes=False, groups_of=3)
check_count(84, 7, by=7, interludes=True, pace=2.5, repeat=True, groups_of=7)
check_list([30, 30, 120, 1, 60, 15, 50, 240], interludes=False, groups_of=15)

# In these, a ring's last pieces have to fill the gaps that others left.
check_list([841, 220], interludes=False)
check_list([232, 220], interludes=False, groups_of=29)
