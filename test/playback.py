#!/usr/bin/env python3
"""Plays the built program's SVG, and checks each resting picture from the file alone."""
import bisect
import math
import os
import re
import subprocess
import xml.etree.ElementTree as ElementTree

SVG = "{http://www.w3.org/2000/svg}"
SCENES = SVG + "g[@class='scene']"


def is_prime(number):
    return number > 1 and all(number % divisor for divisor in range(2, number))


def factors_of(number):
    for divisor in range(number, 1, -1):
        if number % divisor == 0 and is_prime(divisor):
            return [divisor] + factors_of(number // divisor)
    return []


def numbers_in(text):
    return [int(digits) for digits in re.findall(r"-?\d+", text)]


def value_at(element, attribute, time):
    """Returns an attribute's value at a fraction of the way through, when it has to be steady."""
    for child in element:
        if child.get("attributeName") == attribute:
            times = [float(key) for key in child.get("keyTimes").split(";")]
            values = child.get("values").split(";")
            assert times[0] == 0 and times[-1] == 1 and times == sorted(set(times))
            assert len(times) == len(values) == len(child.get("keySplines").split(";")) + 1
            at = bisect.bisect(times, time)
            assert values[at - 1] == values[at], f"{attribute} changes during a rest"
            return values[at]
    return element.get(attribute)


def distance_to_polygon(point, corners):
    edges = list(zip(corners, corners[1:] + corners[:1]))
    turns = [((point - a) * (b - a).conjugate()).imag for a, b in edges]
    if all(turn > 0 for turn in turns) or all(turn < 0 for turn in turns):
        return 0
    distances = []
    for a, b in edges:
        along = 0 if a == b else min(max(((point - a) / (b - a)).real, 0), 1)
        distances.append(abs(point - a - along * (b - a)))
    return min(distances)


def outlined_groups(scene, dots):
    """Returns, for each outline, the set of dots that lie wholly inside it."""
    groups = []
    for path in scene.iter(SVG + "path"):
        reach = int(path.get("stroke-width")) / 2
        for polygon in path.get("d").split("Z")[:-1]:
            corners = [complex(*numbers_in(corner)) for corner in polygon.split("L")]
            inside = set()
            for index, (center, radius) in enumerate(dots):
                distance = distance_to_polygon(center, corners)
                if distance + radius <= reach:
                    inside.add(index)
                else:
                    assert distance - radius >= reach, "an outline cuts through a dot"
            groups.append(inside)
    return groups


def check_nesting(members, factors, groups):
    if len(factors) <= 1:
        assert len(members) == math.prod(factors)
        assert not any(group < members for group in groups)
        return
    inner = [group for group in groups if group < members]
    parts = [group for group in inner if not any(group < other for other in inner)]
    assert len(parts) == factors[0] and set().union(*parts) == members
    for part in parts:
        check_nesting(part, factors[1:], inner)


def check_picture(root, time, number, pair):
    scenes = root.findall(SCENES)
    [scene] = [each for each in scenes if value_at(each, "opacity", time) != "0"]
    assert value_at(scene, "opacity", time) == "1"

    stage = root.find(SVG + "g[@id='dots']")
    assert all(outlines.get("transform") == stage.get("transform") for outlines in scene.findall(SVG + "g"))
    scale = float(re.fullmatch(r"scale\((.*)\)", stage.get("transform"))[1])
    width = numbers_in(root.get("viewBox"))[2] / scale
    dots = []
    for circle in stage:
        radius = int(value_at(circle, "r", time))
        if radius > 0:
            dots.append((complex(*numbers_in(value_at(circle, "transform", time))), radius))
    assert len(dots) == number

    caption = scene.find(SVG + "text")
    caption_top = (int(caption.get("y")) - int(caption.get("font-size"))) / scale
    for index, (center, radius) in enumerate(dots):
        assert radius <= center.real <= width - radius
        assert radius <= center.imag <= caption_top - radius
        assert all(abs(center - other) > radius + reach for other, reach in dots[:index])

    groups = outlined_groups(scene, dots)
    if pair:
        assert caption.text == f"{number} = {pair[0]} + {pair[1]}"
        assert [len(group) for group in groups] == list(pair) and not groups[0] & groups[1]
        return

    factors = factors_of(number)
    check_nesting(set(range(number)), factors, groups)
    if len(factors) > 1:
        assert caption.text == f"{number} = " + " × ".join(map(str, factors))
    else:
        assert caption.text == (f"{number} is prime" if factors else "1")


def check_count(first, last, interludes):
    expected = []
    for number in range(first, last + 1):
        expected.append((number, None))
        pairs = [(p, number - p) for p in range(number // 2 + 1) if is_prime(p) and is_prime(number - p)]
        if interludes and number % 2 == 0 and pairs:
            expected.append((number, min(pairs, key=lambda pair: pair[1] - pair[0])))

    command = [os.environ["PROGRAM"], str(first), str(last)] + ["--interludes"] * interludes
    root = ElementTree.fromstring(subprocess.check_output(command))
    assert len(root.findall(SCENES)) == len(expected)
    assert root.find(f".//{SVG}svg") is None, "an inner svg would run on its own clock"

    # Pictures come 4 seconds apart, and each rests for 2.
    seconds = 4 * len(expected) - 2
    assert {element.get("dur") for element in root.iter()} <= {None, f"{seconds}s"}
    for index, (number, pair) in enumerate(expected):
        print("checking", number, pair or "")
        check_picture(root, (4 * index + 1) / seconds, number, pair)


check_count(1, 130, interludes=True)
check_count(10, 30, interludes=False)
check_count(509, 513, interludes=True)
check_count(729, 729, interludes=False)
