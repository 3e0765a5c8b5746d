"""Checks where the dots go between two pictures, and how they look on the way."""
import cmath
import collections

from film import ROUNDING, SCENES, SVG, dots_of
from geometry import center_of


def check_regrouping(old, new):
    assert old.dots.keys() <= new.dots.keys() or new.dots.keys() <= old.dots.keys(), "dots join and leave"
    check_outside_in(old, new)

    # In a count by ones, going from the outside in comes to the same as filling every new group.
    if len(new.dots) - len(old.dots) in (0, 1):
        check_no_room_is_wasted(old, new)

    for ring in rings_of(new):
        assert all(are_neighbors(group, ring) for group in old.groups if group <= set(ring))
    for ring in rings_of(old):
        assert all(are_neighbors(host, ring) for host in new.groups), "a ring is scattered"


def check_outside_in(old, new):
    nesting = [[set(new.dots)]] + groups_by_depth(new)
    for alike in groups_by_depth(old):
        whole = sum(group <= new.dots.keys() for group in alike)
        assert whole == most_that_fit(alike, [len(new.dots)]), "too few groups stay on the screen"
        for hosts, inner in zip(nesting, nesting[1:]):
            for host in hosts:
                landed = [group for group in alike if group <= host]
                parts = [part for part in inner if part <= host]
                whole = sum(group <= part for group in landed for part in parts)
                assert whole == most_that_fit(landed, map(len, parts)), "too few groups go on whole"


def check_no_room_is_wasted(old, new):
    """A new group may only have room to spare for groups of a size if none of those was broken up."""
    for size in {len(group) for group in old.groups}:
        supply = [group for group in old.groups if len(group) == size]
        for room in {len(host) for host in new.groups}:
            arrivals = [sum(group <= host for group in supply) for host in new.groups if len(host) == room]
            if sum(arrivals) < len(supply):
                assert set(arrivals) == {room // size}, f"a group of {size} is broken up needlessly"


def most_that_fit(groups, rooms):
    """Taking the smallest first is best, since the groups are all of one size, or there are just two."""
    for fitted, size in enumerate(sorted(map(len, groups))):
        rooms = sorted(rooms)
        if rooms[-1] < size:
            return fitted
        rooms[-1] -= size
    return len(groups)


def groups_by_depth(picture):
    depths = collections.defaultdict(list)
    for group in picture.groups:
        depths[sum(group < other for other in picture.groups)].append(group)
    return [depths[depth] for depth in sorted(depths)]


def rings_of(picture):
    """Returns each innermost group's dots, in their order around it."""
    rings = []
    for group in picture.groups:
        if not any(other < group for other in picture.groups):
            hub = center_of([picture.dots[dot][0] for dot in group])
            rings.append(sorted(group, key=lambda dot: cmath.phase(picture.dots[dot][0] - hub)))
    return rings


def are_neighbors(dots, ring):
    return sum(dot in dots and ring[at - 1] not in dots for at, dot in enumerate(ring)) <= 1


def check_travel(root, view, old, new):
    assert all(view(scene, "opacity") == "0" for scene in root.findall(SCENES))
    cast, ink = dots_of(root), root.find(f"{SCENES}/{SVG}text").get("fill")
    present = old.dots | new.dots
    for dot, (center, _) in present.items():
        assert cast[dot].color(view) == old.colors.get(dot, ink)
        if dot not in old.dots or dot not in new.dots:
            assert cast[dot].center(view) == center
    assert all(drawn.radius(view) == 0 for dot, drawn in enumerate(cast) if dot not in present)


def check_no_dot_flickers(root, pictures, length):
    """A dot only shows or vanishes by joining or leaving, which takes all the time that the rest travel."""
    for dot, drawn in enumerate(dots_of(root)):
        times, sizes = drawn.size_track()
        keys = [at for at in range(1, len(sizes)) if (sizes[at - 1] == "0") != (sizes[at] == "0")]
        moves = [at for at in range(1, len(pictures)) if (dot in pictures[at - 1].dots) != (dot in pictures[at].dots)]
        for key, move in zip(keys, moves, strict=True):
            assert abs(times[key - 1] * length - (move - 0.5)) <= ROUNDING
            assert abs(times[key] * length - (move - 0.1)) <= ROUNDING
