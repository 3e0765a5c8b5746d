"""Reads one resting picture from the file, and checks it against the scene that's due."""
import collections
import math

from arithmetic import captions_of
from film import SCENES, STAGE, SVG, dots_of, numbers_in, outlines_of, scale_of
from geometry import center_of, distance_to_polygon, is_even_ring

# A ring of up to this many dots has no two of one color.
RAINBOW = 337

# Upper bounds for DejaVu Sans, as fractions of the font size.
WIDTHS = collections.defaultdict(lambda: 0.64, {" ": 0.36, "m": 0.98} | dict.fromkeys("w=+×", 0.84))
DESCENT = 0.24

# Dots go by their order in the file, and each has a center and a radius. Each group is a set of
# dots, and the whole of a product counts as one.
Picture = collections.namedtuple("Picture", "dots colors groups")


def check_picture(root, view, scene):
    """Returns the picture, for the checks of moves."""
    backdrop = shown_backdrop(root, view)
    check_painting(root, backdrop)

    dots, colors = shown_dots(root, view)
    assert len(dots) == scene.number
    check_dots_are_apart(dots)

    lines = backdrop.findall(SVG + "text")
    assert tuple(line.text for line in lines) == captions_of(scene)
    check_captions_fit(root, lines)
    check_dots_are_on_stage(root, dots, lines[0])

    groups = outlined_groups(backdrop, dots, root.find(SVG + "rect").get("fill"))
    check_colors(colors, groups)
    if scene.pair:
        check_interlude(scene.pair, groups, dots)
        return Picture(dots, colors, groups)

    check_nesting(set(dots), scene.factors, groups, dots)
    picture = Picture(dots, colors, [set(dots)] + groups)
    if scene.table:
        check_table(picture, scene.table)
    return picture


def shown_backdrop(root, view):
    """Returns the one element of outlines and captions that shows, which has to show in full."""
    [backdrop] = [each for each in root.findall(SCENES) if view(each, "opacity") != "0"]
    assert view(backdrop, "opacity") == "1"
    return backdrop


def check_painting(root, backdrop):
    """The dots have to go on top, and the outlines be rounded and drawn to the same scale."""
    stage = root.find(STAGE)
    assert stage is root[-1], "the dots are painted over"
    for outlines in backdrop.findall(SVG + "g"):
        assert outlines.get("transform") == stage.get("transform")
        assert outlines.get("stroke-linecap") == outlines.get("stroke-linejoin") == "round"


def shown_dots(root, view):
    dots, colors = {}, {}
    for index, dot in enumerate(dots_of(root)):
        radius = dot.radius(view)
        if radius > 0:
            dots[index] = (dot.center(view), radius)
            colors[index] = dot.color(view)
    return dots, colors


def check_dots_are_apart(dots):
    discs = list(dots.values())
    for index, (center, radius) in enumerate(discs):
        assert all(abs(center - other) > radius + reach for other, reach in discs[:index])


def check_captions_fit(root, lines):
    """Each line has to be on the screen, and clear of the one above."""
    _, _, width, height = numbers_in(root.get("viewBox"))
    assert root.get("text-anchor") == "middle"
    bottom = 0
    for line in lines:
        middle, baseline, size = (int(line.get(name)) for name in ("x", "y", "font-size"))
        reach = size * sum(WIDTHS[character] for character in line.text) / 2
        assert reach <= middle <= width - reach, "a caption runs off the side"
        assert baseline - size >= bottom, "a caption's lines overlap"
        bottom = baseline + DESCENT * size
    assert bottom <= height, "a caption runs off the bottom"


def check_dots_are_on_stage(root, dots, caption):
    scale = scale_of(root.find(STAGE))
    width = numbers_in(root.get("viewBox"))[2] / scale
    caption_top = (int(caption.get("y")) - int(caption.get("font-size"))) / scale
    for center, radius in dots.values():
        assert radius <= center.real <= width - radius
        assert radius <= center.imag <= caption_top - radius


def outlined_groups(backdrop, dots, paper):
    """Returns, for each outline, the set of dots that lie wholly inside it."""
    groups, shades = [], []
    for path, corners, reach in outlines_of(backdrop):
        inside = set()
        for index, (center, radius) in dots.items():
            distance = distance_to_polygon(center, corners)
            if distance + radius <= reach:
                inside.add(index)
            else:
                assert distance - radius >= reach, "an outline cuts through a dot"
        assert not any(group <= inside for group in groups), "an outline is painted over"
        behind = [paper] + [shade for group, shade in zip(groups, shades) if inside < group]
        assert path.get("stroke") == path.get("fill") != behind[-1], "an outline doesn't show"
        groups.append(inside)
        shades.append(path.get("fill"))
    return groups


def check_colors(colors, groups):
    outermost = [group for group in groups if not any(group < other for other in groups)]
    alike = [{dot for dot in colors if colors[dot] == color} for color in set(colors.values())]
    if outermost:
        assert sorted(alike, key=min) == sorted(outermost, key=min)
    else:
        assert len(alike) >= min(len(colors), RAINBOW)


def check_interlude(pair, groups, dots):
    assert [len(group) for group in groups] == list(pair) and not groups[0] & groups[1]
    assert max(dots[dot][0].real for dot in groups[0]) < min(dots[dot][0].real for dot in groups[1])
    for group in groups:
        check_ring([{dot} for dot in group], dots)


def check_nesting(members, factors, groups, dots):
    if len(factors) <= 1:
        assert len(members) == math.prod(factors)
        assert not any(group < members for group in groups)
        check_ring([{dot} for dot in members], dots)
        return
    inner = [group for group in groups if group < members]
    parts = [group for group in inner if not any(group < other for other in inner)]
    assert len(parts) == factors[0] and set().union(*parts) == members
    check_ring(parts, dots)
    for part in parts:
        check_nesting(part, factors[1:], inner, dots)


def check_ring(parts, dots):
    """The parts, each a set of dots, have to be evenly spaced around a circle."""
    centers = [center_of([dots[dot][0] for dot in part]) for part in parts]
    assert is_even_ring(centers), "a ring isn't round and even"


def check_table(picture, size):
    members = [dot for group in picture.groups if len(group) == size for dot in group]
    assert sorted(members) == sorted(picture.dots), "a dot isn't in one of the table's groups"
