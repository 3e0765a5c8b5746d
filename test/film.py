"""Reads what an SVG of the program's shows, at any time in its count."""
import bisect
import functools
import re

SVG = "{http://www.w3.org/2000/svg}"
SCENES = SVG + "g[@class='scene']"
STAGE = SVG + "g[@id='dots']"

# Times are in paces. The file rounds each to within this much.
ROUNDING = 0.001


def numbers_in(text):
    return [float(digits) for digits in re.findall(r"-?[\d.]+", text)]


@functools.cache
def track_of(element, attribute):
    """Returns an attribute's key times, as fractions of the way through, and its value at each."""
    animations = [child for child in element if child.get("attributeName") == attribute]
    if not animations:
        return [0, 1], [element.get(attribute)] * 2
    [animation] = animations
    times = [float(key) for key in animation.get("keyTimes").split(";")]
    values = animation.get("values").split(";")
    assert times[0] == 0 and times[-1] == 1 and times == sorted(set(times))
    assert len(times) == len(values) == len(animation.get("keySplines").split(";")) + 1
    return times, values


def steady(start, end, length):
    """Returns a view of the file, in which whatever is read has to hold still from start to end."""
    @functools.cache
    def view(element, attribute):
        times, values = track_of(element, attribute)
        first = bisect.bisect(times, (start + ROUNDING) / length) - 1
        last = bisect.bisect(times, (end - ROUNDING) / length)
        assert len(set(values[first:last + 1])) == 1, f"{attribute} changes between {start} and {end}"
        return values[first]
    return view


def at_rest(index, count):
    """The view of one of `count` pictures, through its rest. The last rest ends the file."""
    return steady(index, index + 0.5, count - 0.5)


def unanimated(element, attribute):
    """The view of a viewer that can't animate."""
    return element.get(attribute)


def scale_of(group):
    """Returns how many pixels a group draws for a length of 1."""
    return float(re.fullmatch(r"scale\((.*)\)", group.get("transform"))[1])


def outlines_of(scene):
    """Returns each outline's path, its corners, and how far it reaches beyond them."""
    for path in scene.iter(SVG + "path"):
        for polygon in path.get("d").split("Z")[:-1]:
            corners = [complex(*numbers_in(corner)) for corner in polygon.split("L")]
            yield path, corners, float(path.get("stroke-width")) / 2


@functools.lru_cache(maxsize=10_000)
def places_in(path, view):
    """Each dot is a line of no length, which a round stroke thickens into a disc."""
    path_data = view(path, "d")
    assert re.fullmatch(r"(M[\d.]+ [\d.]+h0)+", path_data)
    return [complex(*numbers_in(place)) for place in path_data.split("h0")[:-1]]


class Dot:
    """One of a path's dots, for the whole count. It has a radius of 0 while it isn't in the picture."""

    def __init__(self, path, index):
        self.path, self.index = path, index

    def center(self, view):
        return places_in(self.path, view)[self.index]

    def radius(self, view):
        return float(view(self.path, "stroke-width")) / 2

    def color(self, view):
        return view(self.path, "stroke")

    def size_track(self):
        return track_of(self.path, "stroke-width")


@functools.cache
def dots_of(root):
    stage, dots = root.find(STAGE), []
    assert stage.get("stroke-linecap") == "round"
    for path in stage:
        count = len(places_in(path, unanimated))
        assert all(value.count("M") == count for value in track_of(path, "d")[1]), "a path can't glide"
        dots += [Dot(path, index) for index in range(count)]
    return dots
