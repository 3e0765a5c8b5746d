"""Measures shapes and rings. A point is a complex number."""
import cmath
import math

# Places are rounded to whole units. That can move each end of two spokes by half a unit's diagonal.
SPOKE_ROUNDING = 4 * math.hypot(0.5, 0.5)


def distance_to_polygon(point, corners):
    edges = list(zip(corners, corners[1:] + corners[:1]))
    turns = [((point - a) * (b - a).conjugate()).imag for a, b in edges]
    if all(turn > 0 for turn in turns) or all(turn < 0 for turn in turns):
        return 0
    distances = []
    for a, b in edges:
        along = 0 if a == b else min(max(((point - a) / (b - a)).real, 0), 1)
        distances.append(abs(point - a - along * (b - a)))
    return min(distances)


def center_of(points):
    return sum(points) / len(points)


def is_even_ring(points):
    """Whether the points are evenly spaced around a circle."""
    hub = center_of(points)
    spokes = sorted((point - hub for point in points), key=cmath.phase)
    evens = [spokes[0] * cmath.rect(1, math.tau * step / len(spokes)) for step in range(len(spokes))]
    return all(abs(spoke - even) <= SPOKE_ROUNDING for spoke, even in zip(spokes, evens))
