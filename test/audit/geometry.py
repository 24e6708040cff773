"""Plane geometry. A shape is its corners, and how far it reaches past them."""
import functools
import itertools
import math
from fractions import Fraction

EPSILON = 1e-6


def edges(corners):
    return list(zip(corners, corners[1:] + corners[:1]))


def cross(a, b):
    return (a.conjugate() * b).imag


def distance(spot, a, b):
    along = 0 if a == b else min(1, max(0, ((spot - a) / (b - a)).real))
    return abs(a + along * (b - a) - spot)


def is_inside(spot, corners):
    turns = [(a - spot).conjugate() * (b - spot) for a, b in edges(corners)]
    return abs(sum(math.atan2(turn.imag, turn.real) for turn in turns)) > math.pi


def straddles(a, b, c, d):
    return cross(b - a, c - a) * cross(b - a, d - a) < -EPSILON


@functools.cache
def covers(corners, tail, head):
    """All of a line is inside or on an outline. This is exact: the line is turned onto the x axis, and
    each stretch of that axis which is inside just above it, or just below, is ticked off."""
    def hundredths(spot):
        return round(spot.real * 100), round(spot.imag * 100)

    run, rise = hundredths(head - tail)
    turned = [(run * x + rise * y, run * y - rise * x) for x, y in (hundredths(c - tail) for c in corners)]
    stretches = []
    for side in 1, -1:
        crossings = sorted(
            Fraction(ax * by - bx * ay, by - ay)
            for (ax, ay), (bx, by) in edges(turned)
            if (side * ay > 0) != (side * by > 0)
        )
        stretches += zip(crossings[::2], crossings[1::2])

    reached = 0
    for start, end in sorted(stretches):
        if start <= reached:
            reached = max(reached, end)
    return reached >= run * run + rise * rise


@functools.cache
def longest_line(corners):
    """Returns the length of the longest line along the cloth that's inside an outline, to about 0.02 mm.
    That's always next to a corner."""
    longest, levels = 0, {round(corner.imag + shift, 2) for corner in corners for shift in (-0.01, 0.01)}
    for y in levels - {corner.imag for corner in corners}:
        crossings = sorted(
            (a + (b - a) * (y - a.imag) / (b - a).imag).real for a, b in edges(corners) if (a.imag > y) != (b.imag > y)
        )
        longest = max([longest] + [end - start for start, end in zip(crossings[::2], crossings[1::2])])
    return longest


def check_apart(first, second):
    for (ours, _), (theirs, _) in [(first, second), (second, first)]:
        assert not is_inside(ours[0], theirs)
        for (a, b), (c, d) in itertools.product(edges(ours), edges(theirs)):
            assert distance(a, c, d) >= first[1] + second[1] - EPSILON
            assert not (straddles(a, b, c, d) and straddles(c, d, a, b))
