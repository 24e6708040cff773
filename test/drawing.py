#!/usr/bin/env python3
"""Runs the built program on the examples and on a large job, and measures the drawings that it
saves. This shares no code with the program's own check."""
import itertools
import math
import os
import pathlib
import subprocess
import xml.etree.ElementTree as xml

EXAMPLES = pathlib.Path(__file__).resolve().parent.parent / "examples"
INK, RED, BLUE = "#333333", "#d62828", "#1d4ed8"
EPSILON = 1e-6


def nest(job, tries):
    """Returns the length that's printed, and the drawing."""
    command = [os.environ["PROGRAM"], job, "out.svg", "--tries", str(tries)]
    printed = subprocess.run(command, check=True, capture_output=True, text=True).stdout
    return float(printed.split()[1]), xml.parse("out.svg").getroot()


def shapes(picture, color):
    """Returns each shape of this color, as its corners and how far its paint reaches past them."""
    found = []
    for node in picture.iter():
        if node.get("fill") == color and node.tag.endswith("circle"):
            found.append(([complex(float(node.get("cx")), float(node.get("cy")))], float(node.get("r"))))
        elif node.get("fill") == color:
            corners = [complex(*map(float, point.split(","))) for point in node.get("points").split()]
            found.append((corners, float(node.get("stroke-width")) / 2))
    return found


def edges(corners):
    return list(zip(corners, corners[1:] + corners[:1]))


def cross(a, b):
    return (a.conjugate() * b).imag


def distance(point, a, b):
    along = 0 if a == b else min(1, max(0, ((point - a) / (b - a)).real))
    return abs(a + along * (b - a) - point)


def is_inside(point, corners):
    turns = [(a - point).conjugate() * (b - point) for a, b in edges(corners)]
    return abs(sum(math.atan2(turn.imag, turn.real) for turn in turns)) > math.pi


def straddles(a, b, c, d):
    return cross(b - a, c - a) * cross(b - a, d - a) < -EPSILON


def check_apart(first, second):
    for (ours, _), (theirs, _) in [(first, second), (second, first)]:
        assert not is_inside(ours[0], theirs)
        for (a, b), (c, d) in itertools.product(edges(ours), edges(theirs)):
            assert distance(a, c, d) >= first[1] + second[1] - EPSILON
            assert not (straddles(a, b, c, d) and straddles(c, d, a, b))


def check_layout(length, picture, count):
    pieces = shapes(picture, INK)
    assert len(pieces) == count
    for corners, reach in pieces:
        for corner in corners:
            assert reach - EPSILON <= corner.real <= length - reach + EPSILON
            assert reach - EPSILON <= corner.imag <= 1400 - reach + EPSILON

    extents = [
        (min(c.real for c in corners) - reach, max(c.real for c in corners) + reach, (corners, reach))
        for corners, reach in pieces + shapes(picture, RED)
    ]
    for (a_start, a_end, a), (b_start, b_end, b) in itertools.combinations(extents, 2):
        if a_start <= b_end and b_start <= a_end:
            check_apart(a, b)


# Laying the largest first takes 4053 mm, so this shows that the search pays.
length, picture = nest(EXAMPLES / "gown.txt", 2000)
check_layout(length, picture, 17)
assert length < 3500, length

# The lace has five matches, so its ten points fall on five places in the repeat.
length, picture = nest(EXAMPLES / "lace-gown.txt", 2000)
check_layout(length, picture, 17)
places = sorted(
    (round(point.real * 100) % 15240, round(point.imag * 100) % 12700)
    for [point], _ in shapes(picture, BLUE)
)
assert len(places) == 10 and places[::2] == places[1::2], places

# The most copies that a piece can have.
many = (EXAMPLES / "gown.txt").read_text().replace("cut 4", "cut 999")
pathlib.Path("many.txt").write_text(many)
check_layout(*nest("many.txt", 0), 1012)
