#!/usr/bin/env python3
"""Audits the built program's layouts of the examples and of a large job."""
import pathlib

from audit import BLUE, nest, shapes

EXAMPLES = pathlib.Path(__file__).resolve().parent.parent / "examples"
gown = (EXAMPLES / "gown.txt").read_text()

# Laying the largest first takes 4053 mm, so this shows that the search pays.
length, rows, _ = nest(gown, "--tries", 2000)
assert len(rows) == 17
assert length < 3500, length

# The lace has five matches, so its ten points fall on five places in the repeat.
_, rows, picture = nest((EXAMPLES / "lace-gown.txt").read_text(), "--tries", 2000)
assert len(rows) == 17
places = sorted(
    (round(point.real * 100) % 15240, round(point.imag * 100) % 12700)
    for [point], _ in shapes(picture, BLUE)
)
assert len(places) == 10 and places[::2] == places[1::2], places

# The most copies that a piece can have.
_, rows, _ = nest(gown.replace("cut 4", "cut 999"), "--tries", 0)
assert len(rows) == 1012
