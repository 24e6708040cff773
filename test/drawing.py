#!/usr/bin/env python3
"""Audits the built program's layouts of the examples, of narrow pieces and of a large job."""
from audit import nest
from audit.picture import BLUE, GREEN, shapes
from program import example

gown = example("gown.txt")

# Laying the largest first takes 4053 mm, so this shows that the search pays.
length, rows, _ = nest(gown, "--tries", 2000)
assert len(rows) == 17
assert length < 3500, length

# The lace has five matches, so its ten points fall on five places in the repeat.
_, rows, picture = nest(example("lace-gown.txt"), "--tries", 2000)
assert len(rows) == 17
places = sorted(
    (round(point.real * 100) % 15240, round(point.imag * 100) % 12700)
    for [point], _ in shapes(picture, BLUE)
)
assert len(places) == 10 and places[::2] == places[1::2], places

# The border lace has a motif on the bodice, and one on the hem below it.
border_gown = example("border-gown.txt")
length, rows, picture = nest(border_gown)
assert len(rows) == 8
places = sorted((round(point.real * 100) % 15240, point.imag) for [point], _ in shapes(picture, GREEN))
assert places == [(7620, 420), (7620, 1400)], places

# Its bodice backs stand the same way up as the front, and that costs no lace.
assert [row.is_turned for row in rows if row.name.startswith("bodice")] == [False] * 3
assert length == 2313, length

# Narrow bands, straight or bent and in every direction, have room for names that are easy to read.
bands = "width 1400\n"
for outline in "0,0 600,0 600,20 0,20", "0,0 600,0 600,20 20,20 20,600 0,600":
    for arrow in "15,10", "10,15":
        for name in "waist-stay", "腰带":
            bands += f"piece {name}{len(bands)}\ncut 1 pair\nallowance 5\ngrain 10,10 {arrow}\noutline {outline}\n"
_, rows, picture = nest(bands + "piece 袖口\ncut 1\nallowance 0\ngrain 1,1 2,1\noutline 0,0 30,0 30,60 0,60", "--tries", 0)
assert all(float(name.get("font-size")) >= 8 for name in picture.findall("{*}text")[-len(rows) :])

# The most copies that a piece can have.
_, rows, _ = nest(gown.replace("cut 4", "cut 999"), "--tries", 0)
assert len(rows) == 1012
_, rows, _ = nest(border_gown.replace("skirt-front\n  cut 1", "skirt-front\n  cut 999"), "--tries", 0)
assert len(rows) == 1006
_, rows, _ = nest(gown.replace("cut 4", "cut 999\narrow cut-end"), "--tries", 0)
assert sum(row.is_turned for row in rows) >= 999
