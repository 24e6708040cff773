#!/usr/bin/env python3
"""Audits the arrows of awkward pieces, whose grains are short, long, on the outline, across a notch or
far away."""
import cmath
import math
import random

from audit import nest
from audit.picture import FULL_ARROW, is_drawn_as_written, points
from audit.reading import read_job
from program import printed_if_it_fails, seeds
from random_jobs import star, word


def awkward_outline(rng):
    long = rng.choice([2, 12, 19.99, 20, 20.05, 21, 24, 60, 300])
    wide = rng.choice([1, 3, 6, 15, 25, 300])
    bar = min(long, wide) / rng.choice([3, 10])
    return rng.choice([
        [0, long, long + wide * 1j, wide * 1j],
        [0, long, long / 2 + wide * 1j],
        [0, long / 2 - wide * 0.3j, long, long / 2 + wide * 0.7j],
        # An L, a U, and a stem that has room only in one thin branch.
        [0, long, long + bar * 1j, bar + bar * 1j, bar + wide * 1j, wide * 1j],
        [0, long, long + wide * 1j, long - bar + wide * 1j, long / 2 + bar * 1j, bar + wide * 1j, wide * 1j],
        [0, 8, 8 + 101j, 8 + long + 101j, 8 + long + (101 + bar) * 1j, 8 + (101 + bar) * 1j, 8 + 300j, 300j],
        star(rng, 0, rng.choice([3, 15, 100])),
    ])


def grain(rng, outline):
    way = rng.choice([1, -1, 1, -1, 1j, 0.6 + 0.8j, cmath.rect(1, rng.uniform(0, math.tau))])
    tail = rng.choice([rng.choice(outline), sum(outline) / len(outline), 400 - 300j])
    return rng.choice([
        rng.sample(outline, 2),
        [tail, tail + way * rng.choice([0.02, 1, 19.99, 20, 100])],
        [tail, tail + way * rng.choice([0.02, 1, 19.99, 20, 100])],
    ])


def job_text(rng):
    lines = ["width 500", "two-way", "reversible", "repeat-along 7"]
    for index in range(4):
        outline, is_pair = awkward_outline(rng), rng.random() < 0.4
        name = rng.choice(["", "tab", "modesty-panel", "袖口"]) + str(index)
        lines += [
            f"piece {name}",
            "cut 1 pair" if is_pair else "cut 2",
            f"allowance {rng.choice([0, 1, 15])}",
            f"grain {' '.join(map(word, grain(rng, outline)))}",
            f"outline {' '.join(map(word, outline))}",
            f"point p {word(rng.choice(outline))}",
            rng.choice(["", "crosswise"]),
            rng.choice(["", "arrow bolt", "arrow cut-end", f"motif {name}.p 3,any"]),
        ]
    return "\n".join(lines)


seen = set()
for seed in seeds(300):
    text, options = job_text(random.Random(seed)), ["--tries", 0]
    with printed_if_it_fails(text, *options):
        _, _, picture = nest(text, *options)
    if any(is_drawn_as_written(piece.outline, piece.tail, piece.head) for piece in read_job(text).pieces.values()):
        seen.add("as written")
    for tail, head, *_ in map(points, picture.findall("{*}polyline")):
        seen.add((abs(head - tail) < FULL_ARROW - 0.005, head.real < tail.real))

assert len(seen) == 5, f"some kind of arrow was never audited, only {seen}"
