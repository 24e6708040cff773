#!/usr/bin/env python3
"""Rule 10 of NOTES.md, on jobs from specks and slivers to 100 m: each gets a layout, or is refused with
a reason."""
import cmath
import collections
import math
import random

from program import printed_if_it_fails, run, seeds
from random_jobs import star, word


def length(rng, scale, least=0):
    return f"{max(least, rng.choice([0, 0.01, 0.1, scale * rng.random(), scale / 2, scale])):.2f}"


def piece_lines(rng, name, is_pair, scale, has_hem):
    squeeze, turn = rng.choice([1, 1, 0.1, 0.001]), rng.choice([1, 1j, cmath.rect(1, rng.uniform(0, math.tau))])
    outline = [complex(spot.real, spot.imag * squeeze + 0.01 * (spot.imag > 0)) * turn for spot in star(rng, 0, scale)]
    tail = rng.choice([0, outline[0], complex(rng.uniform(-4e4, 4e4), rng.uniform(-4e4, 4e4))])
    grain = outline[:2] if has_hem else [tail, tail + rng.choice([0.01, 0.01 + 0.01j, turn * scale, 5e4j])]
    return [
        f"piece {name}",
        f"cut {rng.choice([1, 1, 1, 2, 3])} {'pairs' if is_pair else ''}",
        f"allowance {length(rng, scale)}",
        f"grain {' '.join(map(word, grain))}",
        rng.choice(["", "crosswise"]),
        rng.choice(["", "", "", "", "arrow bolt", "arrow cut-end"]),
        f"outline {' '.join(map(word, outline))}",
        f"hem {' '.join(map(word, grain))}" if has_hem else "",
        *(f"point {spot} {word(corner)}" for spot, corner in zip("ab", rng.sample(outline, 2))),
    ]


def job_text(rng, scale):
    width = min(1e5, scale * rng.choice([1, 2, 3, 5, 8]))
    lines = [f"width {width:.2f}"] + [flag for flag in ["two-way", "reversible"] if rng.random() < 0.7]
    ways = rng.choice([[], ["along"], ["across"], ["along", "across"]])
    lines += [f"repeat-{way} {length(rng, scale, max(0.01, scale / 300))}" for way in ways]
    edges = rng.choice([[], [], ["top"], ["bottom"], ["top", "bottom"]])
    lines += [f"border {edge} {length(rng, scale)}" for edge in edges]
    for _ in range(rng.randint(0, 3)):
        spots = [complex(rng.uniform(0, 2 * scale), rng.choice([0, width, rng.uniform(0, width)])) for _ in range(2)]
        lines.append(f"flaw {' '.join(map(word, spots[: rng.randint(1, 2)]))} margin {length(rng, scale)}")

    is_pair = [rng.random() < 0.3 for _ in range(rng.randint(1, 3))]
    for index in range(len(is_pair)):
        lines += piece_lines(rng, f"p{index}", is_pair[index], scale, edges and rng.random() < 0.5)

    def hand():
        index = rng.randrange(len(is_pair))
        return f"p{index}{rng.choice(['.left', '.right']) if is_pair[index] else ''}"

    if ways:
        lines += [f"match {hand()}.a {hand()}.b" for _ in range(rng.randint(0, 3))]
        place = [length(rng, scale) if way in ways else "any" for way in ["along", "across"]]
        lines.append(rng.choice(["", "", f"motif {hand()}.a {','.join(place)}"]))
    return "\n".join(lines)


seen = collections.Counter()
for seed in seeds(2000):
    rng = random.Random(seed)
    scale = rng.choice([0.02, 0.05, 0.2, 1, 10, 100, 3000, 50000])
    text, grid = job_text(rng, scale), rng.choice([step for step in [0.1, 0.37, 1, 7, 100] if step >= min(100, scale / 200)])
    options = ["--tries", 32, "--grid", grid]
    with printed_if_it_fails(text, *options):
        done = run(text, *options, drawing="/dev/null")
        outcome = (done.exit_code, done.stdout[:6], done.stderr[:6])
        assert outcome in [(0, "Unroll", ""), (1, "", "gown: "), (2, "", "gown: ")], done
    seen[done.exit_code] += 1

assert seen[0] > seen.total() / 5, f"too few jobs were laid: {seen}"
