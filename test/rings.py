#!/usr/bin/env python3
"""Adds matches to generated jobs one at a time, and works out from the layout so far what each has
to do."""
import random

from audit import nest
from audit.cutting import RING_MISS, bearers, miss, seams
from audit.reading import read_job
from program import printed_if_it_fails, refusal, seeds
from random_jobs import flaw_line, piece_lines

OPTIONS = ["--tries", "32"]


def unmatched_job(rng):
    # The repeat is so fine that any two points are about as likely to meet as not.
    lines = ["width 200"] + [flag for flag in ["two-way", "reversible"] if rng.random() < 0.6]
    ways = rng.choice([["along"], ["across"], ["along", "across"]])
    lines += [f"repeat-{way} {rng.uniform(0.25, 0.45):.2f}" for way in ways] + [flaw_line(rng, 200)]
    for index in range(rng.randint(1, 3)):
        lines += piece_lines(rng, f"p{index}", rng.random() < 0.3)
    return "\n".join(lines)


def side(rng, job):
    name = rng.choice(list(job.pieces))
    return f"{name}{rng.choice(['.left', '.right']) if job.pieces[name].is_pair else ''}.{rng.choice('ab')}"


def add_match(text, layout):
    """Checks a job against the layout that it had without its last match. Returns what kind of match
    that is, and the new layout if there is one."""
    job = read_job(text)
    *above, (first, second, closes_ring) = seams(job)
    if not closes_ring:
        return "joins", nest(text, *OPTIONS)[:2]

    piece, is_one_hand = job.pieces[first.name], first[:2] == second[:2]
    if is_one_hand and piece.points[first.spot] == piece.points[second.spot] and piece.count == 1:
        return "says nothing", None

    (_, a), (_, b) = [bearers(job, layout[1], each)[0] for each in (first, second)]
    missed = miss(job, a - b)
    if missed > RING_MISS:
        assert "bound to miss" in refusal(text)
        return "misses", None

    # README.md has the two cases in which a hand's first match, with itself, may move it.
    matched = nest(text, *OPTIONS)[:2]
    is_first = all(first[:2] not in (a[:2], b[:2]) for a, b, _ in above)
    if is_first and (piece.count > 1 or missed == 0):
        return "holds one hand", matched

    assert matched == layout
    return "closes on one hand" if is_one_hand else "closes", matched


seen = set()
for seed in seeds(60):
    rng = random.Random(seed)
    text = unmatched_job(rng)
    job, layout = read_job(text), nest(text, *OPTIONS)[:2]
    for _ in range(6):
        longer = f"{text}\nmatch {side(rng, job)} {side(rng, job)}"
        with printed_if_it_fails(longer, *OPTIONS):
            kind, matched = add_match(longer, layout)
        seen.add(kind)
        if matched:
            text, layout = longer, matched

assert len(seen) == 6, f"some kind of match was never tried, only {seen}"
