#!/usr/bin/env python3
"""Generates jobs with borders, hems, motifs and matches, and works out by brute force whether each can
be laid. If it can, its layout is audited, and if not, it has to be refused. Each is tried twice more
with `arrow` lines."""
import collections
import itertools
import random

from audit import nest
from audit.cutting import RING_MISS, bearers, is_in_place_across, laid_shape, miss, motif_miss, points_as_asked, seams
from audit.reading import Row, read_job
from program import printed_if_it_fails, refusal, seeds
from random_jobs import flaw_line, search_options, word

# Outlines with their hems. The third has a corner in its hem, and the fourth an arch.
SHAPES = [
    ([0, 4j, 3 + 4j, 3], [0, 3]),
    ([0, 1 + 6j, 5], [0, 5]),
    ([0, -1 + 2j, 2 + 5j, 4 + 2j, 3, 2], [0, 3]),
    ([0, 2 + 4j, 4, 2 + 1j], [0, 4]),
]
REFUSALS = ["narrower", "out of a border", "hem faces", "can't match", "along with", "those above", "that place"]
REFUSALS += ["isn't `two-way`", "has a motif", "point the same way", "`arrow` lines"]


def piece_lines(rng, name, is_pair, has_hem, unit):
    """Lengths are whole units, so that pieces often just fit or just meet, and often just don't."""
    outline, hem = rng.choice(SHAPES)
    turn, side = rng.choice([1, -1, 1j, -1j, 0.6 + 0.8j]), rng.choice([1, -1])

    def drawn(*spots):
        return " ".join(word(complex(spot.real, side * spot.imag) * turn * unit + 7) for spot in spots)

    return [
        f"piece {name}",
        f"cut {rng.choice([1, 1, 2, 3])} {'pairs' if is_pair else ''}",
        f"allowance {rng.choice([0, 1, unit, unit, 2 * unit]):.2f}",
        f"grain {drawn(1 + 1j, 2 + 1j)}",
        rng.choice(["", "crosswise", "crosswise"]),
        f"outline {drawn(*outline)}",
        f"hem {drawn(*rng.sample(hem, 2))}" if has_hem else "",
        *(f"point {spot} {drawn(corner)}" for spot, corner in zip("ab", rng.sample(outline, 2))),
    ]


def job_text(rng):
    unit = rng.choice([1.35, 2.5, 4.05])
    width = rng.randint(7, 16)
    lines = [f"width {width * unit:.2f}"] + [flag for flag in ["two-way", "reversible"] if rng.random() < 0.7]
    edges = rng.choice([[], ["top"], ["bottom"], ["top", "bottom"], ["top", "bottom"]])
    lines += [f"border {edge} {rng.choice([0, 0.01, unit, unit, 3 * unit]):.2f}" for edge in edges]
    ways = rng.choice([["along"], ["across"], ["along", "across"]])
    lines += [f"repeat-{way} {rng.choice([1, 1, 2, 5]) * unit:.2f}" for way in ways]
    lines += [flaw_line(rng, width * unit) for _ in range(rng.randint(0, 3))]

    is_pair = [rng.random() < 0.4 for _ in range(rng.randint(1, 4))]
    for index in range(len(is_pair)):
        lines += piece_lines(rng, f"p{index}", is_pair[index], edges and rng.random() < 0.6, unit)

    def hand(choices):
        index = rng.randrange(len(is_pair))
        return f"p{index}{rng.choice(choices) if is_pair[index] else ''}"

    for _ in range(rng.randint(0, 3)):
        lines.append(f"match {hand(['.left', '.right'])}.a {hand(['.left', '.right'])}.b")
    for _ in range(rng.randint(0, 2)):
        given = rng.sample(ways, rng.randint(1, len(ways)))
        place = [f"{rng.randint(0, width) * unit:.2f}" if way in given else "any" for way in ["along", "across"]]
        lines.append(f"motif {hand(['', '.left', '.right'])}.{rng.choice('ab')} {','.join(place)}")
    return "\n".join(lines)


def with_arrow_lines(rng, text):
    ways = ["", "", "\narrow bolt", "\narrow cut-end"]
    return "\n".join(line + (rng.choice(ways) if line.startswith("piece") else "") for line in text.splitlines())


def hundredths(length):
    return round(length * 100)


def tail_levels(job, row):
    """Returns every level, in hundredths, at which a row's tail leaves it in its place across the cloth."""
    offsets = [hundredths(corner.imag) for corner in laid_shape(job, row._replace(tail=0))[0]]
    on_cloth = range(-min(offsets), hundredths(job.cloth["width"]) - max(offsets) + 1)

    def fits(y):
        return is_in_place_across(job, row._replace(tail=y / 100 * 1j))

    # A hem is at an edge, and any other piece fits everywhere between two places where it does.
    if job.pieces[row.name].hem:
        return set(filter(fits, [*on_cloth[:1], *on_cloth[-1:]]))
    first = next(filter(fits, on_cloth), None)
    return set() if first is None else set(range(first, next(filter(fits, reversed(on_cloth))) + 1))


def lay_by_matches(job, hand, is_turned):
    """Returns a row for each hand that's matched with this one, whose tail is at the origin."""
    rows = {hand: Row(*hand, 0, is_turned)}
    joins = [(first, second) for first, second, closes_ring in seams(job) if not closes_ring]
    for _, (first, second) in itertools.product(joins, joins):
        for known, new in (first, second), (second, first):
            if known[:2] in rows and new[:2] not in rows:
                row = Row(*new[:2], 0, is_turned)
                [(_, there)], [(_, here)] = bearers(job, rows.values(), known), bearers(job, [row], new)
                rows[new[:2]] = row._replace(tail=there - here)
    return list(rows.values())


def match_misses(job, rows):
    return [
        miss(job, a - b)
        for first, second, _ in seams(job)
        for (_, a), (_, b) in itertools.product(bearers(job, rows, first), bearers(job, rows, second))
    ]


def can_lay_group(job, rows):
    """Slides these rows together through one whole repeat each way. The cloth has no end, so neither
    flaws nor other copies can stop them."""
    if not all(points_as_asked(job, row) for row in rows):
        return False

    misses = match_misses(job, rows)
    motifs = [(spot, place) for side, place in job.motifs for _, spot in bearers(job, rows, side)]
    if any(missed > RING_MISS for missed in misses) or (motifs and rows[0].is_turned):
        return False

    # Only a near match with itself leaves a matched piece free to be turned over, if it still holds then.
    piece = job.pieces[rows[0].name]
    is_free = not motifs and len(rows) == 1 and all(missed > 0 and piece.count == 1 for missed in misses)
    may_turn_over = is_free and "reversible" in job.cloth and not piece.is_pair
    levels = [tail_levels(job, row) for row in rows]
    over = rows[0]._replace(mark="(turn over)")
    if may_turn_over and all(missed <= RING_MISS for missed in match_misses(job, [over])):
        levels[0] |= tail_levels(job, over)

    along, across = [hundredths(job.cloth.get(f"repeat-{way}", 0.01)) for way in ("along", "across")]
    places = [{(y - hundredths(row.tail.imag)) % across for y in ys} for row, ys in zip(rows, levels)]
    return any(
        all(motif_miss(job, spot + x / 100, (place[0], None)) == 0 for spot, place in motifs) for x in range(along)
    ) and any(
        all(motif_miss(job, spot + y / 100 * 1j, (None, place[1])) == 0 for spot, place in motifs)
        for y in set.intersection(*places)
    )


def stuck_pieces(job):
    """Returns the name of each piece whose group can't be laid."""
    turns = [False, True] if "two-way" in job.cloth else [False]
    return {
        name
        for name, piece in job.pieces.items()
        for mark in (["left", "right"] if piece.is_pair else [""])
        if not any(can_lay_group(job, lay_by_matches(job, (name, mark), is_turned)) for is_turned in turns)
    }


def try_job(text, options):
    """Returns the kinds of rows that were audited, or the kind of refusal."""
    job = read_job(text)
    stuck = stuck_pieces(job)
    if not stuck:
        _, rows, _ = nest(text, *options)
        hems = {(row.mark, row.is_turned) for row in rows if job.pieces[row.name].hem}
        return hems | {(row.mark, way) for row in rows if (way := job.pieces[row.name].arrow)} | {"laid"}

    message = refusal(text)
    assert any(name in message for name in stuck), message
    return {reason for reason in REFUSALS if reason in message}


seen = collections.Counter()
for seed in seeds(400):
    rng = random.Random(seed)
    text, options = job_text(rng), search_options(rng, seed)
    for version in text, with_arrow_lines(rng, text), with_arrow_lines(rng, text):
        with printed_if_it_fails(version, *options):
            seen.update(try_job(version, options))

assert len(seen) == 17 + len(REFUSALS), f"some kind of hem, arrow or refusal was never tried, only {seen}"
