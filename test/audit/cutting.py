"""Lays each piece as its row of the table says, and checks the rules of cutting on that."""
import itertools
import math

from .geometry import EPSILON, check_apart
from .reading import Side

RING_MISS = 10  # In hundredths of a millimeter.


def is_mirrored(row):
    return row.mark in ("right", "(turn over)")


def arrow_ends(job, row):
    """Returns the points of the pattern that are the tail and the head of the row's arrow."""
    piece = job.pieces[row.name]
    return (piece.head, piece.tail) if piece.is_crosswise and is_mirrored(row) else (piece.tail, piece.head)


def locate(job, row, spot):
    """Returns where a cutter who follows the row would find a point of the pattern, to 0.01 mm."""
    tail, head = arrow_ends(job, row)
    if is_mirrored(row):
        tail, head, spot = tail.conjugate(), head.conjugate(), spot.conjugate()
    arrow = head - tail
    offset = (spot - tail) * abs(arrow) / arrow
    found = row.tail - offset if row.is_turned else row.tail + offset
    return complex(round(found.real, 2), round(found.imag, 2))


def laid_shape(job, row):
    piece = job.pieces[row.name]
    return [locate(job, row, corner) for corner in piece.outline], piece.allowance


def is_in_place_across(job, row):
    """The row's hem is on a scalloped edge, and its allowance is clear of any other edge and border."""
    corners, reach = laid_shape(job, row)
    hem = {locate(job, row, corner).imag for corner in job.pieces[row.name].hem}
    is_hem_placed = not hem
    for edge, level, inward in ("top", 0, 1), ("bottom", job.cloth["width"], -1):
        is_hem_edge = edge in job.borders and hem == {level}
        is_hem_placed |= is_hem_edge
        least = 0 if is_hem_edge else job.borders.get(edge, 0) + reach
        if any((corner.imag - level) * inward < least - EPSILON for corner in corners):
            return False
    return is_hem_placed


def check_room(job, rows, length):
    """Rules 1, 2 and 8 of NOTES.md."""
    assert all(is_in_place_across(job, row) for row in rows)
    pieces = [laid_shape(job, row) for row in rows]
    for corners, reach in pieces:
        for corner in corners:
            assert reach - EPSILON <= corner.real <= length - reach + EPSILON

    def extent(shape):
        corners, reach = shape
        return min(c.real for c in corners) - reach, max(c.real for c in corners) + reach, shape

    laid, flaws = list(map(extent, pieces)), list(map(extent, job.flaws))
    neighbors = itertools.chain(itertools.combinations(laid, 2), itertools.product(laid, flaws))
    for (a_start, a_end, a), (b_start, b_end, b) in neighbors:
        if a_start <= b_end and b_start <= a_end:
            check_apart(a, b)

    assert length == math.ceil(max(end for _, end, _ in laid) - EPSILON)


def points_as_asked(job, row):
    return job.pieces[row.name].arrow in (None, "cut-end" if row.is_turned else "bolt")


def check_pieces(job, rows):
    """Rules 3, 4 and 11."""
    assert all(points_as_asked(job, row) for row in rows)
    assert "two-way" in job.cloth or not any(row.is_turned for row in rows)
    for name, piece in job.pieces.items():
        marks = [row.mark for row in rows if row.name == name]
        if piece.is_pair:
            assert sorted(marks) == ["left"] * piece.count + ["right"] * piece.count
        else:
            assert len(marks) == piece.count
            assert set(marks) <= ({"", "(turn over)"} if "reversible" in job.cloth else {""})


def seams(job):
    """Yields the two sides of each match, a hand at a time, and whether it closes a ring."""
    groups = {}
    for line in job.matches:
        is_both_hands = len(line[0]) == 2 and job.pieces[line[0][0]].is_pair
        for each in ["left", "right"] if is_both_hands else [""]:
            first, second = [Side(name, hand[0] if hand else each, spot) for name, *hand, spot in line]
            ours, theirs = [groups.get(side[:2], {side[:2]}) for side in (first, second)]
            yield first, second, ours == theirs
            groups |= dict.fromkeys(ours | theirs, ours | theirs)


def bearers(job, rows, side):
    """Returns each row that a side of a match, or a motif, is about, with where its point falls."""
    return [
        (row, locate(job, row, job.pieces[side.name].points[side.spot]))
        for row in rows
        if row.name == side.name and side.hand in ("", row.mark)
    ]


def miss(job, gap):
    """Returns how far a gap is from whole repeats, in hundredths, in the direction that's worse."""
    ways = [("repeat-along", gap.real), ("repeat-across", gap.imag)]
    return max(
        abs(math.remainder(round(length * 100), round(job.cloth[keyword] * 100)))
        for keyword, length in ways
        if keyword in job.cloth
    )


def check_matches(job, rows):
    """Rule 5. Returns the matched points."""
    found = set()
    for first, second, closes_ring in seams(job):
        pairs = itertools.product(bearers(job, rows, first), bearers(job, rows, second))
        for (a, a_spot), (b, b_spot) in pairs:
            missed = miss(job, a_spot - b_spot)
            assert missed <= (RING_MISS if closes_ring else 0)
            assert a.is_turned == b.is_turned
            if "(turn over)" in (a.mark, b.mark):
                assert first.name == second.name and job.pieces[first.name].count == 1 and missed > 0
            found |= {a_spot, b_spot}
    return found


def motif_miss(job, found, place):
    along, across = place
    return miss(job, complex(0 if along is None else found.real - along, 0 if across is None else found.imag - across))


def check_motifs(job, rows):
    """Rule 9. Returns the motif points."""
    found = set()
    for side, place in job.motifs:
        for row, spot in bearers(job, rows, side):
            assert motif_miss(job, spot, place) == 0 and not row.is_turned and row.mark != "(turn over)"
            found.add(spot)
    return found
