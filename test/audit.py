"""Runs the built program, and holds its printed table and its drawing against each other and
against the job. This reads the job for itself, and shares no code with the program. A point is a
complex number, in millimeters."""
import cmath
import collections
import functools
import itertools
import math
import re
import types
import unicodedata
import xml.etree.ElementTree as xml
from fractions import Fraction

import program

INK, RED, BLUE, GREEN, GOLD = "#333333", "#d62828", "#1d4ed8", "#15803d", "#d4a017"
PEN = 1.5
SMALLEST_NAME = 2
FULL_ARROW, SMALLEST_ARROW = 20, 0.1
RING_MISS = 10  # In hundredths of a millimeter.
EPSILON = 1e-6

# A row of the table. Its mark is "", "left", "right" or "(turn over)".
Row = collections.namedtuple("Row", "name mark tail is_turned")

# One side of a match, or what a motif names. Its hand is "", "left" or "right".
Side = collections.namedtuple("Side", "name hand spot")


def point(word):
    return complex(*map(float, word.split(",")))


def points(node):
    return [point(word) for word in node.get("points").split()]


def read_job(text):
    job = types.SimpleNamespace(cloth={}, flaws=[], borders={}, pieces={}, matches=[], motifs=[])
    for line in text.splitlines():
        match line.partition("#")[0].split():
            case ["piece", name]:
                piece = job.pieces[name] = types.SimpleNamespace(
                    outline=[], points={}, hem=[], is_crosswise=False, arrow=None
                )
            case ["cut", count, *pairs]:
                piece.count, piece.is_pair = int(count), bool(pairs)
            case ["allowance", allowance]:
                piece.allowance = float(allowance)
            case ["grain", tail, head]:
                piece.tail, piece.head = point(tail), point(head)
            case ["crosswise"]:
                piece.is_crosswise = True
            case ["arrow", way]:
                piece.arrow = way
            case ["outline", *words]:
                piece.outline += map(point, words)
            case ["hem", *words]:
                piece.hem = list(map(point, words))
            case ["border", edge, depth]:
                job.borders[edge] = float(depth)
            case ["motif", name, word]:
                piece_name, *hand, spot = name.split(".")
                place = [None if number == "any" else float(number) for number in word.split(",")]
                job.motifs.append((Side(piece_name, "".join(hand), spot), place))
            case ["point", name, word]:
                piece.points[name] = point(word)
            case ["flaw", *words, "margin", margin]:
                job.flaws.append(([point(word) for word in words], float(margin)))
            case ["flaw", *words]:
                job.flaws.append(([point(word) for word in words], 0))
            case ["match", first, second]:
                job.matches.append((first.split("."), second.split(".")))
            case [keyword, *value]:
                job.cloth[keyword] = float(value[0]) if value else True
    return job


def read_row(line):
    label, tail, way = re.split("  +", line.rstrip())
    name, _, mark = label.partition(" ")
    return Row(name, mark, point(tail), {"to the bolt": False, "to the cut end": True}[way])


def is_mirrored(row):
    return row.mark in ("right", "(turn over)")


def arrow_ends(job, row):
    """Returns the points of the pattern that are the tail and the head of the row's arrow."""
    piece = job.pieces[row.name]
    return (piece.head, piece.tail) if piece.is_crosswise and is_mirrored(row) else (piece.tail, piece.head)


def locate(job, row, spot):
    """Returns where a cutter who follows the row would find a point of the pattern, to 0.01 mm."""
    tail, head = arrow_ends(job, row)
    if is_mirrored(row):
        tail, head, spot = tail.conjugate(), head.conjugate(), spot.conjugate()
    arrow = head - tail
    offset = (spot - tail) * abs(arrow) / arrow
    found = row.tail - offset if row.is_turned else row.tail + offset
    return complex(round(found.real, 2), round(found.imag, 2))


def laid_shape(job, row):
    piece = job.pieces[row.name]
    return [locate(job, row, corner) for corner in piece.outline], piece.allowance


def shapes(picture, color):
    """Returns each shape of this color, as its corners and how far its paint reaches past them."""
    found = []
    for node in picture.iter():
        if node.get("fill") == color and node.tag.endswith("circle"):
            found.append(([complex(float(node.get("cx")), float(node.get("cy")))], float(node.get("r"))))
        elif node.get("fill") == color:
            found.append((points(node), float(node.get("stroke-width")) / 2))
    return found


def edges(corners):
    return list(zip(corners, corners[1:] + corners[:1]))


def cross(a, b):
    return (a.conjugate() * b).imag


def distance(spot, a, b):
    along = 0 if a == b else min(1, max(0, ((spot - a) / (b - a)).real))
    return abs(a + along * (b - a) - spot)


def is_inside(spot, corners):
    turns = [(a - spot).conjugate() * (b - spot) for a, b in edges(corners)]
    return abs(sum(math.atan2(turn.imag, turn.real) for turn in turns)) > math.pi


def straddles(a, b, c, d):
    return cross(b - a, c - a) * cross(b - a, d - a) < -EPSILON


@functools.cache
def covers(corners, tail, head):
    """All of a line is inside or on an outline. This is exact: the line is turned onto the x axis, and
    each stretch of that axis which is inside just above it, or just below, is ticked off."""
    def hundredths(spot):
        return round(spot.real * 100), round(spot.imag * 100)

    run, rise = hundredths(head - tail)
    turned = [(run * x + rise * y, run * y - rise * x) for x, y in (hundredths(c - tail) for c in corners)]
    stretches = []
    for side in 1, -1:
        crossings = sorted(
            Fraction(ax * by - bx * ay, by - ay)
            for (ax, ay), (bx, by) in edges(turned)
            if (side * ay > 0) != (side * by > 0)
        )
        stretches += zip(crossings[::2], crossings[1::2])

    reached = 0
    for start, end in sorted(stretches):
        if start <= reached:
            reached = max(reached, end)
    return reached >= run * run + rise * rise


def is_drawn_as_written(outline, tail, head):
    return abs(head - tail) >= FULL_ARROW - 1e-9 and covers(tuple(outline), tail, head)


@functools.cache
def longest_line(corners):
    """Returns the length of the longest line along the cloth that's inside an outline, to about 0.02 mm.
    That's always next to a corner."""
    longest, levels = 0, {round(corner.imag + shift, 2) for corner in corners for shift in (-0.01, 0.01)}
    for y in levels - {corner.imag for corner in corners}:
        crossings = sorted(
            (a + (b - a) * (y - a.imag) / (b - a).imag).real for a, b in edges(corners) if (a.imag > y) != (b.imag > y)
        )
        longest = max([longest] + [end - start for start, end in zip(crossings[::2], crossings[1::2])])
    return longest


def check_apart(first, second):
    for (ours, _), (theirs, _) in [(first, second), (second, first)]:
        assert not is_inside(ours[0], theirs)
        for (a, b), (c, d) in itertools.product(edges(ours), edges(theirs)):
            assert distance(a, c, d) >= first[1] + second[1] - EPSILON
            assert not (straddles(a, b, c, d) and straddles(c, d, a, b))


def is_in_place_across(job, row):
    """The row's hem is on a scalloped edge, and its allowance is clear of any other edge and border."""
    corners, reach = laid_shape(job, row)
    hem = {locate(job, row, corner).imag for corner in job.pieces[row.name].hem}
    is_hem_placed = not hem
    for edge, level, inward in ("top", 0, 1), ("bottom", job.cloth["width"], -1):
        is_hem_edge = edge in job.borders and hem == {level}
        is_hem_placed |= is_hem_edge
        least = 0 if is_hem_edge else job.borders.get(edge, 0) + reach
        if any((corner.imag - level) * inward < least - EPSILON for corner in corners):
            return False
    return is_hem_placed


def check_room(job, rows, length):
    """Rules 1, 2 and 8 of NOTES.md."""
    assert all(is_in_place_across(job, row) for row in rows)
    pieces = [laid_shape(job, row) for row in rows]
    for corners, reach in pieces:
        for corner in corners:
            assert reach - EPSILON <= corner.real <= length - reach + EPSILON

    def extent(shape):
        corners, reach = shape
        return min(c.real for c in corners) - reach, max(c.real for c in corners) + reach, shape

    laid, flaws = list(map(extent, pieces)), list(map(extent, job.flaws))
    neighbors = itertools.chain(itertools.combinations(laid, 2), itertools.product(laid, flaws))
    for (a_start, a_end, a), (b_start, b_end, b) in neighbors:
        if a_start <= b_end and b_start <= a_end:
            check_apart(a, b)

    assert length == math.ceil(max(end for _, end, _ in laid) - EPSILON)


def points_as_asked(job, row):
    return job.pieces[row.name].arrow in (None, "cut-end" if row.is_turned else "bolt")


def check_pieces(job, rows):
    """Rules 3, 4 and 11."""
    assert all(points_as_asked(job, row) for row in rows)
    assert "two-way" in job.cloth or not any(row.is_turned for row in rows)
    for name, piece in job.pieces.items():
        marks = [row.mark for row in rows if row.name == name]
        if piece.is_pair:
            assert sorted(marks) == ["left"] * piece.count + ["right"] * piece.count
        else:
            assert len(marks) == piece.count
            assert set(marks) <= ({"", "(turn over)"} if "reversible" in job.cloth else {""})


def seams(job):
    """Yields the two sides of each match, a hand at a time, and whether it closes a ring."""
    groups = {}
    for line in job.matches:
        is_both_hands = len(line[0]) == 2 and job.pieces[line[0][0]].is_pair
        for each in ["left", "right"] if is_both_hands else [""]:
            first, second = [Side(name, hand[0] if hand else each, spot) for name, *hand, spot in line]
            ours, theirs = [groups.get(side[:2], {side[:2]}) for side in (first, second)]
            yield first, second, ours == theirs
            groups |= dict.fromkeys(ours | theirs, ours | theirs)


def bearers(job, rows, side):
    """Returns each row that a side of a match, or a motif, is about, with where its point falls."""
    return [
        (row, locate(job, row, job.pieces[side.name].points[side.spot]))
        for row in rows
        if row.name == side.name and side.hand in ("", row.mark)
    ]


def miss(job, gap):
    """Returns how far a gap is from whole repeats, in hundredths, in the direction that's worse."""
    ways = [("repeat-along", gap.real), ("repeat-across", gap.imag)]
    return max(
        abs(math.remainder(round(length * 100), round(job.cloth[keyword] * 100)))
        for keyword, length in ways
        if keyword in job.cloth
    )


def check_matches(job, rows):
    """Rule 5. Returns the matched points."""
    found = set()
    for first, second, closes_ring in seams(job):
        pairs = itertools.product(bearers(job, rows, first), bearers(job, rows, second))
        for (a, a_spot), (b, b_spot) in pairs:
            missed = miss(job, a_spot - b_spot)
            assert missed <= (RING_MISS if closes_ring else 0)
            assert a.is_turned == b.is_turned
            if "(turn over)" in (a.mark, b.mark):
                assert first.name == second.name and job.pieces[first.name].count == 1 and missed > 0
            found |= {a_spot, b_spot}
    return found


def motif_miss(job, found, place):
    along, across = place
    return miss(job, complex(0 if along is None else found.real - along, 0 if across is None else found.imag - across))


def check_motifs(job, rows):
    """Rule 9. Returns the motif points."""
    found = set()
    for side, place in job.motifs:
        for row, spot in bearers(job, rows, side):
            assert motif_miss(job, spot, place) == 0 and not row.is_turned and row.mark != "(turn over)"
            found.add(spot)
    return found


def name_box(label):
    size = float(label.get("font-size"))
    middle = complex(float(label.get("x")), float(label.get("y")) - size / 3)
    width = size * sum(1 if unicodedata.east_asian_width(char) in "WF" else 0.6 for char in label.text)
    box = [middle + complex(x * width, y * size) / 2 for x, y in [(-1, -1), (1, -1), (1, 1), (-1, 1)]]
    if label.get("transform"):
        degrees, *pivot = map(float, re.fullmatch(r"rotate\((.+)\)", label.get("transform"))[1].split())
        box = [complex(*pivot) + (spot - complex(*pivot)) * cmath.rect(1, math.radians(degrees)) for spot in box]
    return box


def check_name(label, corners, arrow):
    """All of a name is inside its piece. If it's as small as a name may be, its middle is, unless the
    piece is too narrow to have that beside its arrow."""
    size, box = float(label.get("font-size")), name_box(label)
    assert size >= SMALLEST_NAME
    if not is_inside(sum(box) / 4, corners):
        tail, head, barb, *_ = points(arrow)
        reach = abs((barb - head).imag) + float(arrow.get("stroke-width")) / 2 + size / 2
        assert size == SMALLEST_NAME and abs(sum(box) / 4 - (tail + head) / 2) < reach + 0.1
        assert all(abs((corner - tail).imag) < 1.2 * reach for corner in corners)
    if size > SMALLEST_NAME:
        for (a, b), (c, d) in itertools.product(edges(box), edges(corners)):
            assert is_inside(a, corners) and not (straddles(a, b, c, d) and straddles(c, d, a, b))


def check_arrow(job, row, arrow, label, later_dots):
    """Rule 12. A grain that will do is drawn where it is, and any other piece gets an arrow that will."""
    piece, (outline, _) = job.pieces[row.name], laid_shape(job, row)
    tail, head, *barbs = points(arrow)
    length, pen = abs(head - tail), float(arrow.get("stroke-width"))
    assert head.imag == tail.imag and (head.real < tail.real) == row.is_turned
    assert [0 < ((barb - tail) / (head - tail)).real < 1 for barb in barbs] == [True, False, True]
    assert (barbs[0] - head).imag * (barbs[2] - head).imag < 0 < pen
    assert all(abs((barb - head).imag) > 1.5 * pen - 0.01 for barb in barbs[::2])
    assert pen == 2 or length < FULL_ARROW - EPSILON
    if is_drawn_as_written(piece.outline, piece.tail, piece.head):
        assert (tail, head) == (row.tail, locate(job, row, arrow_ends(job, row)[1]))
        assert is_inside(sum(name_box(label)) / 4, outline)
        return

    room = longest_line(tuple(corner - row.tail for corner in outline))
    assert length > (FULL_ARROW if room > FULL_ARROW + 0.02 else max(room / 2, SMALLEST_ARROW)) - EPSILON
    assert covers(tuple(outline), tail, head) or (room < 2 * SMALLEST_ARROW and length < SMALLEST_ARROW + EPSILON)
    for stroke in itertools.pairwise(points(arrow)):
        check_apart((list(stroke), pen / 2), (name_box(label), 0))
        assert all(distance(center, *stroke) >= radius for [center], radius in later_dots)


def path_edges(node):
    words = node.get("d").split()
    moves = list(zip(words[::2], map(point, words[1::2])))
    return [(start, end) for (_, start), (command, end) in itertools.pairwise(moves) if command == "L"]


def check_hemmed(job, row, group):
    """A hemmed piece is trimmed to the cloth, and has its lines on every side that isn't on the edge."""
    outline, allowance = laid_shape(job, row)
    level = locate(job, row, job.pieces[row.name].hem[0]).imag
    assert group.get("clip-path") == "url(#cloth)"
    for node in group.findall("{*}path"):
        assert path_edges(node) == [(a, b) for a, b in edges(outline) if not a.imag == b.imag == level]
        assert node.get("fill") == "none"

    ink, paint, *rest = group
    reach, painted = [float(node.get("stroke-width")) / 2 for node in (ink, paint)]
    assert ink.get("stroke") == INK and reach == allowance
    assert points(paint) == outline and paint.get("stroke") == paint.get("fill") != INK
    if allowance < PEN:
        clip, inner, *rest = rest
        assert painted == 0 and points(clip[0]) == outline
        assert inner.get("clip-path") == f"url(#{clip.get('id')})" and inner.get("stroke") == INK
        painted = -float(inner.get("stroke-width")) / 2
    assert math.isclose(reach - painted, PEN)
    assert [bool(node.get("stroke-dasharray")) for node in rest] == [True] * (allowance > 0)


def check_drawn_pieces(job, rows, picture):
    """Each row of the table is drawn just once, with its own outline, arrow and name."""
    nodes = list(picture)
    markings = [pair for pair in itertools.pairwise(nodes) if pair[0].tag.endswith("polyline")]
    seam_lines = [points(node) for node in nodes if node.get("stroke-dasharray")]
    dots = [(index, dot) for index, node in enumerate(nodes) for dot in shapes(node, BLUE) + shapes(node, GREEN)]
    order = {node: index for index, node in enumerate(nodes)}
    rows_by_outline = {tuple(laid_shape(job, row)[0]): row for row in rows}
    drawn = []
    inked = [node for node in nodes if node.get("fill") == INK or node.tag.endswith("}g")]
    for node, (arrow, label) in zip(inked, markings, strict=True):
        row = rows_by_outline[tuple(points(node[1] if node.tag.endswith("}g") else node))]
        name, _, mark = label.text.partition(" ")
        assert (name, mark) == row[:2]
        drawn.append(row)

        outline, allowance = laid_shape(job, row)
        if job.pieces[name].hem:
            check_hemmed(job, row, node)
        else:
            assert shapes(node, INK) == [(outline, allowance)]
        assert (outline in seam_lines) == (allowance > 0 and not job.pieces[name].hem)
        check_arrow(job, row, arrow, label, [dot for index, dot in dots if index > order[arrow]])
        check_name(label, outline, arrow)
    assert collections.Counter(drawn) == collections.Counter(rows)

    # The cutting line is the rim of ink that the piece's own color leaves. Where the allowance is too
    # narrow for it, the rest is a stroke of ink that's clipped to the inside of the outline.
    for ink, paint in itertools.pairwise(nodes):
        if ink.get("fill") == INK:
            is_clipped = paint.get("clip-path") is not None
            assert points(paint) == points(ink) and paint.get("fill") != INK
            assert paint.get("stroke") == (INK if is_clipped else paint.get("fill"))
            painted = float(paint.get("stroke-width")) * (-1 if is_clipped else 1)
            assert math.isclose(float(ink.get("stroke-width")) - painted, 2 * PEN)


def check_paint(job, rows, picture):
    """No paint of a piece falls outside the cloth that it takes up, where a neighbor may lie."""
    allowances = {tuple(outline): allowance for outline, allowance in (laid_shape(job, row) for row in rows)}
    clips = {f"url(#{clip.get('id')})": points(clip[0]) for clip in picture.findall("{*}clipPath[{*}polygon]")}
    for node in picture.findall("{*}polygon"):
        allowance = allowances[tuple(points(node))]
        if node.get("clip-path"):
            assert clips[node.get("clip-path")] == points(node)
        else:
            assert float(node.get("stroke-width", 1)) / 2 <= allowance


def check_drawn_cloth(job, length, picture):
    """The drawing is full size, and shows all the cloth, a true ruler, each border and every flaw."""
    left, top, long, wide = map(float, picture.get("viewBox").split())
    assert [float(picture.get(side).removesuffix("mm")) for side in ("width", "height")] == [long, wide]
    assert left <= 0 and top <= 0 and left + long >= length and top + wide >= job.cloth["width"]

    def box(node):
        return [float(node.get(key, 0)) for key in ("x", "y", "width", "height")]

    # The cloth, and the windows that trim the flaws and the hemmed pieces to it.
    windows = picture.findall("{*}clipPath[@id='cloth']/{*}rect")
    assert len(windows) == any(piece.hem for piece in job.pieces.values())
    for node in picture.findall("{*}rect")[1], picture.find("{*}svg"), *windows:
        assert box(node) == [0, 0, length, job.cloth["width"]]

    assert sorted(map(box, picture.findall(f"{{*}}rect[@fill='{GOLD}']"))) == sorted(
        [0, 0 if edge == "top" else round(job.cloth["width"] - depth, 2), length, depth]
        for edge, depth in job.borders.items()
    )
    legend = "".join(node.text for node in picture.findall("{*}text[@x='0']"))
    assert ("gold" in legend, "green" in legend) == (bool(job.borders), bool(job.motifs))

    ruler = [(node.get("x"), node.text) for node in picture.findall("{*}text[@y='-36']")]
    assert ruler == [(str(x), str(x)) for x in range(0, int(length) + 1, 500)]

    assert shapes(picture, RED) == [
        (corners, margin if len(corners) > 2 else max(margin, PEN)) for corners, margin in job.flaws
    ]


def nest(text, *options):
    """Lays out a job and checks all that comes of it. Returns the length, the rows and the drawing."""
    headline, _, _, *lines = program.lay_out(text, *options).splitlines()
    length, width = map(float, re.fullmatch(r"Unroll (.+) mm of cloth (.+) mm wide\.", headline).groups())
    job, rows, picture = read_job(text), list(map(read_row, lines)), xml.parse(program.DRAWING).getroot()

    check_room(job, rows, length)
    check_pieces(job, rows)
    matched, motifs = check_matches(job, rows), check_motifs(job, rows)

    check_paint(job, rows, picture)
    check_drawn_pieces(job, rows, picture)
    check_drawn_cloth(job, length, picture)
    assert {center for [center], _ in shapes(picture, BLUE)} == matched
    assert {center for [center], _ in shapes(picture, GREEN)} == motifs
    assert width == job.cloth["width"] and picture.find("{*}text").text == headline
    return length, rows, picture
