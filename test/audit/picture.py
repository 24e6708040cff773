"""Checks that the drawing shows the job's cloth, and each piece as its row of the table lays it."""
import cmath
import collections
import itertools
import math
import re
import unicodedata

from .cutting import arrow_ends, laid_shape, locate
from .geometry import EPSILON, check_apart, covers, distance, edges, is_inside, longest_line, straddles
from .reading import point

INK, RED, BLUE, GREEN, GOLD = "#333333", "#d62828", "#1d4ed8", "#15803d", "#d4a017"
PEN = 1.5
SMALLEST_NAME = 2
FULL_ARROW, SMALLEST_ARROW = 20, 0.1


def points(node):
    return [point(word) for word in node.get("points").split()]


def shapes(picture, color):
    """Returns each shape of this color, as its corners and how far its paint reaches past them."""
    found = []
    for node in picture.iter():
        if node.get("fill") == color and node.tag.endswith("circle"):
            found.append(([complex(float(node.get("cx")), float(node.get("cy")))], float(node.get("r"))))
        elif node.get("fill") == color:
            found.append((points(node), float(node.get("stroke-width")) / 2))
    return found


def name_box(label):
    size = float(label.get("font-size"))
    middle = complex(float(label.get("x")), float(label.get("y")) - size / 3)
    width = size * sum(1 if unicodedata.east_asian_width(char) in "WF" else 0.6 for char in label.text)
    box = [middle + complex(x * width, y * size) / 2 for x, y in [(-1, -1), (1, -1), (1, 1), (-1, 1)]]
    if label.get("transform"):
        degrees, *pivot = map(float, re.fullmatch(r"rotate\((.+)\)", label.get("transform"))[1].split())
        box = [complex(*pivot) + (spot - complex(*pivot)) * cmath.rect(1, math.radians(degrees)) for spot in box]
    return box


def check_name(label, corners, arrow):
    """All of a name is inside its piece. If it's as small as a name may be, its middle is, unless the
    piece is too narrow to have that beside its arrow."""
    size, box = float(label.get("font-size")), name_box(label)
    assert size >= SMALLEST_NAME
    if not is_inside(sum(box) / 4, corners):
        tail, head, barb, *_ = points(arrow)
        reach = abs((barb - head).imag) + float(arrow.get("stroke-width")) / 2 + size / 2
        assert size == SMALLEST_NAME and abs(sum(box) / 4 - (tail + head) / 2) < reach + 0.1
        assert all(abs((corner - tail).imag) < 1.2 * reach for corner in corners)
    if size > SMALLEST_NAME:
        for (a, b), (c, d) in itertools.product(edges(box), edges(corners)):
            assert is_inside(a, corners) and not (straddles(a, b, c, d) and straddles(c, d, a, b))


def is_drawn_as_written(outline, tail, head):
    return abs(head - tail) >= FULL_ARROW - 1e-9 and covers(tuple(outline), tail, head)


def check_arrow(job, row, arrow, label, later_dots):
    """Rule 12. A grain that will do is drawn where it is, and any other piece gets an arrow that will."""
    piece, (outline, _) = job.pieces[row.name], laid_shape(job, row)
    tail, head, *barbs = points(arrow)
    length, pen = abs(head - tail), float(arrow.get("stroke-width"))
    assert head.imag == tail.imag and (head.real < tail.real) == row.is_turned
    assert [0 < ((barb - tail) / (head - tail)).real < 1 for barb in barbs] == [True, False, True]
    assert (barbs[0] - head).imag * (barbs[2] - head).imag < 0 < pen
    assert all(abs((barb - head).imag) > 1.5 * pen - 0.01 for barb in barbs[::2])
    assert pen == 2 or length < FULL_ARROW - EPSILON
    if is_drawn_as_written(piece.outline, piece.tail, piece.head):
        assert (tail, head) == (row.tail, locate(job, row, arrow_ends(job, row)[1]))
        assert is_inside(sum(name_box(label)) / 4, outline)
        return

    room = longest_line(tuple(corner - row.tail for corner in outline))
    assert length > (FULL_ARROW if room > FULL_ARROW + 0.02 else max(room / 2, SMALLEST_ARROW)) - EPSILON
    assert covers(tuple(outline), tail, head) or (room < 2 * SMALLEST_ARROW and length < SMALLEST_ARROW + EPSILON)
    for stroke in itertools.pairwise(points(arrow)):
        check_apart((list(stroke), pen / 2), (name_box(label), 0))
        assert all(distance(center, *stroke) >= radius for [center], radius in later_dots)


def path_edges(node):
    words = node.get("d").split()
    moves = list(zip(words[::2], map(point, words[1::2])))
    return [(start, end) for (_, start), (command, end) in itertools.pairwise(moves) if command == "L"]


def check_hemmed(job, row, group):
    """A hemmed piece is trimmed to the cloth, and has its lines on every side that isn't on the edge."""
    outline, allowance = laid_shape(job, row)
    level = locate(job, row, job.pieces[row.name].hem[0]).imag
    assert group.get("clip-path") == "url(#cloth)"
    for node in group.findall("{*}path"):
        assert path_edges(node) == [(a, b) for a, b in edges(outline) if not a.imag == b.imag == level]
        assert node.get("fill") == "none"

    ink, paint, *rest = group
    reach, painted = [float(node.get("stroke-width")) / 2 for node in (ink, paint)]
    assert ink.get("stroke") == INK and reach == allowance
    assert points(paint) == outline and paint.get("stroke") == paint.get("fill") != INK
    if allowance < PEN:
        clip, inner, *rest = rest
        assert painted == 0 and points(clip[0]) == outline
        assert inner.get("clip-path") == f"url(#{clip.get('id')})" and inner.get("stroke") == INK
        painted = -float(inner.get("stroke-width")) / 2
    assert math.isclose(reach - painted, PEN)
    assert [bool(node.get("stroke-dasharray")) for node in rest] == [True] * (allowance > 0)


def check_drawn_pieces(job, rows, picture):
    """Each row of the table is drawn just once, with its own outline, arrow and name."""
    nodes = list(picture)
    markings = [pair for pair in itertools.pairwise(nodes) if pair[0].tag.endswith("polyline")]
    seam_lines = [points(node) for node in nodes if node.get("stroke-dasharray")]
    dots = [(index, dot) for index, node in enumerate(nodes) for dot in shapes(node, BLUE) + shapes(node, GREEN)]
    order = {node: index for index, node in enumerate(nodes)}
    rows_by_outline = {tuple(laid_shape(job, row)[0]): row for row in rows}
    drawn = []
    inked = [node for node in nodes if node.get("fill") == INK or node.tag.endswith("}g")]
    for node, (arrow, label) in zip(inked, markings, strict=True):
        row = rows_by_outline[tuple(points(node[1] if node.tag.endswith("}g") else node))]
        name, _, mark = label.text.partition(" ")
        assert (name, mark) == row[:2]
        drawn.append(row)

        outline, allowance = laid_shape(job, row)
        if job.pieces[name].hem:
            check_hemmed(job, row, node)
        else:
            assert shapes(node, INK) == [(outline, allowance)]
        assert (outline in seam_lines) == (allowance > 0 and not job.pieces[name].hem)
        check_arrow(job, row, arrow, label, [dot for index, dot in dots if index > order[arrow]])
        check_name(label, outline, arrow)
    assert collections.Counter(drawn) == collections.Counter(rows)

    # The cutting line is the rim of ink that the piece's own color leaves. Where the allowance is too
    # narrow for it, the rest is a stroke of ink that's clipped to the inside of the outline.
    for ink, paint in itertools.pairwise(nodes):
        if ink.get("fill") == INK:
            is_clipped = paint.get("clip-path") is not None
            assert points(paint) == points(ink) and paint.get("fill") != INK
            assert paint.get("stroke") == (INK if is_clipped else paint.get("fill"))
            painted = float(paint.get("stroke-width")) * (-1 if is_clipped else 1)
            assert math.isclose(float(ink.get("stroke-width")) - painted, 2 * PEN)


def check_paint(job, rows, picture):
    """No paint of a piece falls outside the cloth that it takes up, where a neighbor may lie."""
    allowances = {tuple(outline): allowance for outline, allowance in (laid_shape(job, row) for row in rows)}
    clips = {f"url(#{clip.get('id')})": points(clip[0]) for clip in picture.findall("{*}clipPath[{*}polygon]")}
    for node in picture.findall("{*}polygon"):
        allowance = allowances[tuple(points(node))]
        if node.get("clip-path"):
            assert clips[node.get("clip-path")] == points(node)
        else:
            assert float(node.get("stroke-width", 1)) / 2 <= allowance


def check_drawn_cloth(job, length, picture):
    """The drawing is full size, and shows all the cloth, a true ruler, each border and every flaw."""
    left, top, long, wide = map(float, picture.get("viewBox").split())
    assert [float(picture.get(side).removesuffix("mm")) for side in ("width", "height")] == [long, wide]
    assert left <= 0 and top <= 0 and left + long >= length and top + wide >= job.cloth["width"]

    def box(node):
        return [float(node.get(key, 0)) for key in ("x", "y", "width", "height")]

    # The cloth, and the windows that trim the flaws and the hemmed pieces to it.
    windows = picture.findall("{*}clipPath[@id='cloth']/{*}rect")
    assert len(windows) == any(piece.hem for piece in job.pieces.values())
    for node in picture.findall("{*}rect")[1], picture.find("{*}svg"), *windows:
        assert box(node) == [0, 0, length, job.cloth["width"]]

    assert sorted(map(box, picture.findall(f"{{*}}rect[@fill='{GOLD}']"))) == sorted(
        [0, 0 if edge == "top" else round(job.cloth["width"] - depth, 2), length, depth]
        for edge, depth in job.borders.items()
    )
    legend = "".join(node.text for node in picture.findall("{*}text[@x='0']"))
    assert ("gold" in legend, "green" in legend) == (bool(job.borders), bool(job.motifs))

    ruler = [(node.get("x"), node.text) for node in picture.findall("{*}text[@y='-36']")]
    assert ruler == [(str(x), str(x)) for x in range(0, int(length) + 1, 500)]

    assert shapes(picture, RED) == [
        (corners, margin if len(corners) > 2 else max(margin, PEN)) for corners, margin in job.flaws
    ]
