"""Runs the built program, and holds its printed table and its drawing against each other and
against the job. This reads the job for itself, and shares no code with the program. In all its
modules, a point is a complex number, in millimeters."""
import re
import xml.etree.ElementTree as xml

import program

from .cutting import check_matches, check_motifs, check_pieces, check_room
from .picture import BLUE, GREEN, check_drawn_cloth, check_drawn_pieces, check_paint, shapes
from .reading import read_job, read_row


def nest(text, *options):
    """Lays out a job and checks all that comes of it. Returns the length, the rows and the drawing."""
    headline, _, _, *lines = program.lay_out(text, *options).splitlines()
    length, width = map(float, re.fullmatch(r"Unroll (.+) mm of cloth (.+) mm wide\.", headline).groups())
    job, rows, picture = read_job(text), list(map(read_row, lines)), xml.parse(program.DRAWING).getroot()

    check_room(job, rows, length)
    check_pieces(job, rows)
    matched, motifs = check_matches(job, rows), check_motifs(job, rows)

    check_paint(job, rows, picture)
    check_drawn_pieces(job, rows, picture)
    check_drawn_cloth(job, length, picture)
    assert {center for [center], _ in shapes(picture, BLUE)} == matched
    assert {center for [center], _ in shapes(picture, GREEN)} == motifs
    assert width == job.cloth["width"] and picture.find("{*}text").text == headline
    return length, rows, picture
