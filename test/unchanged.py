#!/usr/bin/env python3
"""Pins the tables and the drawings of the examples and of generated jobs, byte for byte, so that no
layout or picture changes by accident. The other scripts say whether an answer is right, and this one only
that it's the same. It doesn't pin jobs with `arrow` lines, or where a moved arrow and its name go."""
import hashlib
import itertools
import random
import re

from audit.picture import is_drawn_as_written
from audit.reading import read_job
from program import DRAWING, example, lay_out
from random_jobs import job_text, word


def check(expected, texts, *options, without=b""):
    digest = hashlib.sha256()
    for text in texts:
        digest.update(lay_out(text, *options).encode())
        digest.update(re.sub(without, b"", DRAWING.read_bytes()))
    assert digest.hexdigest()[:16] == expected, digest.hexdigest()[:16]


def without_arrow_lines(name):
    return re.sub(r"(?m)^ *arrow .*\n", "", example(name))


def with_long_grains(text):
    """Runs each grain from corner to corner of its piece. Returns None if some piece is too small."""
    grains = []
    for piece in read_job(text).pieces.values():
        fit = [ends for ends in itertools.combinations(piece.outline, 2) if is_drawn_as_written(piece.outline, *ends)]
        if not fit:
            return None
        grains.append("grain " + " ".join(map(word, fit[len(fit) // 2])))
    return re.sub("grain .*", lambda _: grains.pop(0), text)


# The examples.
check("0ff9d9e1a81ac43f", map(without_arrow_lines, ["gown.txt", "lace-gown.txt"]), "--tries", "500")
check("183e89d4d19338a5", [without_arrow_lines("border-gown.txt")])

# Generated jobs. Their grains are 5 mm long, so every arrow is moved, and it and its name are left out.
jobs = [job_text(random.Random(seed)) for seed in range(400)]
check("6a1cc3df740ceb68", jobs[:120], "--tries", "32", without=rb"<polyline .*\n<text .*\n")

# Generated jobs with grains that are drawn as written, so that all of each drawing is pinned.
check("8d17289063eb4cb4", filter(None, map(with_long_grains, jobs)), "--tries", "32")
