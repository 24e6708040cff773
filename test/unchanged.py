#!/usr/bin/env python3
"""Pins the tables and the drawings of the examples and of generated jobs, byte for byte, so that no
layout or picture changes by accident. The other scripts say whether an answer is right, and this one only
that it's the same. It doesn't pin jobs with `arrow` lines, or where a moved arrow and its name go."""
import hashlib
import itertools
import os
import pathlib
import random
import re
import subprocess

from audit import is_drawn_as_written, read_job
from generated import job_text, word

EXAMPLES = pathlib.Path(__file__).resolve().parent.parent / "examples"


def check(expected, texts, *options, without=b""):
    digest = hashlib.sha256()
    for text in texts:
        pathlib.Path("job.txt").write_text(text)
        digest.update(subprocess.check_output([os.environ["PROGRAM"], "job.txt", "out.svg", *options]))
        digest.update(re.sub(without, b"", pathlib.Path("out.svg").read_bytes()))
    assert digest.hexdigest()[:16] == expected, digest.hexdigest()[:16]


def example(name):
    return re.sub(r"(?m)^ *arrow .*\n", "", (EXAMPLES / name).read_text())


def with_long_grains(text):
    """Runs each grain from corner to corner of its piece. Returns None if some piece is too small."""
    grains = []
    for piece in read_job(text).pieces.values():
        fit = [ends for ends in itertools.combinations(piece.outline, 2) if is_drawn_as_written(piece.outline, *ends)]
        if not fit:
            return None
        grains.append("grain " + " ".join(map(word, fit[len(fit) // 2])))
    return re.sub("grain .*", lambda _: grains.pop(0), text)


check("0ff9d9e1a81ac43f", [example("gown.txt"), example("lace-gown.txt")], "--tries", "500")
check("183e89d4d19338a5", [example("border-gown.txt")])

# These jobs' grains are 5 mm long, so their arrows and names are left out.
jobs = [job_text(random.Random(seed)) for seed in range(400)]
check("6a1cc3df740ceb68", jobs[:120], "--tries", "32", without=rb"<polyline .*\n<text .*\n")
check("8d17289063eb4cb4", filter(None, map(with_long_grains, jobs)), "--tries", "32")
