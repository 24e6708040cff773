#!/usr/bin/env python3
"""Rule 12 of NOTES.md: a job with no `arrow` line keeps its table and its drawing, byte for byte. The
digests are from the last build that had no such line."""
import hashlib
import os
import pathlib
import random
import re
import subprocess

from generated import job_text

EXAMPLES = pathlib.Path(__file__).resolve().parent.parent / "examples"


def check(expected, texts, *options):
    digest = hashlib.sha256()
    for text in texts:
        pathlib.Path("job.txt").write_text(text)
        digest.update(subprocess.check_output([os.environ["PROGRAM"], "job.txt", "out.svg", *options]))
        digest.update(pathlib.Path("out.svg").read_bytes())
    assert digest.hexdigest()[:16] == expected, digest.hexdigest()[:16]


def example(name):
    return re.sub(r"(?m)^ *arrow .*\n", "", (EXAMPLES / name).read_text())


check("0ff9d9e1a81ac43f", [example("gown.txt"), example("lace-gown.txt")], "--tries", "500")
check("183e89d4d19338a5", [example("border-gown.txt")])
check("80dbdbe0c76204d7", [job_text(random.Random(seed)) for seed in range(120)], "--tries", "32")
