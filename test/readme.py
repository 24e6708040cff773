#!/usr/bin/env python3
"""README.md's first job prints the table that's shown under it, and its job for lace can be laid."""
import pathlib
import re

from audit import nest
from program import lay_out

readme = (pathlib.Path(__file__).resolve().parent.parent / "README.md").read_text()
first_job, table, lace_job = re.findall(r"(?s)```text\n(.*?)```", readme)
assert lay_out(first_job) == table
nest(first_job)
nest(lace_job)
