#!/usr/bin/env python3
"""Audits the built program's layouts of generated jobs. Each job can be laid, so none may be refused."""
import random

from audit import nest
from audit.reading import read_job
from program import printed_if_it_fails, seeds
from random_jobs import job_text, search_options

seen = set()
for seed in seeds(120):
    rng = random.Random(seed)
    text, options = job_text(rng), search_options(rng, seed)
    with printed_if_it_fails(text, *options):
        _, rows, _ = nest(text, *options)
    seen |= {(row.mark, row.is_turned, read_job(text).pieces[row.name].is_crosswise) for row in rows}

assert len(seen) == 16, f"some kind of row was never audited, only {seen}"
