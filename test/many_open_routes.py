#!/usr/bin/env python3
"""Checks that 5,000 open routes among 2,000 segments take under a minute, and that their pull list holds."""
import random

from support.comparison import check_as_next_schedule, expect_same
from support.drawing import Drawing
from support.generators import plant_for_many_routes
from support.model import Cable, judge, report_of
from support.program import run_within_a_minute

rng = random.Random(0)
trays, plant = plant_for_many_routes(rng)
names = list(plant.segments)

# The trays fill up, so that many cables need more than one search.
schedule = [
    Cable(f"W{n}", " * ".join(rng.choices(names, k=rng.choice([2, 2, 3]))).split(), 12_700, rng.choice([300_000, 450_000]))
    for n in range(5000)
]

lines = run_within_a_minute(trays, schedule).stdout.splitlines()
assert len(lines) == len(schedule)

# The model is too slow for them all, but no cable's verdict depends on a later one.
first = schedule[:60]
cables, reasons, _ = judge(first, plant)
expect_same(lines[:60], report_of(plant, first, cables, reasons))

pulled = [cable for cable, line in zip(schedule, lines) if ": drawn: " in line]
assert 1000 < len(pulled) < 4000, len(pulled)
check_as_next_schedule(pulled, Drawing("iso.svg").tags)
