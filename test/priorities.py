#!/usr/bin/env python3
"""Compares the program with the model on schedules with priorities, and checks where their order gives way."""
import collections
import random

from support.comparison import KINDS_FOR_OPEN_ROUTES, KINDS_OF_MESSAGE, check_random_plants, expect_same
from support.generators import make_schedule, square_plant
from support.model import judge_queue, report_of, typed_reasons, verdict_of
from support.plant import Plant
from support.program import run_schedule

PRIORITIES = [None, None, 1, 2, 10, 99]


def crowded_plant(rng):
    return square_plant(rng, size=2, fills=[500, 2000, 5000])


kinds = KINDS_OF_MESSAGE - {"fittings need", "crotch"} | KINDS_FOR_OPEN_ROUTES
check_random_plants(crowded_plant, kinds, open_share=0.5, plants=30, priorities=PRIORITIES)

# The report follows priority alone, unless that would let an open cable change a typed one's verdict.
clashes = collections.Counter()
for seed in range(200):
    print("short schedule", seed)
    rng = random.Random(seed)
    trays = crowded_plant(rng)
    plant = Plant(trays)
    schedule = make_schedule(rng, plant, cable_count=16, longest=5, open_share=0.6, priorities=PRIORITIES)
    lines = run_schedule(trays, schedule).stdout.splitlines()

    cables, reasons, _ = judge_queue(schedule, plant, promised={})
    alone = typed_reasons(schedule, plant)
    is_clash = any(alone.get(cable.id, reason) != reason for cable, reason in zip(cables, reasons))
    clashes[is_clash] += 1
    if is_clash:
        expect_same([line for cable, line in zip(schedule, lines) if cable.id in alone], [
            f"{cable.id}: {verdict_of(plant, cable, cable, alone[cable.id])}" for cable in schedule if cable.id in alone
        ])
    else:
        expect_same(lines, report_of(plant, schedule, cables, reasons))
assert min(clashes[False], clashes[True]) >= 30, clashes
