#!/usr/bin/env python3
"""Checks that 5,000 open routes, ahead of 5,000 typed ones, take under a minute and none of their room."""
import random

from support.comparison import check_as_next_schedule, expect_same
from support.drawing import Drawing
from support.generators import make_schedule, plant_for_many_routes
from support.model import Cable, typed_reasons, verdict_of
from support.program import run_within_a_minute

rng = random.Random(0)
trays, plant = plant_for_many_routes(rng)
names = list(plant.segments)

# Many of the open cables want room that's kept for the typed ones, and so are routed twice.
typed = make_schedule(rng, plant, cable_count=5000, longest=15, open_share=0, priorities=[None, *range(50, 100)])
schedule = typed + [
    Cable(f"P{n}", [rng.choice(names), "*", rng.choice(names)], 12_700, 300_000, rng.randrange(1, 50))
    for n in range(5000)
]

lines = run_within_a_minute(trays, schedule).stdout.splitlines()
expect_same([line.split(": ")[0] for line in lines], [cable.id for cable in schedule])

alone = typed_reasons(typed, plant)
expect_same(lines[:5000], [f"{cable.id}: {verdict_of(plant, cable, cable, alone[cable.id])}" for cable in typed])

pulled = [cable for cable, line in zip(schedule, lines) if ": drawn" in line]
assert sum("*" in cable.route for cable in pulled) > 500
check_as_next_schedule(pulled, Drawing("iso.svg").tags)
