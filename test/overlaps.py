#!/usr/bin/env python3
"""Compares the program with the model on plants whose segments lie along a few lines, or just beside them."""
import random

from support.comparison import check_plant
from support.generators import segment, tray_lines
from support.model import warnings_of
from support.plant import Plant
from support.program import run_within_a_minute


def plant_on_lines(rng):
    """The lines are far from the origin, and some are parallel, or cross, or miss by 0.001 mm."""
    origin = [rng.choice([0, rng.randrange(-9 * 10**14, 9 * 10**14)]) for _ in range(3)]
    steps = [[rng.choice([0, 0, 10**6, -10**6, rng.randrange(-10**6, 10**6)]) for _ in range(3)] for _ in range(2)]
    steps = [step if any(step) else [0, 0, 10**6] for step in steps]
    spans = []
    for _ in range(rng.randrange(2, 25)):
        step, aside = rng.choice(steps), rng.choice([[0, 0, 0]] * 4 + [[0, 1, 0], [0, 0, 500_000]])
        start, count = rng.randrange(-8, 8), rng.choice([1, 1, 2, 7])
        ends = [[at + off + n * each for at, off, each in zip(origin, aside, step)] for n in (start, start + count)]
        if rng.random() < 0.1:
            ends[0][rng.randrange(3)] += 1
        spans.append(list(map(tuple, ends)))
    return tray_lines(rng, spans, [300], [2000], [300, 900], fitted=0.5)


warned = 0
for seed in range(100):
    print("seed", seed)
    rng = random.Random(seed)
    trays = plant_on_lines(rng)
    check_plant(rng, trays, cable_count=5, longest=3)
    warned += any("overlaps" in warning for warning in warnings_of(Plant(trays)))
assert 50 < warned < 100, warned

# A long run isn't slow, and the last of its segments can still overlap the first.
tunnel = [segment(f"S{n}", (3000 * n, 0, 0), (3000 * n + 3000, 0, 0)) for n in range(20_000)]
ran = run_within_a_minute(tunnel + [segment("ALL", (3000 * 20_000, 0, 0), (0, 0, 0))], [])
assert ran.stderr.splitlines()[:-1] == ["warning: segment ALL overlaps S0, so their room is counted twice"], ran.stderr
