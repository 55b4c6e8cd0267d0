#!/usr/bin/env python3
"""Checks what's painted on every segment and curve of crowded plants, where many have about 50 cables."""
import collections
import random

from support.comparison import drawn_cables
from support.generators import grid_spans, make_cable, tray_lines
from support.model import Cable, walk
from support.picture import MOST_SINGLE, Picture
from support.plant import Plant
from support.tag_checks import check_tags

STEPS = [((1, 0, 0), 0.7), ((0, 1, 0), 0.7), ((0, 0, 1), 0.7), ((1, 0, 1), 0.1)]
PITCH = (5_300_000, 3_700_000, 2_900_000)  # These differ, so that no two joints are on one line of sight.


def check_crowd(rng):
    """Returns how many cables each segment and curve has."""
    spans = [[tuple(n * step for n, step in zip(node, PITCH)) for node in span] for span in grid_spans(rng, 2, STEPS)]
    trays = tray_lines(rng, spans, [150, 300, 600], [10**6], [450], fitted=1)
    plant = Plant(trays)

    # Cables come in groups with one route, which lie side by side unless they're shuffled.
    cables = []
    for _ in range(8):
        route = make_cable(rng, "", plant, longest=6).route
        if not walk(Cable("", route, 1, 1), plant)[1]:
            cables += [Cable("", route, 1, 1)] * rng.choice([1, 3, 25, 26, 49, 50, 51, 200])
    if rng.random() < 0.5:
        rng.shuffle(cables)

    drawing = check_tags(trays, [f"W{n},{' '.join(cable.route)},5,100" for n, cable in enumerate(cables)], {})
    drawn = drawn_cables(plant, cables, [None] * len(cables), drawing.rows)

    picture = Picture(drawing, plant)
    faults = picture.miscounted_segments(drawn) + picture.miscounted_curves(drawn)
    faults += picture.stray_bundles() + picture.broken_cables(drawn)
    assert not faults, faults[:5]
    return collections.Counter(
        part for cable in cables for part in [*cable.route, *map(frozenset, zip(cable.route, cable.route[1:]))]
    )


seen = set()
for seed in range(40):
    print("seed", seed)
    seen |= {(type(part), count) for part, count in check_crowd(random.Random(seed)).items()}
assert seen >= {(kind, count) for kind in (str, frozenset) for count in (MOST_SINGLE, MOST_SINGLE + 1)}
