#!/usr/bin/env python3
"""Checks that a shaft and a tower, whose cables are many and long, make drawings that are small enough to open."""
import os
import random

from support.generators import fitting, segment
from support.tag_checks import check_tags


def expect_under(megabytes):
    size = os.path.getsize("iso.svg")
    assert size < megabytes * 10**6, f"the drawing takes {size:,} bytes"


def check_shaft():
    foot, head = (1500, 0, 0), (1500, 0, 300_000)
    trays = [
        segment("A", (0, 0, 0), foot, 600, 45_000),
        segment("R", foot, head, 600, 45_000),
        segment("B", head, (3000, 0, 300_000), 600, 45_000),
        fitting("F1", foot, 600),
        fitting("F2", head, 600),
    ]
    check_tags(trays, [f"W{n},A R B,10,120" for n in range(1, 501)], {})
    expect_under(4)


def check_tower():
    """It has 40 floors on one riser, each with a run of 24 segments and a drop from each of those."""
    trays = []
    for floor in range(1, 41):
        z = 4000 * floor
        trays += [segment(f"R{floor}", (0, 0, z - 4000), (0, 0, z), 600, 10**6), fitting(f"T{floor}", (0, 0, z), 600)]
        for bay in range(1, 25):
            x = 3000 * bay
            trays += [
                segment(f"M{floor}-{bay}", (x - 3000, 0, z), (x, 0, z), 450, 10**5),
                segment(f"D{floor}-{bay}", (x, 0, z), (x, 0, z - 2000), 150, 10**4),
                fitting(f"F{floor}-{bay}", (x, 0, z), 450),
            ]

    rng, cables = random.Random(0), []
    for number in range(5000):
        floor, bay = rng.randint(1, 40), rng.randint(1, 24)
        route = [f"R{n}" for n in range(1, floor + 1)] + [f"M{floor}-{n}" for n in range(1, bay + 1)]
        cables.append(f"W{number},{' '.join(route)} D{floor}-{bay},10,120")
    check_tags(trays, cables, {})
    expect_under(30)


check_shaft()
check_tower()
