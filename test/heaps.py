#!/usr/bin/env python3
"""Checks that tags can be read even where trays are far too crowded for a tidy drawing."""
from support.generators import segment
from support.tag_checks import check_random_heap, check_tags


def check_tags_under_the_picture():
    """At this scale 500 trays share a pixel, and one id is wider than any picture."""
    trays = [segment(f"S{n}", (0, 0, n), (3000, 0, n)) for n in range(500)]
    trays.append(segment("W" * 5000, (10**12 - 3000, 0, 0), (10**12, 0, 0)))
    drawing = check_tags(trays, [], {})
    picture_bottom = max(y for bed in drawing.beds for _, y in bed)
    assert sum(tag.box.top > picture_bottom for tag in drawing.tags) > 100


check_tags_under_the_picture()
for seed in range(60):
    check_random_heap(seed, sizes=[1, 5, 10, 20, 40])
