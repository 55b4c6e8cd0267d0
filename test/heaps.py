#!/usr/bin/env python3
"""Checks that tags can be read even where trays are far too crowded for a tidy drawing."""
import random

from tags import draw, fitting, segment


def check_random_plant(seed, sizes):
    """Heaps up trays of any size, with ids of any length. A far one makes the others look tiny."""
    rng = random.Random(seed)
    spread, id_length = rng.choice([1, 3, 10]), rng.choice([0, 0, 12, 60, 400])
    pitch = [rng.choice([1, 300, 3000]) for _ in range(3)]
    trays, cables, rejections, ends = [], [], {}, []
    for number in range(rng.choice(sizes)):
        name = f"S{number}" + rng.choice("-W管") * rng.randint(0, id_length)
        start = [rng.randrange(spread) * step for step in pitch]
        end = list(start)
        end[rng.randrange(3)] += rng.choice([-3000, 300, 3000])
        ends += [tuple(start), tuple(end)]
        trays.append(segment(name, start, end, width=rng.choice([50, 300, 900]), fill=0))
        if rng.random() < 0.2:
            cables.append(f"W{number},{name},20,240")
            rejections[f"W{number}"] = f"segment {name} would hold 314.16 mm², over its rated fill of 0 mm²"
    joints = sorted({end for end in ends if ends.count(end) > 1})
    trays += [fitting(f"F{number}", at, 600) for number, at in enumerate(joints)]
    if rng.random() < 0.3:
        far = [rng.choice([-1, 0, 1]) * 10 ** rng.randrange(5, 10) for _ in range(3)]
        trays.append(segment("FAR", far, [far[0] + 3000, *far[1:]]))
    print("random plant", seed)
    draw(trays, cables, rejections)


def check_tags_under_the_picture():
    """At this scale 500 trays share a pixel, and one id is wider than any picture."""
    trays = [segment(f"S{n}", (0, 0, n), (3000, 0, n)) for n in range(500)]
    trays.append(segment("W" * 5000, (10**12 - 3000, 0, 0), (10**12, 0, 0)))
    drawing = draw(trays, [], {})
    picture_bottom = max(y for bed in drawing.beds for _, y in bed)
    assert sum(tag.box.top > picture_bottom for tag in drawing.tags) > 100


if __name__ == "__main__":
    check_tags_under_the_picture()
    for seed in range(60):
        check_random_plant(seed, sizes=[1, 5, 10, 20, 40])
