"""Checks the tags of a drawing whose verdicts are known beforehand, and so needs no model."""
import random

from support.drawing import Drawing
from support.generators import fitting, segment
from support.picture import Picture
from support.plant import Plant
from support.program import run_lines


def check_tags(trays, cables, rejections):
    """Checks the verdicts, and that every line of the tray file has a tag that can be read."""
    ran = run_lines(trays, cables)
    assert ran.returncode == bool(rejections), ran.stderr
    assert ran.stdout.splitlines() == [
        f"{name}: rejected: {rejections[name]}" if name in rejections else f"{name}: drawn"
        for name in (row.partition(",")[0] for row in cables)
    ]

    drawing = Drawing("iso.svg")
    assert sorted(drawing.ids()) == sorted(line.split()[1] for line in trays)
    assert drawing.ringed() == {reason.split()[1] for reason in rejections.values()}
    faults = drawing.faults() + Picture(drawing, Plant(trays)).stray_leaders()
    assert not faults, f"{len(faults)} faults, such as {faults[:5]}"
    return drawing


def check_random_heap(seed, sizes):
    """Heaps up trays of any size, with ids of any length. A far one makes the others look tiny."""
    rng = random.Random(seed)
    spread, id_length = rng.choice([1, 3, 10]), rng.choice([0, 0, 12, 60, 400])
    pitch = [rng.choice([1, 300, 3000]) for _ in range(3)]
    trays, cables, rejections, ends = [], [], {}, []
    for number in range(rng.choice(sizes)):
        name = f"S{number}" + rng.choice("-W管") * rng.randint(0, id_length)
        start = [rng.randrange(spread) * step for step in pitch]
        end = list(start)
        end[rng.randrange(3)] += rng.choice([-3000, 300, 3000])
        ends += [tuple(start), tuple(end)]
        trays.append(segment(name, start, end, width=rng.choice([50, 300, 900]), fill=0))
        if rng.random() < 0.2:
            cables.append(f"W{number},{name},20,240")
            rejections[f"W{number}"] = f"segment {name} would hold 314.16 mm², over its rated fill of 0 mm²"
    joints = sorted({end for end in ends if ends.count(end) > 1})
    trays += [fitting(f"F{number}", at, 600) for number, at in enumerate(joints)]
    if rng.random() < 0.3:
        far = [rng.choice([-1, 0, 1]) * 10 ** rng.randrange(5, 10) for _ in range(3)]
        trays.append(segment("FAR", far, [far[0] + 3000, *far[1:]]))
    print("random plant", seed)
    check_tags(trays, cables, rejections)
