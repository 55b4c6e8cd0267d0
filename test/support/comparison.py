"""Compares all that the built program prints and saves with what the model says it should."""
import csv
import itertools
import random
import re

from support.drawing import Drawing
from support.generators import make_schedule
from support.model import counted, judge, report_of, tags_of, walk, warnings_of
from support.picture import Drawn, Picture, paint_for
from support.plant import Plant, number
from support.program import run_files, run_schedule

# What's named like this is ringed.
BLAME = r"(?:on route [^,]+, )?(?:segment|fitting|the route crosses the crotch of fitting) (\S+)"
KINDS_OF_MESSAGE = {
    "drawn", "no route", "no segment", "doesn't connect", "doubles back", "no fitting", "would hold",
    "straight through", "horizontal bend", "elevation change", "fittings need", "crotch",
}
KINDS_FOR_OPEN_ROUTES = {"drawn: ", "on route", "on each side", "no run of trays"}


def expect_same(found, expected):
    for one, other in itertools.zip_longest(found, expected):
        assert one == other, f"found {one}, but expected {other}"


def drawn_cables(plant, cables, reasons, rows):
    """A drawn cable is painted in the color of its row's key, and a rejected one has no color."""
    drawn = []
    for cable, reason, row in zip(cables, reasons, rows, strict=True):
        assert (row.color is None) == bool(reason), row
        if not reason:
            points, _ = walk(cable, plant)
            drawn.append(Drawn(row.color, cable.route, points[0], points[-1]))
    return drawn


def check_pull_list(plant, pulled):
    with open("pull.csv", newline="") as rows:
        expect_same(csv.reader(rows), [["id", "route", "diameter", "min_bend_radius", "length", "priority"]] + [
            [name, " ".join(route), number(diameter), number(min_radius), str(plant.route_mm(route)), "1"]
            for name, route, diameter, min_radius, _ in pulled
        ])


def check_as_next_schedule(pulled, tags):
    ran = run_files("trays", "pull.csv", drawing="again.svg")
    assert ran.returncode == 0, ran.stderr
    expect_same(ran.stdout.splitlines(), [f"{cable.id}: drawn" for cable in pulled])
    expect_same(sorted(tag.words for tag in Drawing("again.svg").tags), sorted(tag.words for tag in tags))


def check_plant(rng, trays, cable_count, longest, open_share=0, priorities=()):
    """Compares one run, on a random schedule. Returns the kinds of message that came up."""
    plant = Plant(trays)
    schedule = make_schedule(rng, plant, cable_count, longest, open_share, priorities)
    cables, reasons, held = judge(schedule, plant)

    ran = run_schedule(trays, schedule)
    assert ran.returncode == any(reasons), ran.stderr
    expect_same(ran.stdout.splitlines(), report_of(plant, schedule, cables, reasons))

    rejected = sum(map(bool, reasons))
    summary = f"{counted(len(cables) - rejected)} drawn, {rejected:,} rejected"
    warnings = list(warnings_of(plant))
    expect_same(ran.stderr.splitlines(), [*warnings, summary])

    drawing = Drawing("iso.svg")
    assert drawing.notes == ["Cable tray isometric", f"{summary}. Lengths are in mm.", "N", *warnings], drawing.notes
    expect_same([(*words[:3], " ".join(words[3:])) for words, _ in drawing.rows], [
        (name, number(diameter), number(min_radius), f"rejected: {reason}" if reason else f"drawn: {' '.join(route)}")
        for (name, route, diameter, min_radius, _), reason in zip(cables, reasons)
    ])
    expect_same(sorted(tag.words for tag in drawing.tags), sorted(tags_of(plant, held)))
    blamed = {found[1] for reason in reasons if (found := re.match(BLAME, reason or ""))}
    assert drawing.ringed() == blamed, drawing.ringed() ^ blamed

    drawn = drawn_cables(plant, cables, reasons, drawing.rows)
    assert {piece.color for piece in drawing.pieces} == set().union(*paint_for(drawn).values()) - {"bundle"}

    picture = Picture(drawing, plant)
    faults = drawing.faults() + picture.stray_leaders() + picture.stray_beds() + picture.stray_bundles()
    faults += picture.miscounted_segments(drawn) + picture.broken_cables(drawn)
    assert not faults, faults[:5]

    pulled = [cable for cable, reason in zip(cables, reasons) if not reason]
    check_pull_list(plant, pulled)
    if open_share:
        check_as_next_schedule(pulled, drawing.tags)
    return {kind for kind in KINDS_OF_MESSAGE | KINDS_FOR_OPEN_ROUTES if kind in ran.stdout + ran.stderr}


def check_random_plants(make_trays, expected_kinds, open_share=0, plants=100, priorities=()):
    kinds = set()
    for seed in range(plants):
        print("seed", seed)
        rng = random.Random(seed)
        kinds |= check_plant(rng, make_trays(rng), cable_count=40, longest=7, open_share=open_share, priorities=priorities)
    assert kinds == expected_kinds, kinds
