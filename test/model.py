#!/usr/bin/env python3
"""Compares the built program with a plain model of SPEC.md and NOTES.md, on random plants.

The model walks a cable from point to point, and shares nothing with the program.
"""
import collections
import csv
import fractions
import heapq
import itertools
import math
import random
import re

from support.drawing import Drawing, Index, around
from support.generators import square_plant
from support.picture import Drawn, Picture, paint_for
from support.plant import SLACK, Plant, degrees_turned, number
from support.program import run_files, run_schedule

Cable = collections.namedtuple("Cable", "id route diameter min_radius priority", defaults=[None])
# What's named like this is ringed.
BLAME = r"(?:on route [^,]+, )?(?:segment|fitting|the route crosses the crotch of fitting) (\S+)"
KINDS_OF_MESSAGE = {
    "drawn", "no route", "no segment", "doesn't connect", "doubles back", "no fitting", "would hold",
    "straight through", "horizontal bend", "elevation change", "fittings need", "crotch",
}
KINDS_FOR_OPEN_ROUTES = {"drawn: ", "on route", "on each side", "no run of trays"}


def make_cable(rng, name, plant, longest):
    route = [f"S{rng.randrange(len(plant.segments))}"]
    at = rng.choice(plant.segments[route[0]].ends)
    for _ in range(rng.randrange(longest)):
        onward = [arm for arm in plant.arms[at] if arm != route[-1]]
        if not onward:
            break
        route.append(rng.choice(onward))
        at = plant.other_end(route[-1], at)
    if rng.random() < 0.2:  # A slip of the designer's, which may also be an unknown id.
        route.insert(rng.randrange(len(route) + 1), f"S{rng.randrange(len(plant.segments) + 2)}")
    if rng.random() < 0.01:
        route = []
    return Cable(name, route, rng.choice([8000, 12_700, 21_500, 40_000]), 1000 * rng.choice([100, 300, 450, 451]))


def open_up(rng, cable, plant):
    """Puts stars in the route, between its ids or in place of some, or asks for any segments at all."""
    ids = cable.route or ["S0"]
    if rng.random() < 0.3:
        ids = rng.choices(list(plant.segments), k=rng.randint(2, 4))
    if rng.random() < 0.2:
        again = rng.randrange(len(ids))
        ids = ids[: again + 1] + ids[again:]
    ids = ids[:1] + [name for name in ids[1:-1] if rng.random() < 0.5] + ids[-1:]
    route = ids[:1]
    for before, name in zip(ids, ids[1:]):
        is_direct = (before, name) in zip(cable.route, cable.route[1:]) and rng.random() < 0.5
        route += [name] if is_direct else ["*", name]
    if rng.random() < 0.05:
        route.insert(rng.randrange(len(route) + 1), "*")
    return cable._replace(route=route)


def walk(cable, plant):
    """Returns the ends of segments that the cable gets to, in order, and what stops it, if anything."""
    route, segments = cable.route, plant.segments
    if not route:
        return [], "it has no route"
    if route[0] not in segments:
        return [], f"there is no segment {route[0]}"

    # It's pulled from whichever end of the first segment leads to the second.
    points = list(segments[route[0]].ends)
    if route[1:] and route[1] in plant.arms[points[0]]:
        points.reverse()

    for before, after in zip(route, route[1:]):
        behind, at = points[-2:]
        if after not in segments:
            return points, f"there is no segment {after}"
        if behind in segments[after].ends:
            return points, f"the route doubles back from {before} to {after}"
        if at not in segments[after].ends:
            return points, f"{before} doesn't connect to {after}"

        ahead, fitting = plant.other_end(after, at), plant.fittings.get(at)
        degrees = degrees_turned(behind, at, ahead)
        angle = "just over 0.1°" if degrees < 0.15 else f"{degrees:.1f}".removesuffix(".0") + "°"
        if degrees >= 180 - SLACK:
            return points, f"the route doubles back from {before} to {after}"
        if degrees > SLACK and not fitting:
            return points, f"{before} meets {after} at {angle} with no fitting"
        kind = "horizontal bend" if behind[2] == at[2] == ahead[2] else "elevation change"
        if plant.is_crotch(before, at, after):
            turn = f"{'just over ' * (angle == '100°')}{angle} {kind}"
            return points, f"the route crosses the crotch of fitting {fitting.id} ({turn}, {before} to {after})"
        if fitting and fitting.radius < cable.min_radius:
            turn = f"{angle} {kind}" if degrees > SLACK else "straight through"
            return points, (
                f"fitting {fitting.id} has radius {number(fitting.radius)} mm, under the cable's minimum"
                f" of {number(cable.min_radius)} mm ({turn}, {before} to {after})"
            )
        points.append(ahead)
    return points, None


def shortest_match(cable, plant, has_room, ignored):
    """Grows routes forward, best first, and lets `walk` judge each turn. `ignored` has words of its reasons."""
    pattern, names = cable.route, list(plant.segments)
    order = {name: index for index, name in enumerate(names)}
    if not has_room(pattern[0]):
        return None

    # An entry has a length, a route as positions in the file, the point it has got to, and the words it has used.
    queue = sorted((plant.whole_mm(pattern[0]), (order[pattern[0]],), end, 1) for end in plant.segments[pattern[0]].ends)
    seen = set()
    while queue:
        length, route, at, used = heapq.heappop(queue)
        last = names[route[-1]]
        if used == len(pattern):
            return [names[index] for index in route]
        if (last, at, used) in seen:
            continue
        seen.add((last, at, used))

        is_star = pattern[used] == "*"
        if is_star and pattern[used + 1] == last:
            heapq.heappush(queue, (length, route, at, used + 2))
        for name in plant.arms[at]:
            if (is_star or name == pattern[used]) and has_room(name):
                _, reason = walk(cable._replace(route=[last, name]), plant)
                if not reason or any(words in reason for words in ignored):
                    onward = length + plant.whole_mm(name), route + (order[name],), plant.other_end(name, at)
                    heapq.heappush(queue, (*onward, used + (not is_star)))
    return None


def find_route(cable, plant, has_room):
    """Returns the route to try, or else None and the reason."""
    asked = " ".join(cable.route)
    if "* *" in f"* {asked} *":
        return None, "a * needs a segment on each side"
    for name in cable.route:
        if name != "*" and name not in plant.segments:
            return None, f"there is no segment {name}"

    route = shortest_match(cable, plant, has_room, [])
    for ignored in [], ["has radius"], ["has radius", "crotch", "no fitting"]:
        route = route or shortest_match(cable, plant, lambda _: True, ignored)
    return route, None if route else f"no run of trays matches {asked}"


def area_of(cable):
    return math.ceil(math.pi * cable.diameter**2 / 4000)


def try_cable(cable, plant, holds):
    """Returns the cable with its route in full, and its reason for rejection or None. `holds` gives
    the area that's in a segment already."""
    area, opening = area_of(cable), ""
    if "*" in cable.route:
        route, reason = find_route(cable, plant, lambda name: holds(name) + area <= plant.segments[name].fill)
        if not route:
            return cable, reason
        cable, opening = cable._replace(route=route), f"on route {' '.join(route)}, "

    _, reason = walk(cable, plant)
    for name in [] if reason else cable.route:
        needed, fill = holds(name) + area * cable.route.count(name), plant.segments[name].fill
        if needed > fill:
            reason = f"segment {name} would hold {number(needed)} mm², over its rated fill of {number(fill)} mm²"
            break
    return cable, reason and opening + reason


def take_turns(cables, plant, promised):
    """Gives room in order of priority. A cable whose id is in `promised` gets the reason that's there,
    and if that's None, no earlier cable may take its room."""
    def turn(index):
        cable = cables[index]
        return cable.priority is None, cable.priority or 0, "*" in cable.route, index

    owed = collections.Counter()
    for cable in cables:
        for name in cable.route if promised.get(cable.id, "no promise") is None else []:
            owed[name] += area_of(cable)

    routed, reasons, held = list(cables), [None] * len(cables), {name: [] for name in plant.segments}
    for index in sorted(range(len(cables)), key=turn):
        asked = cables[index]
        if asked.id in promised:
            cable, reason = asked, promised[asked.id]
            for name in [] if reason else cable.route:
                owed[name] -= area_of(cable)
        else:
            cable, reason = try_cable(asked, plant, lambda name: sum(held[name]))
            if not reason and try_cable(cable, plant, lambda name: sum(held[name]) + owed[name])[1]:
                cable, reason = try_cable(asked, plant, lambda name: sum(held[name]) + owed[name])

        routed[index], reasons[index] = cable, reason
        for name in [] if reason else cable.route:
            held[name].append(area_of(cable))
    return routed, reasons, held


def typed_reasons(cables, plant):
    """Returns what each cable without a star would be told if there were no others, by its id."""
    typed = [cable for cable in cables if "*" not in cable.route]
    return {cable.id: reason for cable, reason in zip(typed, take_turns(typed, plant, {})[1])}


def judge(cables, plant):
    """Returns the cables with their routes in full, each one's reason for rejection or None, and the
    cross-sections in each segment."""
    return take_turns(cables, plant, typed_reasons(cables, plant))


def verdict_of(plant, asked, cable, reason):
    if reason:
        return f"rejected: {reason}"
    return f"drawn: {' '.join(cable.route)} ({plant.route_mm(cable.route)} mm)" if "*" in asked.route else "drawn"


def counted(cables):
    return f"{cables:,} cable{'s' * (cables != 1)}"


def tags_of(plant, held):
    for name, ((start, end), _, fill) in plant.segments.items():
        detail = f"EL {number(start[2])}"
        if start[2] != end[2]:
            detail += f" to {number(end[2])}"
        if held[name]:
            detail += f", {math.ceil(fractions.Fraction(100 * sum(held[name]), fill))}% full"
        yield [f"{name}: {counted(len(held[name]))}", detail]
    for name, radius in plant.fittings.values():
        yield [f"{name} r={number(radius)}"]


def warnings_of(plant):
    for name, segment in plant.segments.items():
        length = plant.length(name) / 1000
        needed = sum(plant.setbacks.get((name, end), 0) for end in segment.ends) / 1000
        if needed > length + 1:
            yield (
                f"warning: segment {name} is {length:.0f} mm long,"
                f" but its fittings need {needed:.0f} mm to turn at their radii"
            )

    # The index only saves time. It finds the segments that are near on the plan, in steps of 0.1 m.
    boxes = {name: around([(x / 10**5, y / 10**5) for x, y, _ in ends]) for name, (ends, _, _) in plant.segments.items()}
    index = Index((box, name) for name, box in boxes.items())
    for name, box in boxes.items():
        first = next(other for other in index.touching(box) if plant.overlap(name, other))
        if first != name:
            yield f"warning: segment {name} overlaps {first}, so their room is counted twice"


def expect_same(found, expected):
    for one, other in itertools.zip_longest(found, expected):
        assert one == other, f"found {one}, but expected {other}"


def check_pull_list(plant, pulled):
    with open("pull.csv", newline="") as rows:
        expect_same(csv.reader(rows), [["id", "route", "diameter", "min_bend_radius", "length", "priority"]] + [
            [name, " ".join(route), number(diameter), number(min_radius), str(plant.route_mm(route)), "1"]
            for name, route, diameter, min_radius, _ in pulled
        ])


def check_as_next_schedule(pulled, tags):
    ran = run_files("trays", "pull.csv", drawing="again.svg")
    assert ran.returncode == 0, ran.stderr
    expect_same(ran.stdout.splitlines(), [f"{cable.id}: drawn" for cable in pulled])
    expect_same(sorted(tag.words for tag in Drawing("again.svg").tags), sorted(tag.words for tag in tags))


def make_schedule(rng, plant, cable_count, longest, open_share, priorities):
    schedule = [make_cable(rng, f"W<{n}>&", plant, longest) for n in range(cable_count)]
    schedule = [open_up(rng, cable, plant) if rng.random() < open_share else cable for cable in schedule]
    return [cable._replace(priority=rng.choice(priorities)) if priorities else cable for cable in schedule]


def check(rng, trays, cable_count, longest, open_share=0, priorities=()):
    """Returns the kinds of message that came up."""
    plant = Plant(trays)
    schedule = make_schedule(rng, plant, cable_count, longest, open_share, priorities)
    cables, reasons, held = judge(schedule, plant)
    verdicts = [verdict_of(plant, *each) for each in zip(schedule, cables, reasons)]

    ran = run_schedule(trays, schedule)
    assert ran.returncode == any(reasons), ran.stderr
    expect_same(ran.stdout.splitlines(), [f"{cable.id}: {verdict}" for cable, verdict in zip(cables, verdicts)])

    rejected = sum(map(bool, reasons))
    summary = f"{counted(len(cables) - rejected)} drawn, {rejected:,} rejected"
    warnings = list(warnings_of(plant))
    expect_same(ran.stderr.splitlines(), [*warnings, summary])

    drawing = Drawing("iso.svg")
    assert drawing.notes == ["Cable tray isometric", f"{summary}. Lengths are in mm.", "N", *warnings], drawing.notes
    expect_same([(*words[:3], " ".join(words[3:])) for words, _ in drawing.rows], [
        (name, number(diameter), number(min_radius), verdict if reason else f"drawn: {' '.join(route)}")
        for (name, route, diameter, min_radius, _), reason, verdict in zip(cables, reasons, verdicts)
    ])
    expect_same(sorted(tag.words for tag in drawing.tags), sorted(tags_of(plant, held)))
    blamed = {found[1] for reason in reasons if (found := re.match(BLAME, reason or ""))}
    assert drawing.ringed() == blamed, drawing.ringed() ^ blamed

    # A drawn cable is painted in the color of its row's key, and a rejected one has no color.
    drawn = []
    for cable, reason, row in zip(cables, reasons, drawing.rows):
        assert (row.color is None) == bool(reason), row
        if not reason:
            points, _ = walk(cable, plant)
            drawn.append(Drawn(row.color, cable.route, points[0], points[-1]))
    assert {piece.color for piece in drawing.pieces} == set().union(*paint_for(drawn).values()) - {"bundle"}

    picture = Picture(drawing, plant)
    faults = drawing.faults() + picture.stray_leaders() + picture.stray_beds() + picture.stray_bundles()
    faults += picture.miscounted_segments(drawn) + picture.broken_cables(drawn)
    assert not faults, faults[:5]

    pulled = [cable for cable, reason in zip(cables, reasons) if not reason]
    check_pull_list(plant, pulled)
    if open_share:
        check_as_next_schedule(pulled, drawing.tags)
    return {kind for kind in KINDS_OF_MESSAGE | KINDS_FOR_OPEN_ROUTES if kind in ran.stdout + ran.stderr}


def check_random_plants(make_trays, expected_kinds, open_share=0, plants=100, priorities=()):
    kinds = set()
    for seed in range(plants):
        print("seed", seed)
        rng = random.Random(seed)
        kinds |= check(rng, make_trays(rng), cable_count=40, longest=7, open_share=open_share, priorities=priorities)
    assert kinds == expected_kinds, kinds


if __name__ == "__main__":
    kinds = KINDS_OF_MESSAGE - {"fittings need", "crotch"}
    check_random_plants(lambda rng: square_plant(rng, size=2, fills=[500, 2000, 5000]), kinds)
