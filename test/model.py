#!/usr/bin/env python3
"""Compares the built program with a plain model of SPEC.md, on random plants and one large one.

The model walks a cable from point to point of a grid, and shares nothing with the program.
"""
import collections
import math
import os
import random
import re
import subprocess
import xml.etree.ElementTree as ElementTree

from drawing import Drawing

Segment = collections.namedtuple("Segment", "ends fill")
Fitting = collections.namedtuple("Fitting", "id radius")
Cable = collections.namedtuple("Cable", "id route diameter min_radius")
PITCH = 3000
SVG = "{http://www.w3.org/2000/svg}"


def make_plant(rng, size, fills):
    segments, arms = {}, collections.defaultdict(list)
    for start in [(x, y, z) for x in range(size) for y in range(size) for z in range(2)]:
        for axis in range(3):
            if rng.random() < 0.7:
                ends = [start, tuple(n + (i == axis) for i, n in enumerate(start))]
                rng.shuffle(ends)
                name = f"S{len(segments)}"
                segments[name] = Segment(ends, rng.choice(fills))
                for end in ends:
                    arms[end].append(name)
    fittings = {
        point: Fitting(f"F{index}", rng.choice([300] + [450, 600, 900] * 4))
        for index, point in enumerate(arms)
        if len(arms[point]) > 1 and rng.random() < 0.95
    }
    return segments, fittings, arms


def other_end(segment, end):
    return segment.ends[1 - segment.ends.index(end)]


def make_cable(rng, name, segments, arms, longest):
    route = [f"S{rng.randrange(len(segments))}"]
    at = rng.choice(segments[route[0]].ends)
    for _ in range(rng.randrange(longest)):
        onward = [arm for arm in arms[at] if arm != route[-1]]
        if not onward:
            break
        route.append(rng.choice(onward))
        at = other_end(segments[route[-1]], at)
    if rng.random() < 0.2:  # A slip of the designer's, which may also be an unknown id.
        route.insert(rng.randrange(len(route) + 1), f"S{rng.randrange(len(segments) + 2)}")
    return Cable(name, route, rng.choice([8, 12.7, 21.5, 40]), rng.choice([100, 300, 450, 451]))


def walk(cable, start, segments, fittings):
    """Returns how far the cable gets from this end of its first segment, and what stops it."""
    behind, at = start, other_end(segments[cable.route[0]], start)
    for step, name in enumerate(cable.route[1:], 1):
        if name not in segments or at not in segments[name].ends:
            return step, "unconnected"
        ahead = other_end(segments[name], at)
        is_straight = all(a + c == 2 * b for a, b, c in zip(behind, at, ahead))
        if ahead == behind or not (is_straight or at in fittings):
            return step, "unconnected"
        if at in fittings and fittings[at].radius < cable.min_radius:
            return step + 0.5, f"fitting {fittings[at].id}"
        behind, at = at, ahead
    return math.inf, None


def judge(cables, segments, fittings):
    verdicts, counts, areas = [], collections.Counter(), collections.Counter()
    for cable in cables:
        fault = "unconnected"
        if cable.route[0] in segments:
            walks = [walk(cable, end, segments, fittings) for end in segments[cable.route[0]].ends]
            fault = max(walks, key=lambda found: found[0])[1]
        area = math.pi * cable.diameter**2 / 4
        for name in cable.route:
            if not fault and areas[name] + area * cable.route.count(name) > segments[name].fill:
                fault = f"segment {name}"
        for name in [] if fault else cable.route:
            counts[name] += 1
            areas[name] += area
        verdicts.append((cable.id, fault or "drawn"))
    return verdicts, counts


def write_inputs(cables, segments, fittings):
    def point(at):
        return ",".join(str(n * PITCH) for n in at)

    with open("trays", "w") as out:
        for name, ((start, end), fill) in segments.items():
            print(f"segment {name} from {point(start)} to {point(end)} width 300 fill {fill}", file=out)
        for at, fitting in fittings.items():
            print(f"fitting {fitting.id} at {point(at)} radius {fitting.radius}", file=out)
    with open("cables", "w") as out:
        print("id,route,diameter,min_bend_radius", file=out)
        for cable in cables:
            print(cable.id, " ".join(cable.route), cable.diameter, cable.min_radius, sep=",", file=out)


def gist(words):
    if words.startswith("drawn"):
        return "drawn"
    named = re.match(r"rejected: ((fitting|segment) \S+)", words)
    return named[1] if named else "unconnected"


def check(seed, size, cable_count, longest, fills):
    rng = random.Random(seed)
    segments, fittings, arms = make_plant(rng, size, fills)
    cables = [make_cable(rng, f"W<{n}>&", segments, arms, longest) for n in range(cable_count)]
    write_inputs(cables, segments, fittings)
    verdicts, counts = judge(cables, segments, fittings)

    command = [os.environ["PROGRAM"], "trays", "cables", "-o", "iso.svg"]
    ran = subprocess.run(command, capture_output=True, encoding="utf-8")
    assert ran.returncode == any(verdict != "drawn" for _, verdict in verdicts), (seed, ran.stderr)
    lines = [line.split(": ", 1) for line in ran.stdout.splitlines()]
    assert [(name, gist(words)) for name, words in lines] == verdicts, seed

    groups = collections.defaultdict(list)
    for group in ElementTree.parse("iso.svg").iter(SVG + "g"):
        kind = group.get("class", "").rpartition(" ")[0]
        groups[kind].append([text.text for text in group.findall(SVG + "text")])
    assert [(row[0], gist(row[3])) for row in groups["row"]] == verdicts, seed
    tags = [re.fullmatch(r"(\S+): (\d+) cables?", tag[0]).groups() for tag in groups["tag segment"]]
    assert tags == [(name, str(counts[name])) for name in segments], seed
    faults = Drawing("iso.svg").faults()
    assert not faults, (seed, faults[:5])
    return {verdict.split()[0] for _, verdict in verdicts}


kinds = set()
for seed in range(100):
    kinds |= check(seed, size=2, cable_count=40, longest=7, fills=[500, 2000, 5000])
assert kinds == {"drawn", "unconnected", "fitting", "segment"}, kinds
check(0, size=30, cable_count=10_000, longest=30, fills=[10_000, 50_000])
