"""Makes up tray files and schedules."""
import collections
import itertools
import math

from support.model import Cable
from support.plant import Plant, number

AXES = [(1, 0, 0), (0, 1, 0), (0, 0, 1)]


def segment(name, start, end, width=300, fill=500):
    start, end = (",".join(map(str, point)) for point in (start, end))
    return f"segment {name} from {start} to {end} width {width} fill {fill}"


def fitting(name, at, radius):
    return f"fitting {name} at {','.join(map(str, at))} radius {radius}"


def tray_lines(rng, spans, widths, fills, radii, fitted):
    """Writes a segment for each pair of points, and a fitting at a share of the joints."""
    def point(at):
        return ",".join(map(number, at))

    lines = []
    for index, ends in enumerate(spans):
        start, end = map(point, rng.sample(ends, 2))
        lines.append(f"segment S{index} from {start} to {end} width {rng.choice(widths)} fill {rng.choice(fills)}")
    for index, (at, count) in enumerate(collections.Counter(itertools.chain(*spans)).items()):
        if count > 1 and rng.random() < fitted:
            lines.append(f"fitting F{index} at {point(at)} radius {rng.choice(radii)}")
    return lines


def grid_spans(rng, size, chances):
    """Returns pairs of a grid's nodes. `chances` says how likely each step from a node is."""
    return [
        (start, tuple(map(sum, zip(start, step))))
        for start in itertools.product(range(size), range(size), range(2))
        for step, chance in chances
        if rng.random() < chance
    ]


def square_plant(rng, size, fills):
    spans = grid_spans(rng, size, [(axis, 0.7) for axis in AXES])
    spans = [[tuple(n * 3_000_000 for n in node) for node in span] for span in spans]
    return tray_lines(rng, spans, [300], fills, [300] + [450, 600, 900] * 4, fitted=0.95)


def plant_for_many_routes(rng):
    """Returns the lines of a square plant with at least 2,000 segments, and their Plant."""
    trays = square_plant(rng, size=22, fills=[5000, 20_000])
    plant = Plant(trays)
    assert len(plant.segments) >= 2000
    return trays, plant


def odd_plant(rng):
    """Has ramps, diagonals, trays that lie in one another, and joints that are about 0.1° out of line."""
    odd_steps = AXES + [(2, 0, 0), (0, 0, 2), (1, 1, 0), (1, 0, 1), (0, 1, -1), (1, -1, 1)]
    spans = grid_spans(rng, 2, [(axis, 0.6) for axis in AXES] + [(step, 0.06) for step in odd_steps])
    origin = [rng.choice([0, -2_500_500, rng.randrange(-10**14, 10**14)]) for _ in range(3)]
    pitch = [rng.randrange(700_000, 5_000_000) for _ in range(3)]
    places = {
        node: tuple(
            start + n * step + (rng.randrange(-5000, 5000) if rng.random() < 0.2 else 0)
            for start, n, step in zip(origin, node, pitch)
        )
        for node in sorted(set(itertools.chain(*spans)))
    }
    spans = [[places[node] for node in span] for span in spans]
    fills = [0, 50.266, 1256.638, 2000, 5000.5, 10**12]  # Two of these hold a cable exactly.
    lines = tray_lines(rng, spans, [50, 300, 450.5], fills, [300, 450, 450.999, 451, 900], fitted=0.7)
    return rng.sample(lines, len(lines))


def forked_plant(rng):
    """Has joints of two to five arms, which point anywhere, or turn from one another by 0° or about 100°."""
    spans = []
    for joint in range(4):
        at, tilt, bearings = (joint * 20_000_000, 0, 0), rng.choice([0, 0, math.pi / 2, rng.random()]), [rng.uniform(0, 360)]
        for _ in range(rng.randint(1, 4)):
            turn = rng.choice([0, rng.uniform(0, 180), 100 + rng.uniform(-0.1, 0.1), 100 + rng.uniform(-1e-4, 1e-4)])
            bearings.append(rng.choice(bearings) + 180 + rng.choice([-1, 1]) * turn)
        for bearing in map(math.radians, bearings):
            step = (math.cos(bearing), math.sin(bearing) * math.cos(tilt), math.sin(bearing) * math.sin(tilt))
            length = rng.randrange(3_000_000, 9_000_000)
            spans.append([at, tuple(start + round(length * share) for start, share in zip(at, step))])
    return tray_lines(rng, spans, [300], [2000, 10**6], [300, 450, 900], fitted=0.9)


def make_cable(rng, name, plant, longest):
    route = [f"S{rng.randrange(len(plant.segments))}"]
    at = rng.choice(plant.segments[route[0]].ends)
    for _ in range(rng.randrange(longest)):
        onward = [arm for arm in plant.arms[at] if arm != route[-1]]
        if not onward:
            break
        route.append(rng.choice(onward))
        at = plant.other_end(route[-1], at)
    if rng.random() < 0.2:  # A slip of the designer's, which may also be an unknown id.
        route.insert(rng.randrange(len(route) + 1), f"S{rng.randrange(len(plant.segments) + 2)}")
    if rng.random() < 0.01:
        route = []
    return Cable(name, route, rng.choice([8000, 12_700, 21_500, 40_000]), 1000 * rng.choice([100, 300, 450, 451]))


def open_up(rng, cable, plant):
    """Puts stars in the route, between its ids or in place of some, or asks for any segments at all."""
    ids = cable.route or ["S0"]
    if rng.random() < 0.3:
        ids = rng.choices(list(plant.segments), k=rng.randint(2, 4))
    if rng.random() < 0.2:
        again = rng.randrange(len(ids))
        ids = ids[: again + 1] + ids[again:]
    ids = ids[:1] + [name for name in ids[1:-1] if rng.random() < 0.5] + ids[-1:]
    route = ids[:1]
    for before, name in zip(ids, ids[1:]):
        is_direct = (before, name) in zip(cable.route, cable.route[1:]) and rng.random() < 0.5
        route += [name] if is_direct else ["*", name]
    if rng.random() < 0.05:
        route.insert(rng.randrange(len(route) + 1), "*")
    return cable._replace(route=route)


def make_schedule(rng, plant, cable_count, longest, open_share, priorities):
    schedule = [make_cable(rng, f"W<{n}>&", plant, longest) for n in range(cable_count)]
    schedule = [open_up(rng, cable, plant) if rng.random() < open_share else cable for cable in schedule]
    return [cable._replace(priority=rng.choice(priorities)) if priorities else cable for cable in schedule]
