"""A plain model of the program: each cable's verdict, the words on each tag, and the warnings.

It walks a cable from point to point through a Plant, and shares nothing with the program.
"""
import collections
import fractions
import heapq
import math

from support.drawing import Index, around
from support.plant import SLACK, degrees_turned, number

Cable = collections.namedtuple("Cable", "id route diameter min_radius priority", defaults=[None])


def walk(cable, plant):
    """Returns the ends of segments that the cable gets to, in order, and what stops it, if anything."""
    route, segments = cable.route, plant.segments
    if not route:
        return [], "it has no route"
    if route[0] not in segments:
        return [], f"there is no segment {route[0]}"

    # It's pulled from whichever end of the first segment leads to the second.
    points = list(segments[route[0]].ends)
    if route[1:] and route[1] in plant.arms[points[0]]:
        points.reverse()

    for before, after in zip(route, route[1:]):
        behind, at = points[-2:]
        if after not in segments:
            return points, f"there is no segment {after}"
        if behind in segments[after].ends:
            return points, f"the route doubles back from {before} to {after}"
        if at not in segments[after].ends:
            return points, f"{before} doesn't connect to {after}"

        ahead, fitting = plant.other_end(after, at), plant.fittings.get(at)
        degrees = degrees_turned(behind, at, ahead)
        angle = "just over 0.1°" if degrees < 0.15 else f"{degrees:.1f}".removesuffix(".0") + "°"
        if degrees >= 180 - SLACK:
            return points, f"the route doubles back from {before} to {after}"
        if degrees > SLACK and not fitting:
            return points, f"{before} meets {after} at {angle} with no fitting"
        kind = "horizontal bend" if behind[2] == at[2] == ahead[2] else "elevation change"
        if plant.is_crotch(before, at, after):
            turn = f"{'just over ' * (angle == '100°')}{angle} {kind}"
            return points, f"the route crosses the crotch of fitting {fitting.id} ({turn}, {before} to {after})"
        if fitting and fitting.radius < cable.min_radius:
            turn = f"{angle} {kind}" if degrees > SLACK else "straight through"
            return points, (
                f"fitting {fitting.id} has radius {number(fitting.radius)} mm, under the cable's minimum"
                f" of {number(cable.min_radius)} mm ({turn}, {before} to {after})"
            )
        points.append(ahead)
    return points, None


def shortest_match(cable, plant, has_room, ignored):
    """Grows routes forward, best first, and lets `walk` judge each turn. `ignored` has words of its reasons."""
    pattern, names = cable.route, list(plant.segments)
    order = {name: index for index, name in enumerate(names)}
    if not has_room(pattern[0]):
        return None

    # An entry has a length, a route as positions in the file, the point it has got to, and the words it has used.
    queue = sorted((plant.whole_mm(pattern[0]), (order[pattern[0]],), end, 1) for end in plant.segments[pattern[0]].ends)
    seen = set()
    while queue:
        length, route, at, used = heapq.heappop(queue)
        last = names[route[-1]]
        if used == len(pattern):
            return [names[index] for index in route]
        if (last, at, used) in seen:
            continue
        seen.add((last, at, used))

        is_star = pattern[used] == "*"
        if is_star and pattern[used + 1] == last:
            heapq.heappush(queue, (length, route, at, used + 2))
        for name in plant.arms[at]:
            if (is_star or name == pattern[used]) and has_room(name):
                _, reason = walk(cable._replace(route=[last, name]), plant)
                if not reason or any(words in reason for words in ignored):
                    onward = length + plant.whole_mm(name), route + (order[name],), plant.other_end(name, at)
                    heapq.heappush(queue, (*onward, used + (not is_star)))
    return None


def find_route(cable, plant, has_room):
    """Returns the route to try, or else None and the reason."""
    asked = " ".join(cable.route)
    if "* *" in f"* {asked} *":
        return None, "a * needs a segment on each side"
    for name in cable.route:
        if name != "*" and name not in plant.segments:
            return None, f"there is no segment {name}"

    route = shortest_match(cable, plant, has_room, [])
    for ignored in [], ["has radius"], ["has radius", "crotch", "no fitting"]:
        route = route or shortest_match(cable, plant, lambda _: True, ignored)
    return route, None if route else f"no run of trays matches {asked}"


def area_of(cable):
    return math.ceil(math.pi * cable.diameter**2 / 4000)


def try_cable(cable, plant, holds):
    """Returns the cable with its route in full, and its reason for rejection or None. `holds` gives
    the area that's in a segment already."""
    area, opening = area_of(cable), ""
    if "*" in cable.route:
        route, reason = find_route(cable, plant, lambda name: holds(name) + area <= plant.segments[name].fill)
        if not route:
            return cable, reason
        cable, opening = cable._replace(route=route), f"on route {' '.join(route)}, "

    _, reason = walk(cable, plant)
    for name in [] if reason else cable.route:
        needed, fill = holds(name) + area * cable.route.count(name), plant.segments[name].fill
        if needed > fill:
            reason = f"segment {name} would hold {number(needed)} mm², over its rated fill of {number(fill)} mm²"
            break
    return cable, reason and opening + reason


def judge_queue(cables, plant, promised):
    """Gives room in order of priority. A cable whose id is in `promised` gets the reason that's there,
    and if that's None, no earlier cable may take its room."""
    def place_in_queue(index):
        cable = cables[index]
        return cable.priority is None, cable.priority or 0, "*" in cable.route, index

    owed = collections.Counter()
    for cable in cables:
        for name in cable.route if promised.get(cable.id, "no promise") is None else []:
            owed[name] += area_of(cable)

    routed, reasons, held = list(cables), [None] * len(cables), {name: [] for name in plant.segments}
    for index in sorted(range(len(cables)), key=place_in_queue):
        asked = cables[index]
        if asked.id in promised:
            cable, reason = asked, promised[asked.id]
            for name in [] if reason else cable.route:
                owed[name] -= area_of(cable)
        else:
            cable, reason = try_cable(asked, plant, lambda name: sum(held[name]))
            if not reason and try_cable(cable, plant, lambda name: sum(held[name]) + owed[name])[1]:
                cable, reason = try_cable(asked, plant, lambda name: sum(held[name]) + owed[name])

        routed[index], reasons[index] = cable, reason
        for name in [] if reason else cable.route:
            held[name].append(area_of(cable))
    return routed, reasons, held


def typed_reasons(cables, plant):
    """Returns what each cable without a star would be told if there were no others, by its id."""
    typed = [cable for cable in cables if "*" not in cable.route]
    return {cable.id: reason for cable, reason in zip(typed, judge_queue(typed, plant, {})[1])}


def judge(cables, plant):
    """Returns the cables with their routes in full, each one's reason for rejection or None, and the
    cross-sections in each segment."""
    return judge_queue(cables, plant, typed_reasons(cables, plant))


def verdict_of(plant, asked, cable, reason):
    if reason:
        return f"rejected: {reason}"
    return f"drawn: {' '.join(cable.route)} ({plant.route_mm(cable.route)} mm)" if "*" in asked.route else "drawn"


def report_of(plant, schedule, cables, reasons):
    return [f"{asked.id}: {verdict_of(plant, asked, *found)}" for asked, *found in zip(schedule, cables, reasons)]


def counted(cables):
    return f"{cables:,} cable{'s' * (cables != 1)}"


def tags_of(plant, held):
    for name, ((start, end), _, fill) in plant.segments.items():
        detail = f"EL {number(start[2])}"
        if start[2] != end[2]:
            detail += f" to {number(end[2])}"
        if held[name]:
            detail += f", {math.ceil(fractions.Fraction(100 * sum(held[name]), fill))}% full"
        yield [f"{name}: {counted(len(held[name]))}", detail]
    for name, radius in plant.fittings.values():
        yield [f"{name} r={number(radius)}"]


def warnings_of(plant):
    for name, segment in plant.segments.items():
        length = plant.length(name) / 1000
        needed = sum(plant.setbacks.get((name, end), 0) for end in segment.ends) / 1000
        if needed > length + 1:
            yield (
                f"warning: segment {name} is {length:.0f} mm long,"
                f" but its fittings need {needed:.0f} mm to turn at their radii"
            )

    # The index only saves time. It finds the segments that are near on the plan, in steps of 0.1 m.
    boxes = {name: around([(x / 10**5, y / 10**5) for x, y, _ in ends]) for name, (ends, _, _) in plant.segments.items()}
    index = Index((box, name) for name, box in boxes.items())
    for name, box in boxes.items():
        first = next(other for other in index.touching(box) if plant.overlap(name, other))
        if first != name:
            yield f"warning: segment {name} overlaps {first}, so their room is counted twice"
