"""A plain model of a tray file, which shares nothing with the program.

Lengths and areas are whole thousandths of a millimetre or a square millimetre, so they're exact.
"""
import collections
import decimal
import functools
import itertools
import math

Segment = collections.namedtuple("Segment", "ends width fill")
Fitting = collections.namedtuple("Fitting", "id radius")
SLACK = 0.1  # A joint may be this many degrees out of line.
TEE = 100  # A sharper turn than this, between two branches, is the crotch of a wye.


def thousandths(text):
    return int(decimal.Decimal(text) * 1000)


def number(count):
    """Writes a count of thousandths with no trailing zeros."""
    return f"{decimal.Decimal(count) / 1000:f}"


def minus(a, b):
    return [p - q for p, q in zip(a, b)]


def mix(a, b, share):
    return tuple(p + (q - p) * share for p, q in zip(a, b))


def is_between(point, start, end):
    """Whether the point is exactly on the straight line from start to end."""
    (a, b, c), (d, e, f) = minus(point, start), minus(end, point)
    return b * f == c * e and c * d == a * f and a * e == b * d and a * d + b * e + c * f >= 0


def degrees_turned(behind, at, ahead):
    (a, b, c), (d, e, f) = minus(at, behind), minus(ahead, at)
    sideways = math.hypot(b * f - c * e, c * d - a * f, a * e - b * d)
    return math.degrees(math.atan2(sideways, a * d + b * e + c * f))


class Plant:
    """`arms` lists the segments that end at each point."""

    def __init__(self, lines):
        def point(text):
            return tuple(map(thousandths, text.split(",")))

        self.segments, self.fittings, self.arms = {}, {}, collections.defaultdict(list)
        for line in lines:
            words = line.partition("#")[0].split()
            if words[:1] == ["segment"]:
                name, start, end, width, fill = words[1::2]
                self.segments[name] = Segment((point(start), point(end)), thousandths(width), thousandths(fill))
                for at in self.segments[name].ends:
                    self.arms[at].append(name)
            elif words:
                name, at, radius = words[1::2]
                self.fittings[point(at)] = Fitting(name, thousandths(radius))

    def other_end(self, name, end):
        ends = self.segments[name].ends
        return ends[1 - ends.index(end)]

    def length(self, name):
        return math.hypot(*minus(*self.segments[name].ends))

    def whole_mm(self, name):
        """Returns the length rounded up, exactly."""
        squared = sum(step * step for step in minus(*self.segments[name].ends))
        return math.isqrt(squared - 1) // 1000 + 1

    def route_mm(self, route):
        return sum(map(self.whole_mm, route))

    def turn(self, one, at, other):
        return degrees_turned(self.other_end(one, at), at, self.other_end(other, at))

    def overlap(self, one, other):
        """Whether two segments share more than a point. If so, two different ends are on them both."""
        pair = [self.segments[name].ends for name in (one, other)]
        return sum(all(is_between(end, *ends) for ends in pair) for end in {*pair[0], *pair[1]}) >= 2

    @functools.cached_property
    def ways_on(self):
        """Each segment and end from which a cable can go on, by a turn that's no sharper than a tee's."""
        return {
            (name, at)
            for at, names in self.arms.items()
            for name in names
            if any(self.turn(name, at, other) <= TEE for other in names)
        }

    def is_crotch(self, one, at, other):
        return at in self.fittings and self.turn(one, at, other) > TEE and {(one, at), (other, at)} <= self.ways_on

    def links(self, at):
        """Returns each pair of segments that a curve joins at a point, and its turn."""
        sharpest = 180 - SLACK if at in self.fittings else SLACK
        return [
            (one, other, degrees)
            for one, other in itertools.combinations(self.arms[at], 2)
            if (degrees := self.turn(one, at, other)) <= sharpest and not self.is_crotch(one, at, other)
        ]

    @functools.cached_property
    def setbacks(self):
        """How much of a segment its longest arc takes, by the segment and the end that has one."""
        found = {}
        for at in self.arms:
            radius = self.fittings[at].radius if at in self.fittings else 0
            for *names, degrees in self.links(at):
                for name in names:
                    found[name, at] = max(found.get((name, at), 0), radius * math.tan(math.radians(degrees / 2)))
        return found

    def straight_part(self, name):
        """Returns where the straight part stops, by each end. Curves that are too long are shrunk."""
        ends, width, _ = self.segments[name]
        taken = {end: max(self.setbacks[name, end], width / 2) if (name, end) in self.setbacks else 0 for end in ends}
        whole = max(self.length(name), sum(taken.values()))
        return {end: mix(end, self.other_end(name, end), taken[end] / whole) for end in ends}
