"""Checks that what a drawing shows is where the tray file puts it. It shares nothing with the program."""
import collections
import math

from drawing import RAIL, Index, around, grown
from plant import minus, mix

Drawn = collections.namedtuple("Drawn", "color route start end")  # A cable, and where its route ends.
ROUNDING = 0.15  # Points are written to 0.1 pixel, so two that are the same may seem this far apart.
CLEAR = 8  # A dot that's this many pixels from any other tray can't be mistaken.


def isometric(point):
    """Looks down from the south-east. The page's y runs down."""
    east, north, up = point
    return (east + north) * math.sqrt(3) / 2, (east - north) / 2 - up


def distance_to(line, point):
    along, offset = minus(line[1], line[0]), minus(point, line[0])
    share = (along[0] * offset[0] + along[1] * offset[1]) / (math.hypot(*along) ** 2 or 1)
    return math.dist(point, mix(*line, min(max(share, 0), 1)))


def distance_from(outline, point):
    """Returns how far the point is outside a polygon, or 0 if it's inside."""
    edges, (x, y) = list(zip(outline, outline[1:] + outline[:1])), point
    passed = sum((a[1] > y) != (b[1] > y) and mix(a, b, (y - a[1]) / (b[1] - a[1]))[0] < x for a, b in edges)
    return 0 if passed % 2 else min(distance_to(edge, point) for edge in edges)


def cuts_of(bed):
    """Returns the lines across a bed, whose outline goes up one rail and back down the other."""
    return list(zip(bed[: len(bed) // 2], reversed(bed)))


class Picture:
    """The floor, which lies just around the trays at the lowest end, gives the scale and the origin."""

    def __init__(self, drawing, plant):
        self.drawing, self.plant = drawing, plant
        self.beds = Index((grown(around(bed), ROUNDING), bed) for bed in drawing.beds)

        edges = [
            (x + side * segment.width / 2, y + side * segment.width / 2, z)
            for segment in plant.segments.values()
            for x, y, z in segment.ends
            for side in (-1, 1)
        ]
        self.corner = tuple(map(min, zip(*edges)))
        east, north, _ = minus(map(max, zip(*edges)), self.corner)
        self.origin, far = min(drawing.floor), max(drawing.floor)
        self.floor_width = far[0] - self.origin[0]
        self.scale = self.floor_width / isometric((east, north, 0))[0]

        # A segment's centre line is its straight part, and a curve's is within the corner that it cuts.
        self.centres = {name: [list(plant.straight_part(name).values())] for name in plant.segments}
        for at, fitting in plant.fittings.items():
            chords = [[plant.straight_part(name)[at] for name in names] for *names, _ in plant.links(at)]
            self.centres[fitting.id] = [[at, *chord] for chord in chords]

        self.lines = {name: [self.pixel(end) for end in segment.ends] for name, segment in plant.segments.items()}
        self.segments = Index((grown(around(line), 1), name) for name, line in self.lines.items())

    def pixel(self, point):
        x, y = isometric(minus(point, self.corner))
        return self.origin[0] + x * self.scale, self.origin[1] + y * self.scale

    def is_on(self, shape, pixel):
        """Whether the pixel is on a line or a polygon of the plant. The floor's rounding grows with the distance."""
        slack = ROUNDING * (1 + math.dist(pixel, self.origin) / self.floor_width)
        return distance_from([self.pixel(point) for point in shape], pixel) <= slack

    def is_mid_tray(self, pixel):
        for bed in self.beds.touching(around([pixel])):
            middles = [mix(*cut, 0.5) for cut in cuts_of(bed)]
            if any(distance_to(line, pixel) <= ROUNDING for line in zip(middles, middles[1:])):
                return True
        return False

    def is_bed_of(self, name, bed):
        middles = [mix(*cut, 0.5) for cut in cuts_of(bed)]
        return any(all(self.is_on(shape, middle) for middle in middles) for shape in self.centres[name])

    def beds_near(self, pixel, reach):
        """Returns the beds within reach of a pixel, in the order that they're painted."""
        return [bed for bed in self.beds.touching(grown(around([pixel]), reach)) if distance_from(bed, pixel) <= reach]

    def is_covered(self, name, pixel, reach):
        """Whether the last bed that's painted within reach of the pixel is another tray's."""
        return any(not self.is_bed_of(name, bed) for bed in self.beds_near(pixel, reach)[-1:])

    def is_in_line(self, name, pixel):
        """Whether another segment is on the same line of sight, so that their beds can't be told apart."""
        near = self.segments.touching(around([pixel]))
        return any(other != name and distance_to(self.lines[other], pixel) <= 1 for other in near)

    def is_in_the_open(self, name, share):
        """Whether no other tray is seen near the point that's this far along a segment's straight part."""
        pixel = self.pixel(mix(*self.centres[name][0], share))
        return not self.is_in_line(name, pixel) and all(self.is_bed_of(name, bed) for bed in self.beds_near(pixel, CLEAR))

    def hidden_leaders(self):
        """Returns each tag whose dot or ring seems to be on a nearer tray, or on its rail."""
        return [
            f"the leader of {name} ends on a nearer tray"
            for name, leader in zip(self.drawing.ids(), self.drawing.leaders, strict=True)
            if self.is_covered(name, leader.start, RAIL)
        ]

    def stray_leaders(self):
        """Returns each tag whose dot or ring isn't on the segment or the fitting that it names."""
        plant, places = self.plant, {}
        for name in plant.segments:
            middle = mix(*plant.straight_part(name).values(), 0.5)
            places[name] = [(middle, middle)]

        # The middle of a curve is between the fitting's point and the middle of its chord.
        for at, fitting in plant.fittings.items():
            chords = [[plant.straight_part(name)[at] for name in names] for *names, _ in plant.links(at)]
            places[fitting.id] = [(at, mix(*chord, 0.5)) for chord in chords] or [(at, at)]

        found = []
        for name, leader in zip(self.drawing.ids(), self.drawing.leaders, strict=True):
            if not any(self.is_on(line, leader.start) for line in places[name]):
                found.append(f"the leader of {name} points somewhere else")
            elif not self.is_mid_tray(leader.start):
                found.append(f"the leader of {name} points to no tray")
            elif name in plant.segments and self.is_covered(name, leader.start, 0):
                if any(self.is_in_the_open(name, share) for share in (0.25, 0.5, 0.75)):
                    found.append(f"the leader of {name} ends on a nearer tray, though its own is in view")
        return found

    def miscounted_segments(self, drawn):
        """Returns each segment whose painted cables aren't those that `drawn` routes through it."""
        expected = collections.defaultdict(collections.Counter)
        for cable in drawn:
            for name in cable.route:
                expected[name][cable.color] += 1

        pieces = Index((around([piece.start]), piece) for piece in self.drawing.pieces)

        def colors_on(first, last):
            return collections.Counter(
                piece.color
                for piece in pieces.touching(grown(around(first), ROUNDING))
                if distance_to(first, piece.start) <= ROUNDING and distance_to(last, piece.end) <= ROUNDING
            )

        found = []
        for name in self.plant.segments:
            straight = list(self.plant.straight_part(name).values())
            middle = self.pixel(mix(*straight, 0.5))
            slices = [
                cuts
                for cuts in map(cuts_of, self.beds.touching(grown(around([middle]), 1)))
                if len(cuts) == 2 and all(self.is_on(straight, mix(*cut, 0.5)) for cut in cuts)
            ]
            painted = [colors_on(*cuts) for cuts in slices]

            # Pieces of another tray on the same line of sight can't be told from this one's, and nor
            # can its neighbors' if a slice is seen edge on or has no length. There, only missing cables show.
            is_edge_on = any(distance_to(first, mix(*last, 0.5)) <= ROUNDING for first, last in slices)
            is_blurred = is_edge_on or self.is_in_line(name, middle)
            if not any(colors >= expected[name] if is_blurred else colors == expected[name] for colors in painted):
                found.append(f"{name} should have the cables {expected[name]}, but has {painted}")
        return found

    def broken_cables(self, drawn):
        """Returns each place where a painted cable stops, unless a route of its color ends there."""
        stops = collections.defaultdict(list)
        for cable in drawn:
            for name, end in [(cable.route[0], cable.start), (cable.route[-1], cable.end)]:
                # No direction looks longer than a level one that runs across the page.
                reach = self.plant.segments[name].width / 2 * self.scale * math.sqrt(1.5)
                stops[cable.color].append((self.pixel(self.plant.straight_part(name)[end]), reach + ROUNDING))

        ends = collections.Counter((color, end) for color, *both in self.drawing.pieces for end in both)
        loose = Index((around([end]), (color, end)) for (color, end), count in ends.items() if count % 2)
        return [
            f"a {color} cable stops at {end}"
            for box, (color, end) in loose.entries
            if sum(other == color for other, _ in loose.touching(grown(box, ROUNDING))) == 1
            and not any(math.dist(end, stop) <= reach for stop, reach in stops[color])
        ]
