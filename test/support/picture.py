"""Checks that what a drawing shows is where the tray file puts it. It shares nothing with the program."""
import collections
import functools
import math

from support.drawing import RAIL, Index, around, grown, holds
from support.plant import minus, mix

Drawn = collections.namedtuple("Drawn", "color route start end")  # A cable, and where its route ends.
ROUNDING = 0.15  # Points are written to 0.1 pixel, so two that are the same may seem this far apart.
CLEAR = 8  # A dot that's this many pixels from any other tray can't be mistaken.
MOST_SINGLE = 50  # More cables than this, on a segment or a curve, are painted as a bundle.


def isometric(point):
    """Looks down from the south-east. The page's y runs down."""
    east, north, up = point
    return (east + north) * math.sqrt(3) / 2, (east - north) / 2 - up


def distance_to(line, point):
    along, offset = minus(line[1], line[0]), minus(point, line[0])
    share = (along[0] * offset[0] + along[1] * offset[1]) / (math.hypot(*along) ** 2 or 1)
    return math.dist(point, mix(*line, min(max(share, 0), 1)))


def distance_from(outline, point):
    """Returns how far the point is outside a polygon, or 0 if it's inside."""
    edges, (x, y) = list(zip(outline, outline[1:] + outline[:1])), point
    passed = sum((a[1] > y) != (b[1] > y) and mix(a, b, (y - a[1]) / (b[1] - a[1]))[0] < x for a, b in edges)
    return 0 if passed % 2 else min(distance_to(edge, point) for edge in edges)


def cuts_of(bed):
    """Returns the lines across a bed, whose outline goes up one rail and back down the other."""
    return list(zip(bed[: len(bed) // 2], reversed(bed)))


def ends_of(outline):
    cuts = cuts_of(outline)
    return cuts[0], cuts[-1]


def lies_on(line, points):
    return all(distance_to(line, point) <= ROUNDING for point in points)


def paint_for(drawn):
    """Returns what each segment, and each set of two with a curve, should show: cables by color, or a bundle."""
    colors = collections.defaultdict(collections.Counter)
    for cable in drawn:
        for part in [*cable.route, *map(frozenset, zip(cable.route, cable.route[1:]))]:
            colors[part][cable.color] += 1
    for part, found in colors.items():
        if found.total() > MOST_SINGLE:
            colors[part] = collections.Counter(["bundle"])
    return colors


class Picture:
    """The floor, which lies just around the trays at the lowest end, gives the scale and the origin."""

    def __init__(self, drawing, plant):
        self.drawing, self.plant = drawing, plant
        self.beds = Index((grown(around(bed), ROUNDING), bed) for bed in drawing.beds)
        self.bundle_ends = Index(
            (grown(around(end), ROUNDING), (end, bundle)) for bundle in drawing.bundles for end in ends_of(bundle)
        )

        edges = [
            (x + side * segment.width / 2, y + side * segment.width / 2, z)
            for segment in plant.segments.values()
            for x, y, z in segment.ends
            for side in (-1, 1)
        ]
        self.corner = tuple(map(min, zip(*edges)))
        east, north, _ = minus(map(max, zip(*edges)), self.corner)
        self.origin, far = min(drawing.floor), max(drawing.floor)
        self.floor_width = far[0] - self.origin[0]
        self.scale = self.floor_width / isometric((east, north, 0))[0]

        # A segment's centre line is its straight part, and a curve's is within the corner that it cuts.
        stops = {name: {at: self.pixel(stop) for at, stop in plant.straight_part(name).items()} for name in plant.segments}
        self.centres = {name: [tuple(stops[name].values())] for name in plant.segments}
        self.corners = {
            at: {(self.pixel(at), stops[one][at], stops[other][at]) for one, other, _ in plant.links(at)}
            for at in plant.arms
        }
        for at, fitting in plant.fittings.items():
            self.centres[fitting.id] = list(self.corners[at])

        self.lines = {name: [self.pixel(end) for end in segment.ends] for name, segment in plant.segments.items()}
        self.segments = Index((around(line), name) for name, line in self.lines.items())

    def pixel(self, point):
        x, y = isometric(minus(point, self.corner))
        return self.origin[0] + x * self.scale, self.origin[1] + y * self.scale

    def slack(self, pixel):
        """The floor's rounding grows with the distance."""
        return ROUNDING * (1 + math.dist(pixel, self.origin) / self.floor_width)

    def is_on(self, line, pixel):
        """Whether the pixel is on a line of the plant."""
        return distance_to([self.pixel(end) for end in line], pixel) <= self.slack(pixel)

    def is_mid_tray(self, pixel):
        for bed in self.beds.touching(around([pixel])):
            middles = [mix(*cut, 0.5) for cut in cuts_of(bed)]
            if any(distance_to(line, pixel) <= ROUNDING for line in zip(middles, middles[1:])):
                return True
        return False

    def is_bed_of(self, name, bed):
        return self.is_centred_in(self.centres[name], bed)

    def is_centred_in(self, shapes, bed):
        middles = [mix(*cut, 0.5) for cut in cuts_of(bed)]
        slack, box = max(map(self.slack, middles)), around(middles)
        return any(
            holds(grown(around(shape), slack), box) and all(distance_from(shape, middle) <= slack for middle in middles)
            for shape in shapes
        )

    def stray_beds(self):
        """Returns each piece of tray that's painted where the plant has none, as across a crotch."""
        shapes = [shape for name in self.plant.segments for shape in self.centres[name]]
        shapes += [shape for corners in self.corners.values() for shape in corners]
        index = Index((around(shape), shape) for shape in shapes)
        return [
            f"there should be no tray at {bed[0]}"
            for bed in self.drawing.beds
            if not self.is_centred_in(index.touching(grown(around(bed), self.slack(bed[0]))), bed)
        ]

    def beds_near(self, pixel, reach):
        """Yields the beds within reach of a pixel, from the last that's painted to the first."""
        beds = self.beds.touching(grown(around([pixel]), reach))
        return (bed for bed in reversed(beds) if distance_from(bed, pixel) <= reach)

    def is_on_bed_of(self, name, pixel):
        """A bed that twists out of view is painted as a bow tie, so its cuts count as well."""
        return any(
            self.is_bed_of(name, bed) and any(distance_from(shape, pixel) <= ROUNDING for shape in [bed, *cuts_of(bed)])
            for bed in self.beds.touching(around([pixel]))
        )

    def is_covered(self, name, pixel, reach):
        """Whether the last bed that's painted within reach of the pixel is another tray's."""
        top = next(self.beds_near(pixel, reach), None)
        return top is not None and not self.is_bed_of(name, top)

    def is_in_line(self, name, pixel, reach=1):
        """Whether another segment is on the same line of sight, so that their beds can't be told apart."""
        near = self.segments.touching(grown(around([pixel]), reach))
        return any(other != name and distance_to(self.lines[other], pixel) <= reach for other in near)

    def is_in_the_open(self, name, share):
        """Whether no other tray is seen near the point that's this far along a segment's straight part."""
        pixel = mix(*self.centres[name][0], share)
        if self.is_in_line(name, pixel, CLEAR + 2 * self.slack(pixel)):
            return False
        return all(self.is_bed_of(name, bed) for bed in self.beds_near(pixel, CLEAR))

    def hidden_leaders(self):
        """Returns each tag whose dot or ring seems to be on a nearer tray, or on its rail."""
        return [
            f"the leader of {name} ends on a nearer tray"
            for name, leader in zip(self.drawing.ids(), self.drawing.leaders, strict=True)
            if self.is_covered(name, leader.start, RAIL)
        ]

    def stray_leaders(self):
        """Returns each tag whose dot or ring isn't on the segment or the fitting that it names."""
        plant, places = self.plant, {}
        for name in plant.segments:
            middle = mix(*plant.straight_part(name).values(), 0.5)
            places[name] = [(middle, middle)]

        # The middle of a curve is between the fitting's point and the middle of its chord.
        for at, fitting in plant.fittings.items():
            chords = [[plant.straight_part(name)[at] for name in names] for *names, _ in plant.links(at)]
            places[fitting.id] = [(at, mix(*chord, 0.5)) for chord in chords] or [(at, at)]

        found = []
        for name, leader in zip(self.drawing.ids(), self.drawing.leaders, strict=True):
            dot = leader.start
            is_central = any(self.is_on(line, dot) for line in places[name]) and self.is_mid_tray(dot)
            if not is_central and not self.is_on_bed_of(name, dot):
                found.append(f"the leader of {name} points somewhere else")
            elif name not in plant.segments:
                continue
            elif not is_central and self.is_in_the_open(name, 0.5):
                found.append(f"the leader of {name} is off its middle, though that's in view")
            elif self.is_covered(name, dot, 0) and any(self.is_in_the_open(name, share) for share in (0.25, 0.5, 0.75)):
                found.append(f"the leader of {name} ends on a nearer tray, though its own is in view")
        return found

    @functools.cached_property
    def pieces(self):
        return Index((around([piece.start]), piece) for piece in self.drawing.pieces)

    def paint_on(self, first, last):
        """Counts the cables, by color, and the bundles that run from one cut of a bed to another."""
        box = grown(around(first), ROUNDING)
        return collections.Counter(
            piece.color for piece in self.pieces.touching(box) if lies_on(first, [piece.start]) and lies_on(last, [piece.end])
        ) + collections.Counter(
            "bundle"
            for end, bundle in self.bundle_ends.touching(box)
            if end == ends_of(bundle)[0] and lies_on(first, end) and lies_on(last, ends_of(bundle)[1])
        )

    def miscounted_segments(self, drawn):
        """Returns each segment whose painted cables aren't those that `drawn` routes through it."""
        expected = paint_for(drawn)
        found = []
        for name in self.plant.segments:
            straight = list(self.plant.straight_part(name).values())
            middle = self.pixel(mix(*straight, 0.5))
            slices = [
                cuts
                for cuts in map(cuts_of, self.beds.touching(grown(around([middle]), 1)))
                if len(cuts) == 2 and all(self.is_on(straight, mix(*cut, 0.5)) for cut in cuts)
            ]
            painted = [self.paint_on(*cuts) for cuts in slices]

            # Pieces of another tray on the same line of sight can't be told from this one's, and nor
            # can its neighbors' if a slice is seen edge on or has no length. There, only missing cables show.
            is_edge_on = any(distance_to(first, mix(*last, 0.5)) <= ROUNDING for first, last in slices)
            is_blurred = is_edge_on or self.is_in_line(name, middle)
            if not any(colors >= expected[name] if is_blurred else colors == expected[name] for colors in painted):
                found.append(f"{name} should have the cables {expected[name]}, but has {painted}")
        return found

    def miscounted_curves(self, drawn):
        """Does the same for each curve, in a plant where none is on another's line of sight."""
        expected, found = paint_for(drawn), []
        for at in self.plant.arms:
            for *names, degrees in self.plant.links(at):
                chord = mix(*(self.plant.straight_part(name)[at] for name in names), 0.5)
                middle = self.pixel(mix(at, chord, 1 / (1 + math.cos(math.radians(degrees / 2)))))
                painted = [
                    self.paint_on(*ends_of(bed))
                    for bed in self.beds.touching(grown(around([middle]), 1))
                    if any(math.dist(mix(*cut, 0.5), middle) <= self.slack(middle) for cut in cuts_of(bed))
                ]
                if expected[frozenset(names)] not in painted:
                    found.append(f"{names} should have the cables {expected[frozenset(names)]}, but has {painted}")
        return found

    def stray_bundles(self):
        """Returns each bundle that doesn't keep to one bed all the way."""
        return [
            f"the bundle at {bundle[0]} is off its tray"
            for bundle in self.drawing.bundles
            if not any(
                len(bed) == len(bundle) and all(map(lies_on, cuts_of(bed), cuts_of(bundle)))
                for bed in self.beds.touching(around(bundle[:1]))
            )
        ]

    def broken_cables(self, drawn):
        """Returns each place where a painted cable or a bundle stops, unless a route ends there or they join."""
        stops = collections.defaultdict(list)
        for cable in drawn:
            for name, end in [(cable.route[0], cable.start), (cable.route[-1], cable.end)]:
                # No direction looks longer than a level one that runs across the page.
                reach = self.plant.segments[name].width / 2 * self.scale * math.sqrt(1.5)
                stops[cable.color].append((self.pixel(self.plant.straight_part(name)[end]), reach + ROUNDING))

        ends = collections.Counter((color, end) for color, *both in self.drawing.pieces for end in both)
        loose = Index((around([end]), (color, end)) for (color, end), count in ends.items() if count % 2)
        found = [
            f"a {color} cable stops at {end}"
            for box, (color, end) in loose.entries
            if sum(other == color for other, _ in loose.touching(grown(box, ROUNDING))) == 1
            and not any(lies_on(cut, [end]) for cut, _ in self.bundle_ends.touching(box))
            and not any(math.dist(end, stop) <= reach for stop, reach in stops[color])
        ]
        return found + [
            f"a bundle stops at {cut}"
            for box, (cut, bundle) in self.bundle_ends.entries
            if not any(lies_on(cut, [end]) for _, end in loose.touching(box))
            and not any(
                other is not bundle and (lies_on(cut, end) or lies_on(end, cut)) for end, other in self.bundle_ends.touching(box)
            )
            and not any(math.dist(mix(*cut, 0.5), stop) <= reach for each in stops.values() for stop, reach in each)
        ]
