"""Reads a drawing back from its SVG, and finds what an installer couldn't make out on it.

It shares nothing with the program. All positions are in pixels from the sheet's top left corner.
"""
import collections
import itertools
import math
import re
import unicodedata
import xml.etree.ElementTree as ElementTree

Box = collections.namedtuple("Box", "left top right bottom")
Tag = collections.namedtuple("Tag", "words box")
Leader = collections.namedtuple("Leader", "start end dot is_ring")
Piece = collections.namedtuple("Piece", "color start end")  # A cable is painted in many of these.
Row = collections.namedtuple("Row", "words color")
SVG = "{http://www.w3.org/2000/svg}"
ISOLATES = "[\u2068\u2069]"  # These take no room. test/lettering.py checks what they do.
FONT_SIZES = {"heading": 20, "detail": 10}
PICTURE = {"floor", "plan", "plumb", "level", "climbing", "level-rail", "climbing-rail", "rung", "bundle", "cable", "leader"}
RAIL = 2  # A rail reaches this far beyond its tray's bed.
STROKE = 1  # No outline of a tag or a ring reaches farther than this from its path.


def numbers(text):
    return [float(number) for number in re.findall(r"-?[\d.]+", text)]


def grown(box, by):
    return Box(box.left - by, box.top - by, box.right + by, box.bottom + by)


def around(points):
    xs, ys = zip(*points)
    return Box(min(xs), min(ys), max(xs), max(ys))


def touches(a, b):
    return a.left <= b.right and b.left <= a.right and a.top <= b.bottom and b.top <= a.bottom


def holds(outer, inner):
    return outer == around([outer[:2], outer[2:], inner[:2], inner[2:]])


def side(line, point):
    (x1, y1), (x2, y2) = line
    return (x2 - x1) * (point[1] - y1) - (y2 - y1) * (point[0] - x1)


def crosses(a, b):
    return side(a, b[0]) * side(a, b[1]) < 0 and side(b, a[0]) * side(b, a[1]) < 0


def enters(line, box):
    sides = [side(line, (x, y)) for x in (box.left, box.right) for y in (box.top, box.bottom)]
    return touches(around(line), box) and min(sides) <= 0 <= max(sides)


def covers(box, polygon):
    edges = list(zip(polygon, polygon[1:] + polygon[:1]))
    ray = (box[:2], (-1e6, -1.1e6))
    return any(enters(edge, box) for edge in edges) or sum(crosses(ray, edge) for edge in edges) % 2 == 1


def text_box(text, x, y):
    """Returns the room that a text takes in DejaVu Sans Mono."""
    size = FONT_SIZES.get(text.get("class"), 12)
    columns = sum(2 if unicodedata.east_asian_width(c) in "WF" else 1 for c in text.text)
    width = columns * size * 0.603
    left = x + float(text.get("x", 0)) - (width if text.get("class") == "number" else 0)
    baseline = y + float(text.get("y", 0))
    return Box(left, baseline - size * 0.93, left + width, baseline + size * 0.24)


class Index:
    """Finds the items whose boxes touch a box, without looking at them all."""

    def __init__(self, entries):
        self.entries, self.squares = list(entries), collections.defaultdict(list)
        for position, (box, _) in enumerate(self.entries):
            for square in self.squares_of(box):
                self.squares[square].append(position)

    @staticmethod
    def squares_of(box):
        left, top, right, bottom = (int(edge // 200) for edge in box)
        return [(x, y) for x in range(left, right + 1) for y in range(top, bottom + 1)]

    def touching(self, box):
        near = {position for square in self.squares_of(box) for position in self.squares[square]}
        return [self.entries[at][1] for at in sorted(near) if touches(box, self.entries[at][0])]


class Drawing:
    def __init__(self, path):
        with open(path, encoding="utf-8") as file:
            root = ElementTree.fromstring(re.sub(ISOLATES, "", file.read()))
        self.sheet = Box(*numbers(root.get("viewBox")))
        self.tags, self.leaders, self.lettering, self.beds, self.pieces = [], [], [], [], []
        self.bundles = []  # Each is an outline, like a bed's.
        self.notes, self.rows = [], []  # The notes are the heading and the warnings.
        self.read(root, 0, 0)
        self.tag_index = Index((grown(tag.box, STROKE), tag) for tag in self.tags)

    def read(self, element, x, y):
        dx, dy = numbers(element.get("transform", "0 0"))
        x, y = x + dx, y + dy
        kind = element.get("class", "").partition(" ")[0]

        def points(text):
            found = numbers(text)
            return [(x + px, y + py) for px, py in zip(found[::2], found[1::2])]

        if kind in PICTURE:
            assert not self.tags, f"a {kind} is painted over the tags"
        if kind in PICTURE - {"leader"}:
            assert not self.leaders, f"a {kind} is painted over the leaders"

        if kind == "tag":
            rect, *texts = element
            box = Box(x, y, x + float(rect.get("width")), y + float(rect.get("height")))
            assert all(holds(box, text_box(text, x, y)) for text in texts), "words leave their tag"
            self.tags.append(Tag([text.text for text in texts], box))
        elif kind in ("headings", "row"):
            texts = element.findall(SVG + "text")
            self.lettering += [text_box(text, x, y) for text in texts]
            if kind == "row":
                self.rows.append(Row([text.text for text in texts], element.find(SVG + "path").get("stroke")))
        elif element.tag == SVG + "text":
            self.lettering.append(text_box(element, x, y))
            self.notes.append(element.text)
        elif kind == "cable":
            path = points(element.get("d"))
            self.pieces.append(Piece(element.get("stroke"), path[0], path[-1]))
        elif kind == "bundle":
            band, *stripes = element
            assert len({stripe.get("stroke") for stripe in stripes}) > 2, "a bundle doesn't look like cables"
            self.bundles.append(points(band.get("points")))
        elif kind == "floor":
            self.floor = points(element.get("points"))
        elif kind == "north":
            self.lettering.append(around(points(element.get("d"))))
        elif kind in ("level", "climbing"):
            self.beds.append(points(element.get("points")))
        elif kind == "leader":
            path, circle = element
            start, end = points(path.get("d"))
            assert [start] == points(f"{circle.get('cx')} {circle.get('cy')}")
            dot = grown(around([start]), float(circle.get("r")) + STROKE)
            self.leaders.append(Leader(start, end, dot, "fault" in element.get("class")))
        else:
            for child in element:
                self.read(child, x, y)

    def ids(self):
        return [tag.words[0].split()[0].removesuffix(":") for tag in self.tags]

    def ringed(self):
        return {name for name, leader in zip(self.ids(), self.leaders) if leader.is_ring}

    def faults(self):
        """Returns each breach of the rules that hold in every drawing."""
        found = []
        for tag, leader in zip(self.tags, self.leaders, strict=True):
            name, outline = tag.words[0], grown(tag.box, STROKE)
            if not holds(grown(tag.box, 0.2), around([leader.end])):
                found.append(f"{name} has no leader to it")
            if not holds(self.sheet, outline):
                found.append(f"{name} runs off the sheet")
            for other in self.tag_index.touching(outline):
                if other is not tag:
                    found.append(f"{name} overlaps {other.words[0]}")
            for other in self.tag_index.touching(leader.dot):
                found.append(f"{other.words[0]} hides the {'ring' if leader.is_ring else 'point'} of {name}")
        for box in self.lettering:
            for tag in self.tag_index.touching(box):
                found.append(f"{tag.words[0]} touches the heading, a warning or the table")
        return found

    def clutter(self):
        """Returns what makes a tray hard to see, or a leader hard to follow. A crowd may have some."""
        found = []
        beds = Index((around(bed), bed) for bed in self.beds)
        named = list(zip(self.ids(), self.leaders))
        for tag, (name, leader) in zip(self.tags, named):
            box, line = grown(tag.box, RAIL), leader[:2]
            if any(covers(box, bed) for bed in beds.touching(box)):
                found.append(f"the tag of {name} is on a tray")
            for other in self.tag_index.touching(around(line)):
                if other is not tag and enters(line, grown(other.box, STROKE)):
                    found.append(f"the leader of {name} goes under {other.words[0]}")
        for (name, leader), (other_name, other) in itertools.combinations(named, 2):
            if crosses(leader[:2], other[:2]):
                found.append(f"the leaders of {name} and {other_name} cross")
        return found

    def longest_leader(self):
        return max(math.dist(leader.start, leader.end) for leader in self.leaders)
