const corner = """
  # A run that turns down.
  fitting F#1 at 6000.0,0,4500 radius 600  # It may come before its segments.

  segment S1 from -0.5,0,4500 to 6000,0,4500 width 450 fill 18000.25
  segment D1 from 6000,0,4500 to 6000,0,0 width 150 fill 0
  """

test "segments and fittings are read" {
  layout = read(each(copy corner, "\u{feff}" + corner.replace("\n", "\r\n")))
  top = Point { x: 6000, y: 0, z: 4500 }
  expect layout.segments.keys() == ["S1", "D1"]
  expect layout.segments.get("S1")
    == Segment { from: Point { x: -0.5, y: 0, z: 4500 }, to: top, width: 450, rated_fill: 18000.25 }
  expect layout.fittings == Map.of_pairs([(top, Fitting { id: "F#1", radius: 600 })])
}

test "a number at either end of its range is read exactly" {
  layout = read("""
    segment A from -1000000000000,0,0 to 0,0.001,0 width 0.001 fill 0
    segment a from 0,0.001,0 to 0,1000000000000,-999999999999.999 width 1000000 fill 1000000000000
    fitting F at 0,0.001,0 radius 1000000
    """)
  at = Point { x: 0, y: 0.001, z: 0 }
  west = Point { x: -1_000_000_000_000, y: 0, z: 0 }
  north = Point { x: 0, y: 1_000_000_000_000, z: -999_999_999_999.999 }
  expect layout.segments.values() == [
    Segment { from: west, to: at, width: 0.001, rated_fill: 0 },
    Segment { from: at, to: north, width: 1_000_000, rated_fill: 1_000_000_000_000 },
  ]
  expect layout.fittings.get(at) == Fitting { id: "F", radius: 1_000_000 }
}

fn expect_refusal(last_line: Str, words: Str) {
  _ = read("{corner}\n{last_line}") catch e {
    expect e.line == 6
    expect e.message.contains(words)
    return
  }

  panic("the line was accepted")
}

test "a malformed line is refused" {
  expect_refusal("tray S2", "must begin with segment or fitting")
  expect_refusal("segment S2 from 0,0,0 to 1,0,0 width 1", "expected: segment ID")
  expect_refusal("fitting F2 at 0, 0, 0 radius 1", "expected: fitting ID")
  expect_refusal("fitting F\u{7} at 0,0,0 radius 1", "control characters")
}

test "a number that's out of range or would be rounded is refused" {
  point =
    each("0,0", "0,0,0,0", "0,0,x", "0,0,0.0001", "1000000000001,0,0", "0,-1000000000000.001,0")
  expect_refusal("fitting F2 at {point} radius 1", "isn't a point")
  length = each("0", "-1", "1000001", "299.9999", "NaN")
  expect_refusal("fitting F2 at 0,0,0 radius {length}", "the radius must be")
  expect_refusal("segment S2 from 0,0,0 to 1,0,0 width {length} fill 1", "the width must be")
}

test "a fill that's out of range or would be rounded is refused" {
  fill = each("-1", "1000000000000.001", "0.0001")
  expect_refusal("segment S2 from 0,0,0 to 1,0,0 width 1 fill {fill}", "the fill must be")
}

test "a lone CR can't hide the next line in a comment" {
  expect_refusal(
    "# The foot of the drop\rfitting F2 at 6000,0,0 radius 1",
    "a CR isn't followed by an LF",
  )
  expect read(corner + each("\r", "\r\r\n")) == read(corner)
}

test "a comment may hold any character, except white space that can start a new line" {
  for code in 0..=0xffff {
    c = Char.of(u32(code)) else continue
    if c == '\n' { continue }

    stays_on_line = not c.is_space() or c == '\t' or unicode.category(c) is :space_separator
    text = "segment A from 0,0,0 to 1,0,0 width 1 fill 1 # a{c}b"
    if stays_on_line {
      expect read(text).segments.size == 1
    } else {
      expect read(text) fails BadLine { line: 1, .. }
    }
  }
}

test "a layout that's ambiguous or can't be built is refused" {
  expect_refusal("segment S2 from 1,1,1 to 1,1,1 width 1 fill 1", "same point")
  expect_refusal("segment S1 from 0,0,0 to 1,0,0 width 1 fill 1", "S1 is already the id on line 4")
  expect_refusal("fitting S1 at 0,0,0 radius 1", "S1 is already the id on line 4")
  expect_refusal("fitting F2 at 6000,0,4500 radius 1", "F2 is at the same point as F#1")
}

test "a segment can't be named *, but a fitting can" {
  expect_refusal("segment * from 0,0,0 to 1,0,0 width 1 fill 1", "a segment can't be named *")
  expect read(corner.replace("F#1", "*").replace("S1", "**")).segments.has("**")
}

test "a fitting that joins nothing is refused" {
  point = each("3000,0,4500", "6000,0,0", "6000,0,4501")
  expect_refusal("fitting F2 at {point} radius 1", "two or more segments")
}

test "a file with nothing to draw is refused" {
  expect read(each("", "# To do\n")) fails BadLine { line: 1, message: "the file has no segments" }
}
