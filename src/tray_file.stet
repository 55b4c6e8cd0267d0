// Reads a tray file, which has a line for each segment and each fitting:
//
//     segment S1 from 0,0,4500 to 6000,0,4500 width 450 fill 18000
//     fitting F1 at 6000,0,4500 radius 600  # A comment runs to the end of its line.
import unicode
import ./input { BadLine, Mistake }
import ./patterns
import ./trays { Fitting, Layout, Point, Segment }
import ./units { Area, Coordinate, Length, Mm, SquareMm }

type Entry = segment(id: Text, segment: Segment) | fitting(at: Point, fitting: Fitting)

const segment_form = "segment ID from X,Y,Z to X,Y,Z width MM fill MM2"
const fitting_form = "fitting ID at X,Y,Z radius MM"

fn read_id(word: Str) -> Text {
  if not units.is_id(word) {
    fail Mistake { message: "an id can't have control characters" }
  }

  word
}

fn read_coordinate(word: Str) -> Coordinate? { Coordinate.of(try Mm.read(word)) }

fn read_point(word: Str) -> Point {
  [some(x), some(y), some(z)] = word.split(',').map(read_coordinate) else fail Mistake {
    message: "{word} isn't a point: write X,Y,Z, each within 10^12 mm of 0, with up to 3 decimals",
  }

  Point { x, y, z }
}

fn read_length(name: Str, word: Str) -> Length {
  if Mm.read(word) is some(number) and Length.of(number) is some(length) { return length }
  fail Mistake { message: "the {name} must be 0.001 to 1000000 mm, with up to 3 decimals" }
}

fn read_fill(word: Str) -> Area {
  if SquareMm.read(word) is some(number) and Area.of(number) is some(area) { return area }
  fail Mistake { message: "the fill must be 0 to 10^12 mm2, with up to 3 decimals" }
}

fn read_segment(from: Point, to: Point, width: Str, fill: Str) -> Segment {
  if from == to {
    fail Mistake { message: "the segment's two ends are the same point" }
  }

  Segment { from, to, width: read_length("width", width), rated_fill: read_fill(fill) }
}

fn read_entry(words: [Str]) -> Entry {
  match words {
    ["segment", id, ..] if id == patterns.star => fail Mistake {
      message: "a segment can't be named *, which stands for any segments in a route",
    }
    ["segment", id, "from", from, "to", to, "width", width, "fill", fill] =>
      :segment(read_id(id), read_segment(read_point(from), read_point(to), width, fill))
    ["fitting", id, "at", at, "radius", radius] =>
      :fitting(read_point(at), Fitting { id: read_id(id), radius: read_length("radius", radius) })
    ["segment", ..] => fail Mistake { message: "expected: {segment_form}" }
    ["fitting", ..] => fail Mistake { message: "expected: {fitting_form}" }
    else => fail Mistake { message: "a line must begin with segment or fitting" }
  }
}

// A # inside a word, as in the id T#4, doesn't begin a comment.
fn words_before_comment(line: Str) -> List<Str> {
  // An editor shows a new line at each of these, so a comment could swallow a fitting unnoticed.
  for c in unicode.trim(line).chars {
    if c == '\r' { fail Mistake { message: "a CR isn't followed by an LF" } }
    if c is '\u{b}' | '\u{c}' | '\u{85}' | '\u{2028}' | '\u{2029}' {
      code = Int(c).hex(4).upper_ascii()
      fail Mistake { message: "the line has a break in it (U+{code}) that isn't an LF" }
    }
  }

  var words = unicode.words(line)
  if words.find_where(word => word.starts_with("#")) is some(comment) { words.truncate(comment) }
  words
}

pub fn read(text: Str) -> Layout {
  var layout = Layout { segments: Map(), fittings: Map() }, lines_by_id = Map<Text, Int>()
  for index, written in text.trim_prefix("\u{feff}").lines() {
    line = index + 1

    words = words_before_comment(written) catch e { fail BadLine { line, message: e.message } }
    if words.is_empty() { continue }
    entry = read_entry(words) catch e { fail BadLine { line, message: e.message } }

    id = match entry {
      :segment(name, _) => name
      :fitting(_, fitting) => fitting.id
    }

    if lines_by_id.get(id) is some(first) {
      fail BadLine { line, message: "{id} is already the id on line {first}" }
    }

    lines_by_id[id] = line

    match entry {
      :segment(_, segment) => layout.segments[id] = segment
      :fitting(at, fitting) => {
        if layout.fittings.get(at) is some(other) {
          fail BadLine { line, message: "{id} is at the same point as {other.id}" }
        }

        layout.fittings[at] = fitting
      }
    }
  }

  if layout.segments.is_empty() {
    fail BadLine { line: 1, message: "the file has no segments" }
  }

  // No cable would be checked against such a fitting, so a mistyped point could hide a tight bend.
  if stray_fitting(layout) is some(id) {
    line = lines_by_id.get(id) else panic("every id has a line")
    fail BadLine { line, message: "{id} must be at a point where two or more segments end" }
  }

  layout
}

fn stray_fitting(layout: Layout) -> Text? {
  ids_by_end = layout.segments_by_end()
  for at, fitting in layout.fittings {
    if not (ids_by_end.get(at) is some(ids) and ids.size >= 2) { return fitting.id }
  }

  none
}
