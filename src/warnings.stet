// What looks wrong in an input file, but changes no verdict. The tray file's warnings are found
// here, and the schedule's as it's read.
import ./overlaps
import ./shapes
import ./trays { Layout }

const rounding_mm = 1.0

// Both lengths are in mm, and `column` counts from 0.
pub type Warning =
  | too_short(segment: Text, length: F64, needed: F64)
  | overlap(segment: Text, earlier: Text)
  | misnamed_priority(column: Size)

pub fn Warning.words(self, show_id: fn(Str) -> Text) -> Text {
  match self {
    :too_short(segment, length, needed) =>
      "warning: segment {show_id(segment)} is {length.to_fixed(0)} mm long, "
        + "but its fittings need {needed.to_fixed(0)} mm to turn at their radii"
    :overlap(segment, earlier) =>
      "warning: segment {show_id(segment)} overlaps {show_id(earlier)}, "
        + "so their room is counted twice"
    :misnamed_priority(column) =>
      "warning: column {column + 1} is ignored, since its name isn't just priority"
  }
}

// Finds segments that are too short for the fittings at their ends. Cables are judged by the radii
// in the tray file, but a tray that's built to such coordinates would bend tighter than those.
fn short_segments(layout: Layout) -> List<Warning> {
  setbacks = shapes.setbacks_of(layout, shapes.links_of(layout))
  var warnings = List<Warning>()
  for id, segment in layout.segments {
    length = segment.span_from(segment.from).length()
    needed = (setbacks.get((id, segment.from)) else 0.0) + (setbacks.get((id, segment.to)) else 0.0)
    if needed > length + rounding_mm { warnings.push(:too_short(id, length, needed)) }
  }

  warnings
}

pub fn of(layout: Layout) -> List<Warning> {
  short_segments(layout)
    + overlaps.of(layout).map(((segment, earlier)) => Warning.overlap(segment, earlier))
}
