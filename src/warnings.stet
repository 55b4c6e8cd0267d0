// Finds segments that are too short for the fittings at their ends. Cables are judged by the radii
// in the tray file, but a tray that's built to such coordinates would bend tighter than those.
import ./shapes
import ./trays { Layout }

const rounding_mm = 1.0

// Both lengths are in mm.
pub data Warning { segment: Text, length: F64, needed: F64 }

pub fn Warning.words(self, show_id: fn(Str) -> Text) -> Text {
  "warning: segment {show_id(@segment)} is {@length.to_fixed(0)} mm long, "
    + "but its fittings need {@needed.to_fixed(0)} mm to turn at their radii"
}

pub fn of(layout: Layout) -> List<Warning> {
  setbacks = shapes.setbacks_of(layout, shapes.links_of(layout))
  var warnings = List<Warning>()
  for id, segment in layout.segments {
    length = segment.span_from(segment.from).length()
    needed = (setbacks.get((id, segment.from)) else 0.0) + (setbacks.get((id, segment.to)) else 0.0)
    if needed > length + rounding_mm { warnings.push(Warning { segment: id, length, needed }) }
  }

  warnings
}
