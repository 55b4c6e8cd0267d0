// Finds segments that lie exactly on one line and share more than a point.
import ./trays { Layout, Point, Segment }

// A line through space, which is the same whichever of its segments it's found from. `step` is the
// shortest along it in whole micrometres, and `moment` is the cross product of any point and that.
data Line { step: [Int; 3], moment: [i128; 3] }

// The part of a line that a segment covers. `position` is the segment's in the tray file.
data Extent { position: Size, low: [Int; 3], high: [Int; 3] }

fn micrometres(point: Point) -> [Int; 3] { [point.x.units, point.y.units, point.z.units] }

// Along any line, points come in the order of their x, then their y and then their z.
fn extent_of(position: Size, segment: Segment) -> Extent {
  (from, to) = (micrometres(segment.from), micrometres(segment.to))
  Extent { position, low: min(from, to), high: max(from, to) }
}

fn Extent.line(self) -> Line {
  ([x, y, z], [far_x, far_y, far_z]) = (@low, @high)
  steps = (far_x - x).gcd(far_y - y).gcd(far_z - z)
  (a, b, c) = ((far_x - x) / steps, (far_y - y) / steps, (far_z - z) / steps)
  Line {
    step: [a, b, c],
    moment: [i128(y) * c - i128(z) * b, i128(z) * a - i128(x) * c, i128(x) * b - i128(y) * a],
  }
}

// Returns each segment that overlaps an earlier one, with the first of those, in the file's order.
pub fn of(layout: Layout) -> List<(Text, Text)> {
  var by_line = Map<Line, List<Extent>>()
  for position, segment in layout.segments.values() {
    extent = extent_of(position, segment)
    by_line.get_or_insert(extent.line(), []).push(extent)
  }

  // Each segment begins as the first that it overlaps.
  var firsts: List<Size> = List.filled_by(layout.segments.size, position => position)
  for _, extents in by_line {
    sorted = extents.sorted_by(extent => extent.low)
    for index, one in sorted {
      for other in sorted[index + 1..] {
        if other.low >= one.high { break }
        firsts[one.position] = min(firsts[one.position], other.position)
        firsts[other.position] = min(firsts[other.position], one.position)
      }
    }
  }

  ids = layout.segments.keys()
  var found = List<(Text, Text)>()
  for position, first in firsts {
    if first < position { found.push((ids[position], ids[first])) }
  }

  found
}
