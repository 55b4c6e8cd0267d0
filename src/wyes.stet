// Finds the crotches of wyes. A wye joins each branch to its stem, and has no tray between the two
// branches, so a cable that turned from one to the other would go over a bare edge.
import ./trays { Layout, Point, Segment }
import ./turns

// Whether the segment leads to another at this point, by a turn of 100° or less.
spec fn has_way_on(layout: Layout, segment: Segment, at: Point) -> Bool {
  any _, other in layout.segments {
    other.ends_at(at) and not turns.is_over_100(segment, at, other)
  }
}

// Whether there's a crotch between two segments that end at this point.
pub spec fn is_crotch(layout: Layout, before: Segment, at: Point, after: Segment) -> Bool {
  layout.fittings.has(at)
    and turns.is_over_100(before, at, after)
    and has_way_on(layout, before, at)
    and has_way_on(layout, after, at)
}
