// Finds the crotches of wyes. A wye joins each branch to its stem, and has no tray between the two
// branches, so a cable that turned from one to the other would go over a bare edge.
import ./trays { Layout, Point, Segment }
import ./turns

// Whether the segment leads to another at this point, by a turn of 100° or less.
spec fn has_way_on(layout: Layout, segment: Segment, at: Point) -> Bool {
  any _, other in layout.segments {
    other.ends_at(at) and not turns.is_over_100(segment, at, other)
  }
}

// Whether there's a crotch between two segments that end at this point.
pub spec fn is_crotch(layout: Layout, before: Segment, at: Point, after: Segment) -> Bool {
  layout.fittings.has(at)
    and turns.is_over_100(before, at, after)
    and has_way_on(layout, before, at)
    and has_way_on(layout, after, at)
}

// The segments that have a way on at each fitting. They're found once, and not for each cable.
pub type Wyes { ways_on: Set<(Point, Segment)> }

spec fn goes_on_through_fitting(layout: Layout, segment: Segment, at: Point) -> Bool {
  layout.fittings.has(at) and segment.ends_at(at) and has_way_on(layout, segment, at)
}

pub spec fn Wyes.are_of(self, layout: Layout) -> Bool {
  every _, segment in layout.segments {
    every at: Point {
      @ways_on.has((at, segment)) == goes_on_through_fitting(layout, segment, at)
    }
  }
}

fn can_go_on(
  layout: Layout,
  ids_by_end: Map<Point, List<Text>>,
  segment: Segment,
  at: Point,
) -> Bool {
  proved require every id: Text {
    (ids_by_end.get(at) is some(ids) and ids.has(id))
      == (layout.segments.get(id) is some(other) and other.ends_at(at))
  }

  claim result == (layout.fittings.has(at) and has_way_on(layout, segment, at))

  if not layout.fittings.has(at) { return false }
  for id in ids_by_end.get(at) else panic("the segment ends there") {
    if not turns.is_sharp(segment, at, layout.segment(id)) { return true }
  }

  false
}

pub fn wyes_of(layout: Layout) -> Wyes {
  claim result.are_of(layout)

  ids_by_end = layout.segments_by_end()
  var ways_on = Set<(Point, Segment)>()
  for _, segment in layout.segments {
    invariant every (at, listed) in ways_on { goes_on_through_fitting(layout, listed, at) }
    invariant every id, done in layout.segments {
      every at: Point {
        if not _rest.has(id) and goes_on_through_fitting(layout, done, at) {
          ways_on.has((at, done))
        }
      }
    }

    if can_go_on(layout, ids_by_end, segment, segment.from) { ways_on.add((segment.from, segment)) }
    if can_go_on(layout, ids_by_end, segment, segment.to) { ways_on.add((segment.to, segment)) }
  }

  Wyes { ways_on }
}

pub fn Wyes.has_crotch(self, before: Segment, at: Point, after: Segment) -> Bool {
  turns.is_sharp(before, at, after) and @ways_on.has((at, before)) and @ways_on.has((at, after))
}
