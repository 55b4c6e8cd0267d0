// The ways that a cable can go through a plant. They're found once, and not for each cable.
import ./crotches { Wyes }
import ./joints { Joint }
import ./trays { Layout, Point, Segment }

// `from` is the position of the heading that the cable leaves.
pub data WayIn { from: Size, joint: Joint }

// A segment as it's run toward one of its ends, which decides where a cable can go next.
pub data Heading { id: Text, end: Point, length: Size }

// Each segment has two headings, in the order of the tray file. Both lists have an item for each.
pub data Network { headings: List<Heading>, ways_in: List<List<WayIn>> }

pub spec fn joint_into(layout: Layout, from: Heading, to: Heading) -> Joint? {
  before = try layout.segments.get(from.id)
  after = try layout.segments.get(to.id)
  if from.end == after.other_end(to.end) {
    joints.joint_at(layout, before, from.end, after)
  } else {
    none
  }
}

pub spec fn is_heading(layout: Layout, heading: Heading) -> Bool {
  layout.segments.get(heading.id) is some(segment)
    and segment.ends_at(heading.end)
    and heading.length == segment.length()
}

pub spec fn has_heading(headings: [Heading], id: Text, end: Point) -> Bool {
  any heading in headings { heading.id == id and heading.end == end }
}

pub spec fn are_headings(layout: Layout, headings: [Heading]) -> Bool {
  (every heading in headings { is_heading(layout, heading) })
    and every id, segment in layout.segments {
      has_heading(headings, id, segment.from) and has_heading(headings, id, segment.to)
    }
}

pub spec fn are_ways_in(layout: Layout, headings: [Heading], to: Heading, ways: [WayIn]) -> Bool {
  (every way in ways {
    way.from < headings.size and joint_into(layout, headings[way.from], to) == way.joint
  })
    and every from, heading in headings {
      if joint_into(layout, heading, to) is not none {
        any way in ways { way.from == from }
      }
    }
}

// Whether the network has every heading and way of the layout, and no others.
pub spec fn Network.is_of(self, layout: Layout) -> Bool {
  are_headings(layout, @headings)
    and @ways_in.size == @headings.size
    and every to, ways in @ways_in { are_ways_in(layout, @headings, @headings[to], ways) }
}

fn headings_of(layout: Layout) -> List<Heading> {
  claim are_headings(layout, result)

  var headings = List<Heading>()
  for id, segment in layout.segments {
    length = segment.length()
    headings.push(Heading { id, end: segment.to, length })
    headings.push(Heading { id, end: segment.from, length })
  }

  headings
}

spec fn is_by_end(headings: [Heading], by_end: Map<Point, List<Size>>) -> Bool {
  (every at, positions in by_end {
    every position in positions { position < headings.size and headings[position].end == at }
  })
    and every position, heading in headings {
      by_end.get(heading.end) is some(positions) and positions.has(position)
    }
}

fn positions_by_end(headings: [Heading]) -> Map<Point, List<Size>> {
  claim is_by_end(headings, result)

  var positions = Map<Point, List<Size>>()
  for position, heading in headings {
    invariant is_by_end(headings[..position], positions)

    positions.get_or_insert(heading.end, []).push(position)
  }

  positions
}

fn ways_into(
  layout: Layout,
  wyes: Wyes,
  headings: [Heading],
  arriving: Map<Point, List<Size>>,
  to: Heading,
) -> List<WayIn> {
  proved require wyes.are_of(layout) and are_headings(layout, headings) and is_heading(layout, to)
  proved require is_by_end(headings, arriving)
  claim are_ways_in(layout, headings, to, result)

  after = layout.segment(to.id)
  at = after.other_end(to.end)
  candidates = arriving.get(at) else panic("the segment's other heading ends there")
  var ways = List<WayIn>()
  for done, from in candidates {
    invariant every way in ways {
      way.from < headings.size and joint_into(layout, headings[way.from], to) == way.joint
    }

    invariant every tried in candidates[..done] {
      if joint_into(layout, headings[tried], to) is not none {
        any way in ways { way.from == tried }
      }
    }

    if joints.between(layout, wyes, layout.segment(headings[from].id), at, after) is some(joint) {
      ways.push(WayIn { from, joint })
    }
  }

  prove every from, heading in headings {
    if heading.end == at { candidates.has(from) }
  }

  ways
}

pub fn of(layout: Layout, wyes: Wyes) -> Network {
  proved require wyes.are_of(layout)
  claim result.is_of(layout)

  headings = headings_of(layout)
  arriving = positions_by_end(headings)
  var ways_in = List<List<WayIn>>()
  for heading in headings {
    ways_in.push(ways_into(layout, wyes, headings, arriving, heading))
  }

  Network { headings, ways_in }
}
