// The ways that a cable can go through a plant. They're found once, and not for each cable.
import ./trays { Layout, Point, Segment }
import ./turns
import ./units { Length }
import ./wyes { Wyes }

// What a cable passes between two segments. A crotch and a corner with no fitting are both barred.
pub type Joint = splice | fitting(radius: Length) | barred

// `from` is the position of the heading that the cable leaves.
pub data WayIn { from: Size, joint: Joint }

// A segment as it's run toward one of its ends, which decides where a cable can go next.
pub data Heading { id: Text, end: Point, length: Int }

// Each segment has two headings, in the order of the tray file. Both lists have an item for each.
pub data Network { headings: List<Heading>, ways_in: List<List<WayIn>> }

// Returns none if a cable would double back.
fn joint_between(
  layout: Layout,
  forks: Wyes,
  before: Segment,
  at: Point,
  after: Segment,
) -> Joint? {
  turn = turns.of(before, at, after)
  if after.ends_at(before.other_end(at)) or turn.is_reversal() { return none }

  match layout.fittings.get(at) {
    some(fitting) => if forks.has_crotch(before, at, after) {
      :barred
    } else {
      :fitting(fitting.radius)
    }
    none => if turn.is_straight() { :splice } else { :barred }
  }
}

fn headings_of(layout: Layout) -> List<Heading> {
  var headings = List<Heading>()
  for id, segment in layout.segments {
    length = segment.length()
    headings.push(Heading { id, end: segment.to, length })
    headings.push(Heading { id, end: segment.from, length })
  }

  headings
}

fn positions_by_end(headings: [Heading]) -> Map<Point, List<Size>> {
  var positions = Map<Point, List<Size>>()
  for position, heading in headings { positions.get_or_insert(heading.end, []).push(position) }
  positions
}

pub fn of(layout: Layout, forks: Wyes) -> Network {
  headings = headings_of(layout)
  arriving = positions_by_end(headings)
  var ways_in = List<List<WayIn>>()
  for heading in headings {
    after = layout.segment(heading.id)
    at = after.other_end(heading.end)
    var ways = List<WayIn>()
    for from in arriving.get(at) else panic("the segment's other heading ends there") {
      if joint_between(layout, forks, layout.segment(headings[from].id), at, after) is some(joint) {
        ways.push(WayIn { from, joint })
      }
    }

    ways_in.push(ways)
  }

  Network { headings, ways_in }
}
