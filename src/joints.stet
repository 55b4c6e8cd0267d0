// What a joint between two segments allows. Typed routes, the search and the drawing all ask here.
import ./crotches { Wyes }
import ./trays { Layout, Point, Segment }
import ./turns
import ./units { Length }

// What a cable meets between two segments.
pub type Joint =
  | splice  // They're in a straight line, with no fitting.
  | fitting(radius: Length)
  | bare_corner  // They meet at an angle, with no fitting.
  | crotch

// Whether there's tray through the joint. If not, no cable can pass it, whatever its size.
pub fn Joint.is_passable(self) -> Bool {
  match self {
    :splice | :fitting(_) => true
    :bare_corner | :crotch => false
  }
}

// What a cable meets if it goes on from one end of a segment. It's none if the next one doesn't
// end there, or the cable would double back. This checks `between`, so keep the two apart.
pub spec fn joint_at(layout: Layout, before: Segment, at: Point, after: Segment) -> Joint? {
  opaque
  if not before.ends_at(at) or not after.ends_at(at) { return none }
  if after.ends_at(before.other_end(at)) or turns.reverses(before, at, after) { return none }
  if crotches.is_crotch(layout, before, at, after) { return :crotch }
  if layout.fittings.get(at) is some(fitting) { return :fitting(fitting.radius) }
  if turns.goes_straight(before, at, after) { :splice } else { :bare_corner }
}

// Returns the joint between two segments that end at this point, or none if a cable would double
// back.
pub fn between(layout: Layout, wyes: Wyes, before: Segment, at: Point, after: Segment) -> Joint? {
  proved require wyes.are_of(layout) and before.ends_at(at) and after.ends_at(at)
  proved require (any _, each in layout.segments { each == before })
    and any _, each in layout.segments { each == after }
  claim result == joint_at(layout, before, at, after)

  turn = turns.of(before, at, after)
  if after.ends_at(before.other_end(at)) or turn.is_reversal() { return none }

  match layout.fittings.get(at) {
    some(_) if wyes.has_crotch(before, at, after) => :crotch
    some(fitting) => :fitting(fitting.radius)
    none => if turn.is_straight() { :splice } else { :bare_corner }
  }
}
