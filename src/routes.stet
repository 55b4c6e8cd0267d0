// Follows one cable along its route, and finds the first place that it can't pass.
import ./cables { Cable }
import ./crotches { Wyes }
import ./joints
import ./trays { Fitting, Layout, Point, Segment }
import ./turns { Turn }
import ./units { Length }

// Why a cable can't enter a segment of its route.
pub type Obstacle =
  | unknown_segment
  | gap                // The segment has no end in common with the one before.
  | doubles_back       // The cable would have to reverse inside a tray.
  | bare_corner(Turn)  // The two meet at an angle, with no fitting.
  | crotch(Fitting, Turn)
  | too_tight(Fitting, Turn)

// `step` is the position in the route of the segment that the cable can't enter.
pub data Blocked { step: Size, obstacle: Obstacle }

// Whether the segments on each side of this step both end at the point.
pub spec fn passes(layout: Layout, route: [Text], step: Int, point: Point) -> Bool {
  1 <= step < route.size
    and layout.segments.get(route[step - 1]) is some(before)
    and before.ends_at(point)
    and layout.segments.get(route[step]) is some(after)
    and after.ends_at(point)
}

// Whether the cable can get to this step's segment from the one before. It has to leave that one by
// the end that it didn't come in by, and then go through a fitting or straight on.
pub spec fn connects(layout: Layout, route: [Text], step: Int) -> Bool {
  0 <= step < route.size
    and layout.segments.get(route[step]) is some(after)
    and (step == 0
      or (layout.segments.get(route[step - 1]) is some(before)
        and (leads_on(layout, route, step, before, before.from, before.to, after)
          or leads_on(layout, route, step, before, before.to, before.from, after))))
}

spec fn leads_on(
  layout: Layout,
  route: [Text],
  step: Int,
  before: Segment,
  entry: Point,
  exit: Point,
  after: Segment,
) -> Bool {
  after.ends_at(exit)
    and not after.ends_at(entry)
    and not passes(layout, route, step - 1, exit)
    and not turns.reverses(before, exit, after)
    and (layout.fittings.has(exit) or turns.goes_straight(before, exit, after))
}

// Whether any fitting that the cable passes at this step is wide enough for it.
pub spec fn bends_gently(layout: Layout, cable: Cable, step: Int) -> Bool {
  every point, fitting in layout.fittings {
    if passes(layout, cable.route, step, point) { fitting.radius >= cable.min_radius }
  }
}

// Whether the cable goes from one branch of a wye to the other at this step.
spec fn crosses_crotch(layout: Layout, route: [Text], step: Int) -> Bool {
  1 <= step < route.size
    and layout.segments.get(route[step - 1]) is some(before)
    and layout.segments.get(route[step]) is some(after)
    and any at in [before.from, before.to] {
      after.ends_at(at) and crotches.is_crotch(layout, before, at, after)
    }
}

pub spec fn is_clear(layout: Layout, cable: Cable, step: Int) -> Bool {
  connects(layout, cable.route, step)
    and not crosses_crotch(layout, cable.route, step)
    and bends_gently(layout, cable, step)
}

// Whether the obstacle is really there, and everything before it is clear.
pub spec fn is_first_obstacle(layout: Layout, cable: Cable, blocked: Blocked) -> Bool {
  blocked.step < cable.route.size
    and (every step in 0..blocked.step { is_clear(layout, cable, step) })
    and is_real(layout, cable, blocked.step, blocked.obstacle)
}

// Whether the cable would have to reverse in a tray, to go on from the point where two meet.
spec fn doubles_back_at(
  layout: Layout,
  route: [Text],
  step: Int,
  before: Segment,
  at: Point,
  after: Segment,
) -> Bool {
  passes(layout, route, step - 1, at)
    or (after.ends_at(before.from) and after.ends_at(before.to))
    or turns.reverses(before, at, after)
}

// Whether this is what stops the cable at this step, with the right fitting and the right turn.
spec fn is_real(layout: Layout, cable: Cable, step: Int, obstacle: Obstacle) -> Bool {
  route = cable.route
  if not (0 <= step < route.size) { return false }
  after = layout.segments.get(route[step]) else return obstacle is :unknown_segment
  if step == 0 { return false }
  before = layout.segments.get(route[step - 1]) else return false
  if not after.ends_at(before.from) and not after.ends_at(before.to) { return obstacle is :gap }

  at = if after.ends_at(before.from) { before.from } else { before.to }
  match obstacle {
    :unknown_segment | :gap => false
    :doubles_back => doubles_back_at(layout, route, step, before, at, after)
    :bare_corner(turn) => not doubles_back_at(layout, route, step, before, at, after)
      and not layout.fittings.has(at)
      and identical(turn, turns.of(before, at, after))
      and not turns.goes_straight(before, at, after)
    :crotch(named, turn) => not doubles_back_at(layout, route, step, before, at, after)
      and layout.fittings.get(at) == named
      and identical(turn, turns.of(before, at, after))
      and crotches.is_crotch(layout, before, at, after)
    :too_tight(named, turn) => not doubles_back_at(layout, route, step, before, at, after)
      and not crotches.is_crotch(layout, before, at, after)
      and layout.fittings.get(at) == named
      and identical(turn, turns.of(before, at, after))
      and named.radius < cable.min_radius
  }
}

// No reason can be given for a step that the cable could take.
pub proof fn obstacle_blocks_the_way(layout: Layout, cable: Cable, step: Int, obstacle: Obstacle) {
  require is_real(layout, cable, step, obstacle)

  claim if obstacle is :too_tight(named, _) {
    connects(layout, cable.route, step)
      and not crosses_crotch(layout, cable.route, step)
      and named.radius < cable.min_radius
      and any point, fitting in layout.fittings {
        fitting == named and passes(layout, cable.route, step, point)
      }
  } else if obstacle is :crotch(_, _) {
    connects(layout, cable.route, step) and crosses_crotch(layout, cable.route, step)
  } else {
    not connects(layout, cable.route, step)
  }

  claim not is_clear(layout, cable, step)
}

// Only one rejection is right for a cable, so the claims leave no room for a wrong reason.
pub proof fn first_obstacle_is_unique(layout: Layout, cable: Cable, one: Blocked, other: Blocked) {
  require is_first_obstacle(layout, cable, one) and is_first_obstacle(layout, cable, other)

  claim identical(one, other)

  obstacle_blocks_the_way(layout, cable, one.step, one.obstacle)
  obstacle_blocks_the_way(layout, cable, other.step, other.obstacle)
}

// Returns an end that the two segments have in common.
fn shared_end(before: Segment, after: Segment) -> Point? {
  if after.ends_at(before.to) {
    before.to
  } else if after.ends_at(before.from) {
    before.from
  } else {
    none
  }
}

fn obstacle_at(layout: Layout, wyes: Wyes, cable: Cable, step: Size) -> Obstacle? {
  require step < cable.route.size
  proved require wyes.are_of(layout)
  proved require step == 0 or layout.segments.has(cable.route[step - 1])
  claim if result is some(obstacle) {
    is_real(layout, cable, step, obstacle)
  } else {
    is_clear(layout, cable, step)
  }

  after = layout.segments.get(cable.route[step]) else return :unknown_segment
  if step == 0 { return none }
  before = layout.segments.get(cable.route[step - 1]) else panic("the last step found it")
  at = shared_end(before, after) else return :gap

  came_in_here = step >= 2
    and layout.segments.get(cable.route[step - 2]) is some(earlier)
    and earlier.ends_at(at)
  if came_in_here { return :doubles_back }

  joint = joints.between(layout, wyes, before, at, after) else return :doubles_back
  match joint {
    :splice => none
    :fitting(radius) if radius >= cable.min_radius => none
    :fitting(_) => :too_tight(layout.fitting(at), turns.of(before, at, after))
    :crotch => :crotch(layout.fitting(at), turns.of(before, at, after))
    :bare_corner => :bare_corner(turns.of(before, at, after))
  }
}

pub fn first_obstacle(layout: Layout, wyes: Wyes, cable: Cable) -> Blocked? {
  proved require wyes.are_of(layout)
  claim if result is some(blocked) {
    is_first_obstacle(layout, cable, blocked)
  } else {
    every step in 0..cable.route.size { is_clear(layout, cable, step) }
  }

  for step in 0..cable.route.size {
    if obstacle_at(layout, wyes, cable, step) is some(obstacle) {
      return Blocked { step, obstacle }
    }
  }

  none
}
