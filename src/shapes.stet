// Gives the trays their shape in space. A tray is a ribbon, which runs straight along each segment
// and curves through each joint. Nothing here affects a verdict.
import vectors
import extra/space
import ./crotches
import ./joints
import ./trays { Layout, Point, Segment, Vector }
import ./turns
import ./units

// A cross-cut of a ribbon. `across` goes from its middle to one of its edges.
pub data Cut { middle: Vector, across: Vector }

// Returns a point of the cut, from one edge at lane -1 to the other at lane 1.
pub fn Cut.at(self, lane: F64) -> Vector { @middle + @across * lane }

pub fn Cut.mix(self, other: Cut, t: F64) -> Cut {
  Cut { middle: @middle.mix(other.middle, t), across: @across.mix(other.across, t) }
}

// Two segments that a curve joins.
pub data Link { first: Text, second: Text, at: Point }

// What's left of a segment between its curves.
pub data Straight { from: Cut, to: Cut }

// `is_crossed` means that lane 1 of the link's first segment leads to lane -1 of its second.
pub data Curve { link: Link, cuts: List<Cut>, is_crossed: Bool }

pub data Shapes { straights: Map<Text, Straight>, curves: List<Curve> }

const steps_per_curve = 8

fn unit(vector: Vector) -> Vector { vector.normalize() else panic("it has a length") }

// Carries a vector along as the tray's direction changes.
fn carry(vector: Vector, from: Vector, to: Vector) -> Vector {
  rotation = space.Quat.rotation_between(from, to) else panic("a direction has a length")
  rotation.rotate(vector)
}

spec fn spans_crotch(layout: Layout, link: Link) -> Bool {
  layout.segments.get(link.first) is some(before)
    and before.ends_at(link.at)
    and layout.segments.get(link.second) is some(after)
    and after.ends_at(link.at)
    and crotches.is_crotch(layout, before, link.at, after)
}

// Returns each pair of segments that a cable could pass between.
pub fn links_of(layout: Layout) -> List<Link> {
  claim every link in result { not spans_crotch(layout, link) }

  wyes = crotches.wyes_of(layout)
  var links = List<Link>()
  for at, ids in layout.segments_by_end() {
    for index, first in ids {
      for second in ids[index + 1..] {
        joint = joints.between(layout, wyes, layout.segment(first), at, layout.segment(second))
          else continue
        if not joint.is_passable() { continue }

        link = Link { first, second, at }
        prove not spans_crotch(layout, link)
        links.push(link)
      }
    }
  }

  links
}

// Returns the level direction across a segment, or none if it's vertical and any would do.
fn own_side(segment: Segment) -> Vector? {
  span = segment.span_from(segment.from)
  vectors.vec3(-span.y, span.x, 0.0).normalize()
}

// Returns the direction across each segment. It spreads from one segment to the next, so that a
// riser faces the run that feeds it, and cables keep to their side around a bend.
fn sides_of(layout: Layout, links: [Link]) -> Map<Text, Vector> {
  var neighbors = Map<Text, List<(Text, Point)>>()
  for id, _ in layout.segments { neighbors[id] = [] }
  for link in links {
    neighbors.get_or_insert(link.first, []).push((link.second, link.at))
    neighbors.get_or_insert(link.second, []).push((link.first, link.at))
  }

  var sides = Map<Text, Vector>()
  for seed in layout.segments.keys().sorted_by(id => own_side(layout.segment(id)) is none) {
    if sides.has(seed) { continue }
    seed_side = own_side(layout.segment(seed)) else vectors.vec3(1.0, 0.0, 0.0)
    sides[seed] = seed_side
    var pending: List<(Text, Vector)> = [(seed, seed_side)]
    while pending.pop() is some((id, side)) {
      for (next_id, at) in neighbors.get(id) else panic("every segment is listed") {
        if sides.has(next_id) { continue }
        next = layout.segment(next_id)
        carried = carry(side, layout.segment(id).span_from(at) * -1.0, next.span_from(at))
        own = own_side(next) else carried
        next_side = if own.dot(carried) < 0.0 { own * -1.0 } else { own }
        sides[next_id] = next_side
        pending.push((next_id, next_side))
      }
    }
  }

  sides
}

// Returns how much of a segment, at each end that has a link, an arc of the fitting's radius takes.
pub fn setbacks_of(layout: Layout, links: [Link]) -> Map<(Text, Point), F64> {
  var setbacks = Map<(Text, Point), F64>()
  for link in links {
    turn = turns.of(layout.segment(link.first), link.at, layout.segment(link.second))
    radius = if layout.fittings.get(link.at) is some(fitting) {
      units.to_float(fitting.radius)
    } else {
      0.0
    }

    tangent = radius * (turn.degrees.to_radians() / 2.0).tan()
    for id in [link.first, link.second] {
      edit setback = setbacks.get_or_insert((id, link.at), 0.0)
      setback = max(setback, tangent)
    }
  }

  setbacks
}

fn straight_of(segment: Segment, side: Vector, at_from: F64?, at_to: F64?) -> Straight {
  half_width = units.to_float(segment.width) / 2.0
  span = segment.span_from(segment.from)

  // Even a splice gets some room, in which the width and the cables' lanes can change.
  from_setback = at_from.map(setback => max(setback, half_width)) else 0.0
  to_setback = at_to.map(setback => max(setback, half_width)) else 0.0

  // Curves that are too long for the segment are drawn smaller.
  step = span / max(span.length(), from_setback + to_setback)
  across = side * half_width
  Straight {
    from: Cut { middle: segment.from.vector() + step * from_setback, across },
    to: Cut { middle: segment.to.vector() - step * to_setback, across },
  }
}

// The curve is a conic, which is an arc of a circle if both cuts are as far from the joint.
fn curve_of(layout: Layout, link: Link, start: Cut, end: Cut) -> Curve {
  direction_in = unit(layout.segment(link.first).span_from(link.at)) * -1.0
  direction_out = unit(layout.segment(link.second).span_from(link.at))
  weight = (space.angle_between(direction_in, direction_out) / 2.0).cos()
  is_crossed = carry(start.across, direction_in, direction_out).dot(end.across) < 0.0
  end_across = if is_crossed { end.across * -1.0 } else { end.across }

  corner = link.at.vector()
  cuts = List.filled_by(steps_per_curve + 1, step => {
    t = F64(step) / F64(steps_per_curve)
    (early, late) = ((1.0 - t) * (1.0 - t), t * t)
    pull = (start.middle - corner) * early + (end.middle - corner) * late
    direction = direction_in.mix(direction_out, t)
    side = carry(start.across, direction_in, direction)
      .mix(carry(end_across, direction_out, direction), t)
    Cut {
      middle: corner + pull / (early + 2.0 * weight * t * (1.0 - t) + late),
      across: unit(side) * (start.across.length() * (1.0 - t) + end.across.length() * t),
    }
  })

  Curve { link, cuts, is_crossed }
}

pub fn of(layout: Layout) -> Shapes {
  claim every curve in result.curves { not spans_crotch(layout, curve.link) }

  links = links_of(layout)
  sides = sides_of(layout, links)
  setbacks = setbacks_of(layout, links)

  var straights = Map<Text, Straight>()
  for id, segment in layout.segments {
    side = sides.get(id) else panic("every segment has a side")
    straights[id] =
      straight_of(segment, side, setbacks.get((id, segment.from)), setbacks.get((id, segment.to)))
  }

  curves = links.map(
    link => curve_of(
      layout,
      link,
      cut_near(layout, straights, link.first, link.at),
      cut_near(layout, straights, link.second, link.at),
    )
  )
  Shapes { straights, curves }
}

fn cut_near(layout: Layout, straights: Map<Text, Straight>, id: Text, end: Point) -> Cut {
  straight = straights.get(id) else panic("every segment has a straight")
  if layout.segment(id).from == end { straight.from } else { straight.to }
}
