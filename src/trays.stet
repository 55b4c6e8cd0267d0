// The layout of a plant's trays.
import vectors
import ./units { Area, Coordinate, Length }

pub type Vector = vectors.Vec3<F64>

// x runs east and y runs north, on the plan. z is the elevation.
pub data Point { x: Coordinate, y: Coordinate, z: Coordinate }

// A straight length of tray, which may be level, sloped or vertical.
pub data Segment { from: Point, to: Point, width: Length, rated_fill: Area } where from != to

// A fitting joins all the segments that end at its point.
pub data Fitting { id: Text, radius: Length }

pub data Layout { segments: Map<Text, Segment>, fittings: Map<Point, Fitting> }

// Returns the segment with an id that's known to be in the layout.
pub fn Layout.segment(self, id: Str) -> Segment {
  @segments.get(id) else panic("the segment exists")
}

// Returns the fitting at a point that's known to have one.
pub fn Layout.fitting(self, at: Point) -> Fitting {
  @fittings.get(at) else panic("the fitting exists")
}

// Returns the ids of the segments that end at each point.
pub fn Layout.segments_by_end(self) -> Map<Point, List<Text>> {
  claim every at: Point {
    every id: Text {
      (result.get(at) is some(ids) and ids.has(id))
        == (@segments.get(id) is some(segment) and segment.ends_at(at))
    }
  }

  var ids_by_end = Map<Point, List<Text>>()
  for id, segment in @segments {
    invariant every at: Point {
      every other: Text {
        (ids_by_end.get(at) is some(ids) and ids.has(other))
          == (not _rest.has(other) and @segments.get(other) is some(done) and done.ends_at(at))
      }
    }

    ids_by_end.get_or_insert(segment.from, []).push(id)
    ids_by_end.get_or_insert(segment.to, []).push(id)
  }

  ids_by_end
}

pub fn Point.vector(self) -> Vector {
  vectors.vec3(units.to_float(@x), units.to_float(@y), units.to_float(@z))
}

pub fn Segment.ends_at(self, point: Point) -> Bool {
  // The claims about routes rely on this one: ends meet only where all three coordinates are equal.
  claim result
    == any end in [@from, @to] { end.x == point.x and end.y == point.y and end.z == point.z }

  @from == point or @to == point
}

pub fn Segment.other_end(self, end: Point) -> Point {
  if end == @from { @to } else { @from }
}

pub fn Segment.is_level(self) -> Bool { @from.z == @to.z }

// Returns the square of the segment's length, in square micrometres.
fn Segment.squared_length(self) -> i128 {
  claim result
    == (@to.x.units - @from.x.units).power(2)
      + (@to.y.units - @from.y.units).power(2)
      + (@to.z.units - @from.z.units).power(2)

  (x, y, z) =
    (@to.x.units - @from.x.units, @to.y.units - @from.y.units, @to.z.units - @from.z.units)
  i128(x) * x + i128(y) * y + i128(z) * z
}

// Returns the length from point to point, rounded up to a whole mm.
pub fn Segment.length(self) -> Size {
  claim never panics
  claim terminates
  claim result >= 1
  claim (result - 1) * (result - 1) * 1_000_000 < @squared_length() <= result * result * 1_000_000

  // A float can't tell a whole mm from a hair over it, so this halves a range that holds any
  // length.
  squared = @squared_length()
  var too_short = 0, enough = 4_000_000_000_000
  while enough - too_short > 1 {
    decreases enough - too_short
    invariant 0 <= too_short < enough <= 4_000_000_000_000

    mm = (too_short + enough) / 2
    if i128(mm) * mm * 1_000_000 < squared { too_short = mm } else { enough = mm }
  }

  enough
}

pub spec fn Layout.route_length(self, route: [Text]) -> Int {
  route.sum(id => if @segments.get(id) is some(segment) { segment.length() } else { 0 })
}

// Returns the length of a route whose ids are known to be in the layout, in mm.
pub fn Layout.length_of(self, route: [Text]) -> i128 {
  claim result == @route_length(route)

  var total: i128 = 0
  for id in route { total += @segment(id).length() }
  total
}

// Returns the vector from one of the segment's ends to the other.
pub fn Segment.span_from(self, end: Point) -> Vector {
  span = vectors.vec3(
    units.to_float(@to.x - @from.x),
    units.to_float(@to.y - @from.y),
    units.to_float(@to.z - @from.z),
  )
  if end == @from { span } else { span * -1.0 }
}
