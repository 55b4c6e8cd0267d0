// The layout of a plant's trays.
import ./units { Area, Coordinate, Length }

// x runs east and y runs north, on the plan. z is the elevation.
pub data Point { x: Coordinate, y: Coordinate, z: Coordinate }

// A straight length of tray, which may be level, sloped or vertical.
pub data Segment { from: Point, to: Point, width: Length, rated_fill: Area } where from != to

// A fitting joins all the segments that end at its point.
pub data Fitting { id: Text, radius: Length }

pub data Layout { segments: Map<Text, Segment>, fittings: Map<Point, Fitting> }

// Returns the ids of the segments that end at each point.
pub fn Layout.segments_by_end(self) -> Map<Point, List<Text>> {
  var ids_by_end = Map<Point, List<Text>>()
  for id, segment in @segments {
    for end in [segment.from, segment.to] { ids_by_end.get_or_insert(end, []).push(id) }
  }

  ids_by_end
}
