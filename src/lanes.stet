// Lays the drawn cables side by side in each segment, and finds the curves that they follow.
import ./fill
import ./review { Review }
import ./verdicts { Outcome }

// A cable's way along one piece of tray. `cable` is its position in the schedule, and its lanes go
// from -1 at one rail to 1 at the other.
pub data Strand { cable: Size, first_lane: F64, last_lane: F64 }

// Returns the lane at a fraction of the way along.
pub fn Strand.lane(self, t: F64) -> F64 { @first_lane + (@last_lane - @first_lane) * t }

// The lowest and the highest of some lanes.
data Spread { low: F64, high: F64 }

fn spread_of(lanes: [F64]) -> Spread {
  Spread {
    low: lanes.min_by(lane => lane) else panic("a bundle has cables"),
    high: lanes.max_by(lane => lane) else panic("a bundle has cables"),
  }
}

fn Spread.lane(self, across: F64) -> F64 { @low + (@high - @low) * across }

// Strands that are taken as one. It spans all their lanes, so any that enters or leaves it meets
// it.
pub type Bundle { first: Spread, last: Spread }

// Nobody could tell more cables than this apart.
const most_single = 50

// Returns none if the strands are few enough to be painted singly.
pub fn bundle_of(strands: [Strand]) -> Bundle? {
  claim (result is none) == (strands.size <= 50)

  if strands.size <= most_single { return none }
  Bundle {
    first: spread_of(strands.map(strand => strand.first_lane)),
    last: spread_of(strands.map(strand => strand.last_lane)),
  }
}

// Returns the lane at a fraction of the way across the bundle, and of the way along.
pub fn Bundle.lane(self, across: F64, t: F64) -> F64 {
  @first.lane(across) + (@last.lane(across) - @first.lane(across)) * t
}

// A curve is known by its two segments. A strand on one is listed under both orders of the two.
pub type Lanes { by_segment: Map<Text, List<Strand>>, by_curve: Map<(Text, Text), List<Strand>> }

pub fn Lanes.along(self, segment: Text) -> [Strand] { @by_segment.get(segment) else [] }

pub fn Lanes.between(self, first: Text, second: Text) -> [Strand] {
  @by_curve.get((first, second)) else []
}

// Whether the cable at this position is drawn, and its route goes through the segment.
spec fn runs_in(outcomes: [Outcome], cable: Int, segment: Text) -> Bool {
  0 <= cable < outcomes.size
    and outcomes[cable].verdict is :drawn
    and outcomes[cable].cable.route.has(segment)
}

pub fn of(checked: Review) -> Lanes {
  // A cable gets a lane in each segment of its route if it's drawn, and no other lane.
  claim every id: Text {
    every cable: Size {
      result.along(id).any(strand => strand.cable == cable) == runs_in(checked.outcomes, cable, id)
    }
  }

  var lanes = Lanes { by_segment: Map(), by_curve: Map() }
  for cable, outcome in checked.outcomes {
    if outcome.verdict is not :drawn { continue }
    route = outcome.cable.route
    var last_lane = 0.0
    for step, id in route {
      invariant every other: Text {
        every each: Size {
          lanes.along(other).any(strand => strand.cable == each)
            == ((each < cable and runs_in(checked.outcomes, each, other))
              or (each == cable and route[..step].has(other)))
        }
      }

      count = fill.load_of(checked.loads, id).count
      edit strands = lanes.by_segment.get_or_insert(id, [])
      lane = 2.0 * F64(strands.size + 1) / F64(count + 1) - 1.0
      strands.push(Strand { cable, first_lane: lane, last_lane: lane })

      if step > 0 {
        before = route[step - 1]
        lanes.by_curve.get_or_insert((before, id), [])
          .push(Strand { cable, first_lane: last_lane, last_lane: lane })
        lanes.by_curve.get_or_insert((id, before), [])
          .push(Strand { cable, first_lane: lane, last_lane })
      }

      last_lane = lane
    }
  }

  lanes
}

// Returns the color of the cable at this position in the schedule. Red is kept for rejections.
pub fn color(cable: Size) -> Str { palette[cable % palette.size] }

const palette: List<Text> = [
  "#1d6fd6", "#e07b00", "#128a4b", "#8e44c9", "#00a0b0", "#8a5a2b", "#d6499a", "#7a8c00", "#23307a",
  "#555555", "#b89000",
]
