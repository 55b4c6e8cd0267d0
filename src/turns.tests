import random
import vectors
import ./trays { Vector }
import ./units { Coordinate, Mm }

fn segment(from: Point, to: Point) -> Segment { Segment { from, to, width: 300, rated_fill: 0 } }

// Returns the turn at the joint, which has to be the same whichever way its segments are written,
// and whichever way the cable is pulled.
fn turn_through(behind: Point, joint: Point, ahead: Point) -> Turn {
  turn = of(segment(behind, joint), joint, segment(joint, ahead))
  for before in [segment(behind, joint), segment(joint, behind)] {
    for after in [segment(joint, ahead), segment(ahead, joint)] {
      expect of(before, joint, after) == turn and of(after, joint, before) == turn
    }
  }

  turn
}

// Follows a level run east, which goes on by `run` and climbs by `rise`.
fn course_after(run: Coordinate, rise: Coordinate) -> Course {
  origin = Point { x: 0, y: 0, z: 0 }
  turn_through(Point { ..origin, x: -3000 }, origin, Point { x: run, y: 0, z: rise }).course
}

// The tangent of 0.1° is 0.001 745 331 024 188 8.
test course_after {
  3000, 0                                => :straight
  0, 3000                                => :corner
  -1, 0                                  => :reversal
  3000, 5.235                            => :straight
  3000, 5.236                            => :corner
  -3000, 5.235                           => :reversal
  -3000, 5.236                           => :corner
  0.573, 0.001                           => :straight
  0.572, 0.001                           => :corner
  1_000_000_000_000, 1_745_331_024.188   => :straight
  1_000_000_000_000, 1_745_331_024.189   => :corner
  -1_000_000_000_000, -1_745_331_024.188 => :reversal
  -1_000_000_000_000, -1_745_331_024.189 => :corner
}

fn is_sharp_after(run: Coordinate, rise: Coordinate) -> Bool {
  origin = Point { x: 0, y: 0, z: 0 }
  before = segment(Point { ..origin, x: -3000 }, origin)
  is_sharp(before, origin, segment(origin, Point { x: run, y: 0, z: rise }))
}

// The tangent of 100° is -5.671 281 819 617 709 5.
test is_sharp_after {
  3000, 0                               => false
  0, 3000                               => false
  -1, 0                                 => true
  -1000, 5671.282                       => false
  -1000, 5671.281                       => true
  -100_000_000_000, 567_128_181_961.771 => false
  -100_000_000_000, 567_128_181_961.770 => true
}

fn point_near(vector: Vector) -> Point {
  [x, y, z] = [vector.x, vector.y, vector.z].map(mm => {
    Coordinate(Mm.units((mm * 1000.0).round().to_int() else panic("it's in range")))
  }) else panic("there are three")

  Point { x, y, z }
}

fn any_direction(edit rng: random.Rng) -> Vector {
  vectors.vec3(rng.float() - 0.5, rng.float() - 0.5, rng.float() - 0.5).normalize()
    else panic("it has a length")
}

// The arms are at least 1 km long, so rounding their ends turns them by under 0.000 000 2°.
test "a turn is measured alike in any direction, at any place and of any size" (seed: u64) {
  var rng = random.new(seed)
  joint = any_direction(edit rng) * 10.0.powi(rng.below(12))
  forward = any_direction(edit rng)
  sideways = forward.cross(any_direction(edit rng)).normalize() else panic("they differ")
  for (degrees, course) in [
    (0.0, Course.straight),
    (0.099_999, :straight),
    (0.100_001, :corner),
    (0.2 + rng.float() * 179.6, Course.corner),
    (179.899_999, :corner),
    (179.900_001, :reversal),
    (180.0, :reversal),
  ] {
    onward = forward * degrees.to_radians().cos() + sideways * degrees.to_radians().sin()
    turn = turn_through(
      point_near(joint - forward * 10.0.powi(6 + rng.below(6))),
      point_near(joint),
      point_near(joint + onward * 10.0.powi(6 + rng.below(6))),
    )
    expect turn.course == course and (turn.degrees - degrees).abs() < 0.000_000_2
  }
}

test "the course agrees with the angle that's reported" (
  behind: Point,
  joint: Point,
  ahead: Point,
) {
  if joint == behind or joint == ahead { return }
  turn = turn_through(behind, joint, ahead)
  expect if is_sharp(segment(behind, joint), joint, segment(ahead, joint)) {
    turn.degrees > 99.999_999_999
  } else {
    turn.degrees < 100.000_000_001
  }

  expect match turn.course {
    :straight => turn.degrees < 0.100_000_001
    :corner => 0.099_999_999 < turn.degrees < 179.900_000_001
    :reversal => turn.degrees > 179.899_999_999
  }
}
