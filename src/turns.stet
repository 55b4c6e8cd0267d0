// Measures how a cable turns where two segments meet.
import big
import extra/space
import ./trays { Point, Segment }

pub type Course = straight | corner | reversal

// How a cable bends as it goes from one segment to another. Straight on is 0 degrees. Verdicts go
// by `course`, which is exact, and `degrees` is only for the words and the drawing.
pub data Turn { course: Course, degrees: F64, changes_elevation: Bool }

// The pieces of a diagonal run are never quite in line, since their coordinates are rounded. So
// they get a slack of 0.1°, and this is the square of its sine, in parts of `whole`.
const slack = 3_046_171_104_809
const whole = 1_000_000_000_000_000_000

// A branch that a cable would turn into by over 100° makes a wye, and not a tee. This is the square
// of that angle's cosine, in parts of `whole`.
const sharpest_tee = 30_153_689_607_045_808

// A span from one point to another, in micrometres.
spec data Span { x: Int, y: Int, z: Int }

spec fn span(from: Point, to: Point) -> Span {
  Span { x: to.x.units - from.x.units, y: to.y.units - from.y.units, z: to.z.units - from.z.units }
}

spec fn dot(a: Span, b: Span) -> Int { a.x * b.x + a.y * b.y + a.z * b.z }

spec fn cross(a: Span, b: Span) -> Span {
  Span { x: a.y * b.z - a.z * b.y, y: a.z * b.x - a.x * b.z, z: a.x * b.y - a.y * b.x }
}

// Whether two spans are within 0.1° of each other.
spec fn are_aligned(a: Span, b: Span) -> Bool {
  dot(a, b) > 0
    and dot(cross(a, b), cross(a, b)) * 1_000_000_000_000_000_000
      <= dot(a, a) * dot(b, b) * 3_046_171_104_809
}

// The code goes by the cosine, and the rule by the sine.
proof fn aligned_by_cosine(a: Span, b: Span) {
  claim are_aligned(a, b)
    == (dot(a, b) > 0 and dot(a, b) * dot(a, b) * whole >= dot(a, a) * dot(b, b) * (whole - slack))

  // This is Lagrange's identity, which says that the two squares add up to 1.
  prove dot(cross(a, b), cross(a, b)) == dot(a, a) * dot(b, b) - dot(a, b) * dot(a, b)
}

spec fn far_end(segment: Segment, joint: Point) -> Point {
  if joint == segment.from { segment.to } else { segment.from }
}

pub spec fn goes_straight(before: Segment, joint: Point, after: Segment) -> Bool {
  are_aligned(span(far_end(before, joint), joint), span(joint, far_end(after, joint)))
}

pub spec fn reverses(before: Segment, joint: Point, after: Segment) -> Bool {
  are_aligned(span(joint, far_end(before, joint)), span(joint, far_end(after, joint)))
}

// Whether a cable turns by over 100°. The long number is the square of that angle's cosine.
pub spec fn is_over_100(before: Segment, joint: Point, after: Segment) -> Bool {
  (a, b) = (span(far_end(before, joint), joint), span(joint, far_end(after, joint)))
  dot(a, b) < 0
    and dot(a, b) * dot(a, b) * 1_000_000_000_000_000_000
      > dot(a, a) * dot(b, b) * 30_153_689_607_045_808
}

// Returns the dot product of the spans from the joint to two points, in square micrometres.
fn product_at(joint: Point, a: Point, b: Point) -> i128 {
  claim never panics
  claim result == dot(span(joint, a), span(joint, b))

  i128(a.x.units - joint.x.units) * (b.x.units - joint.x.units)
    + i128(a.y.units - joint.y.units) * (b.y.units - joint.y.units)
    + i128(a.z.units - joint.z.units) * (b.z.units - joint.z.units)
}

fn times(a: i128, b: i128, factor: Int) -> big.Integer {
  claim result.value() == a * b * factor

  big.Integer.from_i128(a).mul(big.Integer.from_i128(b)).mul_int(factor)
}

fn course_through(behind: Point, joint: Point, ahead: Point) -> Course {
  claim (result is :straight) == are_aligned(span(behind, joint), span(joint, ahead))
  claim (result is :reversal) == are_aligned(span(joint, behind), span(joint, ahead))

  // One span is for going straight on, and the other for doubling back.
  proof aligned_by_cosine(span(behind, joint), span(joint, ahead))
  proof aligned_by_cosine(span(joint, behind), span(joint, ahead))

  product = product_at(joint, behind, ahead)
  if product == 0 { return :corner }

  // This compares the squares of two cosines.
  least = times(product_at(joint, behind, behind), product_at(joint, ahead, ahead), whole - slack)
  if times(product, product, whole).compare(least) < 0 { return :corner }
  if product < 0 { :straight } else { :reversal }
}

pub fn of(before: Segment, joint: Point, after: Segment) -> Turn {
  claim (result.course is :straight) == goes_straight(before, joint, after)
  claim (result.course is :reversal) == reverses(before, joint, after)
  claim result.changes_elevation == (before.from.z != before.to.z or after.from.z != after.to.z)

  between = space.angle_between(before.span_from(joint), after.span_from(joint))
  Turn {
    course: course_through(before.other_end(joint), joint, after.other_end(joint)),
    degrees: 180.0 - between.to_degrees(),
    changes_elevation: not (before.is_level() and after.is_level()),
  }
}

pub fn is_sharp(before: Segment, joint: Point, after: Segment) -> Bool {
  claim result == is_over_100(before, joint, after)

  (behind, ahead) = (before.other_end(joint), after.other_end(joint))
  product = product_at(joint, behind, ahead)
  if product <= 0 { return false }

  most = times(product_at(joint, behind, behind), product_at(joint, ahead, ahead), sharpest_tee)
  times(product, product, whole).compare(most) > 0
}

pub fn Turn.is_straight(self) -> Bool { @course is :straight }

pub fn Turn.is_reversal(self) -> Bool { @course is :reversal }
