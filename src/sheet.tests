import ./helpers { cable, plant }
import ./trays { Fitting, Segment }
import ./units

test "every cable has one row, which says if it's drawn or where it failed" {
  schedule = [cable("A B", id: "W1"), cable("C R", 500, id: "W2"), cable("", id: "W3")]
  svg = draw(plant(), review.run(plant(), schedule))
  rows = svg.split_text("<g class='row ").list()[1..]
  expect rows.size == 3 and svg.count(each("W1", "W2", "W3")) == 1
  expect rows[0].contains(">W1<") and rows[0].contains(">drawn: A B<")
  expect rows[1].contains(">W2<") and rows[1].contains(">rejected: fitting FOOT has radius 450 mm")
  expect rows[2].contains(">W3<") and rows[2].contains(">rejected: it has no route<")
}

test "an id can't add markup" {
  svg = draw(plant(), review.run(plant(), [cable("<b>", id: "<script>&")]))
  expect svg.contains("&lt;script&gt;&amp;") and not svg.contains(each("<script>", "<b>"))
}

test "ASCII ids aren't set apart or squeezed, even in a line with a degree sign" {
  schedule = [cable("A B"), cable("C R", 500), cable("D", diameter: 30)]
  warning = Warning.too_short("R", 1.0, 9.0)
  svg = draw(plant(), review.run(plant(), schedule), [warning])
  expect svg.contains("90°") and svg.contains("mm²")
  expect not svg.contains(each("textLength", "\u{2068}", "\u{2069}"))
}

// The points are drawn from the whole of their range, so the shapes are as odd as a file allows.
test "any chain of segments can be drawn" (
  points: [Point; 4],
  width: units.Length,
  radius: units.Length,
) {
  var layout = Layout { segments: Map(), fittings: Map() }
  for index in 1..points.size {
    (from, to) = (points[index - 1], points[index])
    if from == to { continue }
    if not layout.segments.is_empty() { layout.fittings[from] = Fitting { id: "F{index}", radius } }
    layout.segments["S{index}"] = Segment { from, to, width, rated_fill: 1000 }
  }

  if layout.segments.is_empty() { return }

  svg = draw(layout, review.run(layout, [cable(layout.segments.keys().join(" "), radius)]))
  expect not svg.contains("NaN") and not svg.contains("inf")
}

test "a found route is drawn just as if it had been typed" {
  expect draw(plant(), review.run(plant(), [cable("A * V"), cable("D * A")]))
    == draw(plant(), review.run(plant(), [cable("A B C R U V"), cable("D B A")]))
}
