import ./cable_file
import ./cables { Cable, Priority }
import ./helpers { Pick, cable, plant, schedule_of }
import ./trays { Point, Segment }
import ./units { Diameter, Length, Mm }

const header = "id,route,diameter,min_bend_radius,length,priority\n"

test "each drawn cable has a row, and a rejected one has none" {
  schedule = [cable("A B D", 100.5, 12.70, "W1"), cable("A C", id: "W2"), cable("V", id: "W3")]
  expect text(plant(), review.run(plant(), schedule))
    == header + "W1,A B D,12.7,100.5,9000,1\nW3,V,10,100,3000,1\n"
  expect text(plant(), review.run(plant(), [])) == header
}

test "any cable reads back as it was, but with priority 1" (
  diameter: Diameter,
  min_radius: Length,
  priority: Priority?,
) {
  name = each("A", "a,b", "\"q\"", "=1+1", "-7", "007", "'x", "T#4", "A*B", "\u{feff}é")
  (from, to) = (Point { x: 0, y: 0, z: 0 }, Point { x: 9, y: 0, z: 0 })
  segment = Segment { from, to, width: 1, rated_fill: 1_000_000 }
  layout = Layout { segments: Map.of_pairs([(copy name, segment)]), fittings: Map() }
  asked = cable(name, min_radius, diameter, "{name} {name}", priority)
  expect cable_file.read(text(layout, review.run(layout, [asked]))).cables
    == [Cable { ..asked, priority: 1 }]
}

test "whatever rows are added under a pull list, its cables are all still drawn" (
  first: List<Pick>,
  added: List<Pick>,
) {
  pulled = cable_file.read(text(plant(), review.run(plant(), schedule_of(first, "W")))).cables
  outcomes = review.run(plant(), pulled + schedule_of(added, "NEW")).outcomes
  expect outcomes[..pulled.size].all(outcome => outcome.verdict is :drawn)
}
