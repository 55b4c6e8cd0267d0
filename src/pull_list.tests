import ./cable_file
import ./cables { Cable }
import ./helpers { cable, plant }
import ./trays { Point, Segment }
import ./units { Diameter, Length }

const header = "id,route,diameter,min_bend_radius,length\n"

test "each drawn cable has a row, and a rejected one has none" {
  schedule = [cable("A B D", 100.5, 12.70, "W1"), cable("A C", id: "W2"), cable("V", id: "W3")]
  expect text(plant(), review.run(plant(), schedule))
    == header + "W1,A B D,12.7,100.5,9000\nW3,V,10,100,3000\n"
  expect text(plant(), review.run(plant(), [])) == header
}

test "any cable reads back as it was" (diameter: Diameter, min_radius: Length) {
  name = each("A", "a,b", "\"q\"", "=1+1", "-7", "007", "'x", "T#4", "A*B", "\u{feff}é")
  (from, to) = (Point { x: 0, y: 0, z: 0 }, Point { x: 9, y: 0, z: 0 })
  segment = Segment { from, to, width: 1, rated_fill: 1_000_000 }
  layout = Layout { segments: Map.of_pairs([(copy name, segment)]), fittings: Map() }
  schedule: List<Cable> = [cable(name, min_radius, diameter, id: "{name} {name}")]
  expect cable_file.read(text(layout, review.run(layout, schedule))) == schedule
}
