import ./crotches
import ./helpers { cable, plant }
import ./tray_file
import ./trays { Fitting, Segment }

fn found(
  layout: Layout,
  pattern: Str,
  full: Str = "",
  min_radius: Mm = 100,
  ignores_bars: Bool = false,
) -> Text {
  rules = Rules { full: Set.of(cable(full).route), min_radius, ignores_bars }
  route = shortest(
    networks.of(layout, crotches.wyes_of(layout)),
    rules,
    cable(pattern).route,
    proof_only(layout),
  ) else return "none"
  route.join(" ")
}

test "a star stands for any segments, or none" {
  expect found(plant(), each("A * V", "A B * R * V", "A * C R * U V")) == "A B C R U V"
  expect found(plant(), "V * D") == "V U R C D"
  expect found(plant(), each("A * B", "A * A B", "A * B * B")) == "A B"
  expect found(plant(), each("A * A", "A * A * A")) == "A"
}

test "ids with no star between them follow each other directly, and never double back" {
  expect found(plant(), each("A C * V", "A * C U", "A A * B", "A * D * C", "A * B * A")) == "none"
}

test "a route keeps to the rules that it's given" {
  expect found(plant(), "A * R", min_radius: 450) == "A B C R"
  expect found(plant(), each("A * R", "A * C R"), min_radius: 450.001) == "none"
  expect found(plant(), each("A * C", "A B * C", "A * B C"), full: each("A", "B", "C")) == "none"
  expect found(plant(), "X * B") == "none"
  expect found(plant(), "X * B", ignores_bars: true) == "X A B"
}

// Returns a square whose sides are listed in the given order. OUT leaves the corner of N and E.
fn square(order: Str) -> Layout {
  sides = Map.of_pairs([
    ("S", "0,0,0 to 900,0,0"),
    ("E", "900,0,0 to 900,900,0"),
    ("N", "900,900,0 to 0,900,0"),
    ("W", "0,900,0 to 0,0,0"),
    ("IN", "0,0,-900 to 0,0,0"),
    ("OUT", "900,900,0 to 900,900,900"),
  ])
  var text = ""
  for id in "IN OUT {order}".words() {
    text.add("segment {id} from {sides.get(id) else panic("it's a side")} width 9 fill 9\n")
  }

  for index, corner in ["0,0,0", "900,0,0", "900,900,0", "0,900,0"] {
    text.add("fitting F{index} at {corner} radius 300\n")
  }

  tray_file.read(text)
}

test "the first segment that differs settles a tie" {
  expect found(square("E W S N"), "IN * OUT") == "IN W N OUT"
  expect found(square("E W S N"), "OUT * IN") == "OUT E S IN"
  expect found(square("N S W E"), "IN * OUT") == "IN S E OUT"
}

test "so it does between the two directions of the first segment, or of a later one" {
  expect found(square("S E N W"), "S * N") == "S E N"
  expect found(square("S W N E"), "S * N") == "S W N"
  expect found(square("N W S E"), "IN * N * IN") == "IN W N E S IN"
  expect found(square("N S W E"), "IN * N * IN") == "IN S E N W IN"
}

test "a segment is reached by the longer way if the route can only go on from there" {
  expect found(square("S E N W"), "IN * N") == "IN W N"
  expect found(square("S E N W"), "IN * N W") == "IN S E N W"
}

test "a star between two of the same id is a loop only if nothing shorter leads on" {
  expect found(square("S E N W"), "S * S") == "S"
  expect found(square("S E N W"), "IN S * S E") == "IN S E"

  var layout = square("S E N W")
  (from, to) = (Point { x: 0, y: 0, z: -900 }, Point { x: 900, y: 0, z: -900 })
  layout.segments["FEED"] = Segment { from, to, width: 9, rated_fill: 9 }
  layout.fittings[from] = Fitting { id: "FOOT", radius: 300 }
  expect found(layout, "FEED IN * IN FEED") == "FEED IN S E N W IN FEED"
}
