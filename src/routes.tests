import ./helpers { cable, plant }
import ./tray_file

fn verdict(layout: Layout, route: Str, min_radius: Length = 100) -> Text {
  blocked =
    first_obstacle(layout, crotches.wyes_of(layout), cable(route, min_radius)) else return "clear"
  what: Text = match blocked.obstacle {
    :unknown_segment => "unknown"
    :gap => "gap"
    :doubles_back => "doubles back"
    :bare_corner(turn) => "corner of {turn.degrees.to_fixed(1)}"
    :crotch(fitting, _) => "crotch of {fitting.id}"
    :too_tight(fitting, turn) => {
      kind = if turn.changes_elevation { "vertical" } else { "level" }
      "{fitting.id} {kind} {turn.degrees.to_fixed(0)}"
    }
  }

  "{blocked.step}: {what}"
}

test "a route may run either way along each segment" {
  expect verdict(plant(), each("A", "A B C R U V", "V U R C B A", "A B D", "D C")) == "clear"
}

test "a radius that equals the minimum is enough" {
  expect verdict(plant(), "C R", 450) == "clear"
  expect verdict(plant(), "C R", 450.001) == "1: FOOT vertical 90"
}

test "the first tight fitting on the route is named, and not the tightest" {
  expect verdict(plant(), "A B C R U V", 500) == "3: FOOT vertical 90"
  expect verdict(plant(), "A B C R U V", 400) == "4: HEAD vertical 90"
  expect verdict(plant(), "V U R C B A", 500) == "1: BEND level 90"
  expect verdict(plant(), "C R A", 500) == "1: FOOT vertical 90"
}

test "a fitting counts if the cable goes straight through it, but not if it stops short" {
  expect verdict(plant(), "B C", 601) == "1: TEE level 0"
  expect verdict(plant(), each("A B", "R"), 5000) == "clear"
}

test "segments have to exist and meet" {
  expect verdict(plant(), "Q") == "0: unknown"
  expect verdict(plant(), "A B TEE") == "2: unknown"
  expect verdict(plant(), "A C R", 500) == "1: gap"
  expect verdict(plant(), "X A") == "1: corner of 90.0"
}

test "ends that are a micrometre apart don't meet" {
  layout = tray_file.read("""
    segment P from 0,0,0 to 3000,0,0 width 300 fill 1
    segment Q from {each("3000.001,0,0", "3000,0.001,0", "3000,0,0.001")} to 6000,0,0 width 300 fill 1
    """)
  expect verdict(layout, each("P Q", "Q P")) == "1: gap"
}

test "a cable can't leave a segment by the end that it came in by" {
  expect verdict(plant(), each("B D C", "A B A", "D B C")) == "2: doubles back"
  expect verdict(plant(), "A A") == "1: doubles back"
}

// Returns a layout in which P runs along a diagonal, and Q goes on from its end to the given point.
fn diagonal_then(end: Str) -> Layout {
  tray_file.read("""
    segment P from 0,0,0 to 2598,1500,0 width 300 fill 1
    segment Q from 2598,1500,0 to {end} width 300 fill 1
    """)
}

test "a splice may be out of line by rounding, and no more" {
  expect verdict(diagonal_then("5197,3000,0"), "P Q") == "clear"
  expect verdict(diagonal_then("5196,3000,11"), "P Q") == "1: corner of 0.2"
  expect verdict(diagonal_then("1299,750,0"), "P Q") == "1: doubles back"
}
