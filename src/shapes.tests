import ./helpers { plant }
import ./tray_file

fn is_near(a: Vector, b: Vector) -> Bool { (a - b).length() < 0.001 }

fn straight_named(shapes: Shapes, id: Str) -> Straight {
  shapes.straights.get(id) else panic("no such id")
}

test "a tee links all of its arms, and a bare corner links nothing" {
  expect links_of(plant()).map(link => link.first + link.second)
    == ["AB", "BC", "BD", "CD", "CR", "RU", "UV"]
}

test "a riser's foot is an arc of its fitting's radius" {
  foot = of(plant()).curves.first_where(curve => curve.link.second == "R") else panic("it's there")
  center = vectors.vec3(8550.0, 0.0, 3450.0)
  expect is_near(foot.cuts[0].middle, vectors.vec3(8550.0, 0.0, 3000.0))
  expect is_near(foot.cuts[steps_per_curve].middle, vectors.vec3(9000.0, 0.0, 3450.0))
  expect foot.cuts.all(cut => ((cut.middle - center).length() - 450.0).abs() < 0.001)
}

test "a riser faces its run, and a segment that's written backward keeps its lanes" {
  across = straight_named(of(plant()), each("A", "B", "C", "R", "U")).from.across
  expect is_near(across, vectors.vec3(0.0, 150.0, 0.0))
}

test "curves that are too long for their segment meet inside it" {
  riser = straight_named(
    of(tray_file.read("""
      segment A from 0,0,0 to 3000,0,0 width 300 fill 1
      segment R from 3000,0,0 to 3000,0,400 width 300 fill 1
      segment B from 3000,0,400 to 3000,3000,400 width 300 fill 1
      fitting F at 3000,0,0 radius 900
      fitting G at 3000,0,400 radius 300
      """)),
    "R",
  )
  expect is_near(riser.from.middle, vectors.vec3(3000.0, 0.0, 300.0))
  expect is_near(riser.to.middle, riser.from.middle)
}

type Offset = Int where -9000 <= it <= 9000

test "a branch in any direction adds tray only at its fitting" (x: Offset, y: Offset, z: Offset) {
  if (x, y, z) == (0, 0, 0) { return }
  shaped = of(tray_file.read("""
    segment A from -9000,0,0 to 0,0,0 width 300 fill 1
    segment B from 0,0,0 to 9000,0,0 width 300 fill 1
    segment C from 0,0,0 to {x},{y},{z} width 300 fill 1
    fitting T at 0,0,0 radius 600
    """))

  // A square tee reaches as far as its radius, and a skewed one a little farther.
  expect shaped.curves.all(curve => curve.cuts.all(cut => cut.middle.length() < 750.0))
  expect shaped.curves.any(curve => curve.link.second == "C")
}
