import ./helpers { plant }

test "the three axes have one scale, and are 120 degrees apart" {
  view = of(plant())
  origin = view.pixel(vectors.vec3(0.0, 0.0, 0.0))
  for (axis, degrees) in [
    (vectors.vec3(1000.0, 0.0, 0.0), 30.0),
    (vectors.vec3(0.0, 1000.0, 0.0), -30.0),
    (vectors.vec3(0.0, 0.0, 1000.0), -90.0),
  ] {
    expected = space.direction_from_degrees(degrees) * (1000.0 * view.scale * (2.0 / 3.0).sqrt())
    expect (view.pixel(axis) - origin - expected).length() < 0.001
  }
}

test "every segment is on the page" (first: trays.Segment, second: trays.Segment) {
  view = of(Layout { segments: Map.of_pairs([("A", first), ("B", second)]), fittings: Map() })
  for end in [first.from, first.to, second.from, second.to] {
    pixel = view.pixel(end.vector())
    expect 0.0 < pixel.x < view.size.x and 0.0 < pixel.y < view.size.y
  }
}
