import ./helpers { plant }

test "the three axes have one scale, and are 120 degrees apart" {
  view = of(plant())
  origin = view.pixel(vectors.vec3(0.0, 0.0, 0.0))
  for (axis, degrees) in [
    (vectors.vec3(1000.0, 0.0, 0.0), 30.0),
    (vectors.vec3(0.0, 1000.0, 0.0), -30.0),
    (vectors.vec3(0.0, 0.0, 1000.0), -90.0),
  ] {
    expected = space.direction_from_degrees(degrees) * (1000.0 * view.scale * (2.0 / 3.0).sqrt())
    expect (view.pixel(axis) - origin - expected).length() < 0.001
  }
}

test "every segment is on the page" (first: trays.Segment, second: trays.Segment) {
  view = of(Layout { segments: Map.of_pairs([("A", first), ("B", second)]), fittings: Map() })
  for end in [first.from, first.to, second.from, second.to] {
    pixel = view.pixel(end.vector())
    expect 0.0 < pixel.x < view.size.x and 0.0 < pixel.y < view.size.y
  }
}

test "an enlargement shows the same picture, and is never over the largest size" {
  segment = trays.Segment {
    from: trays.Point { x: 0, y: 0, z: 0 },
    to: trays.Point { x: each(3000, 1_000_000, 1_000_000_000), y: 0, z: 0 },
    width: 300,
    rated_fill: 0,
  }

  var layout = plant()
  layout.segments["YARD"] = segment
  usual = of(layout)
  for view in usual.enlargements() {
    expect usual.size.x < view.size.x and view.size.max_abs_component() <= 30_000.0
    end = segment.to.vector()
    expect (view.pixel(end).over(view.size) - usual.pixel(end).over(usual.size)).length() < 0.000001
  }
}
