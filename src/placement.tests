fn mark_at(x: F64, y: F64) -> Rectangle { Rectangle { corner: vectors.vec2(x, y), size: padding } }

test "tags around one point stay on the page and apart" {
  mark = mark_at(each(10.0, 300.0), 300.0)
  var page = Page(vectors.vec2(600.0, 600.0), [mark])
  boxes = List.filled_by(6, _ => page.place(mark, vectors.vec2(90.0, 30.0)))
  for index, box in boxes {
    expect box.corner.x >= 0.0
    for other in boxes[..index] {
      apart = (box.corner - other.corner).abs()
      expect apart.x >= 90.0 or apart.y >= 30.0
    }
  }
}

test "a tag keeps off a tray, and it's a flaw if it can't" {
  mark = mark_at(300.0, 300.0)
  var page = Page(vectors.vec2(600.0, 600.0), [mark])
  tray_bottom = each(400, 600)
  for y in 0..tray_bottom by 5 {
    page.mark_tray(vectors.vec2(0.0, F64(y)), vectors.vec2(600.0, F64(y)))
  }

  box = page.place(mark, vectors.vec2(90.0, 30.0))
  expect (box.corner.y >= 400.0, page.flaws)
    == if tray_bottom == 400 { (true, 0) } else { (false, 1) }
}
