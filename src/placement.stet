// Chooses a place for each tag. A Room has the last word, so no choice here can hide a tag or a
// mark.
import vectors
import extra/space
import ./room { Area, Room }
import ./view { Pixel }

pub data Rectangle { corner: Pixel, size: Pixel }

// Returns the point of the rectangle that's nearest to another.
pub fn Rectangle.nearest(self, to: Pixel) -> Pixel { to.max(@corner).min(@corner + @size) }

// `lines` has the cells that a tray or a leader runs through.
pub type Page { room: Room, lines: Set<(Int, Int)> }

const cell_size = 5.0
const padding = vectors.vec2(3.0, 3.0)  // This is left clear around each tag and mark.
const gaps = [20.0, 36.0, 56.0, 84.0, 120.0]
const bearings = [-60.0, -120.0, 120.0, 60.0, 0.0, 180.0, -90.0, 90.0, -30.0, -150.0, 150.0, 30.0]

fn cell_of(pixels: F64) -> Int {
  (pixels / cell_size).floor().to_int() else panic("the page has a size")
}

// Returns how many cells it takes to span this many pixels.
fn cells_in(pixels: F64) -> Int { -cell_of(-pixels) }

fn area_around(mark: Rectangle) -> Area {
  (near, far) = (mark.corner - padding, mark.corner + mark.size + padding)
  Area {
    left: cell_of(near.x),
    top: cell_of(near.y),
    right: cells_in(far.x),
    bottom: cells_in(far.y),
  }
}

// Returns the cells for a tag whose middle is as near to `center` as the grid allows.
fn area_at(center: Pixel, size: Pixel) -> Area {
  padded = size + padding * 2.0
  corner = center - padded / 2.0
  (left, top) = (cell_of(corner.x + cell_size / 2.0), cell_of(corner.y + cell_size / 2.0))
  Area { left, top, right: left + cells_in(padded.x), bottom: top + cells_in(padded.y) }
}

fn rectangle_in(area: Area, size: Pixel) -> Rectangle {
  Rectangle { corner: vectors.vec2(F64(area.left), F64(area.top)) * cell_size + padding, size }
}

// `marks` are the places that no tag may cover.
pub fn Page.new(size: Pixel, marks: [Rectangle]) -> Page {
  Page { room: Room(cell_of(size.x), cell_of(size.y), marks.map(area_around)), lines: Set() }
}

// Returns the size that holds all the tags.
pub fn Page.size(self) -> Pixel {
  vectors.vec2(F64(@room.width), F64(@room.height)) * cell_size
}

pub fn Page.mark_line(edit self, from: Pixel, to: Pixel) {
  steps = 2 * cell_of((to - from).length()) + 2
  for step in 0..=steps {
    point = from.mix(to, F64(step) / F64(steps))
    @lines.add((cell_of(point.x), cell_of(point.y)))
  }
}

fn Page.cost_of(self, area: Area) -> Int {
  var total = 0
  for y in area.top..area.bottom {
    for x in area.left..area.right {
      if @lines.has((x, y)) { total += 1 }
    }
  }

  total
}

// Returns the nearest free place that hides no line, or in a crowd the one that hides least.
fn Page.best_place(self, anchor: Pixel, size: Pixel) -> Area? {
  var tried = List<(Area, Int)>()
  for gap in gaps {
    for bearing in bearings {
      toward = space.direction_from_degrees(bearing)
      center = anchor + toward * gap + (toward / toward.max_abs_component()).times(size / 2.0)
      area = area_at(center, size)
      if not @room.is_free(area) { continue }
      cost = @cost_of(area)
      if cost == 0 { return area }
      tried.push((area, cost))
    }
  }

  (try tried.min_by(each => each.1)).0
}

// Takes room for a tag and for its leader line. The anchor is a mark, so a tag that has nowhere
// better to ask for is sent under the picture.
pub fn Page.place(edit self, anchor: Pixel, size: Pixel) -> Rectangle {
  placed = rectangle_in(@room.add(@best_place(anchor, size) else area_at(anchor, size)), size)
  @mark_line(anchor, placed.nearest(anchor))
  placed
}

test "tags around one point stay on the page and apart" {
  anchor = vectors.vec2(each(10.0, 300.0), 300.0)
  var page = Page(vectors.vec2(600.0, 600.0), [Rectangle { corner: anchor, size: padding }])
  areas = List.filled_by(6, _ => page.place(anchor, vectors.vec2(90.0, 30.0)))
  for index, area in areas {
    expect area.corner.x >= 0.0
    for other in areas[..index] {
      apart = (area.corner - other.corner).abs()
      expect apart.x >= 90.0 or apart.y >= 30.0
    }
  }
}
