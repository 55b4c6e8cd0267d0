// Finds room for tags, by keeping track of which cells of the page are taken.
import vectors
import extra/space
import ./view { Pixel }

pub data Rectangle { corner: Pixel, size: Pixel }

// Returns the point of the rectangle that's nearest to another.
pub fn Rectangle.nearest(self, to: Pixel) -> Pixel { to.max(@corner).min(@corner + @size) }

// `costs` says how bad it would be to cover each cell that holds something.
pub type Page { size: Pixel, costs: Map<(Int, Int), Int> }

const cell_size = 6.0
const line_cost = 1
const tag_cost = 20
const gaps = [20.0, 36.0, 56.0, 84.0, 120.0]
const bearings = [-60.0, -120.0, 120.0, 60.0, 0.0, 180.0, -90.0, 90.0, -30.0, -150.0, 150.0, 30.0]

pub fn Page.new(size: Pixel) -> Page { Page { size, costs: Map() } }

fn cell_of(pixels: F64) -> Int {
  (pixels / cell_size).floor().to_int() else panic("the page has a size")
}

fn for_each_cell(area: Rectangle, visit: fn((Int, Int))) {
  far = area.corner + area.size
  for x in cell_of(area.corner.x)..=cell_of(far.x) {
    for y in cell_of(area.corner.y)..=cell_of(far.y) { visit((x, y)) }
  }
}

pub fn Page.mark_line(edit self, from: Pixel, to: Pixel) {
  steps = 2 * cell_of((to - from).length()) + 2
  for step in 0..=steps {
    point = from.mix(to, F64(step) / F64(steps))
    _ = @costs.get_or_insert((cell_of(point.x), cell_of(point.y)), line_cost)
  }
}

fn Page.cost_of(self, area: Rectangle) -> Int {
  var total = 0
  for_each_cell(area, cell => total += @costs.get(cell) else 0)
  total
}

// Returns the nearest free place for a tag, or in a crowd the one that hides least.
fn Page.best_place(self, anchor: Pixel, size: Pixel) -> Rectangle {
  var tried = List<(Rectangle, Int)>()
  for gap in gaps {
    for bearing in bearings {
      toward = space.direction_from_degrees(bearing)
      center = anchor + toward * gap + (toward / toward.max_abs_component()).times(size / 2.0)
      corner = (center - size / 2.0).min(@size - size).max(vectors.vec2(0.0, 0.0))
      area = Rectangle { corner, size }
      cost = @cost_of(area)
      if cost == 0 { return area }
      tried.push((area, cost))
    }
  }

  (tried.min_by(each => each.1) else panic("some were tried")).0
}

// Takes room for a tag and for its leader line.
pub fn Page.place(edit self, anchor: Pixel, size: Pixel) -> Rectangle {
  area = @best_place(anchor, size)
  for_each_cell(area, cell => @costs[cell] = tag_cost)
  @mark_line(anchor, area.nearest(anchor))
  area
}

test "tags around one point stay on the page and apart" {
  var page = Page(vectors.vec2(600.0, 600.0))
  anchor = vectors.vec2(each(10.0, 300.0), 300.0)
  areas = List.filled_by(6, _ => page.place(anchor, vectors.vec2(90.0, 30.0)))
  for index, area in areas {
    expect area.corner.x >= 0.0
    for other in areas[..index] {
      apart = (area.corner - other.corner).abs()
      expect apart.x >= 90.0 or apart.y >= 30.0
    }
  }
}
