// Chooses a place for each tag. A TagBoard has the last word, so no choice here can hide a tag or a
// mark.
import vectors
import extra/space
import ./tag_board { Footprint, TagBoard }
import ./view { Pixel }

pub data Rectangle { corner: Pixel, size: Pixel }

// Returns the point of the rectangle that's nearest to another.
pub fn Rectangle.nearest(self, to: Pixel) -> Pixel { to.max(@corner).min(@corner + @size) }

fn Rectangle.center(self) -> Pixel { @corner + @size / 2.0 }

// What a cell shows, and what it costs to put a tag or a leader there, in pixels of leader. A cell
// that holds two of these counts as the later.
table Ink | tag_cost: Int | leader_cost: Int {
  blank   | 0             | 0
  tray    | flaw_cost     | 2
  mark    | 2 * flaw_cost | flaw_cost
  leader  | 2 * flaw_cost | flaw_cost
  tag     | 2 * flaw_cost | 2 * flaw_cost
}

// `flaws` counts the tags that hide a tray or a leader, or whose own leader is hard to follow.
pub type Page { board: TagBoard, ink: List<List<Ink>>, pub readonly flaws: Size = 0 }

const flaw_cost = 400  // A leader this long is a flaw by itself.
const cell_size = 5.0
const padding = vectors.vec2(3.0, 3.0)  // This is left clear around each tag and mark.

const bearings = [
  -60.0, -120.0, 120.0, 60.0, 0.0, 180.0, -90.0, 90.0, -30.0, -150.0, 150.0, 30.0,
  -45.0, -135.0, 135.0, 45.0, -15.0, -165.0, 165.0, 15.0, -75.0, -105.0, 105.0, 75.0,
]

fn cell_of(pixels: F64) -> Int {
  (pixels / cell_size).floor().to_int() else panic("the page has a size")
}

// Returns how many cells it takes to span this many pixels.
fn cells_in(pixels: F64) -> Int { -cell_of(-pixels) }

fn footprint_around(mark: Rectangle) -> Footprint {
  (near, far) = (mark.corner - padding, mark.corner + mark.size + padding)
  Footprint {
    left: cell_of(near.x),
    top: cell_of(near.y),
    right: cells_in(far.x),
    bottom: cells_in(far.y),
  }
}

// Returns the cells for a tag whose middle is as near to `center` as the grid allows.
fn footprint_at(center: Pixel, size: Pixel) -> Footprint {
  padded = size + padding * 2.0
  corner = center - padded / 2.0
  (left, top) = (cell_of(corner.x + cell_size / 2.0), cell_of(corner.y + cell_size / 2.0))
  Footprint { left, top, right: left + cells_in(padded.x), bottom: top + cells_in(padded.y) }
}

fn rectangle_in(footprint: Footprint, size: Pixel) -> Rectangle {
  Rectangle {
    corner: vectors.vec2(F64(footprint.left), F64(footprint.top)) * cell_size + padding,
    size,
  }
}

// `marks` are the places that no tag may cover.
pub fn Page.new(size: Pixel, marks: [Rectangle]) -> Page {
  (width, height) = (cell_of(size.x), cell_of(size.y))
  var page = Page {
    board: TagBoard(width, height, marks.map(footprint_around)),
    ink: List.filled(height, List.filled(width, Ink.blank)),
  }

  for mark in marks { page.mark_footprint(footprint_around(mark), :mark) }
  page
}

// Returns the size that holds all the tags.
pub fn Page.size(self) -> Pixel {
  vectors.vec2(F64(@board.width), F64(@board.height)) * cell_size
}

fn Page.mark_cell(edit self, x: Int, y: Int, ink: Ink) {
  if edit @ink.get(y) is some(row) and edit row.get(x) is some(cell) and Int(cell) < Int(ink) {
    cell = ink
  }
}

fn Page.mark_footprint(edit self, footprint: Footprint, ink: Ink) {
  for y in footprint.top..footprint.bottom {
    for x in footprint.left..footprint.right { @mark_cell(x, y, ink) }
  }
}

fn for_each_cell(from: Pixel, to: Pixel, visit: fn(Int, Int)) {
  steps = 2 * cell_of((to - from).length()) + 2
  for step in 0..=steps {
    point = from.mix(to, F64(step) / F64(steps))
    visit(cell_of(point.x), cell_of(point.y))
  }
}

pub fn Page.mark_tray(edit self, from: Pixel, to: Pixel) {
  for_each_cell(from, to, (x, y) => @mark_cell(x, y, :tray))
}

// Returns the cost of a tag in a free footprint, and of its leader. It stops counting at `limit`.
fn Page.cost_of(self, footprint: Footprint, mark: Rectangle, size: Pixel, limit: Int) -> Int {
  anchor = mark.center()
  end = rectangle_in(footprint, size).nearest(anchor)
  var total = (end - anchor).length().to_int() else panic("the page has a size")
  for row in @ink[footprint.top..footprint.bottom] {
    total += row[footprint.left..footprint.right].sum(ink => ink.tag_cost)
    if total >= limit { return total }
  }

  own = footprint_around(mark)
  for_each_cell(anchor, end, (x, y) => {
    ink = @ink.get(y)?.get(x) else return
    if not (ink is :mark and own.has(x, y)) { total += ink.leader_cost }
  })

  total
}

data Place { footprint: Footprint, cost: Int }

// Tries places in ever wider rings. Once any leader would be too long, the nearest ring will do.
fn Page.best_place(self, mark: Rectangle, size: Pixel) -> Place? {
  var best: Place? = none, gap = 20
  while F64(gap) < @size().max_abs_component() {
    if best is some(found) and gap >= min(found.cost, flaw_cost) { break }
    for bearing in bearings {
      toward = space.direction_from_degrees(bearing)
      center =
        mark.center() + toward * F64(gap) + (toward / toward.max_abs_component()).times(size / 2.0)
      footprint = footprint_at(center, size)
      if not @board.is_free(footprint) { continue }
      limit = best?.cost else Int.max_value()
      cost = @cost_of(footprint, mark, size, limit)
      if cost < limit { best = Place { footprint, cost } }
    }

    gap += max(10, gap / 6)
  }

  best
}

// Takes cells for a tag and for its leader line. A tag with no free place asks for its own mark's,
// and so is sent under the picture.
pub fn Page.place(edit self, mark: Rectangle, size: Pixel) -> Rectangle {
  anchor = mark.center()
  best = @best_place(mark, size)
    else Place { footprint: footprint_at(anchor, size), cost: flaw_cost }
  if best.cost >= flaw_cost { @flaws += 1 }

  footprint = @board.add(best.footprint)
  placed = rectangle_in(footprint, size)
  @mark_footprint(footprint, :tag)

  // It's two cells wide, or another leader could cross it between two that only meet at a corner.
  for_each_cell(anchor, placed.nearest(anchor), (x, y) => {
    @mark_cell(x, y, :leader)
    @mark_cell(x + 1, y, :leader)
  })

  placed
}
