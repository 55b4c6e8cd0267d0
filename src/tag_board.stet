// Hands out the cells of a grid to tags, and never hands out a cell twice.

// The cells that a tag or a mark covers. They stop just short of `right` and `bottom`.
pub data Footprint { left: Int, top: Int, right: Int, bottom: Int }
  where left < right and top < bottom

pub fn Footprint.has(self, x: Int, y: Int) -> Bool { @left <= x < @right and @top <= y < @bottom }

spec fn are_apart(a: Footprint, b: Footprint) -> Bool {
  a.right <= b.left or b.right <= a.left or a.bottom <= b.top or b.bottom <= a.top
}

spec fn is_within(footprint: Footprint, width: Int, height: Int) -> Bool {
  0 <= footprint.left
    and footprint.right <= width
    and 0 <= footprint.top
    and footprint.bottom <= height
}

// Which cells of the picture are taken.
type Grid { width: Size, is_taken: List<List<Bool>> }
  claim every row in @is_taken { row.size == @width }

spec fn Grid.has_taken(self, footprint: Footprint) -> Bool {
  every y in max(footprint.top, 0)..min(footprint.bottom, @is_taken.size) {
    every x in max(footprint.left, 0)..min(footprint.right, @width) { @is_taken[y][x] }
  }
}

fn Grid.is_free(self, footprint: Footprint) -> Bool {
  claim result
    == (is_within(footprint, @width, @is_taken.size)
      and every y in footprint.top..footprint.bottom {
        every x in footprint.left..footprint.right { not @is_taken[y][x] }
      })

  if footprint.left < 0
      or footprint.right > @width
      or footprint.top < 0
      or footprint.bottom > @is_taken.size {
    return false
  }

  for y in footprint.top..footprint.bottom {
    for x in footprint.left..footprint.right {
      if @is_taken[y][x] { return false }
    }
  }

  true
}

fn Grid.fill(edit self, footprint: Footprint) {
  claim @width == old @width and @is_taken.size == (old @is_taken).size
  claim @has_taken(footprint)
  claim every y in 0..@is_taken.size {
    every x in 0..@width {
      if (old @is_taken)[y][x] { @is_taken[y][x] }
    }
  }

  for y in max(footprint.top, 0)..min(footprint.bottom, @is_taken.size) {
    for x in max(footprint.left, 0)..min(footprint.right, @width) { @is_taken[y][x] = true }
  }
}

// `marks` are the places that no tag may cover. A tag that gets no cells on the picture goes in
// rows under it, which add to `width` and `height`. The last row is in use as far as `row_end`.
pub type TagBoard {
  pub readonly marks: List<Footprint>,
  pub readonly tags: List<Footprint>,
  pub readonly width: Int,
  pub readonly height: Int,
  grid: Grid,
  row_top: Int,
  row_end: Int,
}
  // No tag overlaps another, covers a mark or runs off the sheet.
  claim every later in 0..@tags.size {
    every earlier in 0..later { are_apart(@tags[earlier], @tags[later]) }
  }

  claim every tag in @tags {
    every mark in @marks { are_apart(tag, mark) }
  }
  claim every tag in @tags { is_within(tag, @width, @height) }

  // The grid and the rows know of all that's in them.
  claim @grid.width <= @width and @grid.is_taken.size <= @row_top <= @height and 0 <= @row_end
  claim every mark in @marks { @grid.has_taken(mark) and mark.bottom <= @row_top }
  claim every tag in @tags {
    @grid.has_taken(tag) and (tag.bottom <= @row_top or tag.right <= @row_end)
  }

pub fn TagBoard.new(width: Size, height: Size, take marks: List<Footprint>) -> TagBoard {
  claim result.marks == marks and result.tags.is_empty()

  var grid = Grid { width, is_taken: List.filled(height, List.filled(width, false)) }
  var row_top: Int = height
  for mark in marks {
    grid.fill(mark)
    row_top = max(row_top, mark.bottom)
  }

  TagBoard { marks, tags: [], width, height: row_top, grid, row_top, row_end: 0 }
}

pub fn TagBoard.is_free(self, footprint: Footprint) -> Bool { @grid.is_free(footprint) }

// Gives a tag the footprint that it wants if that's free, or else one as large under the picture.
pub fn TagBoard.add(edit self, wanted: Footprint) -> Footprint {
  claim @tags == old @tags + [result] and @marks == old @marks
  claim if (old self).is_free(wanted) { result == wanted }
  claim result.right - result.left == wanted.right - wanted.left
  claim result.bottom - result.top == wanted.bottom - wanted.top

  if @grid.is_free(wanted) {
    @grid.fill(wanted)
    @tags.push(wanted)
    return wanted
  }

  (columns, rows) = (wanted.right - wanted.left, wanted.bottom - wanted.top)
  if @row_end + columns > @width {
    @row_top = @height
    @row_end = 0
  }

  footprint = Footprint {
    left: @row_end,
    top: @row_top,
    right: @row_end + columns,
    bottom: @row_top + rows,
  }

  @row_end = footprint.right
  @width = max(@width, footprint.right)
  @height = max(@height, footprint.bottom)
  @tags.push(footprint)
  footprint
}

test "a tag gets the cells that it wants, or else goes in a row under the picture" {
  var board = TagBoard(10, 4, [Footprint { left: -1, top: 3, right: 2, bottom: 5 }])
  free = Footprint { left: 2, top: 2, right: 6, bottom: 4 }
  expect board.add(free) == free
  expect board.add(free) == Footprint { left: 0, top: 5, right: 4, bottom: 7 }
  expect board.add(Footprint { left: 1, top: 3, right: 2, bottom: 4 })
    == Footprint { left: 4, top: 5, right: 5, bottom: 6 }
  expect board.add(Footprint { left: 0, top: 0, right: 12, bottom: 1 })
    == Footprint { left: 0, top: 7, right: 12, bottom: 8 }
  expect (board.width, board.height) == (12, 8)
}
