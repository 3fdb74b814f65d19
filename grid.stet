// A table's rows, which say which of its cells a pointer may get.

import ./blocks { Frame }
import ./geometry { Miss, Point, Rect, bounds, miss }
import ./spans { Span }
import ./specs/margins { cell_rects, is_nearest }
import ./specs/rows {
  beyond, is_in_row, is_nearest_row, may_pick_cell, row_bottom, row_rects, row_top, spans_row,
}

// The cells are in reading order. A row with no cells is left out.
pub type Grid {
  pub readonly cells: List<Rect>,
  rows: List<Row>,
  pub readonly source: ProofOnly<List<List<Rect>>>,
}
  claim identical(@cells, @source.flat_map(row => row))
  claim @rows.size == @source.size
    and every number, row in @rows { row.is_of(@cells, @source, number) }

// `listed` numbers the cells that the caller put in this row. Another cell spans the row if it
// covers `core`. The row's own heights leave out what its cells have in the rows around it.
type Row { listed: Span, core: Band?, own: Band }

// A range of heights.
type Band { top: F64, bottom: F64 } where top.is_finite() and bottom.is_finite()

pub fn Grid.new(table: [List<Frame>]) -> Grid {
  claim identical(result.source, row_rects(table)) and identical(result.cells, cell_rects(table))

  var cells = List<Rect>(), rects = List<List<Rect>>(), rows = List<Row>()
  for at, frames in table {
    invariant identical(rects.flat_map(row => row), cell_rects(table[..at]))

    if not frames.is_empty() { rects.push(frames.map(frame => frame.rect)) }
  }

  for number, row in rects {
    invariant identical(cells, rects[..number].flat_map(each => each))
    invariant rows.size == number and every index, done in rows { done.is_of(cells, rects, index) }

    // If all of its cells come from the row before, it starts where that one ends.
    top = room_beyond(rects, number, number - 1)?.top else rows[number - 1].own.bottom

    // If all of its cells go on into the next row, it ends where that one's own cells start.
    bottom = room_beyond(rects, number, number + 1)?.bottom
      else room_beyond(rects, number + 1, number)?.top
      else top

    listed = Span { start: cells.size, end: cells.size + row.size }
    cells.extend(row)
    rows.push(Row { listed, core: core_of(row), own: Band { top, bottom } })
  }

  Grid { cells, rows, source: proof_only(rects) }
}

// Returns the numbers of the cells that a pointer is in, or else of those in the nearest row.
pub fn Grid.candidates(self, point: Point) -> List<Size> {
  claim every number in result { number < @cells.size }
  claim every number in result {
    if is_nearest(@cells[number], result.map(each => @cells[each]), :tiled, point) {
      may_pick_cell(@cells[number], @source, point)
    }
  }

  inside = @numbers_where((_, cell) => cell.has(point))
  if not inside.is_empty() { return inside }
  nearest = @rows.find_min_by(row => row.own.rank(point.y)) else return []
  row = @rows[nearest]
  numbers = @numbers_where((number, cell) => row.listed.has(number) or covers(cell, row.core))
  prove is_nearest_row(@source, nearest, point.y)
  prove every cell in @cells {
    if is_in_row(cell, @source[nearest]) {
      any number in numbers { identical(@cells[number], cell) }
    }
  }

  numbers
}

// Returns the number of the row that lists a cell.
pub fn Grid.row_of(self, cell: Size) -> Size {
  @rows.partition_point(row => row.listed.end <= cell)
}

// Returns the numbers of the cells that a row lists, or none if there's no such row.
pub fn Grid.listed_in(self, row: Int) -> Span? { @rows.get(row)?.listed }

fn Grid.numbers_where(self, is_wanted: pure fn(Size, Rect) -> Bool) -> List<Size> {
  claim every number in result { number < @cells.size and is_wanted(number, @cells[number]) }
  claim every number, cell in @cells {
    if is_wanted(number, cell) { result.has(number) }
  }

  var numbers = List<Size>()
  for number, cell in @cells {
    if is_wanted(number, cell) { numbers.push(number) }
  }

  numbers
}

// A key that sorts rows from the nearest. From below, a last row that has no height comes before
// the one that ends where it does.
fn Band.rank(self, y: F64) -> (Miss, F64) {
  (miss(@top, @bottom, y), if y >= @bottom { -@top } else { 0.0 })
}

// Returns the heights that all of a row's cells share, leaving out any cell that has no height.
fn core_of(row: [Rect]) -> Band? {
  claim every cell: Rect { covers(cell, result) == spans_row(cell, row) }

  tall = row.filter(cell => cell.top < cell.bottom)
  Band {
    top: (try tall.max_by(cell => cell.top)).top,
    bottom: (try tall.min_by(cell => cell.bottom)).bottom,
  }
}

fn covers(cell: Rect, core: Band?) -> Bool {
  core is some(band) and cell.top <= band.top and band.bottom <= cell.bottom
}

// Returns the room of those cells in one row that don't span another, which needn't exist.
fn room_beyond(rows: [List<Rect>], number: Int, other: Int) -> Rect? {
  claim identical(result, beyond(rows, number, other))

  row = try rows.get(number)
  core = if rows.get(other) is some(cells) { core_of(cells) } else { none }
  bounds(row.filter(cell => not covers(cell, core)))
}

spec fn Row.is_of(self, cells: [Rect], rows: [List<Rect>], number: Int) -> Bool {
  0 <= number < rows.size
    and @listed.end <= cells.size
    and identical(cells[@listed.start..@listed.end], rows[number])
    and (every cell: Rect { covers(cell, @core) == spans_row(cell, rows[number]) })
    and identical(@own.top, row_top(rows, number))
    and identical(@own.bottom, row_bottom(rows, number))
}
