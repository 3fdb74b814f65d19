// What the claims mean by a table's nearest row, and by the cells in it. It's worked out from the
// caller's blocks alone, and is never run.

part proofs/rows

import ../blocks { Frame }
import ../geometry { Point, Rect, distance, hull, hull_covers }
import ./margins { reach }

// A row with no cells doesn't count.
pub spec fn row_rects(rows: [List<Frame>]) -> [List<Rect>] {
  rows.flat_map(row => if row.is_empty() { [] } else { [row.map(cell => cell.rect)] })
}

// Whether a pointer may be given a cell. If it's in any, it has to get one of those. If not, it has
// to get a nearest cell of a nearest row.
pub spec fn may_pick_cell(cell: Rect, rows: [List<Rect>], point: Point) -> Bool {
  cells = rows.flat_map(row => row)
  if any each in cells { is_inside(point, each) } { return is_inside(point, cell) }
  any number, row in rows {
    is_nearest_row(rows, number, point.y) and is_in_row(cell, row) and every other in cells {
      if is_in_row(other, row) {
        not (reach(other, :tiled, point) < reach(cell, :tiled, point))
      }
    }
  }
}

pub spec fn is_inside(point: Point, cell: Rect) -> Bool {
  cell.left <= point.x <= cell.right and cell.top <= point.y <= cell.bottom
}

pub spec fn is_nearest_row(rows: [List<Rect>], number: Int, y: F64) -> Bool {
  every other in 0..rows.size {
    not (height_from(rows, other, y) < height_from(rows, number, y))
  }
}

spec fn height_from(rows: [List<Rect>], number: Int, y: F64) -> F64 {
  distance(row_top(rows, number), row_bottom(rows, number), y)
}

// A cell belongs to the row that lists it, and to any that it spans.
pub spec fn is_in_row(cell: Rect, row: [Rect]) -> Bool {
  spans_row(cell, row) or any each in row { identical(each, cell) }
}

// Whether a cell reaches as high as one of a row's cells that have some height, and as low as one.
pub spec fn spans_row(cell: Rect, row: [Rect]) -> Bool {
  (any each in row { each.top < each.bottom and cell.top <= each.top })
    and any each in row { each.top < each.bottom and each.bottom <= cell.bottom }
}

// A row starts with the cells that don't come from the row before, or else where that one ends.
pub spec fn row_top(rows: [List<Rect>], number: Int) -> F64 {
  if beyond(rows, number, number - 1) is some(room) { return room.top }
  if number <= 0 { return 0.0 }
  beyond(rows, number - 1, number)?.bottom else row_top(rows, number - 1)
}

// It ends with the cells that don't go on into the next row, or else where that one starts.
pub spec fn row_bottom(rows: [List<Rect>], number: Int) -> F64 {
  beyond(rows, number, number + 1)?.bottom
    else beyond(rows, number + 1, number)?.top
    else row_top(rows, number)
}

// The room of those cells in one row that don't span another.
pub spec fn beyond(rows: [List<Rect>], number: Int, other: Int) -> Rect? {
  row = rows.get(number) else return none
  hull(row.filter(cell => not spans_row(cell, rows.get(other) else [])))
}

// A pointer that's level with some cell of one row, and with none of another, gets a cell of that
// row, however much closer others are. This is for a table in which no cell spans rows.
pub proof fn stays_in_its_row(rows: [List<Rect>], own: Int, point: Point, cell: Rect) {
  require every row in rows {
    not row.is_empty() and every each in row { each.is_valid() }
  }

  require every number, row in rows {
    every other, cells in rows {
      other == number or every each in row { not spans_row(each, cells) }
    }
  }

  require 0 <= own < rows.size and any each in rows[own] { each.top <= point.y <= each.bottom }
  require every number, row in rows {
    every each in row {
      (if number < own { each.bottom < point.y }) and if number > own { point.y < each.top }
    }
  }

  require any row in rows {
    any each in row { identical(each, cell) }
  }

  claim if may_pick_cell(cell, rows, point) {
    any each in rows[own] { identical(each, cell) }
  }

  prove every number, row in rows {
    (height_from(rows, number, point.y) == 0.0) == (number == own)
      and 0.0 <= height_from(rows, number, point.y)
  } by {
    is_as_tall_as_its_cells(rows, number)
    hull_covers(row)
    hull_is_tight(row)
  }
}
