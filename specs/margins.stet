// What the claims mean by the nearest line in a pointer's column. It's worked out from the caller's
// blocks alone, and is never run.

part proofs/margins

import ../blocks { Block, Frame, Line }
import ../geometry { Point, Rect, distance, hull, hull_covers }
import ../regions { Arrangement }
import ./marks { Mark, line_rect, marks_in, marks_of, marks_on }
import ./rows { may_pick_cell, row_rects }

// Whether a character is on a line that a pointer may be given, and no other there is nearer.
pub spec fn is_pointed_at(blocks: [Block], point: Point, mark: Mark) -> Bool {
  may_pick(blocks, point, mark.line) and is_nearest_on_line(mark, point.x)
}

pub spec fn is_nearest_on_line(mark: Mark, x: F64) -> Bool {
  own = mark.character.rect
  every other in marks_on(mark.line) {
    not (distance(other.character.rect.left, other.character.rect.right, x)
      < distance(own.left, own.right, x))
  }
}

// Whether there are no lines, or the pointer may be given one with nothing to select.
pub spec fn points_at_nothing(blocks: [Block], point: Point) -> Bool {
  stacked_in(blocks).is_empty()
    or any line: Line { may_pick(blocks, point, line) and marks_on(line).is_empty() }
}

// Whether a pointer may be given this line. Of all the lines, tables and sets of columns that are
// stacked in the blocks, it has to be in one that's nearest in height.
pub spec fn may_pick(blocks: [Block], point: Point, line: Line) -> Bool {
  rects = stacked_in(blocks)
  any block in blocks {
    any rect in rects {
      is_nearest(rect, rects, :stacked, point) and leads_to(block, rect, point, line)
    }
  }
}

// Whether the part of a block that's at `rect` is the line, or has it in a nearest column, or in a
// cell that the pointer may be given.
pub spec fn leads_to(block: Block, rect: Rect, point: Point, line: Line) -> Bool {
  match block {
    :paragraph(lines) | :continuation(lines) => identical(line_rect(line), some(rect))
      and any each in lines { identical(each, line) }
    :stack(inner) => any each in inner { leads_to(each, rect, point, line) }
    :columns(columns) => identical(hull(column_rects(columns)), some(rect))
      and any column in columns {
        counts(column, any_has_text(columns))
          and is_nearest(column.rect, column_rects(columns), :side_by_side, point)
          and may_pick(column.blocks, point, line)
      }
    :table(rows) => identical(hull(cell_rects(rows)), some(rect)) and any row in rows {
      any cell in row {
        may_pick_cell(cell.rect, row_rects(rows), point)
          and (may_pick(cell.blocks, point, line) or stands_for(line, cell))
      }
    }
    :unselectable(_) => false
  }
}

// An empty cell acts as one blank line.
pub spec fn stands_for(line: Line, cell: Frame) -> Bool {
  stacked_in(cell.blocks).is_empty()
    and line.characters.is_empty()
    and identical(line.rect, some(cell.rect))
}

// Where each line, table and set of columns is.
pub spec fn stacked_in(blocks: [Block]) -> [Rect] { blocks.flat_map(block => stacked(block)) }

pub spec fn stacked(block: Block) -> [Rect] {
  match block {
    :paragraph(lines) | :continuation(lines) => lines.flat_map(line => listed(line_rect(line)))
    :stack(inner) => stacked_in(inner)
    :columns(columns) => listed(hull(column_rects(columns)))
    :table(rows) => listed(hull(cell_rects(rows)))
    :unselectable(_) => []
  }
}

pub spec fn column_rects(columns: [Frame]) -> [Rect] {
  counted_rects(columns, any_has_text(columns))
}

pub spec fn counted_rects(columns: [Frame], set_has_text: Bool) -> [Rect] {
  columns.flat_map(column => if counts(column, set_has_text) { [column.rect] } else { [] })
}

// A column with no lines doesn't count. Nor does one with nothing to select, if its set has
// something.
pub spec fn counts(column: Frame, set_has_text: Bool) -> Bool {
  not stacked_in(column.blocks).is_empty() and has_text(column) == set_has_text
}

// Whether a column has something to select.
pub spec fn has_text(column: Frame) -> Bool { not marks_in(column.blocks).is_empty() }

pub spec fn any_has_text(columns: [Frame]) -> Bool {
  any column in columns { has_text(column) }
}

pub spec fn cell_rects(rows: [List<Frame>]) -> [Rect] {
  rows.flat_map(row => row.map(cell => cell.rect))
}

pub spec fn listed(rect: Rect?) -> [Rect] {
  if rect is some(one) { [one] } else { [] }
}

pub spec fn is_nearest(rect: Rect, all: [Rect], arrangement: Arrangement, point: Point) -> Bool {
  every other in all {
    not (reach(other, arrangement, point) < reach(rect, arrangement, point))
  }
}

pub spec fn reach(rect: Rect, arrangement: Arrangement, point: Point) -> F64 {
  match arrangement {
    :stacked => distance(rect.top, rect.bottom, point.y)
    :side_by_side => distance(rect.left, rect.right, point.x)
    :tiled => distance(rect.top, rect.bottom, point.y) + distance(rect.left, rect.right, point.x)
  }
}

// A column with nothing to select never takes a pointer from a column of its set that has
// something.
pub proof fn gets_a_column_with_text(columns: [Frame], rect: Rect, point: Point, line: Line) {
  require any column in columns { not marks_in(column.blocks).is_empty() }

  claim if leads_to(:columns(columns), rect, point, line) {
    any column in columns {
      not marks_in(column.blocks).is_empty() and may_pick(column.blocks, point, line)
    }
  }
}

// A pointer in a column that counts is never given a line from elsewhere, however much closer that
// is, unless the other's room overlaps it there. This holds again for the blocks in the column.
pub proof fn stays_in_its_column(
  blocks: [Block],
  at: Int,
  columns: [Frame],
  own: Int,
  point: Point,
  line: Line,
) {
  require 0 <= at < blocks.size and blocks[at] is :columns(frames) and identical(frames, columns)
  require 0 <= own < columns.size and counts(columns[own], any_has_text(columns))
  require every column in columns { column.rect.is_valid() }
  require every index, column in columns {
    (index == own) == (column.rect.left <= point.x <= column.rect.right)
  }

  require columns[own].rect.top <= point.y <= columns[own].rect.bottom
  require every index, block in blocks {
    index == at or every rect in stacked(block) {
      rect.is_valid() and not (rect.top <= point.y <= rect.bottom)
    }
  }

  claim if may_pick(blocks, point, line) { may_pick(columns[own].blocks, point, line) }

  spec frames = column_rects(columns)
  prove any rect in frames { identical(rect, columns[own].rect) }
  hull_covers(frames)
  if hull(frames) is some(whole) {
    prove identical(stacked(blocks[at]), [whole])
    prove any rect in stacked_in(blocks) { identical(rect, whole) }
    prove reach(whole, :stacked, point) == 0.0
    prove every index, block in blocks {
      every rect in stacked_in(blocks) {
        if leads_to(block, rect, point, line) and not (0.0 < reach(rect, :stacked, point)) {
          index == at
        }
      }
    } by {
      is_stacked(block, rect, point, line)
    }

    if may_pick(blocks, point, line) {
      prove any column in columns {
        is_nearest(column.rect, frames, :side_by_side, point)
          and may_pick(column.blocks, point, line)
      }

      prove every index, column in columns {
        index == own or 0.0 < reach(column.rect, :side_by_side, point)
      }
    }
  }
}
