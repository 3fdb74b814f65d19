// What the claims mean by a pointer that's far above or below the text, and by what it gets. It's
// worked out from the caller's blocks alone, and is never run.

import ../blocks { Block, Frame, Line }
import ../geometry { Point, Rect, hull }
import ../places { Way }
import ../spans { Span }
import ./margins { has_text, listed, may_pick, stands_for }
import ./marks { line_rect, marks_in }

// The way that a pointer has gone, if it's more than `slop` below or above every line and cell.
pub spec fn way_beyond(blocks: [Block], point: Point, slop: F64) -> Way? {
  all = hull(rooms_in(blocks)) else return none
  if slop < point.y - all.bottom {
    :forward
  } else if slop < all.top - point.y {
    :back
  } else {
    none
  }
}

// Where each line and cell is.
pub spec fn rooms_in(blocks: [Block]) -> [Rect] { blocks.flat_map(block => rooms_of(block)) }

pub spec fn rooms_of(block: Block) -> [Rect] {
  match block {
    :paragraph(lines) | :continuation(lines) => lines.flat_map(line => listed(line_rect(line)))
    :stack(inner) => rooms_in(inner)
    :columns(columns) => columns.flat_map(column => rooms_in(column.blocks))
    :table(rows) => rows.flat_map(row => row.flat_map(cell => [cell.rect] + rooms_in(cell.blocks)))
    :unselectable(_) => []
  }
}

// Whether a far pointer may get the character with this number. It has to be the last or first of
// its nearest line's home, or of all the text if that line has none.
pub spec fn is_reached(blocks: [Block], point: Point, way: Way, index: Int) -> Bool {
  any line: Line {
    may_pick(blocks, point, line) and any home: Span? {
      is_home(blocks, line, home)
        and index == match way {
          :forward => (home?.end else marks_in(blocks).size) - 1
          :back => home?.start else 0
        }
    }
  }
}

// A line's home is the innermost column around it that has something to select. This says whether
// `home` numbers that column's characters, or is none if there's no such column.
pub spec fn is_home(blocks: [Block], line: Line, home: Span?) -> Bool {
  span = home else return lies_in(blocks, line, none)
  marks = marks_in(blocks)
  span.start < span.end <= marks.size and any column: Frame {
    lies_in(blocks, line, column)
      and identical(marks[span.start..span.end], marks_in(column.blocks))
  }
}

// Whether the blocks have a line, and this is its home among their columns.
pub spec fn lies_in(blocks: [Block], line: Line, innermost: Frame?) -> Bool {
  any block in blocks { lies_inside(block, line, innermost) }
}

pub spec fn lies_inside(block: Block, line: Line, innermost: Frame?) -> Bool {
  match block {
    :paragraph(lines) | :continuation(lines) => innermost is none
      and any each in lines { identical(each, line) }
    :stack(inner) => lies_in(inner, line, innermost)
    :columns(columns) => any column in columns {
      if innermost is some(own) {
        lies_in(column.blocks, line, own)
          or (identical(column, own) and has_text(column) and lies_in(column.blocks, line, none))
      } else {
        not has_text(column) and lies_in(column.blocks, line, none)
      }
    }
    :table(rows) => any row in rows {
      any cell in row {
        lies_in(cell.blocks, line, innermost) or (innermost is none and stands_for(line, cell))
      }
    }
    :unselectable(_) => false
  }
}
