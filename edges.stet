// What the claims mean by a pointer that's far above or below the text, and by what it gets. It's
// worked out from the caller's blocks alone, and is never run.

import ./blocks { Block, Frame, Line }
import ./geometry { Point, Rect, hull }
import ./margins { listed, may_pick, stacked_in, stands_for }
import ./marks { line_rect, marks_in, marks_on }
import ./places { Way }
import ./spans { Span }

// The way that a pointer has gone, if it's more than `slop` below or above every line and cell.
pub spec fn way_beyond(blocks: [Block], point: Point, slop: F64) -> Way? {
  all = hull(rooms_in(blocks)) else return none
  if slop < point.y - all.bottom {
    :forward
  } else if slop < all.top - point.y {
    :back
  } else {
    none
  }
}

// Where each line and cell is.
pub spec fn rooms_in(blocks: [Block]) -> [Rect] { blocks.flat_map(block => rooms_of(block)) }

pub spec fn rooms_of(block: Block) -> [Rect] {
  match block {
    :paragraph(lines) | :continuation(lines) => lines.flat_map(line => listed(line_rect(line)))
    :stack(inner) => rooms_in(inner)
    :columns(columns) => columns.flat_map(column => rooms_in(column.blocks))
    :table(rows) => rows.flat_map(row => row.flat_map(cell => [cell.rect] + rooms_in(cell.blocks)))
    :unselectable(_) => []
  }
}

// Whether a far pointer may get the character with this number.
pub spec fn is_reached(blocks: [Block], point: Point, way: Way, index: Int) -> Bool {
  any reach: Span {
    may_reach(blocks, point, way, reach)
      and reach.has(index)
      and index == outer_index(reach.start, reach.end, way)
  }
}

// Whether there's no text, or a far pointer may be held to a line with nothing to select.
pub spec fn reaches_nothing(blocks: [Block], point: Point, way: Way) -> Bool {
  marks_in(blocks).is_empty()
    or stacked_in(blocks).is_empty()
    or any reach: Span { may_reach(blocks, point, way, reach) and reach.is_empty() }
}

// Whether a far pointer may be taken to the edge of these characters. They're all of the text,
// unless its nearest line is in a column that doesn't have that edge. Then they're that line's.
spec fn may_reach(blocks: [Block], point: Point, way: Way, reach: Span) -> Bool {
  marks = marks_in(blocks)
  any line: Line {
    may_pick(blocks, point, line) and any home: Span? {
      is_home(blocks, line, home)
        and if home is some(column) and not column.has(outer_index(0, marks.size, way)) {
          reach.end <= marks.size and identical(marks[reach.start..reach.end], marks_on(line))
        } else {
          reach.start == 0 and reach.end == marks.size
        }
    }
  }
}

spec fn outer_index(start: Int, end: Int, way: Way) -> Int {
  if way is :forward { end - 1 } else { start }
}

// Whether `home` numbers the characters of a line's innermost column, or is none if it's in none.
pub spec fn is_home(blocks: [Block], line: Line, home: Span?) -> Bool {
  span = home else return lies_in(blocks, line, none)
  marks = marks_in(blocks)
  span.end <= marks.size and any column: Frame {
    lies_in(blocks, line, column)
      and identical(marks[span.start..span.end], marks_in(column.blocks))
  }
}

// Whether the blocks have a line, and this is the innermost of their columns around it.
pub spec fn lies_in(blocks: [Block], line: Line, innermost: Frame?) -> Bool {
  any block in blocks { lies_inside(block, line, innermost) }
}

pub spec fn lies_inside(block: Block, line: Line, innermost: Frame?) -> Bool {
  match block {
    :paragraph(lines) | :continuation(lines) => innermost is none
      and any each in lines { identical(each, line) }
    :stack(inner) => lies_in(inner, line, innermost)
    :columns(columns) => innermost is some(own) and any column in columns {
      lies_in(column.blocks, line, own)
        or (identical(column, own) and lies_in(column.blocks, line, none))
    }
    :table(rows) => any row in rows {
      any cell in row {
        lies_in(cell.blocks, line, innermost) or (innermost is none and stands_for(line, cell))
      }
    }
    :unselectable(_) => false
  }
}
