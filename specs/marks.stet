// What the claims mean by where a document's characters are drawn, and by highlighting some of
// them. It's worked out from the caller's blocks alone, and is never run.

import ../blocks { Block, Character, Line }
import ../geometry { Rect, covers, hull }

// A selectable character, and the line that it's on.
pub spec data Mark { character: Character, line: Line }

// The selectable characters in reading order.
pub spec fn marks_in(blocks: [Block]) -> [Mark] { blocks.flat_map(block => marks_of(block)) }

pub spec fn marks_of(block: Block) -> [Mark] {
  match block {
    :paragraph(lines) | :continuation(lines) => lines.flat_map(line => marks_on(line))
    :stack(inner) => marks_in(inner)
    :columns(columns) => columns.flat_map(column => marks_in(column.blocks))
    :table(rows) => rows.flat_map(row => row.flat_map(cell => marks_in(cell.blocks)))
    :unselectable(_) => []
  }
}

pub spec fn marks_on(line: Line) -> [Mark] {
  line.characters.filter(each => each.is_selectable).map(character => Mark { character, line })
}

pub spec fn texts_of(marks: [Mark]) -> [Text] { marks.map(mark => mark.character.text) }

// A line with no rectangle is as large as its characters. If it has none of those, it's nowhere.
pub spec fn line_rect(line: Line) -> Rect? {
  line.rect else hull(line.characters.map(character => character.rect))
}

// As wide as the character, and as tall as its line.
pub spec fn Mark.box(self) -> Rect {
  rect = @character.rect
  Rect { ..(line_rect(@line) else rect), left: rect.left, right: rect.right }
}

// Whether the rectangles cover all of these characters, and touch nothing that's clear of them.
pub spec fn are_highlights(rects: [Rect], selected: [Mark]) -> Bool {
  (every mark in selected {
    any rect in rects { covers(rect, mark.box()) }
  })
    and every room: Rect {
      if every mark in selected { is_clear(room, mark) } {
        every rect in rects { is_apart(rect, room) }
      }
    }
}

// A highlight takes in the gaps between its characters. So to be clear of one, a rectangle has to
// be off its line, or else be the room of another character on that line.
pub spec fn is_clear(room: Rect, mark: Mark) -> Bool {
  is_above_or_below(room, mark.box())
    or (every each in mark.line.characters { room.right <= each.rect.left })
    or (every each in mark.line.characters { each.rect.right <= room.left })
    or (is_beside(room, mark.box())
      and room.left < room.right
      and any each in mark.line.characters {
        each.rect.left == room.left and each.rect.right == room.right
      })
}

pub spec fn is_apart(a: Rect, b: Rect) -> Bool { is_beside(a, b) or is_above_or_below(a, b) }

pub spec fn is_beside(a: Rect, b: Rect) -> Bool { a.right <= b.left or b.right <= a.left }

pub spec fn is_above_or_below(a: Rect, b: Rect) -> Bool { a.bottom <= b.top or b.bottom <= a.top }
