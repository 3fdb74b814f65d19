// The tree of blocks in which a caller describes its document. Every list is in reading order.

import unicode
import ./geometry { Point, Rect }

pub type Block =
  | paragraph(List<Line>)
  // More lines of the paragraph before, which has flowed into a new column or page.
  | continuation(List<Line>)
  // Blocks that are one below another, such as a section or a list.
  | stack(List<Block>)
  | columns(List<Frame>)
  // Rows of cells.
  | table(List<List<Frame>>)
  // Something that's left out of every selection, such as a page header.
  | unselectable(Block)

// A column or a table cell. The rectangle is all the room that it has, and not just what its text
// fills, since that decides which one a pointer is in.
pub data Frame { rect: Rect, blocks: List<Block> }

pub data Line {
  characters: List<Character>,
  // Sets the height of highlights and handles. Without it, that's the height of the characters.
  rect: Rect? = none,
  ending: LineEnding = :wrapped,
  direction: Direction = :left_to_right,
}

// What's copied between a line and the next one in its paragraph: nothing, a space that the layout
// left out of the characters, or a newline.
pub type LineEnding = wrapped | dropped_space | line_break

pub type Direction = left_to_right | right_to_left

// Whatever is drawn as one piece, such as a letter, a ligature or an emoji.
pub data Character {
  text: Text,
  rect: Rect,
  is_selectable: Bool = true,
  // Only needed if it differs from the line's, as for a number in Hebrew text.
  direction: Direction? = none,
}

// Lays text out from left to right, for a caller that has no character rectangles of its own.
// `width_of` is asked about each character that a person sees.
pub fn Line.measured(text: Str, top_left: Point, height: F64, width_of: fn(Str) -> F64) -> Line {
  top = top_left.y
  bottom = top + height
  var characters = List<Character>(), left = top_left.x
  for grapheme in unicode.graphemes(text) {
    right = left + width_of(grapheme)
    characters.push(Character { text: grapheme, rect: Rect { left, top, right, bottom } })
    left = right
  }

  Line { characters, rect: Rect { left: top_left.x, top, right: left, bottom } }
}
