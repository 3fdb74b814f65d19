// Short ways for tests to write documents. Every character is 10 wide and 20 tall.

import ../../textselect { Block, Character, Frame, Line, Point, Rect }

pub fn at(x: Int, y: Int) -> Point { Point { x: F64(x), y: F64(y) } }

pub fn rect(left: Int, top: Int, right: Int, bottom: Int) -> Rect {
  Rect { left: F64(left), top: F64(top), right: F64(right), bottom: F64(bottom) }
}

pub fn covers(outer: Rect, inner: Rect) -> Bool {
  outer.left <= inner.left
    and inner.right <= outer.right
    and outer.top <= inner.top
    and inner.bottom <= outer.bottom
}

pub fn overlaps(a: Rect, b: Rect) -> Bool {
  a.left < b.right and b.left < a.right and a.top < b.bottom and b.top < a.bottom
}

// Each # is unselectable.
pub fn line(text: Str, x: Int = 0, y: Int = 0) -> Line {
  var made = Line.measured(text, at(x, y), 20.0, _ => 10.0)
  for edit character in made.characters { character.is_selectable = character.text != "#" }
  made
}

// The same, with the text of each character given, as for a ligature.
pub fn line_of(texts: [Text], y: Int = 0) -> Line {
  var made = line("x".repeat(texts.size), 0, y)
  for index, edit character in made.characters {
    character = Character { ..character, text: texts[index], is_selectable: texts[index] != "#" }
  }

  made
}

// Each | is a place where the paragraph wraps. A ~ before one is a space that was dropped there.
pub fn lines(text: Str, x: Int = 0, y: Int = 0) -> List<Line> {
  var made = List<Line>()
  for part in text.split('|') {
    var next = line(part.trim_suffix("~"), x, y + 20 * made.size)
    if part.ends_with("~") { next.ending = :dropped_space }
    made.push(next)
  }

  made
}

pub fn paragraph(text: Str, x: Int = 0, y: Int = 0) -> Block { :paragraph(lines(text, x, y)) }

// Each | is a place where the paragraph wraps, and there are commas between characters. A ´ is an
// accent with a rectangle of its own.
pub fn drawn(text: Str) -> List<Block> {
  rows = text.replace("´", "\u{301}").split('|').map(row => "{row}")
  [
    :paragraph(List.filled_by(rows.size, number => {
      line_of(rows[number].split(',').map(each => "{each}"), 20 * number)
    })),
  ]
}

// A column or a cell that's 100 wide, with a paragraph in it unless the text is empty.
pub fn frame(text: Str, x: Int, y: Int, height: Int = 20) -> Frame {
  blocks: List<Block> = if text.is_empty() { [] } else { [paragraph(text, x, y)] }
  Frame { rect: rect(x, y, x + 100, y + height), blocks }
}

// Each row is 20 tall, and has commas between its cells. The cells have no padding.
pub fn grid(rows: [Str], y: Int = 0, is_right_aligned: Bool = false) -> Block {
  var made = List<List<Frame>>()
  for row in rows {
    var cells = List<Frame>()
    for text in row.split(',') {
      (left, top) = (100 * cells.size, y + 20 * made.size)
      indent = if is_right_aligned { 100 - 10 * text.size } else { 0 }
      cells.push(Frame { ..frame(text, left + indent, top), rect: frame("", left, top).rect })
    }

    made.push(cells)
  }

  :table(made)
}

// Draws each character in the given column. Capitals run from right to left, as Hebrew would.
pub fn mixed_line(text: Str, columns: [Int]) -> Line {
  var made = line(text)
  for index, column in columns {
    edit character = made.characters[index]
    character.rect = rect(10 * column, 0, 10 * column + 10, 20)
    is_capital = character.text != character.text.lower_ascii()
    character.direction = if is_capital { :right_to_left } else { :left_to_right }
  }

  made
}

// The lines start at places 0, 7 and 17, the page ends at 29, and its text goes down to y = 60.
pub fn plain_page() -> List<Block> {
  [paragraph("one two~|three four"), paragraph("the very end", 0, 40)]
}

// The lines start at places 0, 8, 10 and 20, and the page ends at 23.
pub fn ragged_page() -> List<Block> {
  [paragraph("one two,~|go~|three four"), paragraph("end", 0, 60)]
}

pub fn mixed_page() -> List<Block> {
  [
    paragraph("one two three |four five"),
    paragraph("", 0, 40),
    :columns([frame("left side |goes on", 0, 60, 40), frame("right", 120, 60, 40)]),
    grid(["a,b", "c,d"], 100),
  ]
}
