// Generates pages, and keeps plain notes of where each character went, for tests to check against.

import ../../textselect { Block, Frame, Line, Rect }
import ./samples { line, rect }

// # is unselectable.
pub table Letter | text: Str {
  a              | "a"
  b              | "b"
  accented       | "é"
  space          | " "
  hidden         | "#"
}

// A row's letters are an array, since a list this deep in a generated value is nearly always short.
pub data Row { letters: [Letter; 5], dropped: u8 }

fn Row.text(self) -> Text {
  @letters[Int(@dropped) % 6..].map(letter => letter.text).join("")
}

fn Row.has_text(self) -> Bool { @text().bytes.any(byte => byte != '#') }

pub type Paragraph = List<Row> where 1 <= it.size <= 3
pub type Column = List<Paragraph> where 1 <= it.size <= 2
pub type Columns = List<Column> where 1 <= it.size <= 3
pub type Cells = List<Paragraph?> where it.size <= 3
pub type Rows = List<Cells> where it.size <= 3

pub type Section = text(Paragraph) | columns(Columns) | cells(Rows) | hidden(Paragraph)
pub type Sections = List<Section> where it.size <= 5

// One character. Only selectable ones have a paragraph, which is a number.
pub data Mark { text: Text, rect: Rect, paragraph: Int? }

pub data Page {
  blocks: List<Block> = [],
  marks: List<Mark> = [],
  // Each column's rectangle, and the rectangles of its lines. One that's only a margin is left out.
  columns: List<(Rect, List<Rect>)> = [],
  height: Int = 0,
  paragraphs: Int = 0,
}

// Columns and cells are 70 wide and 80 apart. There's a gap of 7 below each paragraph.
pub fn Page.new(sections: [Section]) -> Page {
  var page = Page {}
  for section in sections {
    block: Block = match section {
      :text(rows) => :paragraph(page.write(rows, 0))
      :hidden(rows) => :unselectable(:paragraph(page.write(rows, 0, is_hidden: true)))
      :columns(columns) => :columns(page.write_side_by_side(columns, is_ragged: true))
      :cells(rows) => {
        var written = List<List<Frame>>()
        for cells in rows { written.push(page.write_side_by_side(cells.map(as_column))) }
        :table(written)
      }
    }

    page.blocks.push(block)
  }

  page
}

pub fn Page.selectable(self) -> List<Mark> { @marks.filter(mark => mark.paragraph is not none) }

fn as_column(cell: Paragraph?) -> List<Paragraph> {
  if cell is some(rows) { [rows] } else { [] }
}

// A ragged column's frame ends with its text, though the notes give it the room below as well.
fn Page.write_side_by_side(
  edit self,
  columns: [List<Paragraph>],
  is_ragged: Bool = false,
) -> List<Frame> {
  top = @height
  bottom = top + 140
  has_text = columns.map(paragraphs => paragraphs.any(rows => rows.any(row => row.has_text())))
  var frames = List<Frame>(), noted = List<(Rect, List<Rect>)>(), lowest = top
  for number, paragraphs in columns {
    @height = top
    var frame = Frame { rect: rect(80 * number, top, 80 * number + 70, bottom), blocks: [] }
    var line_rects = List<Rect>()
    for rows in paragraphs {
      lines = @write(rows, 80 * number)
      line_rects.append(lines.filter_map(each => each.rect))
      frame.blocks.push(:paragraph(lines))
    }

    is_margin = is_ragged and not has_text[number] and has_text.has(true)
    if not is_margin {
      noted.push((frame.rect, line_rects))
      lowest = max(lowest, @height)
    }

    if is_ragged { frame.rect.bottom = F64(@height) }
    frames.push(frame)
  }

  // The room for columns ends with the longest of them.
  if is_ragged {
    for edit column in noted { column.0.bottom = F64(lowest) }
  }

  @columns.append(noted)
  @height = bottom
  frames
}

fn Page.write(edit self, rows: [Row], left: Int, is_hidden: Bool = false) -> List<Line> {
  var lines = List<Line>()
  for row in rows {
    made = line(row.text(), left, @height)
    for each in made.characters {
      paragraph = if each.is_selectable and not is_hidden { some(@paragraphs) } else { none }
      @marks.push(Mark { text: each.text, rect: each.rect, paragraph })
    }

    lines.push(made)
    @height += 20
  }

  @height += 7
  @paragraphs += 1
  lines
}
