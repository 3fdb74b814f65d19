// Where a document's characters are drawn. It numbers them just as the transcript does.

import ./blocks { Block, Frame, Line }
import ./geometry { BadRect, Point, Rect, check, covers }
import ./marks { Mark, are_highlights, is_apart, is_clear, marks_in, marks_of, marks_on }
import ./placed { Hit, PlacedLine }
import ./regions { Region }
import ./spans { Span }

// The lines are in reading order. There's no root if there are no lines.
pub type Layout {
  lines: List<PlacedLine>,
  root: Region?,
  pub readonly blocks: ProofOnly<List<Block>>,
}
  claim are_numbered(@lines, marks_in(@blocks))

pub fn Layout.new(blocks: [Block]) -> Layout fails BadRect {
  claim if succeeds { identical(result.blocks, blocks) }

  var builder = Builder {}
  root = Region.group(:stacked, builder.column(blocks))
  Layout { lines: take builder.lines, root, blocks: proof_only(blocks) }
}

// Returns none only if the document has no lines.
pub fn Layout.hit(self, point: Point) -> Hit? {
  root = try @root
  @lines[root.line_at(point)].hit(point.x)
}

pub fn Layout.line_of(self, character: Size) -> read PlacedLine {
  @lines[@lines.partition_point(line => line.span.end <= character)]
}

pub fn Layout.highlights(self, span: Span) -> List<Rect> {
  spec marks = marks_in(@blocks)

  claim if span.end <= marks.size { are_highlights(result, marks[span.start..span.end]) }

  var rects = List<Rect>()
  for at, line in @lines {
    invariant every done in @lines[..at] {
      every index in span.start..span.end {
        if done.span.start <= index < done.span.end {
          any rect in rects { covers(rect, marks[index].box()) }
        }
      }
    }

    invariant every room: Rect {
      if every index, mark in marks {
        if span.start <= index < span.end { is_clear(room, mark) }
      } {
        every rect in rects { is_apart(rect, room) }
      }
    }

    if line.span.start < span.end and span.start < line.span.end {
      rects.append(line.highlights(span))
    }
  }

  prove every index, mark in marks {
    if span.start <= index < span.end {
      any rect in rects { covers(rect, mark.box()) }
    }
  } by {
    prove any line in @lines { line.span.start <= index < line.span.end }
  }

  rects
}

type Builder {
  lines: List<PlacedLine> = [],
  characters: Size = 0,
  marks: ProofOnly<List<Mark>> = proof_only([]),
}
  claim @characters == @marks.size and are_numbered(@lines, @marks)

// Lists what's stacked in one column. Paragraphs and stacks leave no trace, so that a pointer finds
// the nearest of all the column's lines, even if one paragraph is drawn around another.
fn Builder.column(edit self, blocks: [Block]) -> List<Region> {
  claim if succeeds { identical(@marks, old @marks + marks_in(blocks)) }

  var parts = List<Region>()
  for block in blocks { parts.append(@block(block)) }
  parts
}

fn Builder.block(edit self, block: Block) -> List<Region> {
  claim if succeeds { identical(@marks, old @marks + marks_of(block)) }

  match block {
    :paragraph(lines) | :continuation(lines) => @paragraph(lines)
    :stack(inner) => @column(inner)
    :columns(columns) => if @columns(columns) is some(region) { [region] } else { [] }
    :table(rows) => if @cells(rows) is some(region) { [region] } else { [] }
    :unselectable(_) => []
  }
}

fn Builder.paragraph(edit self, lines: [Line]) -> List<Region> {
  claim if succeeds {
    identical(@marks, old @marks + lines.flat_map(line => marks_on(line)))
  }

  var parts = List<Region>()
  for line in lines {
    if PlacedLine.of(line, @characters) is some(placed) { parts.push(@add(placed)) }
  }

  parts
}

// A column with no lines, such as a gutter, is left out, and so acts as its neighbors' margin.
fn Builder.columns(edit self, columns: [Frame]) -> Region? {
  claim if succeeds {
    identical(@marks, old @marks + columns.flat_map(column => marks_in(column.blocks)))
  }

  var parts = List<Region>()
  for column in columns {
    if @frame(column) is some(region) { parts.push(region) }
  }

  Region.group(:side_by_side, parts)
}

// Rows leave no trace, since a cell may span several. An empty cell acts as a blank line.
fn Builder.cells(edit self, rows: [List<Frame>]) -> Region? {
  claim if succeeds {
    identical(
      @marks,
      old @marks + rows.flat_map(row => row.flat_map(cell => marks_in(cell.blocks))),
    )
  }

  var parts = List<Region>()
  for row in rows { parts.append(@row(row)) }
  Region.group(:tiled, parts)
}

fn Builder.row(edit self, row: [Frame]) -> List<Region> {
  claim if succeeds {
    identical(@marks, old @marks + row.flat_map(cell => marks_in(cell.blocks)))
  }

  var parts = List<Region>()
  for cell in row {
    parts.push(@frame(cell) else @add(PlacedLine.blank(cell.rect, @characters)))
  }

  parts
}

fn Builder.frame(edit self, frame: Frame) -> Region? {
  claim if succeeds { identical(@marks, old @marks + marks_in(frame.blocks)) }

  check(frame.rect)
  Region.group(:stacked, @column(frame.blocks), frame.rect)
}

fn Builder.add(edit self, take line: PlacedLine) -> Region {
  proved require line.span.start == @characters

  claim identical(@marks, old @marks + marks_on(line.source))

  region = Region.line(line.rect, @lines.size)
  @characters = line.span.end
  @marks = proof_only(@marks + marks_on(line.source))
  @lines.push(line)
  region
}

// Whether the lines' spans number these characters, with none left out.
spec fn are_numbered(lines: [PlacedLine], marks: [Mark]) -> Bool {
  (every index in 0..marks.size {
    any line in lines { line.span.start <= index < line.span.end }
  })
    and every line in lines {
      line.span.end <= marks.size
        and identical(marks[line.span.start..line.span.end], marks_on(line.source))
    }
}
