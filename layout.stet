// Where a document's characters are drawn. It numbers them just as the transcript does.

import ./blocks { Block, Frame, Line }
import ./geometry { BadRect, Point, Rect, check }
import ./placed { Hit, PlacedLine }
import ./regions { Region }
import ./spans { Span }

// The lines are in reading order. There's no root if there are no lines.
pub type Layout { lines: List<PlacedLine>, root: Region? }

pub fn Layout.new(blocks: [Block]) -> Layout fails BadRect {
  var builder = Builder {}
  root = Region.group(:stacked, builder.column(blocks))
  Layout { lines: take builder.lines, root }
}

// Returns none only if the document has no lines.
pub fn Layout.hit(self, point: Point) -> Hit? {
  root = try @root
  @lines[root.line_at(point)].hit(point.x)
}

pub fn Layout.line_of(self, character: Size) -> read PlacedLine {
  @lines[@lines.partition_point(line => line.span.end <= character)]
}

pub fn Layout.highlights(self, span: Span) -> List<Rect> {
  var rects = List<Rect>()
  for line in @lines {
    if line.span.start < span.end and span.start < line.span.end {
      rects.append(line.highlights(span))
    }
  }

  rects
}

type Builder { lines: List<PlacedLine> = [], characters: Size = 0 }

// Lists what's stacked in one column. Paragraphs and stacks leave no trace, so that a pointer finds
// the nearest of all the column's lines, even if one paragraph is drawn around another.
fn Builder.column(edit self, blocks: [Block]) -> List<Region> {
  var parts = List<Region>()
  for block in blocks {
    match block {
      :paragraph(lines) | :continuation(lines) => for line in lines {
        if @line(line) is some(region) { parts.push(region) }
      }
      :stack(inner) => parts.append(@column(inner))
      :columns(columns) => if @columns(columns) is some(region) { parts.push(region) }
      :table(rows) => if @cells(rows) is some(region) { parts.push(region) }
      :unselectable(_) => {}
    }
  }

  parts
}

// A column with no lines, such as a gutter, is left out, and so acts as its neighbors' margin.
fn Builder.columns(edit self, columns: [Frame]) -> Region? {
  var parts = List<Region>()
  for column in columns {
    if @frame(column) is some(region) { parts.push(region) }
  }

  Region.group(:side_by_side, parts)
}

// Rows leave no trace, since a cell may span several. An empty cell acts as a blank line.
fn Builder.cells(edit self, rows: [List<Frame>]) -> Region? {
  var parts = List<Region>()
  for row in rows {
    for cell in row {
      parts.push(@frame(cell) else @add(PlacedLine.blank(cell.rect, @characters)))
    }
  }

  Region.group(:tiled, parts)
}

fn Builder.frame(edit self, frame: Frame) -> Region? {
  check(frame.rect)
  Region.group(:stacked, @column(frame.blocks), frame.rect)
}

fn Builder.line(edit self, line: Line) -> Region? { @add(try PlacedLine.of(line, @characters)) }

fn Builder.add(edit self, take line: PlacedLine) -> Region {
  region = Region.line(line.rect, @lines.size)
  @characters = line.span.end
  @lines.push(line)
  region
}
