// Walks the caller's blocks to make a Layout's lines and regions.

part of layout

type Builder {
  lines: List<PlacedLine> = [],
  characters: Size = 0,
  // Where each line and cell is.
  rooms: List<Rect> = [],
  marks: ProofOnly<List<Mark>> = proof_only([]),
}
  claim @characters == @marks.size and are_numbered(@lines, @marks)

// Lists what's stacked in one column. Paragraphs and stacks leave no trace, so that a pointer finds
// the nearest of all the column's lines, even if one paragraph is drawn around another.
fn Builder.stack(edit self, blocks: [Block]) -> List<Region> {
  claim if succeeds { @has_added(old self, marks_in(blocks)) }
  claim if succeeds { identical(rects_of(result), stacked_in(blocks)) }
  claim if succeeds { identical(@rooms, old @rooms + rooms_in(blocks)) }
  claim if succeeds { @has_housed(result, :stack(blocks)) }
  claim if succeeds {
    every part in result {
      any block in blocks { is_part_of(part, @lines, block) }
    }
  }

  var parts = List<Region>()
  for at, block in blocks {
    invariant @has_added(old self, marks_in(blocks[..at]))

    parts.append(@block(block))
  }

  parts
}

fn Builder.block(edit self, block: Block) -> List<Region> {
  claim if succeeds { @has_added(old self, marks_of(block)) }
  claim if succeeds { identical(rects_of(result), stacked(block)) }
  claim if succeeds { identical(@rooms, old @rooms + rooms_of(block)) }
  claim if succeeds { @has_housed(result, block) }
  claim if succeeds {
    every part in result { is_part_of(part, @lines, block) }
  }

  match block {
    :paragraph(lines) | :continuation(lines) => @paragraph(lines)
    :stack(inner) => @stack(inner)
    :columns(columns) => if @columns(columns) is some(region) { [region] } else { [] }
    :table(rows) => if @cells(rows) is some(region) { [region] } else { [] }
    :unselectable(_) => []
  }
}

fn Builder.paragraph(edit self, lines: [Line]) -> List<Region> {
  claim if succeeds { @has_added(old self, lines.flat_map(line => marks_on(line))) }
  claim if succeeds { identical(@rooms, old @rooms + rooms_of(:paragraph(lines))) }
  claim if succeeds { @has_housed(result, :paragraph(lines)) }
  claim if succeeds {
    identical(rects_of(result), lines.flat_map(line => listed(line_rect(line))))
  }

  claim if succeeds {
    every part in result {
      any line in lines { is_line(part, @lines, line) }
    }
  }

  var parts = List<Region>()
  for at, line in lines {
    invariant @has_added(old self, lines[..at].flat_map(each => marks_on(each)))

    if PlacedLine.of(line, @characters) is some(placed) {
      @rooms.push(placed.rect)
      parts.push(@add(placed))
    }
  }

  parts
}

// A column with no lines, such as a gutter, is left out, and so acts as its neighbors' margin. So
// is one with nothing to select, such as line numbers, unless they're all like that.
fn Builder.columns(edit self, columns: [Frame]) -> Region? {
  claim if succeeds {
    @has_added(old self, columns.flat_map(column => marks_in(column.blocks)))
  }

  claim if succeeds { identical(@rooms, old @rooms + rooms_of(:columns(columns))) }
  claim if succeeds and result is some(part) { @has_housed([part], :columns(columns)) }
  claim if succeeds { identical(result?.rect, hull(column_rects(columns))) }
  claim if succeeds and result is some(part) { is_part_of(part, @lines, :columns(columns)) }

  var written = List<Region>(), blank = List<Region>()
  for at, column in columns {
    invariant identical(rects_of(written), counted_rects(columns[..at], true))
    invariant identical(rects_of(blank), counted_rects(columns[..at], false))
    invariant written.is_empty() == not any_has_text(columns[..at])
    invariant are_columns(written, @lines, columns, true)
    invariant are_columns(blank, @lines, columns, false)
    invariant @has_housed(written, :columns(columns)) and @has_housed(blank, :columns(columns))

    start = @characters
    proof text_needs_lines(column.blocks)
    region = @column(column) else continue
    if @characters == start { blank.push(region) } else { written.push(region) }
  }

  Region.group(:side_by_side, if written.is_empty() { blank } else { written })
}

fn Builder.cells(edit self, rows: [List<Frame>]) -> Region? {
  claim if succeeds {
    @has_added(old self, rows.flat_map(row => row.flat_map(cell => marks_in(cell.blocks))))
  }

  claim if succeeds { identical(@rooms, old @rooms + rooms_of(:table(rows))) }
  claim if succeeds and result is some(part) { @has_housed([part], :table(rows)) }
  claim if succeeds { identical(result?.rect, hull(cell_rects(rows))) }
  claim if succeeds and result is some(part) { is_part_of(part, @lines, :table(rows)) }

  var parts = List<Region>()
  for row in rows {
    invariant @has_housed(parts, :table(rows))
    invariant every part in parts {
      any each in rows {
        any cell in each { is_cell(part, @lines, cell) }
      }
    }

    parts.append(@row(row))
  }

  Region.table(Grid(rows), parts)
}

fn Builder.row(edit self, row: [Frame]) -> List<Region> {
  claim if succeeds {
    @has_added(old self, row.flat_map(cell => marks_in(cell.blocks)))
  }

  claim if succeeds { identical(@rooms, old @rooms + rooms_of(:table([row]))) }
  claim if succeeds { @has_housed(result, :table([row])) }
  claim if succeeds { identical(rects_of(result), row.map(cell => cell.rect)) }
  claim if succeeds {
    every part in result {
      any cell in row { is_cell(part, @lines, cell) }
    }
  }

  var parts = List<Region>()
  for cell in row {
    invariant every part in parts {
      any each in row { is_cell(part, @lines, each) }
    }

    parts.push(@cell(cell))
  }

  parts
}

// A column that has something to select is home to its lines. Returns none if it has no lines.
fn Builder.column(edit self, frame: Frame) -> Region? {
  claim if succeeds { @has_added(old self, marks_in(frame.blocks)) }
  claim if succeeds { identical(@rooms, old @rooms + rooms_in(frame.blocks)) }
  claim if succeeds and result is some(part) { @has_housed([part], :columns([frame])) }
  claim if succeeds { (result is none) == stacked_in(frame.blocks).is_empty() }
  claim if succeeds and result is some(part) {
    identical(part.rect, frame.rect) and picks_in(part, @lines, frame.blocks)
  }

  check(frame.rect)
  start = @characters
  parts = @stack(frame.blocks)
  span = Span { start, end: @characters }
  home = if span.is_empty() { none } else { some(Home { span, source: proof_only(frame) }) }
  Region.group(:stacked, parts, frame.rect, home)
}

// An empty cell acts as a blank line.
fn Builder.cell(edit self, frame: Frame) -> Region {
  claim if succeeds { @has_added(old self, marks_in(frame.blocks)) }
  claim if succeeds {
    identical(@rooms, old @rooms + [frame.rect] + rooms_in(frame.blocks))
  }

  claim if succeeds { @has_housed([result], :table([[frame]])) }
  claim if succeeds { is_cell(result, @lines, frame) }

  check(frame.rect)
  @rooms.push(frame.rect)
  Region.group(:stacked, @stack(frame.blocks), frame.rect)
    else @add(PlacedLine.blank(frame.rect, @characters))
}

fn Builder.add(edit self, take line: PlacedLine) -> Region {
  proved require line.span.start == @characters

  claim @has_added(old self, marks_on(line.source))
  claim is_line(result, @lines, line.source) and @has_housed([result], :paragraph([line.source]))
  claim @lines.size == (old @lines).size + 1
    and identical(@lines[@lines.size - 1].source, line.source)
  claim identical(@rooms, old @rooms)

  region = Region.line(line.rect, @lines.size)
  @characters = line.span.end
  @marks = proof_only(@marks + marks_on(line.source))
  @lines.push(line)
  region
}

// Whether these characters were added, and the earlier lines were left alone.
spec fn Builder.has_added(self, before: Builder, added: [Mark]) -> Bool {
  identical(@marks, before.marks + added)
    and before.lines.size <= @lines.size
    and every number, line in before.lines { identical(@lines[number], line) }
}

spec fn Builder.has_housed(self, parts: [Region], block: Block) -> Bool {
  every part in parts { is_housed(part, @lines, @marks, block) }
}

// Each of these says that a region only leads to lines which the caller's blocks allow.

spec fn is_part_of(region: Region, lines: [PlacedLine], block: Block) -> Bool {
  every point: Point {
    every number: Size {
      if region.may_pick(point, number) {
        number < lines.size and leads_to(block, region.rect, point, lines[number].source)
      }
    }
  }
}

spec fn is_line(region: Region, lines: [PlacedLine], line: Line) -> Bool {
  identical(line_rect(line), some(region.rect)) and every point: Point {
    every number: Size {
      if region.may_pick(point, number) {
        number < lines.size and identical(lines[number].source, line)
      }
    }
  }
}

spec fn are_columns(
  parts: [Region],
  lines: [PlacedLine],
  columns: [Frame],
  has_text: Bool,
) -> Bool {
  every part in parts {
    any column in columns {
      counts(column, has_text)
        and identical(part.rect, column.rect)
        and picks_in(part, lines, column.blocks)
    }
  }
}

spec fn is_cell(region: Region, lines: [PlacedLine], cell: Frame) -> Bool {
  identical(region.rect, cell.rect) and every point: Point {
    every number: Size {
      if region.may_pick(point, number) {
        number < lines.size
          and (may_pick(cell.blocks, point, lines[number].source)
            or stands_for(lines[number].source, cell))
      }
    }
  }
}
