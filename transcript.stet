// A document's selectable characters in reading order, with the breaks between them. It knows
// nothing of where they're drawn.
//
// A place counts those characters, so it changes when a layout drops other spaces or splits a
// ligature. An offset doesn't.

part proofs/transcript

import ./blocks { Block, Frame, Line, LineEnding }
import ./offsets { ExactOffset, Extent, Offset }
import ./spans { Span }
import ./specs/copies { copy_after, copy_of, crossed, empty_cells, indent, ink, shown }
import ./specs/marks { marks_in, marks_of, marks_on, texts_of }
import ./specs/tokens {
  Passage, Token, characters, ended, ending_after, joined, joined_in_two, joint, line_tokens,
  parted, passage, passages, position, position_is, row_tokens, tokens_in,
}
import ./specs/wraps { agree, before_byte, cuts, empties, ends, is_at, is_inside, plain, starts }

// `bytes` has all of the text, with a space for each that was dropped. `counts` says where in that
// each character ends.
pub type Transcript {
  entries: List<Entry>,
  bytes: List<u8>,
  counts: List<Count>,
  pub readonly tokens: ProofOnly<List<Token>>,
}
  claim spelled(@entries).is_prefix_of(@tokens) and characters(@tokens) == @entries.size
  claim @bytes == plain(@tokens) and are_counted(@counts, @entries, @tokens)

// One character, and the breaks since the one before. Blank lines and empty cells make several.
type Entry { text: Text, breaks: List<Break> }

// How far the text has come: so many bytes, and then so many characters that have none.
type Count { bytes: Size, empties: Size }

fn Count.offset(self) -> Offset { Offset { bytes: @bytes, empties: @empties } }

// `depth` counts the table cells that the break is inside. One between two cells is in neither.
type Break { kind: BreakKind, depth: Int }

pub type BreakKind = space | line | cell | row

pub type Gap = nothing | space | new_paragraph

pub fn Transcript.new(blocks: [Block]) -> Transcript {
  claim result.texts() == texts_of(marks_in(blocks))
  claim result.tokens == tokens_in(blocks, 0)

  var writer = Writer {}
  writer.add_blocks(blocks, 0)
  Transcript {
    entries: take writer.entries,
    bytes: take writer.bytes,
    counts: take writer.counts,
    tokens: writer.tokens,
  }
}

pub fn Transcript.size(self) -> Size {
  claim result == characters(@tokens)

  @entries.size
}

pub fn Transcript.character(self, index: Size) -> Str {
  require index < @size()

  @entries[index].text
}

// Returns the offset of a place, before any spaces that were dropped there.
pub fn Transcript.offset_before(self, place: Size) -> Offset {
  require place <= @size()

  claim result.exact()
    == if place == 0 { ExactOffset { bytes: 0 } } else { ends(@tokens)[place - 1] }

  if place == 0 { Offset { bytes: 0 } } else { @counts[place - 1].offset() }
}

// Returns the offset at which a character starts, after any spaces that were dropped before it.
pub fn Transcript.offset_of(self, index: Size) -> Offset {
  require index < @size()

  claim result.exact() == starts(@tokens)[index]

  Count { bytes, empties } = @counts[index]
  if empties > 0 {
    Offset { bytes, empties: empties - 1 }
  } else {
    Offset { bytes: bytes - @entries[index].text.size, is_past_empties: true }
  }
}

// Returns the offsets of a span's text, without the dropped spaces just outside it.
pub fn Transcript.offsets_of(self, span: Span) -> Extent {
  require span.end <= @size()

  claim is_at(@tokens, result.start.exact(), span.start)
    and is_at(@tokens, result.end.exact(), span.end)
  claim if span.is_empty() {
    result.is_empty()
  } else {
    result.start.exact() == starts(@tokens)[span.start]
      and result.end.exact() == ends(@tokens)[span.end - 1]
  }

  end = @offset_before(span.end)
  if span.is_empty() { Extent.empty_at(end) } else { Extent { start: @offset_of(span.start), end } }
}

// Returns the characters that are between two offsets, neither of which is inside one.
pub fn Transcript.span_of(self, between: Extent) -> Span {
  claim cuts(@tokens, between.start.exact()) or is_at(@tokens, between.start.exact(), result.start)
  claim cuts(@tokens, between.end.exact()) or is_at(@tokens, between.end.exact(), result.end)

  Span { start: @place_of(between.start), end: @place_of(between.end) }
}

// Returns the character that an offset is inside, as between the letters of a ligature.
pub fn Transcript.character_around(self, offset: Offset) -> Size? {
  claim if result is some(index) {
    is_inside(@tokens, offset.exact(), index)
  } else {
    not cuts(@tokens, offset.exact())
  }

  index = @place_of(offset)
  if index < @size() and @offset_of(index) < offset { index } else { none }
}

// Counts the characters that have ended by an offset.
fn Transcript.place_of(self, offset: Offset) -> Size {
  claim result <= @size()
  claim result == 0 or ends(@tokens)[result - 1] <= offset.exact()
  claim result == @size() or offset.exact() < ends(@tokens)[result]

  @counts.partition_point(count => count.offset() <= offset)
}

// Whether both have the same text up to an offset, however their characters divide it. A dropped
// space counts as a space, and other breaks don't count.
pub fn Transcript.agrees_with(self, other: Transcript, end: Offset) -> Bool {
  claim result == agree(@tokens, other.tokens, end.bytes)

  @bytes.slice(0, end.bytes) is some(text) and other.bytes.starts_with(text)
}

// Says what parts a character from the one before it.
pub fn Transcript.gap_before(self, index: Size) -> Gap {
  require index < @size()

  breaks = @entries[index].breaks
  if breaks.is_empty() { return :nothing }
  if breaks.all(each => each.kind is :space) { :space } else { :new_paragraph }
}

// Returns the text to copy, which has separators wherever there's a break inside the span.
pub fn Transcript.text(self, span: Span) -> Text {
  require span.end <= @size()

  claim result.bytes == copy_of(@tokens, span)
  claim ink(result.bytes) == @texts()[span.start..span.end].flat_map(each => ink(each.bytes))

  if span.is_empty() { return "" }
  rest = @entries[span.start + 1..span.end]
  depth = outermost_table(rest)
  var text = ""
  tabs = @empty_cells_before(span.start, rest, depth)
  for done in 0..tabs {
    invariant text.bytes == repeated_byte('\t', done)

    text.push('\t')
  }

  text.add(@entries[span.start].text)
  add_separated(edit text, rest, depth)
  proof copy_in_entries(self, span)
  prove ink(repeated_byte('\t', tabs)) == []
  prove @texts()[span.start..span.end] == [@entries[span.start].text] + texts(rest)
  text
}

fn add_separated(edit text: Text, entries: [Entry], table_depth: Int?) {
  claim text.bytes
    == (old text).bytes + spelled(entries).flat_map(token => shown(token, table_depth))

  claim ink(text.bytes) == ink((old text).bytes) + texts(entries).flat_map(each => ink(each.bytes))

  for at, entry in entries {
    invariant ink(text.bytes)
      == ink((old text).bytes) + texts(entries[..at]).flat_map(each => ink(each.bytes))
    invariant text.bytes
      == (old text).bytes + spelled(entries[..at]).flat_map(token => shown(token, table_depth))

    spec start = text.bytes
    for done, each in entry.breaks {
      invariant ink(text.bytes) == ink(start)
      invariant text.bytes
        == start + gaps(entry.breaks[..done]).flat_map(token => shown(token, table_depth))

      text.push(separator(each, table_depth))
    }

    text.add(entry.text)
  }
}

// Returns the depth of the outermost table whose cells or rows these entries cross.
fn outermost_table(entries: [Entry]) -> Int? {
  claim result == crossed(spelled(entries))

  var outermost: Int? = none
  for at, entry in entries {
    invariant outermost == crossed(spelled(entries[..at]))

    for done, each in entry.breaks {
      invariant outermost == crossed(spelled(entries[..at]) + gaps(entry.breaks[..done]))

      if each.kind is :cell | :row { outermost = min(outermost else each.depth, each.depth) }
    }
  }

  outermost
}

// When a table is copied, a break inside a cell becomes a space, or it would split that cell's row
// in a spreadsheet.
fn separator(each: Break, table_depth: Int?) -> u8 {
  claim result is ' ' | '\t' | '\n'
  claim [result] == shown(:gap(each.kind, each.depth), table_depth)

  if table_depth is some(depth) and each.depth > depth { return ' ' }
  match each.kind {
    :space => ' '
    :cell => '\t'
    :line | :row => '\n'
  }
}

// A row may begin with empty cells, as at the corner of a table's headings. Nobody can highlight
// those, but if later rows are copied too, the first needs their tabs to line up with them.
fn Transcript.empty_cells_before(self, first: Size, rest: [Entry], table_depth: Int?) -> Size {
  require first < @size()

  proved require table_depth == crossed(spelled(rest))

  claim result == indent(spelled(@entries[..first]) + gaps(@entries[first].breaks), spelled(rest))

  depth = table_depth else return 0
  proof has_row(rest, depth)
  if not rest.any(entry => entry.breaks.has(Break { kind: :row, depth })) { return 0 }

  breaks = @entries[first].breaks
  spec earlier = spelled(@entries[..first])
  prove empty_cells(earlier, depth) == if first == 0 { some(0) } else { none }
  var cells = 0
  for at, each in reverse breaks {
    invariant (empty_cells(earlier + gaps(breaks), depth) else 0)
      == if empty_cells(earlier + gaps(breaks[..at]), depth) is some(more) {
        more + cells
      } else {
        0
      }

    // A dropped space is text too, or the copy would gain tabs when the wraps move.
    if each.kind is :space { return 0 }
    if each.depth > depth { continue }
    if each != Break { kind: :cell, depth } { return cells }
    cells += 1
  }

  if first == 0 { cells } else { 0 }
}

type Writer {
  entries: List<Entry> = [],
  bytes: List<u8> = [],
  counts: List<Count> = [],
  // How many characters with no text have come since the last byte.
  empties: Size = 0,
  // The breaks that the next character will get.
  pending: List<Break> = [],
  // How the last line ended, or none at the start of the document or of a cell.
  last_ending: LineEnding? = none,
  tokens: ProofOnly<List<Token>> = proof_only([]),
}
  claim @tokens == spelled(@entries) + gaps(@pending) and characters(@tokens) == @entries.size
  claim @bytes == plain(@tokens) and @empties == empties(@tokens)
  claim are_counted(@counts, @entries, @tokens)

fn Writer.add_blocks(edit self, blocks: [Block], depth: Int) {
  claim texts(@entries) == texts(old @entries) + texts_of(marks_in(blocks))
  claim @has_written(old self, blocks.flat_map(block => passages(block, depth)), depth)

  for at, block in blocks {
    invariant @has_written(old self, blocks[..at].flat_map(each => passages(each, depth)), depth)

    proof joined_in_two(
      old @last_ending,
      blocks[..at].flat_map(each => passages(each, depth)),
      passages(block, depth),
      depth,
    )
    @add_block(block, depth)
  }
}

fn Writer.add_block(edit self, block: Block, depth: Int) {
  claim texts(@entries) == texts(old @entries) + texts_of(marks_of(block))
  claim @has_written(old self, passages(block, depth), depth)

  match block {
    :paragraph(lines) => {
      @end_paragraph()
      @add_lines(lines, depth)
      proof joined_in_two(
        old @last_ending,
        [Passage.start],
        lines.map(line => passage(line)),
        depth,
      )
    }
    :continuation(lines) => @add_lines(lines, depth)
    :stack(inner) => @add_blocks(inner, depth)
    :columns(columns) => @add_columns(columns, depth)
    :table(rows) => @add_table(rows, depth)
    :unselectable(_) => {}
  }
}

fn Writer.add_columns(edit self, columns: [Frame], depth: Int) {
  claim texts(@entries)
    == texts(old @entries) + texts_of(columns.flat_map(column => marks_in(column.blocks)))

  claim @has_written(
    old self,
    columns.flat_map(column => column.blocks.flat_map(each => passages(each, depth))),
    depth,
  )

  for at, column in columns {
    spec done =
      columns[..at].flat_map(frame => frame.blocks.flat_map(each => passages(each, depth)))

    invariant @has_written(old self, done, depth)

    proof joined_in_two(
      old @last_ending,
      done,
      column.blocks.flat_map(each => passages(each, depth)),
      depth,
    )
    @add_blocks(column.blocks, depth)
  }
}

fn Writer.add_table(edit self, rows: [List<Frame>], depth: Int) {
  claim texts(@entries)
    == texts(old @entries)
      + texts_of(rows.flat_map(row => row.flat_map(cell => marks_in(cell.blocks))))

  claim if rows.is_empty() {
    @has_written(old self, [], depth)
  } else {
    @tokens
        == old @tokens
          + joint(ended(old @last_ending), depth)
          + parted(rows.map(row => row_tokens(row, depth)), :gap(:row, depth))
      and @last_ending == :line_break
  }

  if rows.is_empty() { return }
  @end_paragraph()
  @start_line(depth)
  spec start = @tokens
  for number, row in rows {
    invariant @tokens
      == start + parted(rows[..number].map(each => row_tokens(each, depth)), :gap(:row, depth))

    if number > 0 { @add_break(:row, depth) }
    @add_row(row, depth)
  }

  @last_ending = :line_break
}

fn Writer.add_row(edit self, row: [Frame], depth: Int) {
  claim texts(@entries)
    == texts(old @entries) + texts_of(row.flat_map(cell => marks_in(cell.blocks)))
  claim @tokens == old @tokens + row_tokens(row, depth)

  for number, cell in row {
    invariant @tokens == old @tokens + row_tokens(row[..number], depth)

    if number > 0 { @add_break(:cell, depth) }
    @last_ending = none
    @add_blocks(cell.blocks, depth + 1)
  }
}

fn Writer.add_lines(edit self, lines: [Line], depth: Int) {
  claim texts(@entries) == texts(old @entries) + texts_of(lines.flat_map(line => marks_on(line)))
  claim @has_written(old self, lines.map(line => passage(line)), depth)

  for at, line in lines {
    invariant @has_written(old self, lines[..at].map(each => passage(each)), depth)

    @start_line(depth)
    @add_characters(line)
    @last_ending = line.ending
  }
}

fn Writer.add_characters(edit self, line: Line) {
  claim texts(@entries) == texts(old @entries) + texts_of(marks_on(line))
  claim @tokens == old @tokens + line_tokens(line)

  for at, character in line.characters {
    invariant texts(@entries)
      == texts(old @entries)
        + line.characters[..at].filter(each => each.is_selectable).map(each => each.text)

    if not character.is_selectable { continue }
    @entries.push(Entry { text: character.text, breaks: replace(edit @pending, []) })
    @bytes.extend(character.text)
    @empties = if character.text.is_empty() { @empties + 1 } else { 0 }
    @counts.push(Count { bytes: @bytes.size, empties: @empties })
    @tokens = proof_only(@tokens + [:character(character.text.bytes)])
  }
}

fn Writer.end_paragraph(edit self) {
  if @last_ending is not none { @last_ending = :line_break }
}

fn Writer.start_line(edit self, depth: Int) {
  claim @tokens == old @tokens + joint(old @last_ending, depth) and @entries == old @entries

  match @last_ending else return {
    :wrapped => {}
    :dropped_space => @add_break(:space, depth)
    :line_break => @add_break(:line, depth)
  }
}

fn Writer.add_break(edit self, kind: BreakKind, depth: Int) {
  @pending.push(Break { kind, depth })
  if kind is :space {
    @bytes.push(' ')
    @empties = 0
  }

  @tokens = proof_only(@tokens + [:gap(kind, depth)])
}

spec fn Writer.has_written(self, before: Writer, written: [Passage], depth: Int) -> Bool {
  @tokens == before.tokens + joined(before.last_ending, written, depth)
    and @last_ending == ending_after(before.last_ending, written)
}

spec fn gaps(breaks: [Break]) -> [Token] { breaks.map(each => Token.gap(each.kind, each.depth)) }

spec fn spelled(entries: [Entry]) -> [Token] {
  entries.flat_map(entry => gaps(entry.breaks) + [Token.character(entry.text.bytes)])
}

pub spec fn Transcript.texts(self) -> [Text] { texts(@entries) }

spec fn texts(entries: [Entry]) -> [Text] { entries.map(entry => entry.text) }

// Whether the counts give the offsets at which each character starts and ends.
spec fn are_counted(counts: [Count], entries: [Entry], tokens: [Token]) -> Bool {
  counts.size == entries.size == characters(tokens) and every index, count in counts {
    ends(tokens)[index] == ExactOffset { bytes: count.bytes, empties: count.empties }
      and starts(tokens)[index]
        == if count.empties > 0 {
          ExactOffset { bytes: count.bytes, empties: count.empties - 1 }
        } else {
          before_byte(count.bytes - entries[index].text.size)
        }
  }
}
