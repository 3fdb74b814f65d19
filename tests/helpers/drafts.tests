// Generates documents as an author thinks of them, before any line is wrapped, and says plainly
// what copying a part of one should give. Nothing here comes from the package's own code.

import random { Rng }
import ../../textselect { Span }

// The selectable glyphs are numbered in reading order. Capitals run from right to left.
pub data Glyph { text: Text, number: Int? }

// A line break comes between a paragraph's verses.
pub data Prose { verses: List<List<Glyph>>, is_right_to_left: Bool }

pub type Part =
  | paragraph(Prose)
  // A paragraph that may run on from one column into a second.
  | flowing(Prose)
  | stack(List<Part>)
  | columns(List<List<Part>>)
  | table(List<List<List<Part>>>)
  | hidden(Part)

// `texts` has each selectable glyph.
pub data Draft { parts: List<Part> = [], texts: List<Text> = [] }

// A generated list that's this deep is nearly always empty, so the choices come from a seed.
pub fn Draft.new(seed: Int) -> Draft {
  var rng = random.new(seed), draft = Draft {}
  for _ in 0..rng.between(1, 4) {
    part = draft.part(edit rng, 0, false)
    draft.parts.push(part)
  }

  draft
}

fn Draft.part(edit self, edit rng: Rng, depth: Int, is_hidden: Bool) -> Part {
  kinds = if depth >= 3 or @texts.size > 50 { 3 } else { 9 }
  match rng.below(kinds) {
    0 | 1 => :paragraph(@prose(edit rng, is_hidden))
    2 => :flowing(@prose(edit rng, is_hidden))
    3 => :stack(@contents(edit rng, depth, is_hidden))
    4 => :hidden(@part(edit rng, depth + 1, true))
    5 => :columns(@frames(edit rng, depth, is_hidden))
    else => {
      var rows = List<List<List<Part>>>()
      for _ in 0..rng.below(4) { rows.push(@frames(edit rng, depth, is_hidden)) }
      :table(rows)
    }
  }
}

fn Draft.frames(edit self, edit rng: Rng, depth: Int, is_hidden: Bool) -> List<List<Part>> {
  var frames = List<List<Part>>()
  for _ in 0..rng.below(4) { frames.push(@contents(edit rng, depth, is_hidden)) }
  frames
}

fn Draft.contents(edit self, edit rng: Rng, depth: Int, is_hidden: Bool) -> List<Part> {
  var parts = List<Part>()
  for _ in 0..rng.below(3) { parts.push(@part(edit rng, depth + 1, is_hidden)) }
  parts
}

fn Draft.prose(edit self, edit rng: Rng, is_hidden: Bool) -> Prose {
  var verses: List<List<Glyph>> = [[]]
  for _ in 0..rng.below(9) {
    letter = "abcdefghijklmnopqrstuvwxyé".char_list()[@texts.size % 26]
    text: Text = match rng.below(12) {
      0 => {
        verses.push([])
        continue
      }
      1 => "#"
      2 => "-"
      3..=5 => " "
      6..=7 => "{letter}".upper_ascii()
      else => "{letter}"
    }

    number = if is_hidden or text == "#" { none } else { some(@texts.size) }
    if number is not none { @texts.push(text) }
    verses[verses.size - 1].push(Glyph { text, number })
  }

  Prose { verses, is_right_to_left: rng.chance(0.3) }
}

// Each number after the first counts the table cells that the piece is inside.
type Piece =
  | glyph(Int)
  | newline(Int)
  | next_cell(Int)
  | next_row(Int)
  // Comes just before the first glyph of a row, with the number of empty cells before that glyph.
  | indent(Int, Int)

// Returns the text to copy for a run of glyphs.
pub fn Draft.copied(self, span: Span) -> Text {
  if span.is_empty() { return "" }
  all = written(@parts, 0)
  first = all.find(:glyph(span.start)) else panic("the span is in the draft")
  last = all.find(:glyph(span.end - 1)) else panic("the span is in the draft")
  pieces = all[first..last + 1]
  crossed = pieces
    .filter_map(piece => {
      if piece is :next_cell(depth) | :next_row(depth) { some(depth) } else { none }
    })
    .min()

  var text = ""
  if crossed is some(table) and pieces.has(:next_row(table)) {
    for piece in reverse all[..first] {
      :indent(cells, depth) = piece else break
      if depth == table { text.add("\t".repeat(cells)) }
    }
  }

  for piece in pieces {
    text.add(match piece {
      :glyph(number) => @texts[number]
      :indent(_, _) => ""
      :newline(depth) | :next_row(depth) | :next_cell(depth) if depth > (crossed else depth) => " "
      :newline(_) | :next_row(_) => "\n"
      :next_cell(_) => "\t"
    })
  }

  text
}

// Returns the word that a letter is in, or none if the glyph isn't a letter.
pub fn Draft.word(self, number: Int) -> Span? {
  for run in written(@parts, 0).split_where(piece => not @is_letter(piece)) {
    if run.has(:glyph(number)) and run[0] is :glyph(start) {
      return Span { start, end: start + run.size }
    }
  }

  none
}

fn Draft.is_letter(self, piece: Piece) -> Bool {
  piece is :glyph(number) and @texts[number] != " " and @texts[number] != "-"
}

fn written(parts: [Part], depth: Int) -> List<Piece> {
  joined(parts.flat_map(part => passages(part, depth)), :newline(depth))
}

// Lists what starts on a new line.
fn passages(part: Part, depth: Int) -> List<List<Piece>> {
  match part {
    :paragraph(prose) | :flowing(prose) =>
      prose.verses.map(verse => verse.filter_map(glyph => glyph.number).map(n => Piece.glyph(n)))
    :stack(parts) => parts.flat_map(inner => passages(inner, depth))
    :columns(columns) => columns.flat_map(parts => passages(:stack(parts), depth))
    :table([]) | :hidden(_) => []
    :table(rows) => [joined(rows.map(cells => written_row(cells, depth)), :next_row(depth))]
  }
}

fn written_row(cells: [List<Part>], depth: Int) -> List<Piece> {
  var texts = cells.map(parts => written(parts, depth + 1))
  for number, edit pieces in texts {
    at = pieces.find_where(piece => piece is :glyph(_)) else continue
    pieces.insert(at, :indent(number, depth))
    break
  }

  joined(texts, :next_cell(depth))
}

fn joined(lists: [List<Piece>], between: Piece) -> List<Piece> {
  var all = List<Piece>()
  for index, pieces in lists {
    if index > 0 { all.push(between) }
    all.extend(pieces)
  }

  all
}
