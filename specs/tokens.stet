// What the claims mean by a document's text: its selectable characters in reading order, and the
// breaks between them. It's worked out from the caller's blocks alone, and is never run.

import ../blocks { Block, Frame, Line, LineEnding }
import ../transcript { BreakKind }

// A gap's number counts the table cells that it's inside. One between two cells is in neither.
pub spec type Token = character(List<u8>) | gap(BreakKind, Int)

pub spec fn tokens_in(blocks: [Block], depth: Int) -> [Token] {
  joined(none, blocks.flat_map(block => passages(block, depth)), depth)
}

pub spec fn characters(tokens: [Token]) -> Int { tokens.count(token => token is :character(_)) }

// Says where a character is among the tokens.
pub spec fn position(tokens: [Token], character: Int) -> Int {
  claim 0 <= result <= tokens.size
  claim if 0 <= character < characters(tokens) {
    result < tokens.size
      and tokens[result] is :character(_)
      and characters(tokens[..result]) == character
  }

  if tokens.is_empty() { return 0 }
  earlier = tokens[..tokens.size - 1]
  if characters(earlier) <= character { earlier.size } else { position(earlier, character) }
}

pub spec type Passage =
  // Where a paragraph or a table starts. What follows doesn't run on from what came before.
  | start
  // A line, or a whole table.
  | text(List<Token>, LineEnding)

pub spec fn passages(block: Block, depth: Int) -> [Passage] {
  match block {
    :paragraph(lines) => [Passage.start] + lines.map(line => passage(line))
    :continuation(lines) => lines.map(line => passage(line))
    :stack(inner) => inner.flat_map(each => passages(each, depth))
    :columns(columns) =>
      columns.flat_map(column => column.blocks.flat_map(each => passages(each, depth)))
    :table(rows) => if rows.is_empty() {
      []
    } else {
      tokens = parted(rows.map(row => row_tokens(row, depth)), :gap(:row, depth))
      [Passage.start, Passage.text(tokens, :line_break)]
    }
    :unselectable(_) => []
  }
}

pub spec fn row_tokens(row: [Frame], depth: Int) -> [Token] {
  parted(row.map(cell => tokens_in(cell.blocks, depth + 1)), :gap(:cell, depth))
}

pub spec fn passage(line: Line) -> Passage { :text(line_tokens(line), line.ending) }

pub spec fn line_tokens(line: Line) -> [Token] {
  line.characters.filter(each => each.is_selectable).map(each => Token.character(each.text.bytes))
}

// Puts passages one after another. `before` is the ending of any passage that they follow.
pub spec fn joined(before: LineEnding?, all: [Passage], depth: Int) -> [Token] {
  last = all.last() else return []
  earlier = all[..all.size - 1]
  joined(before, earlier, depth) + match last {
    :start => []
    :text(tokens, _) => joint(ending_after(before, earlier), depth) + tokens
  }
}

pub spec fn ending_after(before: LineEnding?, all: [Passage]) -> LineEnding? {
  last = all.last() else return before
  match last {
    :start => ended(ending_after(before, all[..all.size - 1]))
    :text(_, ending) => ending
  }
}

// However a paragraph's last line ends, it's a line break once something else starts.
pub spec fn ended(before: LineEnding?) -> LineEnding? {
  if before is none { none } else { some(LineEnding.line_break) }
}

pub spec fn joint(before: LineEnding?, depth: Int) -> [Token] {
  ending = before else return []
  match ending {
    :wrapped => []
    :dropped_space => [:gap(:space, depth)]
    :line_break => [:gap(:line, depth)]
  }
}

pub spec fn parted(pieces: [List<Token>], between: Token) -> [Token] {
  if pieces.size <= 1 { return pieces.first() else [] }
  parted(pieces[..pieces.size - 1], between) + [between] + pieces[pieces.size - 1]
}

pub proof fn joined_in_two(before: LineEnding?, first: [Passage], second: [Passage], depth: Int) {
  claim joined(before, first + second, depth)
    == joined(before, first, depth) + joined(ending_after(before, first), second, depth)

  claim ending_after(before, first + second) == ending_after(ending_after(before, first), second)
}

pub proof fn position_is(tokens: [Token], at: Int) {
  require 0 <= at < tokens.size and tokens[at] is :character(_)

  claim position(tokens, characters(tokens[..at])) == at
}
