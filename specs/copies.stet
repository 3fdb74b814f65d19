// What the claims mean by the text to copy, which is NOTES.md's rules on separators. It shares
// nothing with the code that writes that text, and is never run.

import ../spans { Span }
import ./tokens { Token, characters, position }

// Runs from the span's first character to its last, so any break outside those is left out.
pub spec fn copy_of(tokens: [Token], span: Span) -> [u8] {
  if span.is_empty() or span.end > characters(tokens) { return [] }
  first = position(tokens, span.start)
  last = position(tokens, span.end - 1)
  copy_after(tokens[..first], tokens[first..max(first, last + 1)])
}

pub spec fn copy_after(before: [Token], selected: [Token]) -> [u8] {
  table = crossed(selected)
  repeated_byte('\t', indent(before, selected)) + selected.flat_map(token => shown(token, table))
}

// The depth of the outermost table whose cells or rows are crossed.
pub spec fn crossed(selected: [Token]) -> Int? {
  last = selected.last() else return none
  earlier = crossed(selected[..selected.size - 1])
  if last is :gap(:cell | :row, depth) { min(earlier else depth, depth) } else { earlier }
}

pub spec fn shown(token: Token, table: Int?) -> [u8] {
  match token {
    :character(bytes) => bytes
    :gap(_, depth) if table is some(outermost) and depth > outermost => [' ']
    :gap(:space, _) => [' ']
    :gap(:cell, _) => ['\t']
    :gap(:line | :row, _) => ['\n']
  }
}

// If several rows are copied, the first gets a tab for each empty cell that it begins with.
pub spec fn indent(before: [Token], selected: [Token]) -> Int {
  table = crossed(selected) else return 0
  if selected.has(:gap(:row, table)) { empty_cells(before, table) else 0 } else { 0 }
}

// Counts the cells back to the start of the row. Returns none if there's any text on the way.
pub spec fn empty_cells(before: [Token], table: Int) -> Int? {
  claim if result is some(cells) { cells >= 0 }

  last = before.last() else return 0
  earlier = empty_cells(before[..before.size - 1], table)
  match last {
    :character(_) | :gap(:space, _) => none
    :gap(_, depth) if depth > table => earlier
    :gap(:cell, depth) if depth == table => if earlier is some(cells) { cells + 1 } else { none }
    else => 0
  }
}

// What's left without anything that could be a separator.
pub spec fn ink(bytes: [u8]) -> [u8] { bytes.filter(byte => byte is not ' ' | '\t' | '\n') }
