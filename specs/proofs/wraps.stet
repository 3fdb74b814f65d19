// Lemmas for the claims in wraps.stet.

part of wraps

proof fn unwrapped_reaches(tokens: [Token]) {
  claim plain(unwrapped(tokens)) == plain(tokens) and empties(unwrapped(tokens)) == empties(tokens)

  if tokens.last() is some(last) {
    spec earlier = tokens[..tokens.size - 1]
    unwrapped_reaches(earlier)
    bytes_reach(unwrapped(earlier), bytes_of(last))
  }
}

proof fn bytes_reach(before: [Token], bytes: [u8]) {
  spec all = before + bytes.map(byte => Token.character([byte]))

  claim plain(all) == plain(before) + bytes and (bytes.is_empty() or empties(all) == 0)

  if bytes.size > 0 { bytes_reach(before, bytes[..bytes.size - 1]) }
}

proof fn offsets_at(tokens: [Token], at: Int) {
  require 0 <= at < tokens.size and tokens[at] is :character(_)

  spec index = characters(tokens[..at])

  claim index < characters(tokens)
    and starts(tokens)[index] == next_start(tokens[..at], bytes_of(tokens[at]))
    and ends(tokens)[index] == reached(tokens[..at + 1])

  if at < tokens.size - 1 { offsets_at(tokens[..tokens.size - 1], at) }
}

// A character's first and last pieces start and end where it does.
proof fn pieces_at(tokens: [Token], index: Int) {
  require 0 <= index < characters(tokens)

  spec all = unwrapped(tokens)
  spec at = position(tokens, index)
  spec first = unwrapped(tokens[..at]).size
  spec last = unwrapped(tokens[..at + 1]).size - 1

  claim 0 <= first <= last < all.size
  claim all[..first] == unwrapped(tokens[..at]) and all[..last + 1] == unwrapped(tokens[..at + 1])
  claim characters(all[..first]) < characters(all) and characters(all[..last]) < characters(all)
  claim position(all, characters(all[..first])) == first
  claim position(all, characters(all[..last])) == last
  claim starts(all)[characters(all[..first])] == starts(tokens)[index]
  claim ends(all)[characters(all[..last])] == ends(tokens)[index]

  prove all == unwrapped(tokens[..at + 1]) + unwrapped(tokens[at + 1..])
  prove all[first] == pieces(tokens[at])[0]
  offsets_at(tokens, at)
  offsets_at(all, first)
  offsets_at(all, last)
  position_is(all, last)
  unwrapped_reaches(tokens[..at])
  unwrapped_reaches(tokens[..at + 1])
}

// A span copies what its pieces would.
proof fn copy_in_pieces(tokens: [Token], span: Span, first: Int, last: Int) {
  spec all = unwrapped(tokens)

  require span.start < span.end <= characters(tokens)
  require 0 <= first < characters(all) and starts(all)[first] == starts(tokens)[span.start]
  require 0 <= last < characters(all) and ends(all)[last] == ends(tokens)[span.end - 1]

  spec from = position(all, first)
  spec to = position(all, last) + 1

  claim from <= to and copy_of(tokens, span) == copy_after(all[..from], all[from..to])

  pieces_at(tokens, span.start)
  pieces_at(tokens, span.end - 1)
  spec start = position(tokens, span.start)
  spec end = position(tokens, span.end - 1) + 1
  prove from == unwrapped(tokens[..start]).size
  prove unwrapped(tokens[..end]) == unwrapped(tokens[..start]) + unwrapped(tokens[start..end])
  same_copy(tokens[..start], tokens[start..end])
}

proof fn same_copy(before: [Token], selected: [Token]) {
  claim copy_after(unwrapped(before), unwrapped(selected)) == copy_after(before, selected)

  same_crossed(selected)
  same_shown(selected, crossed(selected))
  if crossed(selected) is some(table) {
    same_empty_cells(before, table)
    same_rows(selected, table)
  }
}

proof fn same_crossed(tokens: [Token]) {
  claim crossed(unwrapped(tokens)) == crossed(tokens)

  if tokens.last() is some(last) {
    spec earlier = tokens[..tokens.size - 1]
    same_crossed(earlier)
    if not bytes_of(last).is_empty() { crosses_nothing(unwrapped(earlier), pieces(last)) }
  }
}

proof fn crosses_nothing(before: [Token], added: [Token]) {
  require every token in added { token is :character(_) }

  claim crossed(before + added) == crossed(before)

  if added.size > 0 { crosses_nothing(before, added[..added.size - 1]) }
}

proof fn same_shown(tokens: [Token], table: Int?) {
  claim unwrapped(tokens).flat_map(token => shown(token, table))
    == tokens.flat_map(token => shown(token, table))

  if tokens.last() is some(last) {
    spec earlier = tokens[..tokens.size - 1]
    same_shown(earlier, table)
    bytes_shown(bytes_of(last), table)
  }
}

proof fn bytes_shown(bytes: [u8], table: Int?) {
  claim bytes.map(byte => Token.character([byte])).flat_map(token => shown(token, table)) == bytes
}

proof fn same_empty_cells(tokens: [Token], table: Int) {
  claim empty_cells(unwrapped(tokens), table) == empty_cells(tokens, table)

  if tokens.last() is some(last) {
    spec earlier = tokens[..tokens.size - 1]
    same_empty_cells(earlier, table)
  }
}

proof fn same_rows(tokens: [Token], table: Int) {
  claim unwrapped(tokens).has(:gap(:row, table)) == tokens.has(:gap(:row, table))

  if tokens.last() is some(last) {
    spec earlier = tokens[..tokens.size - 1]
    same_rows(earlier, table)
  }
}

// A selection that's kept copies the same text, if characters still start and end where it does.
pub proof fn keeps_the_copy(from: [Token], span: Span, to: [Token], kept: Span) {
  require span.end <= characters(from) and is_carried(from, span, to, kept)

  claim if unwrapped(from) == unwrapped(to) and has_ends(from, span, to) {
    copy_of(from, span) == copy_of(to, kept)
  }

  unwrapped_reaches(from)
  unwrapped_reaches(to)
  if not span.is_empty()
      and unwrapped(from) == unwrapped(to)
      and starts(to).find(starts(from)[span.start]) is some(start)
      and ends(to).find(ends(from)[span.end - 1]) is some(end) {
    prove agree(from, to, ends(from)[span.end - 1].bytes)
    prove shares(from, span, to, start) and shares(from, span, to, end)
    prove not cuts(to, starts(to)[start]) and not cuts(to, ends(to)[end])
    prove kept.start == start and kept.end == end + 1
    pieces_at(from, span.start)
    pieces_at(from, span.end - 1)
    spec all = unwrapped(from)
    spec first = characters(all[..unwrapped(from[..position(from, span.start)]).size])
    spec last = characters(all[..unwrapped(from[..position(from, span.end - 1) + 1]).size - 1])
    copy_in_pieces(from, span, first, last)
    copy_in_pieces(to, kept, first, last)
  }
}

// Only a space can be dropped.
proof fn is_drawn(tokens: [Token], at: Int) {
  require 0 <= at < plain(tokens).size and plain(tokens)[at] != ' '

  claim any index in 0..characters(tokens) {
    starts(tokens)[index].bytes <= at < ends(tokens)[index].bytes
  }

  spec earlier = tokens[..tokens.size - 1]
  if at < plain(earlier).size { is_drawn(earlier, at) }
}

pub proof fn still_includes(
  from: [Token],
  anchor: Span,
  span: Span,
  to: [Token],
  new_anchor: Span,
  new_span: Span,
  first: [Token],
  picked: Span,
) {
  require plain(from) == plain(first)
    and plain(to) == plain(first)
    and includes(from, anchor, first, picked)
  require span.start <= anchor.start
    and anchor.end <= span.end <= characters(from)
    and new_anchor.end <= characters(to)
  require is_carried(from, span, to, new_span)
  require if not new_span.is_empty() {
    every index in 0..characters(to) {
      if shares(from, anchor, to, index) { new_anchor.start <= index < new_anchor.end }
    }
  }

  claim includes(to, new_anchor, first, picked)

  prove every at, byte in plain(first) {
    if holds(first, picked, at) and byte != ' ' { holds(to, new_anchor, at) }
  } by {
    is_drawn(to, at)
    prove holds(from, anchor, at) and holds(from, span, at)
    prove agree(from, to, ends(from)[span.end - 1].bytes)
    prove every index in 0..characters(to) {
      if starts(to)[index].bytes <= at < ends(to)[index].bytes { holds(to, new_anchor, at) }
    } by {
      prove shares(from, span, to, index) and shares(from, anchor, to, index)
      prove new_anchor.start <= index < new_anchor.end
    }
  }
}

proof fn cuts_between_bytes(tokens: [Token], offset: ExactOffset) {
  require offset.empties >= 0 and if offset.is_past_empties { offset.empties == 0 }

  claim cuts(tokens, offset) == cuts(tokens, before_byte(offset.bytes))
}

proof fn only_spaces_at(tokens: [Token], offset: ExactOffset, place: Int) {
  require is_at(tokens, offset, place) and offset.bytes >= 0

  claim parts_alike(tokens, place, offset.bytes) and not cuts(tokens, offset)

  prove every at, byte in plain(tokens) {
    if byte != ' ' { (at < bytes_before(tokens, place)) == (at < offset.bytes) }
  } by {
    is_drawn(tokens, at)
  }
}

proof fn keeps_an_end(
  first: [Token],
  fixed: Int,
  from: [Token],
  place: Int,
  to: [Token],
  kept: Int,
  offset: ExactOffset,
) {
  require plain(from) == plain(first) and plain(to) == plain(first)
  require 0 <= offset.bytes <= plain(first).size
    and offset.empties >= 0
    and if offset.is_past_empties { offset.empties == 0 }
  require is_at(from, offset, place) and (cuts(to, offset) or is_at(to, offset, kept))

  claim if divides_alike(first, fixed, from)
      and divides_alike(first, fixed, to)
      and parts_alike(first, fixed, bytes_before(from, place)) {
    parts_alike(first, fixed, bytes_before(to, kept))
  }

  only_spaces_at(from, offset, place)
  cuts_between_bytes(from, offset)
  prove if parts_alike(first, fixed, bytes_before(from, place)) {
    parts_alike(first, fixed, offset.bytes)
  }

  // No character of the old layout had the offset inside it, so none of the new one does.
  cuts_between_bytes(to, offset)
}

pub proof fn keeps_both_ends(
  first: [Token],
  fixed: Int,
  from: [Token],
  span: Span,
  to: [Token],
  kept: Span,
) {
  require plain(from) == plain(first) and plain(to) == plain(first)
  require is_carried(from, span, to, kept) and not kept.is_empty()

  claim if divides_alike(first, fixed, from) and divides_alike(first, fixed, to) {
    (if parts_alike(first, fixed, bytes_before(from, span.start)) {
      parts_alike(first, fixed, bytes_before(to, kept.start))
    })
      and if parts_alike(first, fixed, bytes_before(from, span.end)) {
        parts_alike(first, fixed, bytes_before(to, kept.end))
      }
  }

  keeps_an_end(first, fixed, from, span.start, to, kept.start, starts(from)[span.start])
  keeps_an_end(first, fixed, from, span.end, to, kept.end, ends(from)[span.end - 1])
}
