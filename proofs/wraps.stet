// Lemmas for the claims in wraps.stet.

part of wraps

proof fn plain_of_unwrapped(tokens: [Token]) {
  claim plain(unwrapped(tokens)) == plain(tokens)
  claim characters(unwrapped(tokens)) == plain(tokens).size

  if tokens.size > 0 { plain_of_unwrapped(tokens[..tokens.size - 1]) }
}

proof fn copy_by_offsets(tokens: [Token], span: Span) {
  require span.start < span.end <= offsets(tokens).size

  spec all = unwrapped(tokens)
  spec first = position(all, offsets(tokens)[span.start])
  spec last = position(all, offsets(tokens)[span.end - 1])

  claim last < all.size
    and copy_of(tokens, span) == copy_after(all[..first], all[first..max(first, last + 1)])

  same_position(tokens, span.start)
  spec before = tokens[..first]
  spec selected = tokens[first..max(first, last + 1)]
  prove all[..first] == unwrapped(before)
  same_copy(before, selected)
}

proof fn same_position(tokens: [Token], index: Int) {
  require 0 <= index < offsets(tokens).size

  claim position(unwrapped(tokens), offsets(tokens)[index]) == position(tokens, index) < tokens.size

  spec at = position(tokens, index)
  offset_at(tokens, index)
  plain_of_unwrapped(tokens[..at])
  position_is(unwrapped(tokens), at)
}

proof fn offset_at(tokens: [Token], index: Int) {
  require 0 <= index < offsets(tokens).size

  claim offsets(tokens)[index] == plain(tokens[..position(tokens, index)]).size

  spec earlier = tokens[..tokens.size - 1]
  if index < offsets(earlier).size { offset_at(earlier, index) }
}

proof fn same_copy(before: [Token], selected: [Token]) {
  claim copy_after(unwrapped(before), unwrapped(selected)) == copy_after(before, selected)

  same_crossed(selected)
  spec table = crossed(selected)
  flat_map_same(
    unwrapped(selected),
    token => shown(token, table),
    selected,
    token => shown(token, table),
  )
}

proof fn same_crossed(tokens: [Token]) {
  claim crossed(unwrapped(tokens)) == crossed(tokens)

  if tokens.size > 0 { same_crossed(tokens[..tokens.size - 1]) }
}

// A selection that's kept copies the same text, if both of its ends are still drawn.
pub proof fn keeps_the_copy(from: [Token], span: Span, to: [Token], kept: Span) {
  require span.end <= offsets(from).size and kept.end <= offsets(to).size
  require every index, offset in offsets(to) {
    (kept.start <= index < kept.end) == is_kept(from, span, to, offset)
  }

  claim if unwrapped(from) == unwrapped(to) and has_ends(from, span, to) {
    copy_of(from, span) == copy_of(to, kept)
  }

  plain_of_unwrapped(from)
  plain_of_unwrapped(to)
  if span.is_empty() {
    prove kept.start >= offsets(to).size or not is_kept(from, span, to, offsets(to)[kept.start])
  } else if unwrapped(from) == unwrapped(to)
      and offsets(to).find(offsets(from)[span.start]) is some(first)
      and offsets(to).find(offsets(from)[span.end - 1]) is some(last) {
    prove is_kept(from, span, to, offsets(to)[first]) and is_kept(from, span, to, offsets(to)[last])
    prove kept.start == first and kept.end == last + 1
    copy_by_offsets(from, span)
    copy_by_offsets(to, kept)
  }
}

// Only a space can be dropped.
proof fn is_drawn(tokens: [Token]) {
  claim every offset, text in plain(tokens) { text == " " or offsets(tokens).has(offset) }
}

pub proof fn still_includes(
  from: [Token],
  anchor: Span,
  span: Span,
  to: [Token],
  new_anchor: Span,
  new_span: Span,
  first: [Token],
  picked: Span,
) {
  require plain(from) == plain(first)
    and plain(to) == plain(first)
    and includes(from, anchor, first, picked)
  require span.start <= anchor.start
    and anchor.end <= span.end <= offsets(from).size
    and new_anchor.end <= offsets(to).size
  require every index, offset in offsets(to) {
    (new_span.start <= index < new_span.end) == is_kept(from, span, to, offset)
  }

  require if not new_span.is_empty() {
    every index, offset in offsets(to) {
      if holds(from, anchor, offset) { new_anchor.start <= index < new_anchor.end }
    }
  }

  claim includes(to, new_anchor, first, picked)

  is_drawn(to)
}

pub proof fn keeps_both_ends(from: [Token], span: Span, to: [Token], kept: Span) {
  require kept.start < kept.end <= offsets(to).size
  require every index, offset in offsets(to) {
    (kept.start <= index < kept.end) == is_kept(from, span, to, offset)
  }

  claim parts_alike(from, span.start, to, kept.start) and parts_alike(from, span.end, to, kept.end)

  prove is_kept(from, span, to, offsets(to)[kept.start])
    and is_kept(from, span, to, offsets(to)[kept.end - 1])
}

pub proof fn alike_again(a: [Token], in_a: Int, b: [Token], in_b: Int, c: [Token], in_c: Int) {
  require plain(a) == plain(b) and parts_alike(a, in_a, b, in_b) and parts_alike(b, in_b, c, in_c)

  claim parts_alike(a, in_a, c, in_c)

  is_drawn(b)
}
