// Lemmas for the claims in wraps.stet.

part of wraps

proof fn plain_of_unwrapped(tokens: [Token]) {
  claim plain(unwrapped(tokens)) == plain(tokens)
  claim characters(unwrapped(tokens)) == plain(tokens).size

  if tokens.size > 0 {
    plain_of_unwrapped(tokens[..tokens.size - 1])
    prove unwrapped(tokens)[..tokens.size - 1] == unwrapped(tokens[..tokens.size - 1])
  }
}

proof fn copy_by_offsets(tokens: [Token], span: Span) {
  require span.start < span.end <= offsets(tokens).size

  spec all = unwrapped(tokens)
  spec first = position(all, offsets(tokens)[span.start])
  spec last = position(all, offsets(tokens)[span.end - 1])

  claim last < all.size
    and copy_of(tokens, span) == copy_after(all[..first], all[first..max(first, last + 1)])

  same_position(tokens, span.start)
  same_position(tokens, span.end - 1)
  spec before = tokens[..first]
  spec selected = tokens[first..max(first, last + 1)]
  prove all[..first] == unwrapped(before)
  prove all[first..max(first, last + 1)] == unwrapped(selected)
  same_copy(before, selected)
}

proof fn same_position(tokens: [Token], index: Int) {
  require 0 <= index < offsets(tokens).size

  claim position(unwrapped(tokens), offsets(tokens)[index]) == position(tokens, index) < tokens.size

  spec at = position(tokens, index)
  offset_at(tokens, index)
  plain_of_unwrapped(tokens[..at])
  prove unwrapped(tokens)[..at] == unwrapped(tokens[..at])
  position_is(unwrapped(tokens), at)
}

proof fn offset_at(tokens: [Token], index: Int) {
  require 0 <= index < offsets(tokens).size

  claim offsets(tokens)[index] == plain(tokens[..position(tokens, index)]).size

  spec earlier = tokens[..tokens.size - 1]
  if index < offsets(earlier).size { offset_at(earlier, index) }
}

proof fn same_copy(before: [Token], selected: [Token]) {
  claim copy_after(unwrapped(before), unwrapped(selected)) == copy_after(before, selected)

  same_crossed(selected)
  spec table = crossed(selected)
  flat_map_same(
    unwrapped(selected),
    token => shown(token, table),
    selected,
    token => shown(token, table),
  )
  if table is some(depth) {
    same_empty_cells(before, depth)
    prove unwrapped(selected).has(:gap(:row, depth)) == selected.has(:gap(:row, depth))
  }
}

proof fn same_crossed(tokens: [Token]) {
  claim crossed(unwrapped(tokens)) == crossed(tokens)

  if tokens.size > 0 {
    same_crossed(tokens[..tokens.size - 1])
    prove unwrapped(tokens)[..tokens.size - 1] == unwrapped(tokens[..tokens.size - 1])
  }
}

proof fn same_empty_cells(tokens: [Token], table: Int) {
  claim empty_cells(unwrapped(tokens), table) == empty_cells(tokens, table)

  if tokens.size > 0 {
    same_empty_cells(tokens[..tokens.size - 1], table)
    prove unwrapped(tokens)[..tokens.size - 1] == unwrapped(tokens[..tokens.size - 1])
  }
}
