// What the claims mean by the same text in another layout. It's never run.

part proofs/wraps

import ./copies { copy_after, copy_of, crossed, shown }
import ./spans { Span }
import ./tokens { Token, characters, position, position_is }

// The text that layouts are compared by. A dropped space is a space, and other breaks don't count.
// An offset is an index in this.
pub spec fn plain(tokens: [Token]) -> [Text] {
  last = tokens.last() else return []
  plain(tokens[..tokens.size - 1]) + match last {
    :character(text) => [text]
    :gap(:space, _) => [" "]
    :gap(_, _) => []
  }
}

// The offset of each character that's drawn.
pub spec fn offsets(tokens: [Token]) -> [Int] {
  claim result.size == characters(tokens)
  claim every offset in result { 0 <= offset < plain(tokens).size }
  claim every j in 0..result.size {
    every i in 0..j { result[i] < result[j] }
  }

  last = tokens.last() else return []
  earlier = tokens[..tokens.size - 1]
  offsets(earlier) + if last is :character(_) { [plain(earlier).size] } else { [] }
}

// Whether an offset is anywhere from a span's first character to its last.
pub spec fn holds(tokens: [Token], span: Span, offset: Int) -> Bool {
  all = offsets(tokens)
  span.start < span.end <= all.size and all[span.start] <= offset <= all[span.end - 1]
}

// Whether an offset is between the two characters that a place is between.
pub spec fn is_at(tokens: [Token], offset: Int, place: Int) -> Bool {
  all = offsets(tokens)
  0 <= place <= all.size
    and 0 <= offset <= plain(tokens).size
    and (place == 0 or all[place - 1] < offset)
    and (place == all.size or offset <= all[place])
}

// Whether a new layout should keep what's at an offset selected. That's so if it was, and the text
// up to the selection's end is the same.
pub spec fn is_kept(from: [Token], span: Span, to: [Token], offset: Int) -> Bool {
  holds(from, span, offset) and agree(from, to, offsets(from)[span.end - 1] + 1)
}

pub spec fn agree(a: [Token], b: [Token], end: Int) -> Bool {
  end <= plain(a).size
    and end <= plain(b).size
    and every offset in 0..end { plain(a)[offset] == plain(b)[offset] }
}

// The document as it would be if no space had been dropped. Two layouts differ only in their wraps
// if this is the same for both.
pub spec fn unwrapped(tokens: [Token]) -> [Token] {
  tokens.map(token => if token is :gap(:space, _) { Token.character(" ") } else { token })
}

// Whether another layout draws a span's first and last characters, which it might have dropped.
pub spec fn has_ends(from: [Token], span: Span, to: [Token]) -> Bool {
  all = offsets(from)
  if span.start < span.end <= all.size {
    offsets(to).has(all[span.start]) and offsets(to).has(all[span.end - 1])
  } else {
    true
  }
}

// Whether a span has every character but the spaces of one that was picked in the first layout.
pub spec fn includes(tokens: [Token], span: Span, first: [Token], picked: Span) -> Bool {
  every offset, text in plain(first) {
    if holds(first, picked, offset) and text != " " { holds(tokens, span, offset) }
  }
}

// Whether places in two layouts have the same characters before them, but for spaces.
pub spec fn parts_alike(a: [Token], in_a: Int, b: [Token], in_b: Int) -> Bool {
  every i, offset in offsets(a) {
    every j, other in offsets(b) {
      if offset == other and plain(a)[offset] != " " { (i < in_a) == (j < in_b) }
    }
  }
}
