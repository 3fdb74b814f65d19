// What the claims mean by the same text in another layout. It's never run.

import ./spans { Span }
import ./tokens { Token }

// The text that layouts are compared by. A dropped space is a space, and other breaks don't count.
// An offset is an index in this.
pub spec fn plain(tokens: [Token]) -> [Text] {
  last = tokens.last() else return []
  plain(tokens[..tokens.size - 1]) + match last {
    :character(text) => [text]
    :gap(:space, _) => [" "]
    :gap(_, _) => []
  }
}

// The offset of each character that's drawn.
pub spec fn offsets(tokens: [Token]) -> [Int] {
  claim every offset in result { 0 <= offset < plain(tokens).size }
  claim every j in 0..result.size {
    every i in 0..j { result[i] < result[j] }
  }

  last = tokens.last() else return []
  earlier = tokens[..tokens.size - 1]
  offsets(earlier) + if last is :character(_) { [plain(earlier).size] } else { [] }
}

// Whether an offset is anywhere from a span's first character to its last.
pub spec fn holds(tokens: [Token], span: Span, offset: Int) -> Bool {
  all = offsets(tokens)
  span.start < span.end <= all.size and all[span.start] <= offset <= all[span.end - 1]
}

// Whether an offset is between the two characters that a place is between.
pub spec fn is_at(tokens: [Token], offset: Int, place: Int) -> Bool {
  all = offsets(tokens)
  0 <= place <= all.size
    and 0 <= offset <= plain(tokens).size
    and (place == 0 or all[place - 1] < offset)
    and (place == all.size or offset <= all[place])
}

// Whether a new layout should keep what's at an offset selected. That's so if it was, and the text
// up to the selection's end is the same.
pub spec fn is_kept(from: [Token], span: Span, to: [Token], offset: Int) -> Bool {
  holds(from, span, offset) and agree(from, to, offsets(from)[span.end - 1] + 1)
}

pub spec fn agree(a: [Token], b: [Token], end: Int) -> Bool {
  end <= plain(a).size
    and end <= plain(b).size
    and every offset in 0..end { plain(a)[offset] == plain(b)[offset] }
}
