// What the claims mean by the same text in another layout. It's never run.

part proofs/wraps

import ../offsets { ExactOffset }
import ../spans { Span }
import ./copies { copy_after, copy_of, crossed, empty_cells, shown }
import ./tokens { Token, characters, position, position_is }

// The text that layouts are compared by. A dropped space is a space. Other breaks don't count, and
// nor does where one character ends and the next begins.
pub spec fn plain(tokens: [Token]) -> [u8] {
  last = tokens.last() else return []
  plain(tokens[..tokens.size - 1]) + bytes_of(last)
}

pub spec fn bytes_of(token: Token) -> [u8] {
  match token {
    :character(bytes) => bytes
    :gap(:space, _) => [' ']
    :gap(_, _) => []
  }
}

// Counts the characters with no text that come after the last byte.
pub spec fn empties(tokens: [Token]) -> Int {
  claim result >= 0

  last = tokens.last() else return 0
  if not bytes_of(last).is_empty() { return 0 }
  empties(tokens[..tokens.size - 1]) + if last is :character(_) { 1 } else { 0 }
}

// The offset that's just after these tokens.
pub spec fn reached(tokens: [Token]) -> ExactOffset {
  ExactOffset { bytes: plain(tokens).size, empties: empties(tokens) }
}

// The offset that's just before the byte with this number.
pub spec fn before_byte(bytes: Int) -> ExactOffset { ExactOffset { bytes, is_past_empties: true } }

// The offset at which a character starts, if it comes next.
pub spec fn next_start(tokens: [Token], bytes: [u8]) -> ExactOffset {
  if bytes.is_empty() { reached(tokens) } else { before_byte(plain(tokens).size) }
}

// The offset at which each character starts.
pub spec fn starts(tokens: [Token]) -> [ExactOffset] {
  claim result.size == characters(tokens)
  claim every start in result {
    0 <= start.bytes and 0 <= start.empties and (start.empties == 0 or not start.is_past_empties)
  }

  last = tokens.last() else return []
  earlier = tokens[..tokens.size - 1]
  starts(earlier) + if last is :character(bytes) { [next_start(earlier, bytes)] } else { [] }
}

// The offset at which each character ends.
pub spec fn ends(tokens: [Token]) -> [ExactOffset] {
  claim result.size == characters(tokens)
  claim every index, end in result {
    starts(tokens)[index] < end <= reached(tokens) and not end.is_past_empties and 0 <= end.empties
  }

  claim every j in 0..result.size {
    every i in 0..j { result[i] <= starts(tokens)[j] }
  }

  last = tokens.last() else return []
  ends(tokens[..tokens.size - 1]) + if last is :character(_) { [reached(tokens)] } else { [] }
}

// Whether an offset is between the two characters that a place is between.
pub spec fn is_at(tokens: [Token], offset: ExactOffset, place: Int) -> Bool {
  0 <= place <= characters(tokens)
    and (place == 0 or ends(tokens)[place - 1] <= offset)
    and (place == characters(tokens) or offset <= starts(tokens)[place])
}

// Whether an offset falls inside a character, as between the letters of a ligature.
pub spec fn is_inside(tokens: [Token], offset: ExactOffset, index: Int) -> Bool {
  0 <= index < characters(tokens) and starts(tokens)[index] < offset < ends(tokens)[index]
}

pub spec fn cuts(tokens: [Token], offset: ExactOffset) -> Bool {
  any index in 0..characters(tokens) { is_inside(tokens, offset, index) }
}

// Whether a character of one layout has any of the text from a span's first character to its last
// in another.
pub spec fn shares(from: [Token], span: Span, to: [Token], index: Int) -> Bool {
  span.start < span.end <= characters(from)
    and 0 <= index < characters(to)
    and starts(from)[span.start] < ends(to)[index]
    and starts(to)[index] < ends(from)[span.end - 1]
}

// Whether `kept` is what a selection should become in a new layout. If the text up to its end is
// the same, that's each character with any of its text. It only goes beyond those at an end that
// falls inside a character, whose accents it then takes too.
pub spec fn is_carried(from: [Token], span: Span, to: [Token], kept: Span) -> Bool {
  if span.is_empty() or span.end > characters(from) { return kept.is_empty() }
  (start, end) = (starts(from)[span.start], ends(from)[span.end - 1])
  if not agree(from, to, end.bytes) { return kept.is_empty() }
  kept.end <= characters(to)
    and (every index in 0..characters(to) {
      if shares(from, span, to, index) { kept.start <= index < kept.end }
    })
    and if not kept.is_empty() {
      (cuts(to, start) or is_at(to, start, kept.start))
        and (cuts(to, end) or is_at(to, end, kept.end))
    }
}

pub spec fn agree(a: [Token], b: [Token], end: Int) -> Bool {
  0 <= end <= plain(a).size and end <= plain(b).size and plain(a)[..end] == plain(b)[..end]
}

// The document as it would be if no space had been dropped, and each byte were a character. Two
// layouts differ only in their wraps and ligatures if this is the same for both.
pub spec fn unwrapped(tokens: [Token]) -> [Token] { tokens.flat_map(token => pieces(token)) }

spec fn pieces(token: Token) -> [Token] {
  bytes = bytes_of(token)
  if bytes.is_empty() { [token] } else { bytes.map(byte => Token.character([byte])) }
}

// Whether another layout has characters that start and end where a span does. It might have dropped
// a space there, or made a ligature.
pub spec fn has_ends(from: [Token], span: Span, to: [Token]) -> Bool {
  if span.start < span.end <= characters(from) {
    starts(to).has(starts(from)[span.start]) and ends(to).has(ends(from)[span.end - 1])
  }
}

// Whether a byte of the text is anywhere from a span's first character to its last.
pub spec fn holds(tokens: [Token], span: Span, at: Int) -> Bool {
  span.start < span.end <= characters(tokens)
    and starts(tokens)[span.start].bytes <= at < ends(tokens)[span.end - 1].bytes
}

// Whether a span has all the text but the spaces of one that was picked in the first layout.
pub spec fn includes(tokens: [Token], span: Span, first: [Token], picked: Span) -> Bool {
  every at, byte in plain(first) {
    if holds(first, picked, at) and byte != ' ' { holds(tokens, span, at) }
  }
}

// Counts the bytes up to the end of the character before a place.
pub spec fn bytes_before(tokens: [Token], place: Int) -> Int {
  if 0 < place <= characters(tokens) { ends(tokens)[place - 1].bytes } else { 0 }
}

// Whether there's nothing but spaces between a place and the position after so many bytes.
pub spec fn parts_alike(tokens: [Token], place: Int, bytes: Int) -> Bool {
  every at, byte in plain(tokens) {
    if byte != ' ' { (at < bytes_before(tokens, place)) == (at < bytes) }
  }
}

// Whether another layout divides the text into characters in the same way at a place, and among
// any spaces there.
pub spec fn divides_alike(first: [Token], place: Int, other: [Token]) -> Bool {
  every bytes in 0..=plain(first).size {
    if parts_alike(first, place, bytes) {
      cuts(other, before_byte(bytes)) == cuts(first, before_byte(bytes))
    }
  }
}
