// A ligature is the same text as its letters. tests/reflow.tests tries that on generated layouts.

import ../textselect { Span }
import ./helpers/gestures { click, dragged, send, shift_click }
import ./helpers/samples { at, drawn, rect }

const joined = "a,n, ,o,ffi,c,e, ,h,e,r,e"
const split = "a,n, ,o,f,#|fi,c,e, ,h,e,r,e"

test "a word stays selected when a ligature before it is split, and when it's joined again" {
  var selector = dragged(drawn(joined), at(95, 5), at(95, 5))
  click(edit selector, at(95, 5))
  selector.set_blocks(drawn(split))
  expect selector.text() == "here" and selector.span() == Span { start: 9, end: 13 }
  expect selector.highlights() == [rect(40, 20, 80, 40)]
  selector.set_blocks(drawn(joined))
  expect selector.span() == Span { start: 8, end: 12 }
  selector.set_blocks(drawn(joined.replace("ffi", each("ffl", "\u{fb03}"))))
  expect selector.span().is_empty()
}

test "a selection that ends inside a ligature takes all of it, and keeps it when it's split" {
  var selector = dragged(drawn(split), at(0, 5), at(200, 5))
  expect selector.text() == "an of"
  selector.set_blocks(drawn(joined))
  expect selector.text() == "an offi" and selector.highlights() == [rect(0, 0, 50, 20)]
  selector.set_blocks(drawn(split))
  expect selector.text() == "an offi"
  expect selector.highlights() == [rect(0, 0, 50, 20), rect(0, 20, 10, 40)]
}

test "a selection that starts inside a ligature takes all of it" {
  var selector = dragged(drawn(split), at(0, 25), at(30, 25))
  expect selector.text() == "fice"
  selector.set_blocks(drawn(joined))
  expect selector.text() == "ffice" and selector.span() == Span { start: 4, end: 7 }
}

test "a drag carries on when a ligature in its first word is split" {
  var selector = dragged(drawn(joined), at(35, 5), at(35, 5))
  send(edit selector, :down, at(35, 5))
  selector.set_blocks(drawn(split))
  send(edit selector, :move, at(55, 25))
  expect selector.text() == "office here" and selector.is_dragging()
}

test "a click's place inside a ligature moves to its end, and stays there" {
  point = each(at(200, 5), at(0, 25))
  var selector = dragged(drawn(split), point, point)
  for text in [joined, split] { selector.set_blocks(drawn(text)) }
  expect selector.span().is_empty()
  shift_click(edit selector, at(0, 5))
  expect selector.text() == "an offi"
}

test "a selection or a click that moves to a ligature's end isn't parted from its accent" {
  var selector = dragged(drawn("o,f|f,i,\u{301},x"), at(each(0, 200), 5), at(200, 5))
  selector.set_blocks(drawn("o,ffi,\u{301},x"))
  if selector.span().is_empty() { shift_click(edit selector, at(0, 5)) }

  expect selector.text() == "offi\u{301}"
}

test "a selection takes an accent that's added as part of its last character" {
  var selector = dragged(drawn("e,x"), at(0, 5), at(10, 5))
  selector.set_blocks(drawn("e\u{301},x"))
  expect selector.text() == "e\u{301}"
}

test "a ligature may be drawn with characters that have no text" {
  var selector = dragged(drawn("f,f,i,c,e"), at(30, 5), at(50, 5))
  selector.set_blocks(drawn("ffi,,,c,e,"))
  expect selector.text() == "ce" and selector.span() == Span { start: 3, end: 5 }
  selector.set_blocks(drawn("f|fi,c,e"))
  expect selector.text() == "ce" and selector.span() == Span { start: 2, end: 4 }
}

test "characters with no text stay selected, or not, when a ligature is split" {
  (start, end) = (each(0..7), each(1..8))
  if end <= start { return }
  var selector = dragged(drawn(",fi,,,x,,"), at(10 * start, 5), at(10 * end, 5))
  selector.set_blocks(drawn(",f|i,,,x,,"))
  expect selector.span() == Span { start: start + Int(start > 1), end: end + Int(end > 1) }
}
