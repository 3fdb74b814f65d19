// Clicks, drags and Shift-clicks.

import ../textselect { Selector, Span }
import ./helpers/gestures { click, dragged, hold, send, shift_click }
import ./helpers/samples { at, mixed_page, paragraph, rect }

test "a drag selects the same characters in either direction" {
  (from, to) = each((at(52, 5), at(18, 25)), (at(18, 25), at(52, 5)))
  selector = dragged(mixed_page(), from, to)
  expect selector.text() == "wo three fo"
  expect selector.highlights() == [rect(50, 0, 140, 20), rect(0, 20, 20, 40)]
}

test "a drag through the margins crosses paragraphs, columns and cells" {
  var selector = Selector(mixed_page())
  send(edit selector, :down, at(-30, 25))
  send(edit selector, :move, at(500, 95))
  expect selector.text() == "four five\n\nleft side goes on\nright"
  send(edit selector, :move, at(500, 500))
  expect selector.text() == "four five\n\nleft side goes on\nright\na\tb\nc\td"
}

test "a drag into the left margin stops at the start of its own line" {
  var selector = Selector([paragraph("one"), paragraph("two", 0, 20)])
  send(edit selector, :down, at(30, 25))
  send(edit selector, :up, at(-50, 25))
  expect selector.text() == "two"
}

test "a press on an unselectable part starts a selection as a margin would" {
  var selector = Selector([:unselectable(paragraph("header")), paragraph("##one two", 0, 20)])
  send(edit selector, :down, at(5, each(10, 30)))
  send(edit selector, :up, at(50, 30))
  expect selector.text() == "one"
}

test "the selection stays once the press has ended, until the next click" {
  var selector = Selector(mixed_page())
  send(edit selector, :down, at(0, 5))
  send(edit selector, :move, at(30, 5))
  expect selector.is_dragging()
  if each(true, false) {
    send(edit selector, :up, at(30, 5))
  } else {
    send(edit selector, :cancel, at(0, 0))
  }

  send(edit selector, :move, at(90, 25))
  expect selector.text() == "one" and not selector.is_dragging()
  send(edit selector, :down, at(0, 5))
  expect selector.text() == "" and selector.highlights().is_empty()
}

test "selecting everything or nothing ends a drag" {
  var selector = Selector([paragraph("ab#"), paragraph("c", 0, 20)])
  send(edit selector, :down, at(10, 5))
  selector.select_all()
  send(edit selector, :move, at(10, 5))
  expect selector.text() == "ab\nc" and selector.span() == Span { start: 0, end: 3 }
  selector.clear()
  expect selector.text() == ""
}

test "an empty document takes clicks" {
  var selector = Selector([])
  hold(edit selector, each(1..4), at(5, 5))
  send(edit selector, :up, at(50, 50))
  expect selector.text() == "" and selector.highlights().is_empty()
}

test "a double click takes the word under the pointer, even at its far edge" {
  var selector = Selector(mixed_page())
  hold(edit selector, 2, at(each(40, 69), 5))
  expect selector.text() == "two"
}

test "a drag from a double click goes by words, and keeps the first on either side" {
  var selector = Selector(mixed_page())
  hold(edit selector, 2, at(55, 5))
  send(edit selector, :move, at(81, 5))
  expect selector.text() == "two three"
  send(edit selector, :move, at(29, 5))
  expect selector.text() == "one two"
  send(edit selector, :up, at(41, 5))
  expect selector.text() == "two"
}

test "a drag from a triple click goes by paragraphs" {
  var selector = Selector(mixed_page())
  hold(edit selector, 3, at(5, 85))
  expect selector.text() == "left side goes on"
  send(edit selector, :move, at(85, 25))
  expect selector.text() == "one two three four five\n\nleft side goes on"
}

test "a double click on a blank line selects nothing until it's dragged" {
  var selector = Selector(mixed_page())
  hold(edit selector, 2, at(5, 45))
  expect selector.text() == ""
  send(edit selector, :move, at(5, 65))
  expect selector.text() == "left"
}

test "Shift extends from where the selection began, in the same unit" {
  var selector = Selector(mixed_page())
  shift_click(edit selector, at(50, 5))
  shift_click(edit selector, at(90, 5))
  expect selector.text() == "wo t"
  click(edit selector, at(90, 5), clicks: 2)
  shift_click(edit selector, at(15, 5))
  expect selector.text() == "one two three"
}

test "a Shift-click isn't counted as a click, and ends the count of those before it" {
  var selector = Selector([paragraph("one two three |four five six")])
  click(edit selector, at(55, 10))
  shift_click(edit selector, at(55, 10))
  send(edit selector, :down, at(55, 10))
  expect selector.text() == ""
}

test "a Shift-click isn't counted as a click, even with nothing to extend" {
  var selector = Selector([paragraph("one two three |four five six")])
  shift_click(edit selector, at(55, 10))
  send(edit selector, :down, at(55, 10))
  expect selector.text() == ""
}

test "a press is counted with the one before, even if that one's release was lost" {
  var selector = Selector(mixed_page())
  for copied in ["", "two", "one two three four five"] {
    send(edit selector, :down, at(55, 5))
    expect selector.text() == copied
  }
}
