// A selection's two ends, as pointers leave them and as a program sets them.

import ../textselect { Action, BadPlace, Selector, Span }
import ./helpers/gestures { caret_of, click, ends_of, send, shift_click, touch }
import ./helpers/samples { at, drawn, paragraph, ragged_page }

test "ends can be set in either order, and a Shift-click extends from the fixed one" {
  var selector = Selector(ragged_page())
  selector.set_ends(13, 4)
  expect selector.set_ends(0, 24) fails BadPlace { place: 24, last: 23 }
  expect selector.text() == "two, go thr" and selector.span() == Span { start: 4, end: 13 }
  expect ends_of(selector) == (13, 4) and caret_of(selector) == (40, 0)
  shift_click(edit selector, at(30, 65))
  expect selector.text() == "ee four\nend" and ends_of(selector) == (13, 23)
}

test "setting the ends ends a drag, unless it's refused" {
  var selector = Selector(ragged_page())
  send(edit selector, :down, at(0, 5))
  (fixed, free) = each((-1, 3), (3, -1), (24, 3), (3, Int.max_value()))
  expect selector.set_ends(fixed, free) fails BadPlace { .. }
  send(edit selector, :move, at(30, 5))
  expect ends_of(selector) == (0, 3)
  selector.set_ends(23, 20)
  send(edit selector, :move, at(50, 5))
  expect ends_of(selector) == (23, 20) and not selector.is_dragging()
}

test "an end inside a letter moves outward, and equal ends move after its accents" {
  var selector = Selector(drawn("e,´,´,ffi,#,x"))
  (set, got) = each(
    ((1, 4), (0, 4)),
    ((4, 1), (4, 0)),
    ((0, 1), (0, 3)),
    ((2, 1), (3, 0)),
    ((1, 1), (3, 3)),
    ((0, 0), (0, 0)),
  )

  selector.set_ends(set.0, set.1)
  expect ends_of(selector) == got
}

test "there are no ends until a click, nor after a tap or clearing" {
  var selector = Selector(ragged_page())
  expect selector.ends() is none
  click(edit selector, at(61, 5))
  expect ends_of(selector) == (6, 6)
  if each(true, false) {
    selector.clear()
  } else {
    for action in [Action.down, Action.up] { touch(edit selector, action, at(61, 5)) }
  }

  expect selector.ends() is none
}

test "the free end is the later one, until a pointer moves the other" {
  var selector = Selector(ragged_page())
  selector.select_all()
  expect ends_of(selector) == (0, 23)
  click(edit selector, at(45, 5))
  send(edit selector, :down, at(45, 5))
  expect ends_of(selector) == (4, 7)
  for (x, y, wanted) in [(5, 5, (7, 0)), (45, 5, (7, 4)), (5, 25, (4, 10)), (45, 5, (4, 7))] {
    send(edit selector, :move, at(x, y))
    expect ends_of(selector) == wanted
  }
}

test "what's set has handles, and the one that a finger moves becomes the free end" {
  var selector = Selector(ragged_page())
  selector.set_ends(4, 13)
  touch(edit selector, :down, at(40, 10))
  touch(edit selector, :move, at(41, 10))
  expect selector.held_handle() == :start and ends_of(selector) == (4, 13)
  touch(edit selector, :move, at(10, 10))
  expect ends_of(selector) == (13, 1)
  touch(edit selector, :up, at(10, 70))
  expect ends_of(selector) == (13, 21)
}

test "what's set extends from its fixed end, even after a touch on that end's handle" {
  var selector = Selector(ragged_page())
  selector.set_ends(4, 13)
  for action in [Action.down, Action.up] { touch(edit selector, action, at(40, 10)) }
  shift_click(edit selector, at(30, 65))
  expect ends_of(selector) == (4, 23)
}

test "a new layout keeps which end is free" {
  var selector = Selector(ragged_page())
  selector.set_ends(13, 4)
  selector.set_blocks([paragraph("one two, go three four")])
  expect ends_of(selector) == (15, 4)
}
