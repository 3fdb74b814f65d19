// What a Shift-click extends from, after a finger has been on a handle.

import ../textselect { Action, Point, Selector }
import ./helpers/gestures { click, dragged, shift_click, touch }
import ./helpers/samples { at, plain_page }

fn with_two_three() -> Selector { dragged(plain_page(), at(40, 5), at(50, 25)) }

fn touch_handle(edit selector: Selector, point: Point, ending: Action = :up) {
  touch(edit selector, :down, point, 5s)
  expect selector.held_handle() is not none
  touch(edit selector, ending, point, 5s)
}

test "after a touch, a Shift-click extends from where the drag began" {
  var selector = with_two_three()
  touch_handle(edit selector, at(40, 10), each(Action.up, Action.cancel))
  shift_click(edit selector, at(80, 45))
  expect selector.text() == "two three four\nthe very"
}

test "after a touch, a Shift-click extends Select All from the start" {
  var selector = Selector(plain_page())
  selector.select_all()
  touch_handle(edit selector, at(0, 10))
  shift_click(edit selector, at(50, 25))
  expect selector.text() == "one two three"
}

test "after a touch, a Shift-click extends a double click by words" {
  var selector = Selector(plain_page())
  click(edit selector, at(45, 5), clicks: 2)
  touch_handle(edit selector, at(70, 10))
  shift_click(edit selector, at(61, 45))
  expect selector.text() == "two three four\nthe very"
}

test "once a handle has moved, even there and back, a Shift-click extends from the other" {
  var selector = with_two_three()
  touch(edit selector, :down, at(40, 10))
  touch(edit selector, :move, at(0, 10))
  touch(edit selector, :up, at(each(0, 40), 10))
  if each(false, true) { touch_handle(edit selector, at(50, 30)) }
  shift_click(edit selector, at(80, 45))
  expect selector.text() == " four\nthe very"
}

test "a finger that goes straight to the other handle hasn't moved its own" {
  var selector = with_two_three()
  touch(edit selector, :down, at(40, 10))
  touch(edit selector, :up, at(50, 30))
  shift_click(edit selector, at(80, 45))
  expect selector.text() == "two three four\nthe very"
}

test "a handle of a word follows a move that's within the word and the finger's allowance" {
  var selector = Selector(plain_page())
  click(edit selector, at(45, 5), clicks: 2)
  touch(edit selector, :down, at(40, 10))
  touch(edit selector, :move, at(50, 10))
  expect selector.text() == "wo"
}
