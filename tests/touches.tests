// What a Shift-click extends from, after a finger has been on a handle.

import ../textselect { Action, PointerEvent, Selector }
import ./helpers/gestures { click, send }
import ./helpers/samples { at, plain_page }

fn with_two_three() -> Selector {
  var selector = Selector(plain_page())
  send(edit selector, :down, 40, 5)
  send(edit selector, :up, 50, 25)
  selector
}

fn touch(edit selector: Selector, x: Int, y: Int, ending: Action = :up) {
  selector.send(PointerEvent { action: :down, point: at(x, y), time: 5s, pointer: :finger(1) })
  expect selector.held_handle() is not none
  selector.send(PointerEvent { action: ending, point: at(x, y), time: 5s, pointer: :finger(1) })
}

// Returns the copy.
fn shift_click(edit selector: Selector, x: Int, y: Int) -> Text {
  click(edit selector, x, y, is_extending: true)
  selector.text()
}

test "after a touch, a Shift-click extends from where the drag began" {
  var selector = with_two_three()
  touch(edit selector, 40, 10, each(Action.up, Action.cancel))
  expect shift_click(edit selector, 80, 45) == "two three four\nthe very"
}

test "after a touch, a Shift-click extends Select All from the start" {
  var selector = Selector(plain_page())
  selector.select_all()
  touch(edit selector, 0, 10)
  expect shift_click(edit selector, 50, 25) == "one two three"
}

test "after a touch, a Shift-click extends a double click by words" {
  var selector = Selector(plain_page())
  for _ in 0..2 { click(edit selector, 45, 5) }
  touch(edit selector, 70, 10)
  expect shift_click(edit selector, 61, 45) == "two three four\nthe very"
}

test "once a handle has moved, even there and back, a Shift-click extends from the other" {
  var selector = with_two_three()
  send(edit selector, :down, 40, 10, :finger(1))
  send(edit selector, :move, 0, 10, :finger(1))
  send(edit selector, :up, each(0, 40), 10, :finger(1))
  if each(false, true) { touch(edit selector, 50, 30) }
  expect shift_click(edit selector, 80, 45) == " four\nthe very"
}

test "a finger that goes straight to the other handle hasn't moved its own" {
  var selector = with_two_three()
  send(edit selector, :down, 40, 10, :finger(1))
  send(edit selector, :up, 50, 30, :finger(1))
  expect shift_click(edit selector, 80, 45) == "two three four\nthe very"
}

test "a handle of a word follows a move that's within the word and the finger's allowance" {
  var selector = Selector(plain_page())
  for _ in 0..2 { click(edit selector, 45, 5) }
  send(edit selector, :down, 40, 10, :finger(1))
  send(edit selector, :move, 50, 10, :finger(1))
  expect selector.text() == "wo"
}
