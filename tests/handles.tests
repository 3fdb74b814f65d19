// Where the handles stand, how a finger takes and moves one, and what a Shift-click then extends
// from.

import ../textselect { Action, Handle, Handles, Line, Point, Rect, Selector }
import ./helpers/gestures { click, dragged, page_with_word, send, shift_click, tap, touch }
import ./helpers/samples { at, grid, line, mixed_line, mixed_page, plain_page }

fn bar(x: F64, top: F64) -> Handle {
  Handle { x, top, bottom: top + 20.0, direction: :left_to_right }
}

test "handles stand at the first and last highlighted characters" {
  var selector = Selector(mixed_page())
  expect selector.handles() is none
  send(edit selector, :down, at(500, 5))
  send(edit selector, :up, at(-5, 65))
  expect selector.handles() == Handles { start: bar(0.0, 20.0), end: bar(90.0, 20.0) }
}

test "a handle that's held by its knob moves by characters, and stays on its line" {
  var selector = page_with_word()
  touch(edit selector, :down, at(75, 35), 2s)
  expect selector.text() == "two" and selector.held_handle() == :end and selector.is_dragging()
  touch(edit selector, :move, at(105, 35), 3s)
  expect selector.text() == "two th"
  touch(edit selector, :up, at(45, 55), 4s)
  expect selector.text() == "two three four" and selector.held_handle() is none
}

test "a handle crosses over the other, and the selection never vanishes" {
  var selector = page_with_word()
  touch(edit selector, :down, at(40, 30), 2s)
  touch(edit selector, :move, at(60, 30), 2s)
  touch(edit selector, :move, at(70, 30), 2s)
  expect selector.text() == "o" and selector.held_handle() == :start
  touch(edit selector, :move, at(130, 30), 2s)
  expect selector.text() == " three" and selector.held_handle() == :end
  expect selector.handles() == Handles { start: bar(70.0, 0.0), end: bar(130.0, 0.0) }
  touch(edit selector, :up, at(0, 30), 2s)
  expect selector.text() == "one two"
}

test "a handle can be dragged into a table" {
  var selector = page_with_word()
  touch(edit selector, :down, at(70, 10), 2s)
  touch(edit selector, :up, at(150, 110), 3s)
  expect selector.text() == "two three four five\n\nleft side goes on\nright\na\tb"
}

test "a handle can be dragged to the largest coordinate that there is" {
  var huge = line("ab")
  huge.characters[0].rect.right = 1e308
  huge.characters[1].rect = Rect { ..huge.characters[0].rect, left: 1e308, right: 1.1e308 }
  var selector = Selector([:paragraph([huge])])
  selector.select_all()
  touch(edit selector, :down, at(0, 10), 0s)
  far = Point { x: F64.max_value(), y: 10.0 }
  touch(edit selector, :move, far)
  expect selector.text() == "ab"
}

test "a handle stays on a line that has a drop cap, though others are beside its bar" {
  var first = Line { ..line("Tone two three"), rect: none }
  first.characters[0].rect.bottom = 60.0
  beside = [line("second line", 10, 20), line("third line", 10, 40)]
  var selector = Selector([:paragraph([first, beside[0], beside[1]])])
  click(edit selector, at(15, 10), clicks: 2)
  touch(edit selector, :down, at(40, 70), 2s)
  touch(edit selector, :up, at(80, 70), 3s)
  expect selector.text() == "Tone two"
}

test "a finger that's out of reach of the handles is a tap" {
  var selector = page_with_word()
  tap(edit selector, at(94, 10), 2s)
  expect selector.text() == "two"
  tap(edit selector, at(95, 10), 3s)
  expect selector.text() == ""
}

test "a double tap selects a word that's within reach of a handle" {
  var selector = page_with_word()
  tap(edit selector, at(85, 5), 2s)
  tap(edit selector, at(85, 5), 2.2s)
  expect selector.text() == "three"
}

test "two quick nudges of a handle aren't a double tap" {
  var selector = page_with_word()
  touch(edit selector, :down, at(70, 10), 2s)
  touch(edit selector, :up, at(80, 10), 2.1s)
  touch(edit selector, :down, at(80, 10), 2.2s)
  touch(edit selector, :up, at(90, 10), 2.3s)
  expect selector.text() == "two t"
}

test "where two directions meet, touching a handle doesn't move it" {
  var selector = Selector([:paragraph([mixed_line("abc DEFGH ijk", [0, 1, 2, 3, 8, 7, 6, 5, 4])])])
  click(edit selector, at(65, 5), clicks: 2)
  expect selector.handles() == Handles {
    start: Handle { ..bar(90.0, 0.0), direction: :right_to_left },
    end: Handle { ..bar(40.0, 0.0), direction: :right_to_left },
  }

  tap(edit selector, at(each(40, 90), 30), 1s)
  expect selector.text() == "DEFGH"
}

test "touching a handle doesn't move it, even where its text spills into the next cell" {
  var selector = Selector([grid(["overflowing text,b"])])
  click(edit selector, at(5, 10), clicks: 3)
  touch(edit selector, :down, at(160, 10), 2s)
  touch(edit selector, :up, at(each(160, 161), 10), 3s)
  expect selector.text() == "overflowing text"
}

fn with_two_three() -> Selector { dragged(plain_page(), at(40, 5), at(50, 25)) }

fn touch_handle(edit selector: Selector, point: Point, ending: Action = :up) {
  touch(edit selector, :down, point, 5s)
  expect selector.held_handle() is not none
  touch(edit selector, ending, point, 5s)
}

test "after a touch, a Shift-click extends from where the drag began" {
  var selector = with_two_three()
  touch_handle(edit selector, at(40, 10), each(Action.up, Action.cancel))
  shift_click(edit selector, at(80, 45))
  expect selector.text() == "two three four\nthe very"
}

test "after a touch, a Shift-click extends Select All from the start" {
  var selector = Selector(plain_page())
  selector.select_all()
  touch_handle(edit selector, at(0, 10))
  shift_click(edit selector, at(50, 25))
  expect selector.text() == "one two three"
}

test "after a touch, a Shift-click extends a double click by words" {
  var selector = Selector(plain_page())
  click(edit selector, at(45, 5), clicks: 2)
  touch_handle(edit selector, at(70, 10))
  shift_click(edit selector, at(61, 45))
  expect selector.text() == "two three four\nthe very"
}

test "once a handle has moved, even there and back, a Shift-click extends from the other" {
  var selector = with_two_three()
  touch(edit selector, :down, at(40, 10))
  touch(edit selector, :move, at(0, 10))
  touch(edit selector, :up, at(each(0, 40), 10))
  if each(false, true) { touch_handle(edit selector, at(50, 30)) }
  shift_click(edit selector, at(80, 45))
  expect selector.text() == " four\nthe very"
}

test "a finger that goes straight to the other handle hasn't moved its own" {
  var selector = with_two_three()
  touch(edit selector, :down, at(40, 10))
  touch(edit selector, :up, at(50, 30))
  shift_click(edit selector, at(80, 45))
  expect selector.text() == "two three four\nthe very"
}

test "a handle of a word follows a move that's within the word and the finger's allowance" {
  var selector = Selector(plain_page())
  click(edit selector, at(45, 5), clicks: 2)
  touch(edit selector, :down, at(40, 10))
  touch(edit selector, :move, at(50, 10))
  expect selector.text() == "wo"
}

test "a finger that slides into the margin beside its handle hasn't moved it" {
  var selector = dragged(plain_page(), at(100, 25), at(40, 5))
  touch(edit selector, :down, at(100, 30), 5s)
  expect selector.held_handle() == :end
  for action in [Action.move, Action.up] { touch(edit selector, action, at(200, 30), 5s) }
  shift_click(edit selector, at(0, 5))
  expect selector.text() == "one two three four"
}

test "a finger can take the handles of a mouse's selection" {
  var selector = with_two_three()
  tap(edit selector, at(70, 30), 5s)
  expect selector.text() == "two three"
  touch(edit selector, :down, at(70, 30), 10s)
  touch(edit selector, :move, at(70, -100), 10s)
  expect selector.text() == "one "
}
