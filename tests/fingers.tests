// Taps, long presses, and several pointers at once.

import ../textselect { Action, Options, Pointer, PointerEvent, Selector }
import ./helpers/gestures { send, tap, touch }
import ./helpers/samples { at, mixed_page, paragraph }

const one_line = "one two three four"

test "a tap clears the selection" {
  var selector = Selector(mixed_page())
  selector.select_all()
  tap(edit selector, at(55, 65), 0s)
  expect selector.text() == ""
}

test "taps are counted like clicks, though each has its own finger number" {
  var selector = Selector(mixed_page())
  tap(edit selector, at(55, 5), 0s, 1)
  tap(edit selector, at(65, 10), 200ms, 2)
  expect selector.text() == "two"
  tap(edit selector, at(55, 5), 400ms, 3)
  expect selector.text() == "one two three four five"
}

test "a click and a tap don't make a double click" {
  var selector = Selector(mixed_page())
  tap(edit selector, at(55, 5), 0s)
  send(edit selector, :down, at(55, 5), time: 100ms)
  expect selector.text() == ""
}

test "a long press selects a word, and then drags by words" {
  var selector = Selector(mixed_page())
  touch(edit selector, :down, at(55, 5), 1s)
  touch(edit selector, :move, at(60, 8), 1.2s)
  expect selector.next_tick() == 1.5s
  selector.tick(1499ms)
  expect selector.text() == "" and not selector.is_dragging()
  selector.tick(1.5s)
  expect selector.text() == "two" and selector.is_dragging() and selector.next_tick() is none
  touch(edit selector, :up, at(5, 25), 2s)
  expect selector.text() == "two three four"
}

test "a long press is noticed at the next event if nobody ticks" {
  var selector = Selector(mixed_page())
  touch(edit selector, :down, at(55, 5), 0s)
  touch(edit selector, :up, at(55, 5), 500ms)
  expect selector.text() == "two"
}

test "a long press isn't the first half of a double tap" {
  var selector =
    Selector([paragraph(one_line)], Options { multi_click_time: 5s, handle_reach: 5.0 })
  touch(edit selector, :down, at(55, 10), 0s)
  touch(edit selector, :up, at(55, 10), 1s)
  tap(edit selector, at(55, 10), 2s)
  expect selector.text() == ""
}

test "a long press and a handle's reach follow the options" {
  var selector =
    Selector([paragraph(one_line)], Options { long_press_time: 100ms, handle_reach: 5.0 })
  touch(edit selector, :down, at(55, 10), 0s)
  expect selector.next_tick() == 100ms
  touch(edit selector, :up, at(55, 10), 100ms)
  tap(edit selector, at(75, 10), 1s)
  expect selector.text() == "two"
  tap(edit selector, at(76, 10), 2s)
  expect selector.text() == ""
}

test "a scroll or a pinch leaves the selection alone" {
  var selector = Selector(mixed_page())
  selector.select_all()
  all = selector.span()
  touch(edit selector, :down, at(55, 65), 0s)
  match each(0..3) {
    0 => touch(edit selector, :move, at(55, 85), 100ms)
    1 => touch(edit selector, :cancel, at(55, 65), 600ms)
    else => touch(edit selector, :down, at(90, 65), 100ms, 2)
  }

  selector.tick(1s)
  touch(edit selector, :up, at(55, 65), 1s)
  touch(edit selector, :up, at(90, 65), 1s, 2)
  expect selector.span() == all
}

test "other pointers don't disturb a drag, until the mouse is pressed" {
  var selector = Selector(mixed_page())
  touch(edit selector, :down, at(55, 5), 0s)
  selector.tick(1s)
  tap(edit selector, at(5, 65), 1s, 2)
  send(edit selector, :move, at(5, 65), time: 1s)
  touch(edit selector, :move, at(90, 5), 2s)
  expect selector.text() == "two three"
  send(edit selector, :down, at(0, 65), time: 3s)
  touch(edit selector, :up, at(90, 5), 3s)
  send(edit selector, :move, at(40, 65), time: 3s)
  expect selector.text() == "left"
}

test "a third finger is ignored, as the second is" {
  var selector = Selector([paragraph(one_line)])
  selector.select_all()
  lifted = each(100ms, 1s)
  for finger in 1..4 { touch(edit selector, :down, at(30 * finger, 10), 0s, finger) }
  for finger in 1..4 {
    touch(edit selector, :up, at(30 * finger, 10), lifted, finger)
  }

  expect selector.text() == one_line
}

test "a finger that goes down again beside another doesn't carry on with its old drag" {
  var selector = Selector([paragraph(one_line)])
  touch(edit selector, :down, at(15, 10), 0s)
  selector.tick(1s)
  touch(edit selector, :down, at(55, 10), 1s, 2)
  tap(edit selector, at(155, 10), 2s)
  expect selector.text() == "one"
}

test "clearing gets over a finger whose release was lost" {
  var selector = Selector([paragraph(one_line)])
  touch(edit selector, :down, at(15, 10), 0s)
  selector.clear()
  touch(edit selector, :down, at(55, 10), 1s, 2)
  selector.tick(2s)
  expect selector.text() == "two"
}

type PointerNumber = Int where 0 <= it <= 3

// Each touch puts a pointer down or lifts it, or else moves it. Pointer 0 is the mouse.
type Touch { pointer: PointerNumber, is_move: Bool, is_canceled: Bool, is_slow: Bool, x: u8 }

test "a finger is heeded just if no other pointer is down" (touches: [Touch; 16]) {
  var selector = Selector([paragraph("one two three four five six")])
  var down = Set<Int>(), ignored = Set<Int>(), time = 0s
  selector.select_all()
  for touch in touches {
    time += if touch.is_slow { 1s } else { 10ms }
    selector.tick(time)
    (number, before, was_dragging) = (touch.pointer, selector.span(), selector.is_dragging())
    pointer: Pointer = if number == 0 { :mouse } else { :finger(number) }
    action: Action = if not down.has(number) {
      :down
    } else if touch.is_move {
      :move
    } else if touch.is_canceled {
      :cancel
    } else {
      :up
    }

    if action is :down and number > 0 and down.size > 0 { _ = ignored.add(number) }
    selector.send(PointerEvent { action, point: at(Int(touch.x), 10), time, pointer })
    if ignored.has(number) {
      expect selector.span() == before and selector.is_dragging() == was_dragging
      expect selector.next_tick() is none or action is not :down
    } else if action is :down {
      expect selector.is_dragging() or selector.next_tick() is not none
    }

    if action is :down { _ = down.add(number) }
    if action is :up | :cancel {
      _ = down.swap_remove(number)
      _ = ignored.swap_remove(number)
    }
  }
}
