// When a press starts to drag, in examples and with an unsteady hand on generated pages.

import ../textselect { Action, Options, Point, Pointer, PointerEvent, Selector, Span }
import ./helpers/gestures { click, hold, send, tap, touch }
import ./helpers/pages { Page, Sections }
import ./helpers/samples { at, paragraph, rect }

// Only a press that picks a word or a paragraph has an allowance.
table Kind     | pointer: Pointer | presses: Int | has_allowance: Bool {
  click        | :mouse           | 1            | false
  shift_click  | :mouse           | 3            | false
  double_click | :mouse           | 2            | true
  triple_click | :mouse           | 3            | true
  long_press   | :finger(1)       | 1            | true
  double_tap   | :finger(1)       | 2            | true
  triple_tap   | :finger(1)       | 3            | true
}

// A way from where the press went down, in fifths of its allowance, so that some land right on it.
type Fifths = Int where -6 <= it <= 6
type Drift { right: Fifths, down: Fifths }

const options = Options { mouse_slop: 5.0, finger_slop: 20.0 }

fn Drift.from(self, origin: Point, pointer: Pointer) -> Point {
  fifth = if pointer is :mouse { 1 } else { 4 }
  Point { x: origin.x + F64(@right * fifth), y: origin.y + F64(@down * fifth) }
}

// Any earlier presses are a little to one side, since the allowance is around the last.
fn pressed(page: Page, kind: Kind, origin: Point) -> Selector {
  var selector = Selector(page.blocks, options)
  pointer = kind.pointer
  beside = Drift { right: 3, down: 0 }.from(origin, pointer)
  for _ in 1..kind.presses {
    for action in [Action.down, Action.up] {
      selector.send(PointerEvent { action, point: beside, time: 0s, pointer })
    }
  }

  is_extending = kind is :shift_click
  selector.send(PointerEvent { action: :down, point: origin, time: 0s, pointer, is_extending })
  selector.tick(1s)
  selector
}

// What a drag to this point holds, which is what a Shift-click there would.
fn extended(take selector: Selector, point: Point) -> Span {
  selector.send(PointerEvent { action: :down, point, time: 1s, is_extending: true })
  selector.span()
}

test "a press holds what it picked until it leaves its allowance, and drags from then on" (
  sections: Sections,
  across: u8,
  down: u8,
  path: List<Drift>,
) {
  page = Page(sections)
  kind = each(Kind.all)
  origin = at(Int(across) * 37 % 60, Int(down) * 53 % (page.height + 1))
  start = pressed(page, kind, origin)
  var selector = copy start, is_drag = not kind.has_allowance
  for index, drift in path {
    if drift.right.pow(2) + drift.down.pow(2) > 25 { is_drag = true }
    point = drift.from(origin, kind.pointer)
    action: Action = if index == path.size - 1 { :up } else { :move }
    selector.send(PointerEvent { action, point, time: 1s, pointer: kind.pointer })
    expect selector.span() == if is_drag { extended(start, point) } else { start.span() }
  }
}

const two_lines = "one two three |four five six"

test "a long press that drifts onto the next line holds just its word" {
  var selector = Selector([paragraph(two_lines)])
  touch(edit selector, :down, at(55, 18), 0s)
  touch(edit selector, :move, at(55, 21), 200ms)
  selector.tick(500ms)
  touch(edit selector, :up, at(55, 21), 700ms)
  expect selector.text() == "two" and selector.highlights() == [rect(40, 0, 70, 20)]
}

test "a double tap that drifts holds just its word" {
  var selector = Selector([paragraph(two_lines)])
  tap(edit selector, at(55, 18), 0s)
  touch(edit selector, :down, at(55, 18), 200ms)
  touch(edit selector, :up, at(55, 21), 250ms)
  expect selector.text() == "two"
}

test "a double click that drifts holds just its word" {
  var selector = Selector([paragraph(two_lines)])
  hold(edit selector, 2, at(68, 10))
  send(edit selector, :up, at(71, 10))
  expect selector.text() == "two"
}

test "a long press drags once it's past its allowance, even if it comes back" {
  var selector = Selector([paragraph(two_lines)])
  touch(edit selector, :down, at(55, 18), 0s)
  selector.tick(500ms)
  touch(edit selector, :move, at(55, 34), 600ms)
  expect selector.text() == "two"
  touch(edit selector, :move, at(55, 35), 700ms)
  expect selector.text() == "two three four five"
  touch(edit selector, :up, at(55, 21), 800ms)
  expect selector.text() == "two three four five"
}

test "a single press can pick one narrow letter" {
  var selector = Selector([paragraph(two_lines)])
  send(edit selector, :down, at(44, 10))
  send(edit selector, :up, at(46, 10))
  expect selector.text() == "t"
}

test "a Shift-click follows the smallest move, even by words" {
  var selector = Selector([paragraph(two_lines)])
  click(edit selector, at(15, 10), clicks: 2)
  selector.send(PointerEvent { action: :down, point: at(69, 10), time: 1s, is_extending: true })
  send(edit selector, :up, at(70, 10), time: 1s)
  expect selector.text() == "one two "
}
