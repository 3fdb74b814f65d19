// When a press starts to drag, tried with an unsteady hand on generated pages.

import ../textselect { Action, Options, Point, Pointer, PointerEvent, Selector, Span }
import ./helpers/pages { Page, Sections }
import ./helpers/samples { at, paragraph }

// Only a press that picks a word or a paragraph has an allowance.
table Kind     | pointer: Pointer | presses: Int | has_allowance: Bool {
  click        | :mouse           | 1            | false
  shift_click  | :mouse           | 3            | false
  double_click | :mouse           | 2            | true
  triple_click | :mouse           | 3            | true
  long_press   | :finger(1)       | 1            | true
  double_tap   | :finger(1)       | 2            | true
  triple_tap   | :finger(1)       | 3            | true
}

// A way from where the press went down, in fifths of its allowance, so that some land right on it.
type Fifths = Int where -6 <= it <= 6
type Drift { right: Fifths, down: Fifths }

const options = Options { mouse_slop: 5.0, finger_slop: 20.0 }

fn Drift.from(self, origin: Point, pointer: Pointer) -> Point {
  fifth = if pointer is :mouse { 1 } else { 4 }
  Point { x: origin.x + F64(@right * fifth), y: origin.y + F64(@down * fifth) }
}

// Any earlier presses are a little to one side, since the allowance is around the last.
fn pressed(page: Page, kind: Kind, origin: Point) -> Selector {
  var selector = Selector(page.blocks, options)
  pointer = kind.pointer
  beside = Drift { right: 3, down: 0 }.from(origin, pointer)
  for _ in 1..kind.presses {
    for action in [Action.down, Action.up] {
      selector.send(PointerEvent { action, point: beside, time: 0s, pointer })
    }
  }

  is_extending = kind is :shift_click
  selector.send(PointerEvent { action: :down, point: origin, time: 0s, pointer, is_extending })
  selector.tick(1s)
  selector
}

// What a drag to this point holds, which is what a Shift-click there would.
fn extended(take selector: Selector, point: Point) -> Span {
  selector.send(PointerEvent { action: :down, point, time: 1s, is_extending: true })
  selector.span()
}

test "a press holds what it picked until it leaves its allowance, and drags from then on" (
  sections: Sections,
  across: u8,
  down: u8,
  path: List<Drift>,
) {
  page = Page(sections)
  kind = each(Kind.all)
  origin = at(Int(across) * 37 % 60, Int(down) * 53 % (page.height + 1))
  start = pressed(page, kind, origin)
  var selector = copy start, is_drag = not kind.has_allowance
  for index, drift in path {
    if drift.right.pow(2) + drift.down.pow(2) > 25 { is_drag = true }
    point = drift.from(origin, kind.pointer)
    action: Action = if index == path.size - 1 { :up } else { :move }
    selector.send(PointerEvent { action, point, time: 1s, pointer: kind.pointer })
    expect selector.span() == if is_drag { extended(start, point) } else { start.span() }
  }
}

type PointerNumber = Int where 0 <= it <= 3

// Each touch puts a pointer down or lifts it, or else moves it. Pointer 0 is the mouse.
type Touch { pointer: PointerNumber, is_move: Bool, is_canceled: Bool, is_slow: Bool, x: u8 }

test "a finger is heeded just if no other pointer is down" (touches: [Touch; 16]) {
  var selector = Selector([paragraph("one two three four five six")])
  var down = Set<Int>(), ignored = Set<Int>(), time = 0s
  selector.select_all()
  for touch in touches {
    time += if touch.is_slow { 1s } else { 10ms }
    selector.tick(time)
    (number, before, was_dragging) = (touch.pointer, selector.span(), selector.is_dragging())
    pointer: Pointer = if number == 0 { :mouse } else { :finger(number) }
    action: Action = if not down.has(number) {
      :down
    } else if touch.is_move {
      :move
    } else if touch.is_canceled {
      :cancel
    } else {
      :up
    }

    if action is :down and number > 0 and down.size > 0 { _ = ignored.add(number) }
    selector.send(PointerEvent { action, point: at(Int(touch.x), 10), time, pointer })
    if ignored.has(number) {
      expect selector.span() == before and selector.is_dragging() == was_dragging
      expect selector.next_tick() is none or action is not :down
    } else if action is :down {
      expect selector.is_dragging() or selector.next_tick() is not none
    }

    if action is :down { _ = down.add(number) }
    if action is :up | :cancel {
      _ = down.swap_remove(number)
      _ = ignored.swap_remove(number)
    }
  }
}
