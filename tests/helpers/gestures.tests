// Short ways for tests to work a selector and to read it. Unless a time is given, everything
// happens at once, so clicks in one place are counted together.

import ../../textselect {
  Action, Block, Options, Point, Pointer, PointerEvent, Selector, Stride, Way,
}
import ./samples { at, mixed_page }

pub fn send(
  edit selector: Selector,
  action: Action,
  point: Point,
  pointer: Pointer = :mouse,
  time: Duration = 0s,
) {
  selector.send(PointerEvent { action, point, time, pointer })
}

// Clicks some number of times, and keeps the button down after the last.
pub fn hold(edit selector: Selector, clicks: Int, point: Point) {
  for done in 0..clicks {
    if done > 0 { send(edit selector, :up, point) }
    send(edit selector, :down, point)
  }
}

pub fn click(edit selector: Selector, point: Point, clicks: Int = 1) {
  hold(edit selector, clicks, point)
  send(edit selector, :up, point)
}

pub fn shift_click(edit selector: Selector, point: Point) {
  for action in [Action.down, Action.up] {
    selector.send(PointerEvent { action, point, time: 0s, is_extending: true })
  }
}

// Makes a selector, and drags the mouse from one point to another.
pub fn dragged(blocks: [Block], from: Point, to: Point, options: Options = Options {}) -> Selector {
  var selector = Selector(blocks, options)
  send(edit selector, :down, from)
  send(edit selector, :up, to)
  selector
}

pub fn touch(
  edit selector: Selector,
  action: Action,
  point: Point,
  time: Duration = 0s,
  finger: Int = 1,
) {
  send(edit selector, action, point, :finger(finger), time)
}

pub fn tap(edit selector: Selector, point: Point, time: Duration, finger: Int = 1) {
  touch(edit selector, :down, point, time, finger)
  touch(edit selector, :up, point, time + 50ms, finger)
}

// Takes a step with Shift, and returns the copy.
pub fn extend(edit selector: Selector, way: Way, stride: Stride) -> Text {
  selector.step(way, stride, is_extending: true)
  selector.text()
}

// The fixed end comes first.
pub fn ends_of(selector: Selector) -> (Int, Int)? {
  ends = try selector.ends()
  (ends.fixed, ends.free)
}

// The caret's x and its top.
pub fn caret_of(selector: Selector) -> (Int, Int)? {
  bar = try selector.caret()
  (try bar.x.to_int(), try bar.top.to_int())
}

// "two" is selected, from x = 40 to 70 on the first line.
pub fn page_with_word() -> Selector {
  var selector = Selector(mixed_page())
  touch(edit selector, :down, at(55, 5), 0s)
  touch(edit selector, :up, at(55, 5), 1s)
  selector
}
