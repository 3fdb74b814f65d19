// Short ways for the tests of ends, steps and the caret to work a selector.

import ../../textselect { Action, Pointer, PointerEvent, Selector, Stride, Way }
import ./samples { at }

pub fn send(edit selector: Selector, action: Action, x: Int, y: Int, pointer: Pointer = :mouse) {
  selector.send(PointerEvent { action, point: at(x, y), time: 0s, pointer })
}

pub fn click(edit selector: Selector, x: Int, y: Int, is_extending: Bool = false) {
  for action in [Action.down, Action.up] {
    selector.send(PointerEvent { action, point: at(x, y), time: 0s, is_extending })
  }
}

// Takes a step with Shift, and returns the copy.
pub fn extend(edit selector: Selector, way: Way, stride: Stride) -> Text {
  selector.step(way, stride, is_extending: true)
  selector.text()
}

// The fixed end comes first.
pub fn ends_of(selector: Selector) -> (Int, Int)? {
  ends = try selector.ends()
  (ends.fixed, ends.free)
}

// The caret's x and its top.
pub fn caret_of(selector: Selector) -> (Int, Int)? {
  bar = try selector.caret()
  (try bar.x.to_int(), try bar.top.to_int())
}
