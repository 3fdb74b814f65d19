// Short ways for the tests of ends, steps and the caret to work a selector.

import ../../textselect { Action, Block, Pointer, PointerEvent, Selector, Stride, Way }
import ./samples { at, line_of, paragraph }

// The lines start at places 0, 8, 10 and 20, and the page ends at 23.
pub fn page() -> Selector {
  Selector([paragraph("one two,~|go~|three four"), paragraph("end", 0, 60)])
}

// Each | is a place where the paragraph wraps, and there are commas between characters. A ´ is an
// accent with a rectangle of its own.
pub fn drawn(text: Str) -> List<Block> {
  rows = text.replace("´", "\u{301}").split('|').map(row => "{row}")
  [
    :paragraph(List.filled_by(rows.size, number => {
      line_of(rows[number].split(',').map(each => "{each}"), 20 * number)
    })),
  ]
}

pub fn send(edit selector: Selector, action: Action, x: Int, y: Int, pointer: Pointer = :mouse) {
  selector.send(PointerEvent { action, point: at(x, y), time: 0s, pointer })
}

pub fn click(edit selector: Selector, x: Int, y: Int, is_extending: Bool = false) {
  for action in [Action.down, Action.up] {
    selector.send(PointerEvent { action, point: at(x, y), time: 0s, is_extending })
  }
}

// Takes a step with Shift, and returns the copy.
pub fn extend(edit selector: Selector, way: Way, stride: Stride) -> Text {
  selector.step(way, stride, is_extending: true)
  selector.text()
}

// The fixed end comes first.
pub fn ends_of(selector: Selector) -> (Int, Int)? {
  ends = try selector.ends()
  (ends.fixed, ends.free)
}

// The caret's x and its top.
pub fn caret_of(selector: Selector) -> (Int, Int)? {
  bar = try selector.caret()
  (try bar.x.to_int(), try bar.top.to_int())
}
