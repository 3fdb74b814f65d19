// The rules in NOTES.md, tried on sheets that have every kind of block inside one another.

import random
import ../textselect { Action, Point, Pointer, PointerEvent, Selector, Span }
import ./drafts { Draft }
import ./sheets { Sheet }

fn send(edit selector: Selector, action: Action, point: Point, pointer: Pointer = :mouse) {
  selector.send(PointerEvent { action, point, time: 0s, pointer })
}

test "a drag highlights and copies just what's between its ends, with the right separators" (
  seed: Int,
  wraps: Int,
) {
  draft = Draft(seed)
  sheet = Sheet(draft, wraps)
  prints = sheet.selectable()
  var selector = Selector(sheet.blocks), rng = random.new(wraps)
  for from in prints {
    to = prints[rng.below(prints.size)]
    (is_after_from, is_after_to) = (rng.chance(0.3), rng.chance(0.7))
    selector.clear()
    send(edit selector, :down, from.half(is_after_from))
    send(edit selector, :up, to.half(is_after_to))

    (a, b) = (from.index() + Int(is_after_from), to.index() + Int(is_after_to))
    expect sheet.seen(selector, draft) == sheet.trim(Span { start: min(a, b), end: max(a, b) })
  }

  selector.select_all()
  expect sheet.seen(selector, draft) == sheet.trim(Span { start: 0, end: draft.texts.size })
}
