// Rules about whole gestures. Each is a function that makes the real calls, and is only here to be
// proved.

import ./blocks { Block }
import ./copies { copy_of, ink }
import ./events { PointerEvent }
import ./geometry { BadRect, Rect }
import ./handles { End }
import ./marks { are_highlights, marks_in, texts_of }
import ./selector { Selector }
import ./spans { Span }
import ./tokens { tokens_in }
import ./wraps { has_ends, keeps_the_copy, unwrapped }

// Whatever has happened before, the highlights and the copy are of the same characters.
pub fn paint_and_copy(selector: Selector) -> (List<Rect>, Text) {
  spec span = selector.span()
  spec marks = marks_in(selector.blocks())

  claim are_highlights(result.0, marks[span.start..span.end])
  claim result.1.bytes == copy_of(tokens_in(selector.blocks(), 0), span)

  // Whatever the rules on separators say, nothing but blanks is added, lost or moved.
  claim ink(result.1.bytes)
    == texts_of(marks[span.start..span.end]).flat_map(text => ink(text.bytes))

  (selector.highlights(), selector.text())
}

// When only the wraps move, the copy stays the same, unless a space at either end is now dropped.
// Returns the copies from before and after.
pub fn copy_and_wrap_again(edit selector: Selector, blocks: [Block]) -> (Text, Text) fails BadRect {
  spec from = tokens_in((old selector).blocks(), 0)
  spec to = tokens_in(blocks, 0)
  spec span = (old selector).span()

  claim if succeeds and unwrapped(from) == unwrapped(to) and has_ends(from, span, to) {
    result.0 == result.1
  }

  before = selector.text()
  selector.set_blocks(blocks)
  proof keeps_the_copy(from, span, to, selector.span())
  (before, selector.text())
}

// A drag that's begun with a double click includes that whole word, wherever it goes and after it
// has ended.
pub fn double_click_and_drag(
  edit selector: Selector,
  first: PointerEvent,
  release: PointerEvent,
  second: PointerEvent,
  later: [PointerEvent],
) {
  proved require selector.is_double_click(first, release, second)
  proved require every event in later { event.action is not :down }

  spec word = (old selector).word_at(second.point)

  claim selector.span().start <= word.start and word.end <= selector.span().end

  selector.clear()
  selector.send(first)
  selector.send(release)
  selector.send(second)
  for event in later {
    invariant selector.is_anchored_at(word)

    selector.send(event)
  }
}

// A double click whose pointer stays in one place selects just that word.
pub fn double_click_and_stay(
  edit selector: Selector,
  first: PointerEvent,
  release: PointerEvent,
  second: PointerEvent,
  later: [PointerEvent],
) {
  proved require selector.is_double_click(first, release, second)
  proved require every event in later { selector.stays_at(second.point, event) }

  spec word = (old selector).word_at(second.point)

  claim selector.span() == word

  selector.clear()
  selector.send(first)
  selector.send(release)
  selector.send(second)
  for event in later {
    invariant selector.is_holding(word, second.point)

    selector.send(event)
  }
}

// So does a long press.
pub fn long_press_and_stay(edit selector: Selector, press: PointerEvent, later: [PointerEvent]) {
  proved require press.action is :down and press.pointer is not :mouse
  proved require every event in later { selector.stays_at(press.point, event) }

  spec word = (old selector).word_at(press.point)

  claim selector.span() == word

  selector.clear()
  selector.send(press)
  if selector.next_tick() is some(due) { selector.tick(due) }
  for event in later {
    invariant selector.is_holding(word, press.point)

    selector.send(event)
  }
}

// Once a finger has taken hold of a handle, the other end stays put and something stays selected.
// Returns the handle that the press took, if any.
pub fn drag_handle(edit selector: Selector, press: PointerEvent, later: [PointerEvent]) -> End? {
  proved require press.action is :down and not selector.is_dragging()
  proved require every event in later { event.action is not :down }

  spec before = (old selector).span()

  claim if result is some(held) {
    not selector.span().is_empty()
      and (selector.span().start == other_end(before, held)
        or selector.span().end == other_end(before, held))
  }

  selector.send(press)
  held = try selector.held_handle()
  for event in later {
    invariant selector.is_pinned_at(other_end(before, held))

    selector.send(event)
  }

  held
}

spec fn other_end(span: Span, held: End) -> Int {
  if held is :start { span.end } else { span.start }
}
