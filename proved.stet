// Rules about whole gestures. Each is a function that makes the real calls, and is only here to be
// proved.

import ./blocks { Block }
import ./events { PointerEvent, is_within_slop }
import ./geometry { BadRect, Rect }
import ./handles { End }
import ./places { Ends, Way }
import ./selector { Selector }
import ./spans { Span }
import ./steps { Stride }
import ./specs/copies { copy_of, ink }
import ./specs/marks { are_highlights, marks_in, texts_of }
import ./specs/openings { Opening, pick }
import ./specs/tokens { Token, characters, tokens_in }
import ./specs/wraps {
  bytes_before, divides_alike, has_ends, includes, keeps_both_ends, keeps_the_copy, parts_alike,
  plain, still_includes, unwrapped,
}

// Whatever has happened before, the highlights and the copy are of the same characters.
pub fn paint_and_copy(selector: Selector) -> (List<Rect>, Text) {
  spec span = selector.span()
  spec marks = marks_in(selector.blocks())

  claim are_highlights(result.0, marks[span.start..span.end])
  claim result.1.bytes == copy_of(selector.tokens(), span)

  // Whatever the rules on separators say, nothing but blanks is added, lost or moved.
  claim ink(result.1.bytes)
    == texts_of(marks[span.start..span.end]).flat_map(text => ink(text.bytes))

  (selector.highlights(), selector.text())
}

// When only the wraps move, the copy stays the same, however they split or join ligatures. That's
// unless an end is now a dropped space, or inside a ligature. Returns the copies from before and
// after.
pub fn copy_and_wrap_again(edit selector: Selector, blocks: [Block]) -> (Text, Text) fails BadRect {
  spec from = (old selector).tokens()
  spec to = tokens_in(blocks, 0)
  spec span = (old selector).span()

  claim if succeeds and unwrapped(from) == unwrapped(to) and has_ends(from, span, to) {
    result.0 == result.1
  }

  before = selector.text()
  selector.set_blocks(blocks)
  proof keeps_the_copy(from, span, to, selector.span())
  (before, selector.text())
}

// A drag that's begun with a double click, a double tap or a long press includes that whole word,
// wherever it goes and after it has ended. One that's begun with more clicks includes its
// paragraph. Returns what was picked, or none if the finger was taken for a handle's.
pub fn pick_and_drag(edit selector: Selector, opening: Opening, later: [PointerEvent]) -> Span? {
  proved require opening.suits(selector)
  proved require every event in later { event.action is not :down }

  claim if result is some(picked) {
    selector.is_unit_at(opening.press().point, opening.unit(), picked)
      and selector.span().start <= picked.start
      and picked.end <= selector.span().end
  } else {
    opening.may_take_handle(old selector)
  }

  picked = try pick(edit selector, opening)
  for event in later {
    invariant selector.extends_from(picked)

    selector.send(event)
  }

  picked
}

// If the pointer stays in one place, just that word or paragraph is selected.
pub fn pick_and_stay(edit selector: Selector, opening: Opening, later: [PointerEvent]) -> Span? {
  proved require opening.suits(selector)
  proved require every event in later {
    event.action is not :down and is_within_slop(event, opening.press().point, selector.settings())
  }

  claim if result is some(picked) {
    selector.is_unit_at(opening.press().point, opening.unit(), picked) and selector.span() == picked
  } else {
    opening.may_take_handle(old selector)
  }

  picked = try pick(edit selector, opening)
  for event in later {
    invariant selector.selects_only(picked, opening.press().point)

    selector.send(event)
  }

  picked
}

// Once a finger has taken hold of a handle, the other end stays put and something stays selected.
// Returns the handle that the press took, if any.
pub fn drag_handle(edit selector: Selector, press: PointerEvent, later: [PointerEvent]) -> End? {
  proved require press.action is :down and not selector.is_dragging()
  proved require every event in later { event.action is not :down }

  spec before = (old selector).span()

  claim if result is some(held) {
    not selector.span().is_empty()
      and (selector.span().start == other_end(before, held)
        or selector.span().end == other_end(before, held))
  }

  selector.send(press)
  held = try selector.held_handle()
  for event in later {
    invariant selector.has_fixed_end_at(other_end(before, held))

    selector.send(event)
  }

  held
}

spec fn other_end(span: Span, held: End) -> Int {
  if held is :start { span.end } else { span.start }
}

// Touching a handle without moving it never changes what a later Shift-click selects. This makes
// the same Shift-click with the touch and without it, and returns the ends that each leaves.
// Returns none if the press took no handle, or the handle moved.
pub fn touch_and_shift_click(
  edit selector: Selector,
  press: PointerEvent,
  later: [PointerEvent],
  click: PointerEvent,
) -> (Ends?, Ends?)? {
  proved require press.action is :down and not selector.is_dragging()
  proved require every event in later { event.action is not :down }
  proved require click.action is :down and click.pointer is :mouse and click.is_extending

  claim if result is some((touched, untouched)) { touched == untouched }

  var untouched = copy selector
  selector.send(press)
  if selector.held_handle() is none { return none }
  for event in later {
    invariant selector.is_only_touched_since(untouched)

    selector.send(event)
    if selector.span() != untouched.span() { return none }
  }

  selector.send(click)
  untouched.send(click)
  (selector.ends(), untouched.ends())
}

// Any step but the one to a line's edge reaches that edge of the document, if it's repeated once
// more than there are characters.
pub fn repeat_step(
  edit selector: Selector,
  way: Way,
  stride: Stride,
  is_extending: Bool,
  times: Size,
) {
  proved require stride is not :line_edge and not selector.is_dragging()

  spec size = characters((old selector).tokens())

  claim if times > size {
    selector.ends() is some(ends) and ends.free == if way is :forward { size } else { 0 }
  }

  for done in 0..times {
    invariant done == 0 or selector.steps_left(way, stride, is_extending) <= max(size + 1 - done, 0)

    selector.step(way, stride, is_extending)
  }
}

// Something that can happen during a drag.
pub type Happening = event(PointerEvent) | tick(Duration) | layout(List<Block>)

// Whether it's neither a new press, nor a layout with other text.
spec fn Happening.only_drags(self, text: [u8]) -> Bool {
  match self {
    :event(event) => event.action is not :down
    :tick(_) => true
    :layout(blocks) => plain(tokens_in(blocks, 0)) == text
  }
}

// However often the wraps move during a drag, it keeps all of its first word but any spaces.
pub fn pick_and_drag_through_layouts(
  edit selector: Selector,
  opening: Opening,
  later: [Happening],
) -> Span? fails BadRect {
  proved require opening.suits(selector)
  proved require every happening in later { happening.only_drags(plain(selector.tokens())) }

  spec first = (old selector).tokens()

  claim if succeeds {
    if result is some(picked) {
      (old selector).is_unit_at(opening.press().point, opening.unit(), picked)
        and includes(selector.tokens(), selector.span(), first, picked)
    } else {
      opening.may_take_handle(old selector)
    }
  }

  picked = try pick(edit selector, opening)
  for happening in later {
    invariant not selector.is_resting() and selector.held_handle() is none
    invariant includes(selector.tokens(), selector.anchor(), first, picked)

    spec before = selector
    match happening {
      :event(event) => selector.send(event)
      :tick(time) => selector.tick(time)
      :layout(blocks) => {
        selector.set_blocks(blocks)
        proof still_includes(
          before.tokens(),
          before.anchor(),
          before.span(),
          selector.tokens(),
          selector.anchor(),
          selector.span(),
          first,
          picked,
        )
      }
    }
  }

  picked
}

// Whether it leaves the text divided into the same characters at a place.
spec fn Happening.keeps_division(self, first: [Token], place: Int) -> Bool {
  if self is :layout(blocks) { divides_alike(first, place, tokens_in(blocks, 0)) }
}

// However often the wraps move under a held handle, something stays selected. Nothing but a space
// changes sides with its other end, unless a layout makes or splits a ligature there. It stops at a
// layout that draws none of what's selected, and then returns false.
pub fn drag_handle_through_layouts(edit selector: Selector, later: [Happening]) -> Bool
    fails BadRect {
  proved require selector.held_handle() is not none
  proved require every happening in later { happening.only_drags(plain(selector.tokens())) }

  spec first = (old selector).tokens()
  spec fixed = other_end((old selector).span(), (old selector).held_handle() else :end)
  spec is_divided_alike = every happening in later { happening.keeps_division(first, fixed) }

  claim if succeeds and result {
    not selector.span().is_empty()
      and if is_divided_alike {
        parts_alike(first, fixed, bytes_before(selector.tokens(), selector.span().start))
          or parts_alike(first, fixed, bytes_before(selector.tokens(), selector.span().end))
      }
  }

  for happening in later {
    invariant if is_divided_alike { divides_alike(first, fixed, selector.tokens()) }
    invariant any end in [selector.span().start, selector.span().end] {
      selector.has_fixed_end_at(end)
        and if is_divided_alike {
          parts_alike(first, fixed, bytes_before(selector.tokens(), end))
        }
    }

    spec before = selector
    match happening {
      :event(event) => selector.send(event)
      :tick(time) => selector.tick(time)
      :layout(blocks) => {
        selector.set_blocks(blocks)
        if selector.span().is_empty() { return false }
        proof keeps_both_ends(
          first,
          fixed,
          before.tokens(),
          before.span(),
          selector.tokens(),
          selector.span(),
        )
      }
    }
  }

  true
}
