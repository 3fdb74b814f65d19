// The gestures that pick a word or a paragraph, played on a real selector for the rules in
// proved.stet. Nothing else calls them.

import ../clicks { is_repeat, unit_of }
import ../events { Options, PointerEvent, is_within_slop }
import ../geometry { Point }
import ../selector { Selector }
import ../spans { Span }
import ../units { Unit }

// A way to pick a word or a paragraph. Each ends with the pointer still down.
pub type Opening =
  // One or more clicks or taps, and then another press.
  | clicks(List<Click>, PointerEvent)
  // A press, any moves, and then a tick.
  | long_press(PointerEvent, List<PointerEvent>, Duration)

pub data Click { press: PointerEvent, moves: List<PointerEvent>, release: PointerEvent }

// Plays an opening, and returns what it picked. Returns none if a long press took a handle instead,
// or a first tap moved one.
pub fn pick(edit selector: Selector, opening: Opening) -> Span? {
  proved require opening.suits(selector)

  claim if result is some(picked) {
    picked == selector.span() and selector.has_just_picked(opening.press().point, opening.unit())
  } else {
    opening.may_take_handle(old selector)
  }

  claim selector.has_setup_of(old selector)

  is_picked = match opening {
    :clicks(clicks, press) => click_and_press(edit selector, clicks, press)
    :long_press(press, moves, time) => long_press(edit selector, press, moves, time)
  }

  if is_picked { selector.span() } else { none }
}

fn long_press(
  edit selector: Selector,
  press: PointerEvent,
  moves: [PointerEvent],
  time: Duration,
) -> Bool {
  proved require selector.is_ready_for(press)
    and is_long_press(press, moves, time, selector.settings())

  claim if result {
    selector.has_just_picked(press.point, :word)
  } else {
    not (old selector).span().is_empty()
  }

  claim selector.has_setup_of(old selector)

  selector.send(press)
  if selector.held_handle() is not none { return false }
  for event in moves {
    invariant selector.awaits(press.point, press.time + selector.settings().long_press_time)

    selector.send(event)
  }

  selector.tick(time)
  true
}

fn click_and_press(edit selector: Selector, clicks: [Click], press: PointerEvent) -> Bool {
  proved require are_clicks(clicks, press, selector.settings())
    and selector.is_ready_for(clicks[0].press)

  claim if result {
    selector.has_just_picked(press.point, unit_of(clicks.size + 1))
  } else {
    press.pointer is not :mouse and not (old selector).span().is_empty()
  }

  claim selector.has_setup_of(old selector)

  spec first = clicks[0].press
  for at, click in clicks {
    invariant if at == 0 {
      identical(selector, old selector)
    } else {
      selector.has_counted(at, first, clicks[at - 1].press) and selector.is_released(first.pointer)
    }

    selector.send(click.press)
    prove selector.has_counted(at + 1, first, click.press)
    prove if selector.held_handle() is not none {
      at == 0 and press.pointer is not :mouse and not (old selector).span().is_empty()
    }

    if not finish_click(edit selector, click, proof_only(first), at + 1) { return false }
  }

  selector.send(press)
  true
}

// Returns false if the finger nudged a handle, which isn't a tap.
fn finish_click(
  edit selector: Selector,
  click: Click,
  first: ProofOnly<PointerEvent>,
  count: Int,
) -> Bool {
  proved require click.is_still(first.point, selector.settings())
  proved require selector.is_clicking(click.press)
    and selector.has_counted(count, first, click.press)

  claim if result {
    selector.has_counted(count, first, click.press) and selector.is_released(click.press.pointer)
  } else {
    (old selector).held_handle() is not none
  }

  claim selector.has_setup_of(old selector)

  (has_handle, before) = (selector.held_handle() is not none, selector.span())
  for event in click.moves {
    invariant selector.is_clicking(click.press) and selector.has_counted(count, first, click.press)
    invariant (selector.held_handle() is not none) == has_handle
      and if has_handle { selector.span() == before }

    selector.send(event)
    if has_handle and selector.span() != before { return false }
  }

  selector.send(click.release)
  not has_handle or selector.span() == before
}

// The press that picks.
pub spec fn Opening.press(self) -> PointerEvent {
  match self {
    :clicks(_, press) | :long_press(press, _, _) => press
  }
}

pub spec fn Opening.unit(self) -> Unit {
  if self is :clicks(clicks, _) { unit_of(clicks.size + 1) } else { :word }
}

// Whether the events are what their case says. Anything may have come before them, so long as it
// doesn't make their first press a repeat, or leave another pointer down under a finger's.
pub spec fn Opening.suits(self, selector: Selector) -> Bool {
  match self {
    :clicks(clicks, press) =>
      are_clicks(clicks, press, selector.settings()) and selector.is_ready_for(clicks[0].press)
    :long_press(press, moves, time) =>
      is_long_press(press, moves, time, selector.settings()) and selector.is_ready_for(press)
  }
}

pub spec fn Opening.may_take_handle(self, selector: Selector) -> Bool {
  @press().pointer is not :mouse and not selector.span().is_empty()
}

spec fn is_long_press(
  press: PointerEvent,
  moves: [PointerEvent],
  time: Duration,
  options: Options,
) -> Bool {
  press.action is :down
    and press.pointer is not :mouse
    and time >= press.time + options.long_press_time
    and every event in moves {
      event.action is :move and is_within_slop(event, press.point, options)
    }
}

spec fn are_clicks(clicks: [Click], last: PointerEvent, options: Options) -> Bool {
  if clicks.is_empty() { return false }
  first = clicks[0].press
  is_plain_press(last)
    and is_repeat(
      last,
      first.point,
      clicks[clicks.size - 1].press.time,
      first.pointer is :mouse,
      options,
    )
    and every at, click in clicks {
      is_plain_press(click.press)
        and click.is_still(first.point, options)
        and (at == 0
          or is_repeat(
            click.press,
            first.point,
            clicks[at - 1].press.time,
            first.pointer is :mouse,
            options,
          ))
    }
}

spec fn is_plain_press(event: PointerEvent) -> Bool {
  event.action is :down and not event.is_extending
}

// Whether the pointer stays near a point, and a finger is lifted before it's a long press.
spec fn Click.is_still(self, origin: Point, options: Options) -> Bool {
  @release.action is :up and @has_room_for(@release, origin, options) and every event in @moves {
    event.action is :move and @has_room_for(event, origin, options)
  }
}

spec fn Click.has_room_for(self, event: PointerEvent, origin: Point, options: Options) -> Bool {
  event.pointer == @press.pointer
    and is_within_slop(event, origin, options)
    and (event.pointer is :mouse or event.time < @press.time + options.long_press_time)
}
