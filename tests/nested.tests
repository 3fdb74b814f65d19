// The rules in NOTES.md, tried on sheets that have every kind of block inside one another.

import random { Rng }
import ../textselect { Action, End, Point, Pointer, PointerEvent, Selector, Span }
import ./helpers/drafts { Draft }
import ./helpers/gestures { dragged, send }
import ./helpers/samples { at }
import ./helpers/sheets { Sheet }

// A point on the sheet, or in the margins around it.
fn anywhere(sheet: Sheet, edit rng: Rng) -> Point {
  at(rng.below(min(sheet.width, 300) + 40) - 20, rng.below(sheet.height + 40) - 20)
}

// Does one thing that a program or its user might, whether or not it makes sense.
fn meddle(edit selector: Selector, sheet: Sheet, edit rng: Rng, edit last: PointerEvent) {
  last.time += [10ms, 10ms, 600ms][rng.below(3)]
  if rng.chance(0.3) {
    last.pointer = [Pointer.mouse, :finger(1), :finger(2)][rng.below(3)]
  }

  match rng.below(12) {
    0 => return selector.tick(last.time)
    1 => return selector.select_all()
    2 => if selector.handles() is some(handles) {
      last.point = Point { x: handles.end.x, y: handles.end.bottom }
    }
    3..=7 => last.point = anywhere(sheet, edit rng)
    else => {}
  }

  last.action = [Action.down, :down, :move, :move, :up, :up, :cancel][rng.below(7)]
  last.is_extending = rng.chance(0.1)
  selector.send(last)
}

test "a drag highlights and copies just what's between its ends, with the right separators" (
  seed: Int,
  wraps: Int,
) {
  draft = Draft(seed)
  sheet = Sheet(draft, wraps)
  prints = sheet.selectable()
  var selector = Selector(sheet.blocks), rng = random.new(wraps)
  for from in prints {
    to = prints[rng.below(prints.size)]
    (is_after_from, is_after_to) = (rng.chance(0.3), rng.chance(0.7))
    selector.clear()
    send(edit selector, :down, from.half(is_after_from))
    send(edit selector, :up, to.half(is_after_to))

    (a, b) = (from.index() + Int(is_after_from), to.index() + Int(is_after_to))
    expect sheet.seen(selector, draft) == sheet.trim(Span { start: min(a, b), end: max(a, b) })
  }

  selector.select_all()
  expect sheet.seen(selector, draft) == sheet.trim(Span { start: 0, end: draft.texts.size })
}

test "whatever the pointers do, the copy is what's highlighted, and new wraps don't change it" (
  seed: Int,
  moves: Int,
) {
  draft = Draft(seed)
  var rng = random.new(moves)
  var sheet = Sheet(draft, moves), last = PointerEvent { action: :up, point: at(0, 0), time: 0s }
  var selector = Selector(sheet.blocks)
  for _ in 0..20 {
    meddle(edit selector, sheet, edit rng, edit last)
    before = sheet.seen(selector, draft) else continue
    if rng.chance(0.5) {
      was_dragging = selector.is_dragging()
      sheet = Sheet(draft, rng.below(1_000_000))
      selector.set_blocks(sheet.blocks)
      expect sheet.seen(selector, draft) == sheet.trim(before)
      expect selector.is_dragging() == (was_dragging and sheet.trim(before) is not none)
    }
  }
}

test "a pointer anywhere beside a line in its column picks that line's nearest glyph" (
  seed: Int,
  wraps: Int,
) {
  draft = Draft(seed)
  sheet = Sheet(draft, wraps)
  var selector = Selector(sheet.blocks), rng = random.new(wraps)
  for line in sheet.selectable().chunks_by(print => (print.room.left, print.room.top)) {
    room = line[0].room
    point = Point {
      x: room.left + (room.right - room.left) * rng.float(),
      y: room.top + (room.bottom - room.top) * rng.float(),
    }

    nearest = line.min_by(print => (print.rect.left + 5.0 - point.x).abs()) else panic("not empty")
    selector.clear()
    for _ in 0..2 { send(edit selector, :down, point) }
    expect sheet.seen(selector, draft) is some(span) and span.has(nearest.index())
  }
}

table WordPress | pointer: Pointer | presses: Int {
  double_click  | :mouse           | 2
  double_tap    | :finger(1)       | 2
  long_press    | :finger(1)       | 1
}

test "after any other gestures, a drag keeps its whole first word, however the wraps move" (
  seed: Int,
  moves: Int,
) {
  (draft, kind) = (Draft(seed), each(WordPress.all))
  var rng = random.new(moves)
  var sheet = Sheet(draft, moves), last = PointerEvent { action: :up, point: at(0, 0), time: 0s }
  var selector = Selector(sheet.blocks)
  for _ in 0..rng.below(8) { meddle(edit selector, sheet, edit rng, edit last) }
  for pointer in [Pointer.mouse, :finger(1), :finger(2)] {
    send(edit selector, :up, last.point, pointer, last.time)
  }

  print = rng.choice(sheet.selectable()) else return
  word = draft.word(print.index()) else return
  point = print.half(rng.chance(0.5))
  for press in 0..kind.presses {
    if press > 0 { send(edit selector, :up, point, kind.pointer, 1m) }
    send(edit selector, :down, point, kind.pointer, 1m)
  }

  // A finger that's near a handle takes that, and isn't a long press.
  if kind is :long_press and selector.held_handle() is not none { return }
  selector.tick(2m)
  expect sheet.seen(selector, draft) == word
  for step in 0..6 {
    if rng.chance(0.5) {
      sheet = Sheet(draft, rng.below(1_000_000))
      selector.set_blocks(sheet.blocks)
    }

    send(edit selector, if step < 5 { :move } else { :up }, anywhere(sheet, edit rng), kind.pointer)
    expect sheet.seen(selector, draft) is some(span) and span.union(word) == span
  }
}

// Puts a finger on a handle's bar. Returns the handle that it took, which may be the other one if
// they're in the same place.
fn take_handle(edit selector: Selector, end: End) -> End {
  handles = selector.handles() else panic("something is selected")
  bar = if end is :start { handles.start } else { handles.end }
  send(edit selector, :down, Point { x: bar.x, y: bar.top + 10.0 }, :finger(1), 1m)
  selector.held_handle() else panic("the finger is on a handle")
}

// Returns where a finger that took a handle points, which is just inside the handle's glyph.
fn aim_of(selector: Selector, held: End) -> Point {
  handles = selector.handles() else panic("something is selected")
  bar = if held is :start { handles.start } else { handles.end }
  inward = if (held is :start) == (bar.direction is :left_to_right) { 0.25 } else { -0.25 }
  Point { x: bar.x + inward, y: bar.top + 10.0 }
}

// Whether a finger is within its allowance, and has nothing between it and where it went down.
fn has_stayed(sheet: Sheet, origin: Point, point: Point) -> Bool {
  origin.distance_to(point) <= 16.0 and dragged(sheet.blocks, origin, point).span().is_empty()
}

test "a held handle keeps its other end, however the wraps move" (seed: Int, moves: Int) {
  draft = Draft(seed)
  var rng = random.new(moves), sheet = Sheet(draft, moves)
  var selector = Selector(sheet.blocks)
  for action in [Action.down, Action.up] {
    send(edit selector, action, (rng.choice(sheet.selectable()) else return).half(rng.chance(0.5)))
  }

  var span = sheet.seen(selector, draft) else return
  var held = take_handle(edit selector, each(End.all))
  var fixed = if held is :start { span.end } else { span.start }
  var origin: Point? = aim_of(selector, held)
  for _ in 0..10 {
    if rng.chance(0.5) {
      // A dropped space that was just outside the selection stays outside.
      fixed = fixed.clamp(span.start, span.end)
      sheet = Sheet(draft, rng.below(1_000_000))
      selector.set_blocks(sheet.blocks)
      span = sheet.trim(span) else {
        expect sheet.seen(selector, draft) is none and selector.held_handle() is none
        return
      }
    } else {
      print = rng.choice(sheet.selectable()) else panic("something is selected")
      is_after = rng.chance(0.5)
      send(edit selector, :move, print.half(is_after), :finger(1), 1m)
      if origin is some(first) and not has_stayed(sheet, first, print.half(is_after)) {
        origin = none
      }

      reach = print.index() + Int(is_after)
      if origin is none
          and sheet.trim(Span { start: min(fixed, reach), end: max(fixed, reach) }) is some(moved) {
        (span, held) = (moved, if reach < fixed { End.start } else { End.end })
      }
    }

    expect sheet.seen(selector, draft) == span and selector.held_handle() == held
  }
}

test "after any gestures, a touch on a handle doesn't change a Shift-click, however the wraps move" (
  seed: Int,
  moves: Int,
) {
  draft = Draft(seed)
  var rng = random.new(moves)
  var sheet = Sheet(draft, moves), last = PointerEvent { action: :up, point: at(0, 0), time: 0s }
  var selector = Selector(sheet.blocks)
  for _ in 0..10 {
    for _ in 0..3 { meddle(edit selector, sheet, edit rng, edit last) }
    for pointer in [Pointer.mouse, :finger(1), :finger(2)] {
      send(edit selector, :cancel, last.point, pointer, last.time)
    }

    handles = selector.handles() else continue
    bar = if rng.chance(0.5) { handles.start } else { handles.end }
    point = Point { x: bar.x, y: bar.top + 10.0 }
    var touched = copy selector
    for action in [Action.down, :move, [Action.up, :cancel, :move][rng.below(3)]] {
      send(edit touched, action, point, :finger(1), 1m)
      if rng.chance(0.3) {
        sheet = Sheet(draft, rng.below(1_000_000))
        touched.set_blocks(sheet.blocks)
        selector.set_blocks(sheet.blocks)
      }
    }

    last = PointerEvent { ..last, action: :down, point: anywhere(sheet, edit rng), pointer: :mouse }
    touched.send(PointerEvent { ..last, is_extending: true })
    selector.send(PointerEvent { ..last, is_extending: true })
    expect touched.ends() == selector.ends() and touched.caret() == selector.caret()
  }
}

test "no press changes the selection by staying still, however the wraps move" (
  seed: Int,
  moves: Int,
) {
  draft = Draft(seed)
  var rng = random.new(moves)
  var sheet = Sheet(draft, moves), last = PointerEvent { action: :up, point: at(0, 0), time: 0s }
  var selector = Selector(sheet.blocks)
  for _ in 0..20 {
    meddle(edit selector, sheet, edit rng, edit last)
    if not rng.chance(0.3) { continue }

    selector.send(PointerEvent { ..last, action: :down })
    last.time += 1s
    selector.tick(last.time)
    for action in [Action.move, :move, :up] {
      sheet = Sheet(draft, rng.below(1_000_000))
      selector.set_blocks(sheet.blocks)
      before = selector.span()
      send(edit selector, action, last.point, last.pointer, last.time)
      expect selector.span() == before
    }
  }
}
