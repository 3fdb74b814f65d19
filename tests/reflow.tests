// One text is wrapped and joined into ligatures in generated ways, and checked against positions in
// that text, which no layout changes.

import ../textselect {
  Block, End, Line, LineEnding, Options, Point, Pointer, PointerEvent, Rect, Selector, Span,
}
import ./helpers/gestures { hold, send, shift_click, touch }
import ./helpers/samples { at, line_of, rect }

const length = 10

// Each letter is different, so that the copy says where it's from. Spaces are common, so that runs
// of them come up.
type Piece = letter | space | letter_ending_paragraph | space_ending_paragraph | another_space
type Source { pieces: [Piece; length] }

fn Source.character(self, index: Int) -> Text {
  is_letter = @pieces[index] is :letter | :letter_ending_paragraph
  if is_letter { "{"abçdéfgħij".char_list()[index]}" } else { " " }
}

fn Source.ends_paragraph(self, index: Int) -> Bool {
  @pieces[index] is :letter_ending_paragraph | :space_ending_paragraph
}

fn Source.text(self, span: Span) -> Text {
  var text = ""
  for index in span.start..span.end {
    if index > span.start and @ends_paragraph(index - 1) { text.push('\n') }
    text.add(@character(index))
  }

  text
}

// What a layout does after a character. It may join it to the next, as in a ligature. The last two
// drop it if it's a space that's drawn alone.
type Cut = nothing | join | wrap | hyphenate | drop | drop_and_continue
type Cuts { after: [Cut; length] }

// Has a rectangle for each character of the source that's drawn. Those in a ligature share one.
type Flow { blocks: List<Block>, rects: List<Rect?> }

fn Flow.new(source: Source, cuts: Cuts) -> Flow {
  var blocks: List<Block> = [:paragraph([])], rects = List<Rect?>(), y = 0
  var texts = List<Text>(), ligature = ""
  for index, cut in cuts.after {
    ligature.add(source.character(index))
    is_last = source.ends_paragraph(index) or index == length - 1
    is_dropped = cut is :drop | :drop_and_continue and ligature == " "
    x = 10 * texts.size
    rects.push(if is_dropped { none } else { rect(x, y, x + 10, y + 20) })
    if cut is :join and not is_last { continue }
    text = replace(edit ligature, "")
    if not is_dropped { texts.push(text) }
    if cut is :hyphenate { texts.push("#") }
    if cut is not :nothing | :join {
      ending = if is_dropped { LineEnding.dropped_space } else { LineEnding.wrapped }
      add_line(edit blocks, Line { ..line_of(replace(edit texts, []), y), ending })
      y += 20
    }

    if cut is :drop_and_continue { blocks.push(:continuation([])) }
    if is_last {
      add_line(edit blocks, line_of(replace(edit texts, []), y))
      blocks.push(:paragraph([]))
      y += 20
    }
  }

  Flow { blocks, rects }
}

fn add_line(edit blocks: List<Block>, take added: Line) {
  match edit blocks[blocks.size - 1] {
    :paragraph(lines) | :continuation(lines) => lines.push(added)
    else => panic("only paragraphs are written")
  }
}

// Leaves out the dropped spaces at either end, and takes in the rest of a ligature.
fn Flow.fit(self, span: Span) -> Span? {
  drawn = @drawn().filter(index => span.has(index))
  @widen(Span { start: try drawn.first(), end: (try drawn.last()) + 1 })
}

fn Flow.widen(self, span: Span) -> Span {
  var start = span.start, end = span.end
  while @is_in_ligature(start) { start -= 1 }
  while @is_in_ligature(end) { end += 1 }
  Span { start, end }
}

fn Flow.is_in_ligature(self, place: Int) -> Bool {
  0 < place < length and @rects[place] is not none and @rects[place] == @rects[place - 1]
}

// Returns where a selection is anchored in this layout. What lay outside the selection is no longer
// part of its anchor. A place inside a ligature moves to its end, unless the selection starts
// there.
fn Flow.carry_anchor(self, anchor: Span, selected: Span?) -> Span {
  inner = anchor.within(selected else anchor)
  whole = @widen(inner)
  if not inner.is_empty() { return whole }
  Span.empty_at(if selected?.start == inner.start { whole.start } else { whole.end })
}

fn Flow.drawn(self) -> List<Int> {
  List.filled_by(length, index => index).filter(index => @rects[index] is not none)
}

fn Flow.lit(self, selector: Selector) -> List<Int> {
  @drawn().filter(index => {
    point = @point_at(index, 5)
    selector.highlights()
      .any(lit => lit.left < point.x < lit.right and lit.top < point.y < lit.bottom)
  })
}

fn Flow.point_at(self, index: Int, across: Int) -> Point {
  drawn = @rects[index] else panic("only drawn characters are pointed at")
  Point { x: drawn.left + F64(across), y: drawn.top + 10.0 }
}

// One half of a character that's drawn.
type Aim { pick: u8, is_right: Bool }
type ClickCount = Int where 1 <= it <= 3

// Returns a point, and the place, word or paragraph of the source that clicks there pick.
fn Flow.aim(self, aim: Aim, clicks: ClickCount) -> (Point, Span)? {
  drawn = @drawn()
  if drawn.is_empty() { return none }
  index = drawn[Int(aim.pick) % drawn.size]
  point = @point_at(index, if aim.is_right { 8 } else { 2 })
  whole = @widen(Span { start: index, end: index + 1 })
  if clicks == 1 {
    return (point, Span.empty_at(if aim.is_right { whole.end } else { whole.start }))
  }

  var selector = Selector(@blocks)
  hold(edit selector, clicks, point)
  lit = @lit(selector)
  (point, Span { start: lit[0], end: lit[lit.size - 1] + 1 })
}

fn expect_selected(selector: Selector, source: Source, flow: Flow, span: Span?) {
  expected = span else Span.empty_at(0)
  expect selector.text() == source.text(expected)
  expect flow.lit(selector) == flow.drawn().filter(index => expected.has(index))
}

// A new layout, perhaps followed by a move or a Shift-click.
type Relayout { cuts: Cuts, aim: Aim? }

test "when only the wraps move, a selection and its anchor hold the same text" (
  source: Source,
  first: Cuts,
  press: Aim,
  relayouts: List<Relayout>,
) {
  (clicks, is_held) = (each(1..4), each(true, false))
  var flow = Flow(source, first)
  var selector = Selector(flow.blocks)
  (origin, picked) = flow.aim(press, clicks) else return
  hold(edit selector, clicks, origin)

  // A press that's held goes away and comes back, so that it's past its allowance.
  send(edit selector, if is_held { :move } else { :cancel }, at(-50, -50))
  send(edit selector, :move, origin)

  var anchor = picked, span = flow.fit(picked)
  for relayout in relayouts {
    flow = Flow(source, relayout.cuts)
    selector.set_blocks(flow.blocks)
    anchor = flow.carry_anchor(anchor, span)
    if span is some(before) {
      span = flow.fit(before)
      if span is none {
        expect selector.text() == "" and not selector.is_dragging()
        return
      }
    }

    expect_selected(selector, source, flow, span)
    expect selector.is_dragging() == is_held

    (point, reached) = flow.aim(relayout.aim else continue, clicks) else continue
    if is_held { send(edit selector, :move, point) } else { shift_click(edit selector, point) }

    span = flow.fit(anchor.union(reached))
    expect_selected(selector, source, flow, span)
  }
}

test "however it's wrapped, a change to the text clears a selection that it isn't after" (
  source: Source,
  first: Cuts,
  second: Cuts,
  press: Aim,
  position: u8,
) {
  flow = Flow(source, first)
  var selector = Selector(flow.blocks)
  (origin, word) = flow.aim(press, 2) else return
  hold(edit selector, 2, origin)

  index = Int(position) % length
  var changed = source
  changed.pieces[index] = match source.pieces[index] {
    :letter => :space
    :space | :another_space => :letter
    :letter_ending_paragraph => :space_ending_paragraph
    :space_ending_paragraph => :letter_ending_paragraph
  }

  next = Flow(changed, second)
  selector.set_blocks(next.blocks)
  expect_selected(selector, changed, next, if index < word.end { none } else { next.fit(word) })
}

// The layouts come 200 ms apart, so on both sides of the time at which a long press is noticed.
test "a press that stays still holds what it began on, whenever the wraps move" (
  source: Source,
  first: Cuts,
  press: Aim,
  layouts: [Cuts; 4],
) {
  (pointer, presses, clicks) = each(
    (Pointer.finger(1), 1, 2),
    (Pointer.finger(1), 2, 2),
    (Pointer.finger(1), 3, 3),
    (Pointer.mouse, 2, 2),
    (Pointer.mouse, 3, 3),
  )

  var flow = Flow(source, first)
  var selector = Selector(flow.blocks), time = 0s
  (point, picked) = flow.aim(press, clicks) else return
  for _ in 0..presses {
    selector.send(PointerEvent { action: :down, point, time, pointer })
  }

  var span: Span? = picked
  for cuts in layouts {
    flow = Flow(source, cuts)
    selector.set_blocks(flow.blocks)
    if span is some(before) { span = flow.fit(before) }
    time += 200ms
    selector.send(PointerEvent { action: :move, point, time, pointer })
    expect_selected(selector, source, flow, if presses == 1 and time < 500ms { none } else { span })
  }
}

test "when only the wraps move, a held handle's other end moves just to take in a ligature" (
  source: Source,
  first: Cuts,
  press: Aim,
  relayouts: List<Relayout>,
) {
  var flow = Flow(source, first)
  var selector = Selector(flow.blocks, Options { finger_slop: 0.0 })
  (origin, word) = flow.aim(press, 2) else return
  hold(edit selector, 2, origin)
  send(edit selector, :up, origin)

  // The finger is where it steers, which is just inside the handle's own character.
  handles = selector.handles() else panic("a word is selected")
  (bar, inward, fixed) = each((handles.start, 0.25, word.end), (handles.end, -0.25, word.start))
  touch(edit selector, :down, Point { x: bar.x + inward, y: bar.top + 10.0 }, 1s)
  touch(edit selector, :move, at(-50, -50), 1s)
  touch(edit selector, :move, Point { x: bar.x + inward, y: bar.top + 10.0 }, 1s)

  var anchor = Span.empty_at(fixed), span = word
  for relayout in relayouts {
    flow = Flow(source, relayout.cuts)
    selector.set_blocks(flow.blocks)
    anchor = flow.carry_anchor(anchor, span)
    span = flow.fit(span) else {
      expect selector.text() == "" and selector.held_handle() is none
      return
    }

    if relayout.aim is some(aim) and flow.aim(aim, 1) is some((point, reached)) {
      touch(edit selector, :move, point, 1s)
      span = flow.fit(anchor.union(reached)) else span
    }

    expect_selected(selector, source, flow, span)
    expect selector.held_handle() == if span.start < anchor.start { End.start } else { End.end }
  }
}
