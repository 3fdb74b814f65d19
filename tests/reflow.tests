// One text is wrapped in generated ways, and checked against positions in that text, which no
// layout changes.

import ../textselect {
  Action, Block, Line, LineEnding, Point, Pointer, PointerEvent, Rect, Selector, Span,
}
import ../samples { at, line, rect }

const length = 10

// Each letter is different, so that the copy says where it's from. Spaces are common, so that runs
// of them come up.
type Piece = letter | space | letter_ending_paragraph | space_ending_paragraph | another_space
type Source { pieces: [Piece; length] }

fn Source.character(self, index: Int) -> Text {
  is_letter = @pieces[index] is :letter | :letter_ending_paragraph
  if is_letter { "abcdefghij"[index..index + 1] } else { " " }
}

fn Source.ends_paragraph(self, index: Int) -> Bool {
  @pieces[index] is :letter_ending_paragraph | :space_ending_paragraph
}

fn Source.text(self, span: Span) -> Text {
  var text = ""
  for index in span.start..span.end {
    if index > span.start and @ends_paragraph(index - 1) { text.push('\n') }
    text.add(@character(index))
  }

  text
}

// What a layout does after a character. The last two drop it if it's a space.
type Cut = nothing | wrap | hyphenate | drop | drop_and_continue
type Cuts { after: [Cut; length] }

// Has a rectangle for each character of the source that's drawn.
type Flow { blocks: List<Block>, rects: List<Rect?> }

fn Flow.new(source: Source, cuts: Cuts) -> Flow {
  var blocks: List<Block> = [:paragraph([])], rects = List<Rect?>(), text = "", y = 0
  for index, cut in cuts.after {
    is_dropped = cut is :drop | :drop_and_continue and source.character(index) == " "
    x = 10 * text.size
    rects.push(if is_dropped { none } else { rect(x, y, x + 10, y + 20) })
    if not is_dropped { text.add(source.character(index)) }
    if cut is :hyphenate { text.push('#') }
    if cut is not :nothing {
      ending = if is_dropped { LineEnding.dropped_space } else { LineEnding.wrapped }
      add_line(edit blocks, Line { ..line(replace(edit text, ""), 0, y), ending })
      y += 20
    }

    if cut is :drop_and_continue { blocks.push(:continuation([])) }
    if source.ends_paragraph(index) or index == length - 1 {
      add_line(edit blocks, line(replace(edit text, ""), 0, y))
      blocks.push(:paragraph([]))
      y += 20
    }
  }

  Flow { blocks, rects }
}

fn add_line(edit blocks: List<Block>, take added: Line) {
  match edit blocks[blocks.size - 1] {
    :paragraph(lines) | :continuation(lines) => lines.push(added)
    else => panic("only paragraphs are written")
  }
}

// Leaves out the dropped spaces at either end.
fn Flow.trim(self, span: Span) -> Span? {
  drawn = @drawn().filter(index => span.has(index))
  Span { start: try drawn.first(), end: (try drawn.last()) + 1 }
}

fn Flow.drawn(self) -> List<Int> {
  List.filled_by(length, index => index).filter(index => @rects[index] is not none)
}

fn Flow.lit(self, selector: Selector) -> List<Int> {
  @drawn().filter(index => {
    point = @point_at(index, 5)
    selector.highlights()
      .any(lit => lit.left < point.x < lit.right and lit.top < point.y < lit.bottom)
  })
}

fn Flow.point_at(self, index: Int, across: Int) -> Point {
  drawn = @rects[index] else panic("only drawn characters are pointed at")
  Point { x: drawn.left + F64(across), y: drawn.top + 10.0 }
}

// One half of a character that's drawn.
type Aim { pick: u8, is_right: Bool }
type ClickCount = Int where 1 <= it <= 3

fn mouse(edit selector: Selector, action: Action, point: Point, is_extending: Bool = false) {
  selector.send(PointerEvent { action, point, time: 0s, is_extending })
}

fn hold(edit selector: Selector, clicks: ClickCount, point: Point) {
  for _ in 0..clicks { mouse(edit selector, :down, point) }
}

// Returns a point, and the place, word or paragraph of the source that clicks there pick.
fn Flow.aim(self, aim: Aim, clicks: ClickCount) -> (Point, Span)? {
  drawn = @drawn()
  if drawn.is_empty() { return none }
  index = drawn[Int(aim.pick) % drawn.size]
  point = @point_at(index, if aim.is_right { 8 } else { 2 })
  if clicks == 1 { return (point, Span.empty_at(index + Int(aim.is_right))) }

  var selector = Selector(@blocks)
  hold(edit selector, clicks, point)
  lit = @lit(selector)
  (point, Span { start: lit[0], end: lit[lit.size - 1] + 1 })
}

fn expect_selected(selector: Selector, source: Source, flow: Flow, span: Span?) {
  expected = span else Span.empty_at(0)
  expect selector.text() == source.text(expected)
  expect flow.lit(selector) == flow.drawn().filter(index => expected.has(index))
}

// A new layout, perhaps followed by a move or a Shift-click.
type Step { cuts: Cuts, aim: Aim? }

test "when only the wraps move, a selection and its anchor hold the same text" (
  source: Source,
  first: Cuts,
  press: Aim,
  steps: List<Step>,
) {
  (clicks, is_held) = (each(1..4), each(true, false))
  var flow = Flow(source, first)
  var selector = Selector(flow.blocks)
  (origin, picked) = flow.aim(press, clicks) else return
  hold(edit selector, clicks, origin)

  // A press that's held goes away and comes back, so that it's past its allowance.
  mouse(edit selector, if is_held { :move } else { :cancel }, at(-50, -50))
  mouse(edit selector, :move, origin)

  var anchor = picked, span = flow.trim(picked)
  for step in steps {
    flow = Flow(source, step.cuts)
    selector.set_blocks(flow.blocks)
    if span is some(before) {
      // What lay outside the selection is no longer part of its anchor.
      anchor = Span {
        start: anchor.start.clamp(before.start, before.end),
        end: anchor.end.clamp(before.start, before.end),
      }

      span = flow.trim(before)
      if span is none {
        expect selector.text() == "" and not selector.is_dragging()
        return
      }
    }

    expect_selected(selector, source, flow, span)
    expect selector.is_dragging() == is_held

    (point, reached) = flow.aim(step.aim else continue, clicks) else continue
    if is_held {
      mouse(edit selector, :move, point)
    } else {
      for action in [Action.down, Action.up] { mouse(edit selector, action, point, true) }
    }

    span = flow.trim(anchor.union(reached))
    expect_selected(selector, source, flow, span)
  }
}

test "however it's wrapped, a change to the text clears a selection that it isn't after" (
  source: Source,
  first: Cuts,
  second: Cuts,
  press: Aim,
  position: u8,
) {
  flow = Flow(source, first)
  var selector = Selector(flow.blocks)
  (origin, word) = flow.aim(press, 2) else return
  hold(edit selector, 2, origin)

  index = Int(position) % length
  var changed = source
  changed.pieces[index] = match source.pieces[index] {
    :letter => :space
    :space | :another_space => :letter
    :letter_ending_paragraph => :space_ending_paragraph
    :space_ending_paragraph => :letter_ending_paragraph
  }

  next = Flow(changed, second)
  selector.set_blocks(next.blocks)
  expect_selected(selector, changed, next, if index < word.end { none } else { next.trim(word) })
}

// The layouts come 200 ms apart, so on both sides of the time at which a long press is noticed.
test "a press that stays still holds what it began on, whenever the wraps move" (
  source: Source,
  first: Cuts,
  press: Aim,
  layouts: [Cuts; 4],
) {
  (pointer, presses, clicks) = each(
    (Pointer.finger(1), 1, 2),
    (Pointer.finger(1), 2, 2),
    (Pointer.finger(1), 3, 3),
    (Pointer.mouse, 2, 2),
    (Pointer.mouse, 3, 3),
  )

  var flow = Flow(source, first)
  var selector = Selector(flow.blocks), time = 0s
  (point, picked) = flow.aim(press, clicks) else return
  for _ in 0..presses {
    selector.send(PointerEvent { action: :down, point, time, pointer })
  }

  var span: Span? = picked
  for cuts in layouts {
    flow = Flow(source, cuts)
    selector.set_blocks(flow.blocks)
    if span is some(before) { span = flow.trim(before) }
    time += 200ms
    selector.send(PointerEvent { action: :move, point, time, pointer })
    expect_selected(selector, source, flow, if presses == 1 and time < 500ms { none } else { span })
  }
}
