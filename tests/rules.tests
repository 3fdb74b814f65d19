// The rules in NOTES.md, tried on generated pages through the package's public calls.

import ../textselect { Action, Handle, Point, Pointer, PointerEvent, Rect, Selector }
import ./helpers/gestures { hold, send, shift_click }
import ./helpers/pages { Mark, Page, Sections }
import ./helpers/samples { at, covers, overlaps }

// A point on the page, or in the margins around it.
type Spot { across: u8, down: u8 }

fn Spot.on(self, page: Page) -> Point {
  at(Int(@across) * 37 % 280 - 20, Int(@down) * 53 % (page.height + 40) - 20)
}

fn center(rect: Rect) -> Point {
  Point { x: (rect.left + rect.right) / 2.0, y: (rect.top + rect.bottom) / 2.0 }
}

fn is_lit(selector: Selector, mark: Mark) -> Bool {
  selector.highlights().any(rect => overlaps(rect, mark.rect))
}

// Reads the page as a person would, and crosses each highlighted character off the copied text.
fn expect_copy_matches_highlights(selector: Selector, page: Page) {
  highlights = selector.highlights()
  copied = selector.text()
  var rest: Str = copied, last_paragraph: Int? = none
  for mark in page.marks {
    if not highlights.any(rect => overlaps(rect, mark.rect)) { continue }
    expect mark.paragraph is not none
    expect highlights.any(rect => covers(rect, mark.rect))

    // No cell here has a break in it, so every separator is a tab or a newline.
    separators = rest.skip(0, ascii_set("\t\n"))
    if last_paragraph is not none {
      expect (separators > 0) == (mark.paragraph != last_paragraph)
    }

    expect rest[separators..].starts_with(mark.text)
    rest = rest[separators + mark.text.size..]
    last_paragraph = mark.paragraph
  }

  expect rest == ""
}

table Who | pointer: Pointer {
  mouse   | :mouse
  thumb   | :finger(1)
  index   | :finger(2)
}

type Call =
  | event(Who, Action, Spot)
  | drag(Who, Spot, Spot)
  | click_again(Who)
  | shift_click(Spot)
  | wait
  | select_all
  | show(Sections)

test "whatever the pointers do, the copy is what's highlighted" (
  first: Sections,
  calls: List<Call>,
) {
  var page = Page(first), time = 0s, point = at(0, 0)
  var selector = Selector(page.blocks)
  for call in calls {
    time += 10ms
    match call {
      :event(who, action, spot) => {
        point = spot.on(page)
        selector.send(PointerEvent { action, point, time, pointer: who.pointer })
      }
      :drag(who, from, to) => {
        point = to.on(page)
        pointer = who.pointer
        selector.send(PointerEvent { action: :down, point: from.on(page), time, pointer })
        time += 1s
        selector.send(PointerEvent { action: :up, point, time, pointer })
      }
      :click_again(who) => {
        selector.send(PointerEvent { action: :down, point, time, pointer: who.pointer })
      }
      :shift_click(spot) => {
        selector.send(PointerEvent {
          action: :down,
          point: spot.on(page),
          time,
          is_extending: true,
        })
      }
      :wait => {
        time += 1s
        selector.tick(time)
      }
      :select_all => selector.select_all()
      :show(sections) => {
        page = Page(sections)
        selector.set_blocks(page.blocks)
      }
    }

    expect_copy_matches_highlights(selector, page)
    expect (selector.handles() is none) == selector.highlights().is_empty()
  }
}

test "a drag selects every character between its ends" (sections: Sections, a: u8, b: u8) {
  page = Page(sections)
  marks = page.selectable()
  if marks.is_empty() { return }
  (from, to) = (Int(a) % marks.size, Int(b) % marks.size)
  var selector = Selector(page.blocks)
  for (action, index) in [(Action.down, from), (Action.up, to)] {
    send(edit selector, action, Point { x: marks[index].rect.left + 1.0, y: marks[index].rect.top })
  }

  for index, mark in marks {
    expect is_lit(selector, mark) == (min(from, to) <= index < max(from, to))
  }

  expect_copy_matches_highlights(selector, page)
}

// On these pages, a word is a run of letters or of spaces in one paragraph.
fn word_around(marks: [Mark], index: Int) -> (Int, Int) {
  kinds = marks.map(mark => (mark.paragraph, mark.text == " "))
  var start = index, end = index + 1
  while start > 0 and kinds[start - 1] == kinds[index] { start -= 1 }
  while end < marks.size and kinds[end] == kinds[index] { end += 1 }
  (start, end)
}

test "a drag from a double click keeps the whole word" (
  sections: Sections,
  pick: u8,
  path: List<Spot>,
) {
  page = Page(sections)
  marks = page.selectable()
  if marks.is_empty() { return }
  picked = Int(pick) % marks.size
  (start, end) = word_around(marks, picked)
  var selector = Selector(page.blocks)
  hold(edit selector, 2, center(marks[picked].rect))
  for index, mark in marks { expect is_lit(selector, mark) == (start <= index < end) }
  for spot in path {
    send(edit selector, :move, spot.on(page))
    expect marks[start..end].all(mark => is_lit(selector, mark))
  }
}

fn height_from(rect: Rect, y: F64) -> F64 { max(max(rect.top - y, y - rect.bottom), 0.0) }

test "a pointer in a column picks its nearest line" (sections: Sections, across: u8, down: u8) {
  page = Page(sections)
  for (frame, lines) in page.columns {
    point = Point {
      x: frame.left + F64(across % 70),
      y: frame.top + (frame.bottom - frame.top) * (F64(down) + 0.3) / 256.0,
    }

    nearest = lines.min_by(rect => height_from(rect, point.y)) else continue
    on_line = page.selectable().filter(mark => covers(nearest, mark.rect))
    var selector = Selector(page.blocks)
    hold(edit selector, 2, point)
    if on_line.min_by(mark => (center(mark.rect).x - point.x - 0.25).abs()) is some(mark) {
      expect is_lit(selector, mark)
    } else {
      expect selector.text() == ""
    }
  }
}

fn knob(handle: Handle) -> Point { Point { x: handle.x, y: handle.bottom - 1.0 } }

test "a handle's drag leaves the other end" (sections: Sections, pick: u8, path: List<Spot>) {
  page = Page(sections)
  marks = page.selectable()
  if marks.is_empty() { return }
  var selector = Selector(page.blocks)
  point = center(marks[Int(pick) % marks.size].rect)
  hold(edit selector, 2, point)
  send(edit selector, :up, point)

  before = selector.span()
  handles = selector.handles() else panic("a word is selected")
  (handle, fixed) = each((handles.start, before.end), (handles.end, before.start))
  send(edit selector, :down, knob(handle), :finger(1))
  send(edit selector, :move, knob(handle), :finger(1))
  expect selector.span() == before
  for spot in path {
    send(edit selector, :move, spot.on(page), :finger(1))
    span = selector.span()
    expect not span.is_empty() and selector.held_handle() is not none
    expect fixed == if selector.held_handle() == :start { span.end } else { span.start }
    expect_copy_matches_highlights(selector, page)
  }
}

test "no rectangle that's accepted makes it panic" (rects: List<Rect>, points: List<Point>) {
  var made = samples.line("x".repeat(rects.size))
  made.rect = none
  for index, rect in rects {
    made.characters[index].rect = Rect {
      left: min(rect.left, rect.right),
      top: min(rect.top, rect.bottom),
      right: max(rect.left, rect.right),
      bottom: max(rect.top, rect.bottom),
    }
  }

  var selector = Selector([:paragraph([made])]) catch _ {
    expect made.characters.any(character => not character.rect.is_valid())
    return
  }

  selector.select_all()
  if selector.handles() is some(handles) {
    send(edit selector, :down, knob(handles.end), :finger(1))
  }

  for point in points { send(edit selector, :move, point, :finger(1)) }
  for point in points { hold(edit selector, 2, point) }
  expect selector.text().size == selector.span().end - selector.span().start
}
