import ./blocks { Character, Line }
import ./tests/helpers/gestures {
  click, dragged, hold, page_with_word, send, shift_click, tap, touch,
}
import ./tests/helpers/samples {
  at, frame, grid, line, lines, mixed_line, mixed_page, paragraph, rect,
}

test "a drag selects the same characters in either direction" {
  (from, to) = each((at(52, 5), at(18, 25)), (at(18, 25), at(52, 5)))
  selector = dragged(mixed_page(), from, to)
  expect selector.text() == "wo three fo"
  expect selector.highlights() == [rect(50, 0, 140, 20), rect(0, 20, 20, 40)]
}

test "a drag through the margins crosses paragraphs, columns and cells" {
  var selector = Selector(mixed_page())
  send(edit selector, :down, at(-30, 25))
  send(edit selector, :move, at(500, 95))
  expect selector.text() == "four five\n\nleft side goes on\nright"
  send(edit selector, :move, at(500, 500))
  expect selector.text() == "four five\n\nleft side goes on\nright\na\tb\nc\td"
}

test "a double click takes the word under the pointer, even at its far edge" {
  var selector = Selector(mixed_page())
  hold(edit selector, 2, at(each(40, 69), 5))
  expect selector.text() == "two"
}

test "a drag from a double click goes by words, and keeps the first on either side" {
  var selector = Selector(mixed_page())
  hold(edit selector, 2, at(55, 5))
  send(edit selector, :move, at(81, 5))
  expect selector.text() == "two three"
  send(edit selector, :move, at(29, 5))
  expect selector.text() == "one two"
  send(edit selector, :up, at(41, 5))
  expect selector.text() == "two"
}

test "a drag from a triple click goes by paragraphs" {
  var selector = Selector(mixed_page())
  hold(edit selector, 3, at(5, 85))
  expect selector.text() == "left side goes on"
  send(edit selector, :move, at(85, 25))
  expect selector.text() == "one two three four five\n\nleft side goes on"
}

test "a double click on a blank line selects nothing until it's dragged" {
  var selector = Selector(mixed_page())
  hold(edit selector, 2, at(5, 45))
  expect selector.text() == ""
  send(edit selector, :move, at(5, 65))
  expect selector.text() == "left"
}

test "the selection stays once the press has ended, until the next click" {
  var selector = Selector(mixed_page())
  send(edit selector, :down, at(0, 5))
  send(edit selector, :move, at(30, 5))
  expect selector.is_dragging()
  if each(true, false) {
    send(edit selector, :up, at(30, 5))
  } else {
    send(edit selector, :cancel, at(0, 0))
  }

  send(edit selector, :move, at(90, 25))
  expect selector.text() == "one" and not selector.is_dragging()
  send(edit selector, :down, at(0, 5))
  expect selector.text() == "" and selector.highlights().is_empty()
}

test "Shift extends from where the selection began, in the same unit" {
  var selector = Selector(mixed_page())
  shift_click(edit selector, at(50, 5))
  shift_click(edit selector, at(90, 5))
  expect selector.text() == "wo t"
  click(edit selector, at(90, 5), clicks: 2)
  shift_click(edit selector, at(15, 5))
  expect selector.text() == "one two three"
}

test "selecting everything or nothing ends a drag" {
  var selector = Selector([paragraph("ab#"), paragraph("c", 0, 20)])
  send(edit selector, :down, at(10, 5))
  selector.select_all()
  send(edit selector, :move, at(10, 5))
  expect selector.text() == "ab\nc" and selector.span() == Span { start: 0, end: 3 }
  selector.clear()
  expect selector.text() == ""
}

test "a drag doesn't part a letter from its accent" {
  characters: List<Character> = [
    Character { text: "e", rect: rect(0, 0, 10, 20) },
    Character { text: "\u{301}", rect: rect(4, 0, 4, 20) },
    Character { text: "x", rect: rect(10, 0, 20, 20) },
  ]

  var selector = Selector([:paragraph([Line { characters }])])
  send(edit selector, :down, at(0, 5))
  send(edit selector, :move, at(8, 5))
  expect selector.text() == "e\u{301}"
  expect selector.handles()?.end.x == 10.0
}

test "an empty document takes clicks" {
  var selector = Selector([])
  hold(edit selector, each(1..4), at(5, 5))
  send(edit selector, :up, at(50, 50))
  expect selector.text() == "" and selector.highlights().is_empty()
}

const one_line = "one two three four"

test "a long press selects a word, and then drags by words" {
  var selector = Selector(mixed_page())
  touch(edit selector, :down, at(55, 5), 1s)
  touch(edit selector, :move, at(60, 8), 1.2s)
  expect selector.next_tick() == 1.5s
  selector.tick(1499ms)
  expect selector.text() == "" and not selector.is_dragging()
  selector.tick(1.5s)
  expect selector.text() == "two" and selector.is_dragging() and selector.next_tick() is none
  touch(edit selector, :up, at(5, 25), 2s)
  expect selector.text() == "two three four"
}

test "a long press is noticed at the next event if nobody ticks" {
  var selector = Selector(mixed_page())
  touch(edit selector, :down, at(55, 5), 0s)
  touch(edit selector, :up, at(55, 5), 500ms)
  expect selector.text() == "two"
}

test "taps are counted like clicks, though each has its own finger number" {
  var selector = Selector(mixed_page())
  tap(edit selector, at(55, 5), 0s, 1)
  tap(edit selector, at(65, 10), 200ms, 2)
  expect selector.text() == "two"
  tap(edit selector, at(55, 5), 400ms, 3)
  expect selector.text() == "one two three four five"
}

test "a click and a tap don't make a double click" {
  var selector = Selector(mixed_page())
  tap(edit selector, at(55, 5), 0s)
  send(edit selector, :down, at(55, 5), time: 100ms)
  expect selector.text() == ""
}

test "a tap clears the selection" {
  var selector = Selector(mixed_page())
  selector.select_all()
  tap(edit selector, at(55, 65), 0s)
  expect selector.text() == ""
}

test "a scroll or a pinch leaves the selection alone" {
  var selector = Selector(mixed_page())
  selector.select_all()
  all = selector.span()
  touch(edit selector, :down, at(55, 65), 0s)
  match each(0..3) {
    0 => touch(edit selector, :move, at(55, 85), 100ms)
    1 => touch(edit selector, :cancel, at(55, 65), 600ms)
    else => touch(edit selector, :down, at(90, 65), 100ms, 2)
  }

  selector.tick(1s)
  touch(edit selector, :up, at(55, 65), 1s)
  touch(edit selector, :up, at(90, 65), 1s, 2)
  expect selector.span() == all
}

test "other pointers don't disturb a drag, until the mouse is pressed" {
  var selector = Selector(mixed_page())
  touch(edit selector, :down, at(55, 5), 0s)
  selector.tick(1s)
  tap(edit selector, at(5, 65), 1s, 2)
  send(edit selector, :move, at(5, 65), time: 1s)
  touch(edit selector, :move, at(90, 5), 2s)
  expect selector.text() == "two three"
  send(edit selector, :down, at(0, 65), time: 3s)
  touch(edit selector, :up, at(90, 5), 3s)
  send(edit selector, :move, at(40, 65), time: 3s)
  expect selector.text() == "left"
}

const two_lines = "one two three |four five six"

test "a long press that drifts onto the next line holds just its word" {
  var selector = Selector([paragraph(two_lines)])
  touch(edit selector, :down, at(55, 18), 0s)
  touch(edit selector, :move, at(55, 21), 200ms)
  selector.tick(500ms)
  touch(edit selector, :up, at(55, 21), 700ms)
  expect selector.text() == "two" and selector.highlights() == [rect(40, 0, 70, 20)]
}

test "a double tap that drifts holds just its word" {
  var selector = Selector([paragraph(two_lines)])
  tap(edit selector, at(55, 18), 0s)
  touch(edit selector, :down, at(55, 18), 200ms)
  touch(edit selector, :up, at(55, 21), 250ms)
  expect selector.text() == "two"
}

test "a double click that drifts holds just its word" {
  var selector = Selector([paragraph(two_lines)])
  hold(edit selector, 2, at(68, 10))
  send(edit selector, :up, at(71, 10))
  expect selector.text() == "two"
}

test "a long press drags once it's past its allowance, even if it comes back" {
  var selector = Selector([paragraph(two_lines)])
  touch(edit selector, :down, at(55, 18), 0s)
  selector.tick(500ms)
  touch(edit selector, :move, at(55, 34), 600ms)
  expect selector.text() == "two"
  touch(edit selector, :move, at(55, 35), 700ms)
  expect selector.text() == "two three four five"
  touch(edit selector, :up, at(55, 21), 800ms)
  expect selector.text() == "two three four five"
}

test "a single press can pick one narrow letter" {
  var selector = Selector([paragraph(two_lines)])
  send(edit selector, :down, at(44, 10))
  send(edit selector, :up, at(46, 10))
  expect selector.text() == "t"
}

test "a Shift-click follows the smallest move, even by words" {
  var selector = Selector([paragraph(two_lines)])
  click(edit selector, at(15, 10), clicks: 2)
  selector.send(PointerEvent { action: :down, point: at(69, 10), time: 1s, is_extending: true })
  send(edit selector, :up, at(70, 10), time: 1s)
  expect selector.text() == "one two "
}

test "a press on an unselectable part starts a selection as a margin would" {
  var selector = Selector([:unselectable(paragraph("header")), paragraph("##one two", 0, 20)])
  send(edit selector, :down, at(5, each(10, 30)))
  send(edit selector, :up, at(50, 30))
  expect selector.text() == "one"
}

test "a drag down a table holds everything between its ends in reading order" {
  var selector = Selector([grid(["a,b,c", "d,e,f"])])
  send(edit selector, :down, at(100, 10))
  send(edit selector, :up, at(110, 30))
  expect selector.text() == "b\tc\nd\te"
}

test "a Shift-click isn't counted as a click, and ends the count of those before it" {
  var selector = Selector([paragraph(two_lines)])
  click(edit selector, at(55, 10))
  shift_click(edit selector, at(55, 10))
  send(edit selector, :down, at(55, 10))
  expect selector.text() == ""
}

test "a long press and a handle's reach follow the options" {
  var selector =
    Selector([paragraph(one_line)], Options { long_press_time: 100ms, handle_reach: 5.0 })
  touch(edit selector, :down, at(55, 10), 0s)
  expect selector.next_tick() == 100ms
  touch(edit selector, :up, at(55, 10), 100ms)
  tap(edit selector, at(75, 10), 1s)
  expect selector.text() == "two"
  tap(edit selector, at(76, 10), 2s)
  expect selector.text() == ""
}

test "a long press isn't the first half of a double tap" {
  var selector =
    Selector([paragraph(one_line)], Options { multi_click_time: 5s, handle_reach: 5.0 })
  touch(edit selector, :down, at(55, 10), 0s)
  touch(edit selector, :up, at(55, 10), 1s)
  tap(edit selector, at(55, 10), 2s)
  expect selector.text() == ""
}

test "a third finger is ignored, as the second is" {
  var selector = Selector([paragraph(one_line)])
  selector.select_all()
  lifted = each(100ms, 1s)
  for finger in 1..4 { touch(edit selector, :down, at(30 * finger, 10), 0s, finger) }
  for finger in 1..4 {
    touch(edit selector, :up, at(30 * finger, 10), lifted, finger)
  }

  expect selector.text() == one_line
}

test "clearing gets over a finger whose release was lost" {
  var selector = Selector([paragraph(one_line)])
  touch(edit selector, :down, at(15, 10), 0s)
  selector.clear()
  touch(edit selector, :down, at(55, 10), 1s, 2)
  selector.tick(2s)
  expect selector.text() == "two"
}

test "a Shift-click isn't counted as a click, even with nothing to extend" {
  var selector = Selector([paragraph(two_lines)])
  shift_click(edit selector, at(55, 10))
  send(edit selector, :down, at(55, 10))
  expect selector.text() == ""
}

test "a drag from just before a letter takes it, even if its accent is drawn first" {
  // This vowel sign comes after its letter in the text, and is drawn to the left of it.
  characters: List<Character> = [
    Character { text: "क", rect: rect(6, 0, 16, 20) },
    Character { text: "ि", rect: rect(0, 0, 6, 20) },
    Character { text: "त", rect: rect(16, 0, 26, 20) },
  ]

  var selector = Selector([:paragraph([Line { characters }])])
  send(edit selector, :down, at(each(1, 4, 7), 10))
  send(edit selector, :up, at(100, 10))
  expect selector.text() == "कित"
}

test "a finger that goes down again beside another doesn't carry on with its old drag" {
  var selector = Selector([paragraph(one_line)])
  touch(edit selector, :down, at(15, 10), 0s)
  selector.tick(1s)
  touch(edit selector, :down, at(55, 10), 1s, 2)
  tap(edit selector, at(155, 10), 2s)
  expect selector.text() == "one"
}

test "a selection doesn't grow to take a separate accent that a later layout adds" {
  var selector = Selector([paragraph("cafe")])
  selector.select_all()
  selector.set_blocks([paragraph("cafe|\u{301}")])
  expect selector.text() == "cafe"
}

test "a drag to the end of a line takes an accent that has wrapped onto the next" {
  selector = dragged([paragraph("cafe|\u{301} x")], at(0, 5), at(200, 5))
  expect selector.text() == "cafe\u{301}" and selector.span() == Span { start: 0, end: 5 }
}

test "a drag into the left margin stops at the start of its own line" {
  var selector = Selector([paragraph("one"), paragraph("two", 0, 20)])
  send(edit selector, :down, at(30, 25))
  send(edit selector, :up, at(-50, 25))
  expect selector.text() == "two"
}

// No point here is far enough from its table to pick the start or the end of the text.
const never_far = Options { edge_slop: 1000.0 }

test "a drag beside or below a table's short last row takes that row" {
  table = grid(["a,b,c", "d,e,f", "g"])
  expect dragged([table], at(0, 5), at(250, 39), never_far).text() == "a\tb\tc\nd\te\tf"
  expect dragged([table], at(0, 5), each(at(290, 50), at(900, 900)), never_far).text()
    == "a\tb\tc\nd\te\tf\ng"
}

test "a drag beside or above a table's short first row reaches that row" {
  selector =
    dragged([grid(["a", "d,e,f", "g,h,i"])], at(290, 50), at(290, each(10, -50)), never_far)
  expect selector.text() == "d\te\tf\ng\th\ti" and selector.span().start == 1
}

test "a drag gets a cell that spans rows from below it, but not from a gap beside it" {
  table: Block =
    :table([[frame("a", 0, 0, 50), frame("b", 100, 0)], [frame("", 0, 0, 50), frame("c", 100, 30)]])

  expect dragged([table], at(0, 5), at(150, 23), never_far).text() == "a\tb"
  expect dragged([table], at(0, 5), at(150, 27), never_far).text() == "a\tb\n\tc"
  expect dragged([table], at(0, 5), at(50, 100), never_far).text() == "a"
}
