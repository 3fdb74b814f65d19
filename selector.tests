import ./blocks { Character, Line }
import ./events { Action }
import ./handles { Handle }
import ./tests/helpers/samples { at, frame, grid, line, mixed_line, paragraph, rect }

fn page() -> Selector {
  Selector([
    paragraph("one two three |four five"),
    paragraph("", 0, 40),
    :columns([frame("left side |goes on", 0, 60, 40), frame("right", 120, 60, 40)]),
    grid(["a,b", "c,d"], 100),
  ])
}

fn Selector.mouse(edit self, action: Action, x: Int, y: Int, time: Duration = 0s) {
  @send(PointerEvent { action, point: at(x, y), time })
}

// Clicks some number of times, and keeps the button down after the last.
fn Selector.hold(edit self, clicks: Int, x: Int, y: Int) {
  for click in 0..clicks {
    if click > 0 { @mouse(:up, x, y) }
    @mouse(:down, x, y)
  }
}

fn Selector.shift_click(edit self, x: Int, y: Int) {
  for action in [Action.down, Action.up] {
    @send(PointerEvent { action, point: at(x, y), time: 0s, is_extending: true })
  }
}

test "a drag selects the same characters in either direction" {
  (from, to) = each((at(52, 5), at(18, 25)), (at(18, 25), at(52, 5)))
  var selector = page()
  selector.send(PointerEvent { action: :down, point: from, time: 0s })
  selector.send(PointerEvent { action: :up, point: to, time: 1s })
  expect selector.text() == "wo three fo"
  expect selector.highlights() == [rect(50, 0, 140, 20), rect(0, 20, 20, 40)]
}

test "a drag through the margins crosses paragraphs, columns and cells" {
  var selector = page()
  selector.mouse(:down, -30, 25)
  selector.mouse(:move, 500, 95)
  expect selector.text() == "four five\n\nleft side goes on\nright"
  selector.mouse(:move, 500, 500)
  expect selector.text() == "four five\n\nleft side goes on\nright\na\tb\nc\td"
}

test "a double click takes the word under the pointer, even at its far edge" {
  var selector = page()
  selector.hold(2, each(40, 69), 5)
  expect selector.text() == "two"
}

test "a drag from a double click goes by words, and keeps the first on either side" {
  var selector = page()
  selector.hold(2, 55, 5)
  selector.mouse(:move, 81, 5)
  expect selector.text() == "two three"
  selector.mouse(:move, 29, 5)
  expect selector.text() == "one two"
  selector.mouse(:up, 41, 5)
  expect selector.text() == "two"
}

test "a drag from a triple click goes by paragraphs" {
  var selector = page()
  selector.hold(3, 5, 85)
  expect selector.text() == "left side goes on"
  selector.mouse(:move, 85, 25)
  expect selector.text() == "one two three four five\n\nleft side goes on"
}

test "a double click on a blank line selects nothing until it's dragged" {
  var selector = page()
  selector.hold(2, 5, 45)
  expect selector.text() == ""
  selector.mouse(:move, 5, 65)
  expect selector.text() == "left"
}

test "the selection stays once the press has ended, until the next click" {
  var selector = page()
  selector.mouse(:down, 0, 5)
  selector.mouse(:move, 30, 5)
  expect selector.is_dragging()
  if each(true, false) { selector.mouse(:up, 30, 5) } else { selector.mouse(:cancel, 0, 0) }
  selector.mouse(:move, 90, 25)
  expect selector.text() == "one" and not selector.is_dragging()
  selector.mouse(:down, 0, 5)
  expect selector.text() == "" and selector.highlights().is_empty()
}

test "Shift extends from where the selection began, in the same unit" {
  var selector = page()
  selector.shift_click(50, 5)
  selector.shift_click(90, 5)
  expect selector.text() == "wo t"
  selector.hold(2, 90, 5)
  selector.mouse(:up, 90, 5)
  selector.shift_click(15, 5)
  expect selector.text() == "one two three"
}

test "selecting everything or nothing ends a drag" {
  var selector = Selector([paragraph("ab#"), paragraph("c", 0, 20)])
  selector.mouse(:down, 10, 5)
  selector.select_all()
  selector.mouse(:move, 10, 5)
  expect selector.text() == "ab\nc" and selector.span() == Span { start: 0, end: 3 }
  selector.clear()
  expect selector.text() == ""
}

test "a drag doesn't part a letter from its accent" {
  characters: List<Character> = [
    Character { text: "e", rect: rect(0, 0, 10, 20) },
    Character { text: "\u{301}", rect: rect(4, 0, 4, 20) },
    Character { text: "x", rect: rect(10, 0, 20, 20) },
  ]

  var selector = Selector([:paragraph([Line { characters }])])
  selector.mouse(:down, 0, 5)
  selector.mouse(:move, 8, 5)
  expect selector.text() == "e\u{301}"
  expect selector.handles()?.end.x == 10.0
}

test "an empty document takes clicks" {
  var selector = Selector([])
  selector.hold(each(1..4), 5, 5)
  selector.mouse(:up, 50, 50)
  expect selector.text() == "" and selector.highlights().is_empty()
}

fn Selector.touch(edit self, action: Action, x: Int, y: Int, time: Duration, finger: Int = 1) {
  @send(PointerEvent { action, point: at(x, y), time, pointer: :finger(finger) })
}

fn Selector.tap(edit self, x: Int, y: Int, time: Duration, finger: Int = 1) {
  @touch(:down, x, y, time, finger)
  @touch(:up, x, y, time + 50ms, finger)
}

test "a long press selects a word, and then drags by words" {
  var selector = page()
  selector.touch(:down, 55, 5, 1s)
  selector.touch(:move, 60, 8, 1.2s)
  expect selector.next_tick() == 1.5s
  selector.tick(1499ms)
  expect selector.text() == "" and not selector.is_dragging()
  selector.tick(1.5s)
  expect selector.text() == "two" and selector.is_dragging() and selector.next_tick() is none
  selector.touch(:up, 5, 25, 2s)
  expect selector.text() == "two three four"
}

test "a long press is noticed at the next event if nobody ticks" {
  var selector = page()
  selector.touch(:down, 55, 5, 0s)
  selector.touch(:up, 55, 5, 500ms)
  expect selector.text() == "two"
}

test "taps are counted like clicks, though each has its own finger number" {
  var selector = page()
  selector.tap(55, 5, 0s, 1)
  selector.tap(65, 10, 200ms, 2)
  expect selector.text() == "two"
  selector.tap(55, 5, 400ms, 3)
  expect selector.text() == "one two three four five"
}

test "a click and a tap don't make a double click" {
  var selector = page()
  selector.tap(55, 5, 0s)
  selector.mouse(:down, 55, 5, 100ms)
  expect selector.text() == ""
}

test "a tap clears the selection" {
  var selector = page()
  selector.select_all()
  selector.tap(55, 65, 0s)
  expect selector.text() == ""
}

test "a scroll or a pinch leaves the selection alone" {
  var selector = page()
  selector.select_all()
  all = selector.span()
  selector.touch(:down, 55, 65, 0s)
  match each(0..3) {
    0 => selector.touch(:move, 55, 85, 100ms)
    1 => selector.touch(:cancel, 55, 65, 600ms)
    else => selector.touch(:down, 90, 65, 100ms, 2)
  }

  selector.tick(1s)
  selector.touch(:up, 55, 65, 1s)
  selector.touch(:up, 90, 65, 1s, 2)
  expect selector.span() == all
}

test "other pointers don't disturb a drag, until the mouse is pressed" {
  var selector = page()
  selector.touch(:down, 55, 5, 0s)
  selector.tick(1s)
  selector.tap(5, 65, 1s, 2)
  selector.mouse(:move, 5, 65, 1s)
  selector.touch(:move, 90, 5, 2s)
  expect selector.text() == "two three"
  selector.mouse(:down, 0, 65, 3s)
  selector.touch(:up, 90, 5, 3s)
  selector.mouse(:move, 40, 65, 3s)
  expect selector.text() == "left"
}

// "two" is selected, from x = 40 to 70 on the first line.
fn page_with_word() -> Selector {
  var selector = page()
  selector.touch(:down, 55, 5, 0s)
  selector.touch(:up, 55, 5, 1s)
  selector
}

fn bar(x: F64, top: F64) -> Handle {
  Handle { x, top, bottom: top + 20.0, direction: :left_to_right }
}

test "handles stand at the first and last highlighted characters" {
  var selector = page()
  expect selector.handles() is none
  selector.mouse(:down, 500, 5)
  selector.mouse(:up, -5, 65)
  expect selector.handles() == Handles { start: bar(0.0, 20.0), end: bar(90.0, 20.0) }
}

test "a handle that's held by its knob moves by characters, and stays on its line" {
  var selector = page_with_word()
  selector.touch(:down, 75, 35, 2s)
  expect selector.text() == "two" and selector.held_handle() == :end and selector.is_dragging()
  selector.touch(:move, 105, 35, 3s)
  expect selector.text() == "two th"
  selector.touch(:up, 45, 55, 4s)
  expect selector.text() == "two three four" and selector.held_handle() is none
}

test "a handle crosses over the other, and the selection never vanishes" {
  var selector = page_with_word()
  selector.touch(:down, 40, 30, 2s)
  selector.touch(:move, 60, 30, 2s)
  selector.touch(:move, 70, 30, 2s)
  expect selector.text() == "o" and selector.held_handle() == :start
  selector.touch(:move, 130, 30, 2s)
  expect selector.text() == " three" and selector.held_handle() == :end
  expect selector.handles() == Handles { start: bar(70.0, 0.0), end: bar(130.0, 0.0) }
  selector.touch(:up, 0, 30, 2s)
  expect selector.text() == "one two"
}

test "a handle can be dragged into a table" {
  var selector = page_with_word()
  selector.touch(:down, 70, 10, 2s)
  selector.touch(:up, 150, 110, 3s)
  expect selector.text() == "two three four five\n\nleft side goes on\nright\na\tb"
}

test "a finger that's out of reach of the handles is a tap" {
  var selector = page_with_word()
  selector.tap(94, 10, 2s)
  expect selector.text() == "two"
  selector.tap(95, 10, 3s)
  expect selector.text() == ""
}

test "where two directions meet, touching a handle doesn't move it" {
  var selector = Selector([:paragraph([mixed_line("abc DEFGH ijk", [0, 1, 2, 3, 8, 7, 6, 5, 4])])])
  selector.hold(2, 65, 5)
  selector.mouse(:up, 65, 5)
  expect selector.handles() == Handles {
    start: Handle { ..bar(90.0, 0.0), direction: :right_to_left },
    end: Handle { ..bar(40.0, 0.0), direction: :right_to_left },
  }

  selector.tap(each(40, 90), 30, 1s)
  expect selector.text() == "DEFGH"
}

test "a selection and its drag outlive a new layout of the same text, with more below" {
  var selector = page()
  selector.hold(2, 55, 5)
  selector.set_blocks([paragraph("one |two |three"), paragraph("more", 0, 60)])
  expect selector.text() == "two" and selector.highlights() == [rect(0, 20, 30, 40)]
  selector.mouse(:up, 5, 65)
  expect selector.text() == "two three\nmore"
}

test "a selection is cleared if the text up to its end changes" {
  var selector = page_with_word()
  selector.set_blocks([paragraph(each("one tw", "one too", "an one two"))])
  expect selector.text() == "" and selector.handles() is none
}

test "a layout that's refused changes nothing" {
  var selector = page_with_word()
  bad = Line { characters: [], rect: rect(1, 0, 0, 0) }
  expect selector.set_blocks([:paragraph([bad])]) fails BadRect { .. }
  expect selector.text() == "two" and selector.highlights() == [rect(40, 0, 70, 20)]
}

test "a double tap selects a word that's within reach of a handle" {
  var selector = page_with_word()
  selector.tap(85, 5, 2s)
  selector.tap(85, 5, 2.2s)
  expect selector.text() == "three"
}

test "two quick nudges of a handle aren't a double tap" {
  var selector = page_with_word()
  selector.touch(:down, 70, 10, 2s)
  selector.touch(:up, 80, 10, 2.1s)
  selector.touch(:down, 80, 10, 2.2s)
  selector.touch(:up, 90, 10, 2.3s)
  expect selector.text() == "two t"
}

fn two_lines() -> Selector { Selector([paragraph("one two three |four five six")]) }

test "a long press that drifts onto the next line holds just its word" {
  var selector = two_lines()
  selector.touch(:down, 55, 18, 0s)
  selector.touch(:move, 55, 21, 200ms)
  selector.tick(500ms)
  selector.touch(:up, 55, 21, 700ms)
  expect selector.text() == "two" and selector.highlights() == [rect(40, 0, 70, 20)]
}

test "a double tap that drifts holds just its word" {
  var selector = two_lines()
  selector.tap(55, 18, 0s)
  selector.touch(:down, 55, 18, 200ms)
  selector.touch(:up, 55, 21, 250ms)
  expect selector.text() == "two"
}

test "a double click that drifts holds just its word" {
  var selector = two_lines()
  selector.hold(2, 68, 10)
  selector.mouse(:up, 71, 10)
  expect selector.text() == "two"
}

test "a long press drags once it's past its allowance, even if it comes back" {
  var selector = two_lines()
  selector.touch(:down, 55, 18, 0s)
  selector.tick(500ms)
  selector.touch(:move, 55, 34, 600ms)
  expect selector.text() == "two"
  selector.touch(:move, 55, 35, 700ms)
  expect selector.text() == "two three four five"
  selector.touch(:up, 55, 21, 800ms)
  expect selector.text() == "two three four five"
}

test "a single press can pick one narrow letter" {
  var selector = two_lines()
  selector.mouse(:down, 44, 10)
  selector.mouse(:up, 46, 10)
  expect selector.text() == "t"
}

test "a Shift-click follows the smallest move, even by words" {
  var selector = two_lines()
  selector.hold(2, 15, 10)
  selector.mouse(:up, 15, 10)
  selector.send(PointerEvent { action: :down, point: at(69, 10), time: 1s, is_extending: true })
  selector.mouse(:up, 70, 10, 1s)
  expect selector.text() == "one two "
}

const wide = "one two three four"
const narrow = "one two~|three four"

fn Selector.show(edit self, text: Str) { @set_blocks([paragraph(text)]) }

fn dragged(text: Str, from: Point, to: Point) -> Selector {
  var selector = Selector([paragraph(text)])
  selector.send(PointerEvent { action: :down, point: from, time: 0s })
  selector.send(PointerEvent { action: :up, point: to, time: 1s })
  selector
}

test "a word stays selected when a space before it is dropped, and when it's drawn again" {
  var selector = Selector([paragraph(wide)])
  selector.hold(2, 155, 10)
  selector.mouse(:up, 155, 10)
  selector.show(narrow)
  expect selector.text() == "four" and selector.highlights() == [rect(60, 20, 100, 40)]
  selector.show(wide)
  expect selector.text() == "four" and selector.highlights() == [rect(140, 0, 180, 20)]
}

test "a dropped space inside the selection is highlighted once it's drawn" {
  var selector = dragged(narrow, at(40, 10), at(50, 30))
  expect selector.text() == "two three"
  selector.show(wide)
  expect selector.text() == "two three" and selector.highlights() == [rect(40, 0, 130, 20)]
}

test "a space at an end leaves the selection when it's dropped, and doesn't come back" {
  var selector = dragged(wide, at(40, 10), at(80, 10))
  expect selector.text() == "two "
  for text in [narrow, wide] {
    selector.show(text)
    expect selector.text() == "two" and selector.highlights() == [rect(40, 0, 70, 20)]
  }
}

test "a selection of just a space is cleared when that's dropped" {
  var selector = dragged(wide, at(70, 10), at(80, 10))
  selector.show(narrow)
  expect selector.text() == "" and selector.highlights().is_empty() and selector.handles() is none
  selector.shift_click(0, 10)
  expect selector.text() == ""
}

test "a drag keeps its first word when the wraps move, and ends when the text changes" {
  var selector = Selector([paragraph(wide)])
  selector.hold(2, 105, 10)
  selector.show(narrow)
  selector.mouse(:move, 5, 10)
  expect selector.text() == "one two three"
  selector.show("one too three four")
  expect selector.text() == "" and not selector.is_dragging()
}

test "a handle's drag keeps its fixed end when the wraps move" {
  var selector = dragged(narrow, at(0, 30), at(50, 30))
  selector.touch(:down, 50, 30, 2s)
  selector.show(wide)
  expect selector.text() == "three" and selector.held_handle() == :end
  selector.touch(:move, 160, 10, 3s)
  expect selector.text() == "three fo"
  selector.show(narrow)
  selector.touch(:up, 40, 10, 4s)
  expect selector.text() == "two"
}

test "a click beside a dropped space stays on its side, for a later Shift-click" {
  (click, x, copied) = each((at(70, 10), 0, "one two"), (at(0, 30), 130, "three"))
  var selector = dragged(narrow, click, click)
  for text in [wide, narrow, wide] { selector.show(text) }
  selector.shift_click(x, 10)
  expect selector.text() == copied
}

test "a click in the margin is after a dropped space, even where the line starts from the right" {
  var second = mixed_line("AB", [1, 0])
  second.rect = rect(0, 20, 20, 40)
  var selector = Selector([:paragraph([Line { ..line("one"), ending: :dropped_space }, second])])
  selector.mouse(:down, -5, 30)
  selector.show("one AB")
  selector.mouse(:up, 60, 10)
  expect selector.text() == "AB"
}

test "a dropped space stands for one space, and for nothing else" {
  var selector = dragged(narrow, at(0, 30), at(50, 30))
  selector.show(
    each("one twothree", "one two|three", "one two ~|three", "one two-three", "one two")
  )
  expect selector.text() == ""
}

test "a long press takes the word that it began on, though the wraps move while it rests" {
  var selector = Selector([paragraph(wide)])
  selector.touch(:down, 105, 10, 0s)
  selector.show(narrow)
  selector.tick(500ms)
  selector.touch(:up, 105, 10, 700ms)
  expect selector.text() == "three" and selector.highlights() == [rect(0, 20, 50, 40)]
}

test "a finger whose word changes while it rests can still tap, but isn't a long press" {
  (lifted, copied) = each((100ms, ""), (700ms, "one"))
  var selector = dragged(wide, at(0, 10), at(30, 10))
  selector.touch(:down, 105, 10, 0s)
  selector.show("one or two three four")
  selector.touch(:up, 105, 10, lifted)
  expect selector.text() == copied and not selector.is_dragging()
}

test "the ending of a paragraph's last line doesn't count when layouts are compared" {
  var selector = Selector([paragraph("one"), paragraph("two", 0, 20)])
  selector.select_all()
  selector.set_blocks([paragraph("one~"), paragraph("two~", 0, 20)])
  expect selector.text() == "one\ntwo"
}

test "a press on an unselectable part starts a selection as a margin would" {
  var selector = Selector([:unselectable(paragraph("header")), paragraph("##one two", 0, 20)])
  selector.mouse(:down, 5, each(10, 30))
  selector.mouse(:up, 50, 30)
  expect selector.text() == "one"
}

test "a drag down a table holds everything between its ends in reading order" {
  var selector = Selector([grid(["a,b,c", "d,e,f"])])
  selector.mouse(:down, 100, 10)
  selector.mouse(:up, 110, 30)
  expect selector.text() == "b\tc\nd\te"
}

test "a long press goes on, though a new layout clears what was selected before it" {
  var selector = dragged(wide, at(140, 10), at(180, 10))
  selector.touch(:down, 15, 10, 2s)
  selector.show("one two three five")
  expect selector.text() == ""
  selector.tick(3s)
  expect selector.text() == "one"
}

test "a handle can be dragged to the largest coordinate that there is" {
  var huge = line("ab")
  huge.characters[0].rect.right = 1e308
  huge.characters[1].rect = Rect { ..huge.characters[0].rect, left: 1e308, right: 1.1e308 }
  var selector = Selector([:paragraph([huge])])
  selector.select_all()
  selector.touch(:down, 0, 10, 0s)
  far = Point { x: F64.max_value(), y: 10.0 }
  selector.send(PointerEvent { action: :move, point: far, time: 0s, pointer: :finger(1) })
  expect selector.text() == "ab"
}

test "a Shift-click isn't counted as a click, and ends the count of those before it" {
  var selector = two_lines()
  selector.hold(1, 55, 10)
  selector.mouse(:up, 55, 10)
  selector.shift_click(55, 10)
  selector.mouse(:down, 55, 10)
  expect selector.text() == ""
}

test "a long press and a handle's reach follow the options" {
  var selector = Selector([paragraph(wide)], Options { long_press_time: 100ms, handle_reach: 5.0 })
  selector.touch(:down, 55, 10, 0s)
  expect selector.next_tick() == 100ms
  selector.touch(:up, 55, 10, 100ms)
  selector.tap(75, 10, 1s)
  expect selector.text() == "two"
  selector.tap(76, 10, 2s)
  expect selector.text() == ""
}

test "a long press isn't the first half of a double tap" {
  var selector = Selector([paragraph(wide)], Options { multi_click_time: 5s, handle_reach: 5.0 })
  selector.touch(:down, 55, 10, 0s)
  selector.touch(:up, 55, 10, 1s)
  selector.tap(55, 10, 2s)
  expect selector.text() == ""
}

test "a click selects nothing, though the wraps move while the button is down" {
  var selector = Selector([paragraph(wide)])
  selector.mouse(:down, 121, 10)
  selector.show(narrow)
  selector.mouse(:up, each(121, 122), 10)
  expect selector.text() == ""
}

test "a handle that's held still stays put, though the wraps move" {
  var selector = dragged(wide, at(0, 10), at(180, 10))
  selector.touch(:down, 180, 10, 2s)
  selector.show(narrow)
  selector.touch(:up, 180, 10, 3s)
  expect selector.text() == wide
}

test "touching a handle doesn't move it, even where its text spills into the next cell" {
  var selector = Selector([grid(["overflowing text,b"])])
  selector.hold(3, 5, 10)
  selector.mouse(:up, 5, 10)
  selector.touch(:down, 160, 10, 2s)
  selector.touch(:up, each(160, 161), 10, 3s)
  expect selector.text() == "overflowing text"
}

test "a third finger is ignored, as the second is" {
  var selector = Selector([paragraph(wide)])
  selector.select_all()
  lifted = each(100ms, 1s)
  for finger in 1..4 { selector.touch(:down, 30 * finger, 10, 0s, finger) }
  for finger in 1..4 { selector.touch(:up, 30 * finger, 10, lifted, finger) }
  expect selector.text() == wide
}

test "clearing gets over a finger whose release was lost" {
  var selector = Selector([paragraph(wide)])
  selector.touch(:down, 15, 10, 0s)
  selector.clear()
  selector.touch(:down, 55, 10, 1s, 2)
  selector.tick(2s)
  expect selector.text() == "two"
}

test "a Shift-click isn't counted as a click, even with nothing to extend" {
  var selector = two_lines()
  selector.shift_click(55, 10)
  selector.mouse(:down, 55, 10)
  expect selector.text() == ""
}

test "a drag from just before a letter takes it, even if its accent is drawn first" {
  // This vowel sign comes after its letter in the text, and is drawn to the left of it.
  characters: List<Character> = [
    Character { text: "क", rect: rect(6, 0, 16, 20) },
    Character { text: "ि", rect: rect(0, 0, 6, 20) },
    Character { text: "त", rect: rect(16, 0, 26, 20) },
  ]

  var selector = Selector([:paragraph([Line { characters }])])
  selector.mouse(:down, each(1, 4, 7), 10)
  selector.mouse(:up, 100, 10)
  expect selector.text() == "कित"
}

test "a finger that goes down again beside another doesn't carry on with its old drag" {
  var selector = Selector([paragraph(wide)])
  selector.touch(:down, 15, 10, 0s)
  selector.tick(1s)
  selector.touch(:down, 55, 10, 1s, 2)
  selector.tap(155, 10, 2s)
  expect selector.text() == "one"
}

test "a handle stays on a line that has a drop cap, though others are beside its bar" {
  var first = Line { ..line("Tone two three"), rect: none }
  first.characters[0].rect.bottom = 60.0
  beside = [line("second line", 10, 20), line("third line", 10, 40)]
  var selector = Selector([:paragraph([first, beside[0], beside[1]])])
  selector.hold(2, 15, 10)
  selector.mouse(:up, 15, 10)
  selector.touch(:down, 40, 70, 2s)
  selector.touch(:up, 80, 70, 3s)
  expect selector.text() == "Tone two"
}

test "a space that can't be marked as dropped is kept as a character with no width" {
  var selector = Selector([paragraph("a  b "), paragraph("c", 0, 20)])
  selector.select_all()
  var wrapped = samples.lines("a ~|b ")
  for edit each in wrapped { each.characters[1].rect.right = 10.0 }
  selector.set_blocks([:paragraph(wrapped), paragraph("c", 0, 40)])
  expect selector.text() == "a  b \nc"
}

test "a selection doesn't grow to take a separate accent that a later layout adds" {
  var selector = Selector([paragraph("cafe")])
  selector.select_all()
  selector.show("cafe|\u{301}")
  expect selector.text() == "cafe"
}

test "a drag to the end of a line takes an accent that has wrapped onto the next" {
  selector = dragged("cafe|\u{301} x", at(0, 5), at(200, 5))
  expect selector.text() == "cafe\u{301}" and selector.span() == Span { start: 0, end: 5 }
}

test "a drag into the left margin stops at the start of its own line" {
  var selector = Selector([paragraph("one"), paragraph("two", 0, 20)])
  selector.mouse(:down, 30, 25)
  selector.mouse(:up, -50, 25)
  expect selector.text() == "two"
}

// No point here is far enough from the table to pick the start or the end of the text.
fn dragged_in(table: Block, from: Point, to: Point) -> Selector {
  var selector = Selector([table], Options { edge_slop: 1000.0 })
  selector.send(PointerEvent { action: :down, point: from, time: 0s })
  selector.send(PointerEvent { action: :up, point: to, time: 1s })
  selector
}

test "a drag beside or below a table's short last row takes that row" {
  table = grid(["a,b,c", "d,e,f", "g"])
  expect dragged_in(table, at(0, 5), at(250, 39)).text() == "a\tb\tc\nd\te\tf"
  expect dragged_in(table, at(0, 5), each(at(290, 50), at(900, 900))).text()
    == "a\tb\tc\nd\te\tf\ng"
}

test "a drag beside or above a table's short first row reaches that row" {
  selector = dragged_in(grid(["a", "d,e,f", "g,h,i"]), at(290, 50), at(290, each(10, -50)))
  expect selector.text() == "d\te\tf\ng\th\ti" and selector.span().start == 1
}

test "a drag gets a cell that spans rows from below it, but not from a gap beside it" {
  table: Block =
    :table([[frame("a", 0, 0, 50), frame("b", 100, 0)], [frame("", 0, 0, 50), frame("c", 100, 30)]])

  expect dragged_in(table, at(0, 5), at(150, 23)).text() == "a\tb"
  expect dragged_in(table, at(0, 5), at(150, 27)).text() == "a\tb\n\tc"
  expect dragged_in(table, at(0, 5), at(50, 100)).text() == "a"
}
