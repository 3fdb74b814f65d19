// What becomes of a selection, and of a pointer that's down, when a new layout comes.

import ../textselect { BadRect, Line, Selector }
import ./helpers/gestures { click, dragged, hold, page_with_word, send, shift_click, touch }
import ./helpers/samples { at, line, lines, mixed_line, mixed_page, paragraph, rect }

const wide = "one two three four"
const narrow = "one two~|three four"

test "a selection and its drag outlive a new layout of the same text, with more below" {
  var selector = Selector(mixed_page())
  hold(edit selector, 2, at(55, 5))
  selector.set_blocks([paragraph("one |two |three"), paragraph("more", 0, 60)])
  expect selector.text() == "two" and selector.highlights() == [rect(0, 20, 30, 40)]
  send(edit selector, :up, at(5, 65))
  expect selector.text() == "two three\nmore"
}

test "a selection is cleared if the text up to its end changes" {
  var selector = page_with_word()
  selector.set_blocks([paragraph(each("one tw", "one too", "an one two"))])
  expect selector.text() == "" and selector.handles() is none
}

test "a layout that's refused changes nothing" {
  var selector = page_with_word()
  bad = Line { characters: [], rect: rect(1, 0, 0, 0) }
  expect selector.set_blocks([:paragraph([bad])]) fails BadRect { .. }
  expect selector.text() == "two" and selector.highlights() == [rect(40, 0, 70, 20)]
}

test "a word stays selected when a space before it is dropped, and when it's drawn again" {
  var selector = Selector([paragraph(wide)])
  click(edit selector, at(155, 10), clicks: 2)
  selector.set_blocks([paragraph(narrow)])
  expect selector.text() == "four" and selector.highlights() == [rect(60, 20, 100, 40)]
  selector.set_blocks([paragraph(wide)])
  expect selector.text() == "four" and selector.highlights() == [rect(140, 0, 180, 20)]
}

test "a dropped space inside the selection is highlighted once it's drawn" {
  var selector = dragged([paragraph(narrow)], at(40, 10), at(50, 30))
  expect selector.text() == "two three"
  selector.set_blocks([paragraph(wide)])
  expect selector.text() == "two three" and selector.highlights() == [rect(40, 0, 130, 20)]
}

test "a space at an end leaves the selection when it's dropped, and doesn't come back" {
  var selector = dragged([paragraph(wide)], at(40, 10), at(80, 10))
  expect selector.text() == "two "
  for text in [narrow, wide] {
    selector.set_blocks([paragraph(text)])
    expect selector.text() == "two" and selector.highlights() == [rect(40, 0, 70, 20)]
  }
}

test "a selection of just a space is cleared when that's dropped" {
  var selector = dragged([paragraph(wide)], at(70, 10), at(80, 10))
  selector.set_blocks([paragraph(narrow)])
  expect selector.text() == "" and selector.highlights().is_empty() and selector.handles() is none
  shift_click(edit selector, at(0, 10))
  expect selector.text() == ""
}

test "a dropped space stands for one space, and for nothing else" {
  var selector = dragged([paragraph(narrow)], at(0, 30), at(50, 30))
  text = each("one twothree", "one two|three", "one two ~|three", "one two-three", "one two")
  selector.set_blocks([paragraph(text)])
  expect selector.text() == ""
}

test "the ending of a paragraph's last line doesn't count when layouts are compared" {
  var selector = Selector([paragraph("one"), paragraph("two", 0, 20)])
  selector.select_all()
  selector.set_blocks([paragraph("one~"), paragraph("two~", 0, 20)])
  expect selector.text() == "one\ntwo"
}

test "a space that can't be marked as dropped is kept as a character with no width" {
  var selector = Selector([paragraph("a  b "), paragraph("c", 0, 20)])
  selector.select_all()
  var wrapped = lines("a ~|b ")
  for edit each in wrapped { each.characters[1].rect.right = 10.0 }
  selector.set_blocks([:paragraph(wrapped), paragraph("c", 0, 40)])
  expect selector.text() == "a  b \nc"
}

test "a click beside a dropped space stays on its side, for a later Shift-click" {
  (point, x, copied) = each((at(70, 10), 0, "one two"), (at(0, 30), 130, "three"))
  var selector = dragged([paragraph(narrow)], point, point)
  for text in [wide, narrow, wide] { selector.set_blocks([paragraph(text)]) }
  shift_click(edit selector, at(x, 10))
  expect selector.text() == copied
}

test "a click in the margin is after a dropped space, even where the line starts from the right" {
  var second = mixed_line("AB", [1, 0])
  second.rect = rect(0, 20, 20, 40)
  var selector = Selector([:paragraph([Line { ..line("one"), ending: :dropped_space }, second])])
  send(edit selector, :down, at(-5, 30))
  selector.set_blocks([paragraph("one AB")])
  send(edit selector, :up, at(60, 10))
  expect selector.text() == "AB"
}

test "a click selects nothing, though the wraps move while the button is down" {
  var selector = Selector([paragraph(wide)])
  send(edit selector, :down, at(121, 10))
  selector.set_blocks([paragraph(narrow)])
  send(edit selector, :up, at(each(121, 122), 10))
  expect selector.text() == ""
}

test "a drag keeps its first word when the wraps move, and ends when the text changes" {
  var selector = Selector([paragraph(wide)])
  hold(edit selector, 2, at(105, 10))
  selector.set_blocks([paragraph(narrow)])
  send(edit selector, :move, at(5, 10))
  expect selector.text() == "one two three"
  selector.set_blocks([paragraph("one too three four")])
  expect selector.text() == "" and not selector.is_dragging()
}

test "a handle's drag keeps its fixed end when the wraps move" {
  var selector = dragged([paragraph(narrow)], at(0, 30), at(50, 30))
  touch(edit selector, :down, at(50, 30), 2s)
  selector.set_blocks([paragraph(wide)])
  expect selector.text() == "three" and selector.held_handle() == :end
  touch(edit selector, :move, at(160, 10), 3s)
  expect selector.text() == "three fo"
  selector.set_blocks([paragraph(narrow)])
  touch(edit selector, :up, at(40, 10), 4s)
  expect selector.text() == "two"
}

test "a handle that's held still stays put, though the wraps move" {
  var selector = dragged([paragraph(wide)], at(0, 10), at(180, 10))
  touch(edit selector, :down, at(180, 10), 2s)
  selector.set_blocks([paragraph(narrow)])
  touch(edit selector, :up, at(180, 10), 3s)
  expect selector.text() == wide
}

test "a long press takes the word that it began on, though the wraps move while it rests" {
  var selector = Selector([paragraph(wide)])
  touch(edit selector, :down, at(105, 10), 0s)
  selector.set_blocks([paragraph(narrow)])
  selector.tick(500ms)
  touch(edit selector, :up, at(105, 10), 700ms)
  expect selector.text() == "three" and selector.highlights() == [rect(0, 20, 50, 40)]
}

test "a finger whose word changes while it rests can still tap, but isn't a long press" {
  (lifted, copied) = each((100ms, ""), (700ms, "one"))
  var selector = dragged([paragraph(wide)], at(0, 10), at(30, 10))
  touch(edit selector, :down, at(105, 10), 0s)
  selector.set_blocks([paragraph("one or two three four")])
  touch(edit selector, :up, at(105, 10), lifted)
  expect selector.text() == copied and not selector.is_dragging()
}

test "a long press goes on, though a new layout clears what was selected before it" {
  var selector = dragged([paragraph(wide)], at(140, 10), at(180, 10))
  touch(edit selector, :down, at(15, 10), 2s)
  selector.set_blocks([paragraph("one two three five")])
  expect selector.text() == ""
  selector.tick(3s)
  expect selector.text() == "one"
}
