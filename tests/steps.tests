// Steps by characters, words and paragraphs, and to the document's edge.

import ../textselect { Selector, Stride, Way }
import ./helpers/gestures { caret_of, click, ends_of, extend, send, shift_click, touch }
import ./helpers/samples { at, drawn, grid, paragraph, ragged_page }

// Repeats a step from one edge of the document, and lists the places that it stops at.
fn stops(take selector: Selector, way: Way, stride: Stride) -> List<Int> {
  selector.step(if way is :forward { :back } else { :forward }, :document_edge)
  var places = List<Int>()
  loop {
    before = selector.ends()
    selector.step(way, stride)
    if selector.ends() == before { return places }
    places.push(selector.span().start)
  }
}

test "word steps go from the start, and the caret is beside the last character passed" {
  var selector = Selector(ragged_page())
  for copied in ["one", "one two", "one two,", "one two, go"] {
    expect extend(edit selector, :forward, :word) == copied
  }

  expect caret_of(selector) == (20, 20)
  expect extend(edit selector, :back, :word) == "one two," and caret_of(selector) == (0, 20)
}

test "steps wait for the release, and then may shrink a double click's word and cross its start" {
  var selector = Selector(ragged_page())
  click(edit selector, at(45, 5))
  send(edit selector, :down, at(45, 5))
  selector.step(each(Way.all), each(Stride.all), each(true, false))
  expect selector.text() == "two" and ends_of(selector) == (4, 7) and selector.is_dragging()
  send(edit selector, :up, at(45, 5))
  for copied in ["tw", "t", "", " "] { expect extend(edit selector, :back, :character) == copied }
  expect ends_of(selector) == (4, 3)
}

test "a step passes a letter with its accent, or a ligature, and carries on in a new layout" {
  var selector = Selector(drawn("e,´,ffi,#,x"))
  selector.set_ends(1, 3)
  expect ends_of(selector) == (0, 3)
  selector.set_ends(0, 0)
  for free in [2, 3] {
    selector.step(:forward, :character, is_extending: true)
    expect ends_of(selector) == (0, free)
  }

  selector.set_blocks(drawn("e,´,f,f,i,#,x"))
  expect ends_of(selector) == (0, 5)
  expect extend(edit selector, :forward, :character) == "e\u{301}ffix"
  expect caret_of(selector) == (70, 0)
}

test "breaks and dropped spaces take no step" {
  selector = Selector([paragraph("a~|b"), paragraph("", 0, 40), grid(["c,,d"], 60)])
  expect stops(selector, :forward, :character) == [1, 2, 3, 4]
  expect stops(selector, :back, :character) == [3, 2, 1, 0]
}

test "word steps pass over spaces, even at the document's edges and across paragraphs" {
  selector = Selector([paragraph(" can't \u{200e} go, "), paragraph(" x  ", 0, 20)])
  expect stops(selector, :forward, :word) == [6, 11, 12, 15, 17]
  expect stops(selector, :back, :word) == [14, 11, 9, 1, 0]
}

test "a word step stops for a ligature that only begins with a space, and for an empty character" {
  expect stops(Selector(drawn("a, b, ,, ,c")), :forward, :word) == [1, 2, 4, 6]
  expect stops(Selector(drawn("a,,b")), :forward, :word) == [3]
  expect stops(Selector(drawn("a, ,,b")), :forward, :word) == [1, 3, 4]
}

test "a word step passes over a space that has an accent" {
  expect stops(Selector(drawn("a, ,´,b")), :forward, :word) == [1, 4]
}

test "word steps stop on both sides of a zero-width space" {
  expect stops(Selector([paragraph("ab\u{200b}cd")]), :forward, :word) == [2, 3, 5]
}

test "a word step passes a hint after a drawn space, but stops at one after a dropped space" {
  expect stops(Selector([paragraph("hi \u{200e}Bob")]), :forward, :word) == [2, 7]
  expect stops(Selector([paragraph("hi~|\u{200e}Bob")]), :forward, :word) == [2, 3, 6]
}

test "paragraph steps go by what a triple click selects" {
  selector = Selector([paragraph("a b~|c"), paragraph("", 0, 40), grid(["de,,f"], 60)])
  expect stops(selector, :forward, :paragraph) == [4, 6, 7]
  expect stops(selector, :back, :paragraph) == [6, 4, 0]
}

test "without Shift, only a character step stops at an end of the selection" {
  var selector = Selector(ragged_page())
  (way, stride, place) = each(
    (Way.forward, Stride.character, 13),
    (Way.back, Stride.character, 5),
    (Way.forward, Stride.word, 7),
    (Way.back, Stride.word, 4),
  )

  selector.set_ends(13, 5)
  selector.step(way, stride)
  expect ends_of(selector) == (place, place)
}

test "a step that passes no character leaves the caret where it was" {
  var selector = Selector(ragged_page())
  selector.set_ends(4, 8)
  selector.step(:forward, :character)
  expect ends_of(selector) == (8, 8) and caret_of(selector) == (80, 0)
}

test "a Shift-click extends a stepped selection by characters, even if it began as a word" {
  var selector = Selector(ragged_page())
  click(edit selector, at(45, 5), clicks: 2)
  expect extend(edit selector, :forward, :word) == "two,"
  shift_click(edit selector, at(10, 5))
  expect selector.text() == "ne "
}

test "a step doesn't disturb a finger that's only resting" {
  var selector = Selector(ragged_page())
  touch(edit selector, :down, at(5, 65))
  expect extend(edit selector, :forward, :word) == "one"
  selector.tick(1s)
  expect selector.text() == "end"
}

test "a step takes the free end out of a letter whose accent came later" {
  var selector = Selector(drawn("a,e"))
  selector.select_all()
  selector.set_blocks(drawn("a,e,´,x"))
  (way, is_extending, wanted) =
    each((Way.forward, true, (0, 3)), (Way.forward, false, (3, 3)), (Way.back, true, (0, 1)))

  selector.step(way, :character, is_extending)
  expect ends_of(selector) == wanted
}

test "the caret stays at the free end when a space is drawn between that and its character" {
  var selector = Selector(ragged_page())
  selector.set_ends(0, 10)
  selector.step(:back, :word, is_extending: true)
  selector.set_blocks([paragraph("one two, go")])
  expect selector.text() == "one two," and caret_of(selector) == (80, 0)
}

test "a step in a document with no text gives it ends, and no caret" {
  var selector = Selector(each([], [paragraph("#")]))
  selector.step(each(Way.all), each(Stride.all), each(true, false))
  expect ends_of(selector) == (0, 0) and selector.caret() is none
}
