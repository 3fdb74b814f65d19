// Steps to a line's edge, and from one line to another.

import ../textselect { Selector, Stride, Way }
import ../samples { paragraph }
import ./readers { caret_of, click, drawn, ends_of, extend, page }

test "a step to a line's edge stays on that line, and others carry on from it" {
  var selector = page()
  selector.set_ends(12, 12)
  for _ in 0..2 {
    selector.step(:forward, :line_edge)
    expect ends_of(selector) == (20, 20) and caret_of(selector) == (100, 40)
  }

  expect extend(edit selector, :back, :paragraph) == "one two, go three four"
  selector.step(:forward, :character)
  expect ends_of(selector) == (20, 20)
  expect extend(edit selector, :forward, :document_edge) == "end"
}

test "at a wrap, the caret says which line's edge is meant" {
  var selector = page()
  (y, x, way, copied) = each(
    (5, 500, Way.back, "one two,"),
    (5, 500, Way.forward, ""),
    (25, 0, Way.back, ""),
    (25, 0, Way.forward, "go"),
  )

  click(edit selector, x, y)
  expect extend(edit selector, way, :line_edge) == copied and caret_of(selector)?.1 == y - 5
}

test "a blank line's edges are where the caret already is" {
  var selector = Selector([paragraph("a||b")])
  click(edit selector, 5, 25)
  selector.step(each(Way.all), :line_edge)
  expect ends_of(selector) == (1, 1) and caret_of(selector) == (0, 20)
}

test "a line's edge doesn't part a letter from an accent that has wrapped" {
  var selector = Selector(drawn("a,e|´,x"))
  (x, y, way, place, caret) = each(
    (0, 5, Way.forward, 3, (20, 0)),
    (50, 25, Way.back, 3, (10, 20)),
    // This click is already before the letter, and a step back can't move forward.
    (2, 25, Way.back, 1, (0, 20)),
  )

  click(edit selector, x, y)
  selector.step(way, :line_edge)
  expect ends_of(selector) == (place, place) and caret_of(selector) == caret
}
