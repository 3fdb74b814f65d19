// Where the caret stands after a pointer, a setting or a new layout.

import ../textselect { Action, Handle, Line, Selector }
import ./helpers/gestures { caret_of, click, ends_of, send, touch }
import ./helpers/samples { at, drawn, grid, mixed_line, paragraph, ragged_page, rect }

test "there's no caret without ends, or without text to select" {
  expect Selector(ragged_page()).caret() is none
  var selector = Selector(each([], [paragraph("##")]))
  match each(0..3) {
    0 => click(edit selector, at(5, 5))
    1 => selector.select_all()
    else => selector.set_ends(0, 0)
  }

  expect ends_of(selector) == (0, 0) and selector.caret() is none
}

test "after a click at a wrap, the caret is on the line that was clicked" {
  var selector = Selector(ragged_page())
  (x, y, caret) = each((79, 5, (80, 0)), (500, 5, (80, 0)), (1, 25, (0, 20)), (-50, 25, (0, 20)))
  click(edit selector, at(x, y))
  expect ends_of(selector) == (8, 8) and caret_of(selector) == caret
}

test "after a click on a blank line or in an empty cell, the caret is where that starts" {
  blank = Line { characters: [], rect: rect(0, 20, 90, 40), direction: :right_to_left }
  var selector = Selector([paragraph("a"), :paragraph([blank]), grid(["b,,c"], 40)])
  click(edit selector, at(30, 25))
  expect selector.caret() == Handle { x: 90.0, top: 20.0, bottom: 40.0, direction: :right_to_left }
  click(edit selector, at(150, 45))
  expect ends_of(selector) == (2, 2) and caret_of(selector) == (100, 40)
}

test "where two directions meet, the caret is beside the character that was clicked" {
  var selector = Selector([:paragraph([mixed_line("aBCd", [0, 2, 1, 3])])])
  (x, caret) = each((9, 10), (29, 30))
  click(edit selector, at(x, 5))
  expect ends_of(selector) == (1, 1) and caret_of(selector) == (caret, 0)
}

test "the caret stays on the line that was clicked, when an accent has wrapped" {
  var selector = Selector(drawn("a,e|´,x"))
  (x, y, place, caret) = each((50, 5, 3, (20, 0)), (2, 25, 1, (0, 20)), (-5, 25, 3, (10, 20)))
  click(edit selector, at(x, y))
  expect ends_of(selector) == (place, place) and caret_of(selector) == caret
}

test "ends that are set have the caret at the free handle, or else before the next character" {
  var selector = Selector(ragged_page())
  (fixed, free, caret) =
    each((4, 8, (80, 0)), (10, 8, (0, 20)), (8, 8, (0, 20)), (23, 23, (30, 60)))
  selector.set_ends(fixed, free)
  expect caret_of(selector) == caret
}

test "after a drag, the caret is at the free handle, or else before the next character" {
  var selector = Selector(ragged_page())
  send(edit selector, :down, at(500, 5))
  for (x, y, caret) in [(0, 45, (20, 20)), (40, 5, (40, 0)), (500, 5, (0, 20))] {
    send(edit selector, :move, at(x, y))
    expect caret_of(selector) == caret
  }
}

test "a finger moves the caret only when it moves a handle" {
  var selector = Selector(ragged_page())
  selector.set_ends(4, 13)
  for action in [Action.down, Action.move] { touch(edit selector, action, at(40, 10)) }
  expect selector.caret() == selector.handles()?.end
  touch(edit selector, :move, at(10, 10))
  expect selector.caret() == selector.handles()?.start
}

test "a new layout keeps the caret beside the same character" {
  var selector = Selector([paragraph("abcd")])
  (x, caret) = each((19, (20, 0)), (21, (0, 20)))
  click(edit selector, at(x, 5))
  selector.set_blocks([paragraph("ab|cd")])
  expect caret_of(selector) == caret
}

test "the caret at the end stays there when text is added" {
  var selector = Selector([paragraph("ab")])
  selector.set_ends(2, 2)
  selector.set_blocks([paragraph("ab"), paragraph("cd", 0, 20)])
  expect caret_of(selector) == (20, 0)
}

test "equal ends stay with the caret's character when a dropped space is drawn" {
  var selector = Selector(ragged_page())
  selector.set_ends(8, 8)
  selector.set_blocks([paragraph("one two, go")])
  expect ends_of(selector) == (9, 9) and caret_of(selector) == (90, 0)
}

test "if the caret's space is dropped, the caret goes where it would if the ends were set" {
  var selector = Selector([paragraph("one two")])
  (fixed, free, caret) = each((0, 4, (30, 0)), (7, 3, (0, 20)), (3, 3, (0, 20)))
  selector.set_ends(fixed, free)
  selector.set_blocks([paragraph("one~|two")])
  expect caret_of(selector) == caret
}

test "a caret inside a new ligature goes to its end, and stays there when it's split" {
  var selector = Selector(drawn("o,f,f,i|c,e"))
  selector.set_ends(2, 2)
  selector.set_blocks(drawn("o,ffi|c,e"))
  expect ends_of(selector) == (2, 2) and caret_of(selector) == (20, 0)
  selector.set_blocks(drawn("o,f,f,i|c,e"))
  expect ends_of(selector) == (4, 4) and caret_of(selector) == (40, 0)
}

test "a caret on a blank line goes before the next character in a new layout" {
  var selector = Selector([paragraph("a||b")])
  click(edit selector, at(5, 25))
  selector.set_blocks([paragraph("ab")])
  expect caret_of(selector) == (10, 0)
}
