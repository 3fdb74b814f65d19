// Steps to a line's edge, and from one line to another.

import ../textselect { Block, Frame, Line, Selector, Way }
import ./helpers/gestures { caret_of, click, ends_of, extend, shift_click, touch }
import ./helpers/samples { at, drawn, frame, grid, line, paragraph, ragged_page, rect }

test "a step to a line's edge stays on that line, and others carry on from it" {
  var selector = Selector(ragged_page())
  selector.set_ends(12, 12)
  for _ in 0..2 {
    selector.step(:forward, :line_edge)
    expect ends_of(selector) == (20, 20) and caret_of(selector) == (100, 40)
  }

  expect extend(edit selector, :back, :paragraph) == "one two, go three four"
  selector.step(:forward, :character)
  expect ends_of(selector) == (20, 20)
  expect extend(edit selector, :forward, :document_edge) == "end"
}

test "at a wrap, the caret says which line's edge is meant" {
  var selector = Selector(ragged_page())
  (y, x, way, copied) = each(
    (5, 500, Way.back, "one two,"),
    (5, 500, Way.forward, ""),
    (25, 0, Way.back, ""),
    (25, 0, Way.forward, "go"),
  )

  click(edit selector, at(x, y))
  expect extend(edit selector, way, :line_edge) == copied and caret_of(selector)?.1 == y - 5
}

test "a blank line's edges are where the caret already is" {
  var selector = Selector([paragraph("a||b")])
  click(edit selector, at(5, 25))
  selector.step(each(Way.all), :line_edge)
  expect ends_of(selector) == (1, 1) and caret_of(selector) == (0, 20)
}

test "a line's edge doesn't part a letter from an accent that has wrapped" {
  var selector = Selector(drawn("a,e|´,x"))
  (x, y, way, place, caret) = each(
    (0, 5, Way.forward, 3, (20, 0)),
    (50, 25, Way.back, 3, (10, 20)),
    // This click is already before the letter, and a step back can't move forward.
    (2, 25, Way.back, 1, (0, 20)),
  )

  click(edit selector, at(x, y))
  selector.step(way, :line_edge)
  expect ends_of(selector) == (place, place) and caret_of(selector) == caret
}

test "a run of line steps keeps its x, past a short line and the document's edge" {
  var selector = Selector(ragged_page())
  click(edit selector, at(61, 5))
  for (free, caret) in [(10, (20, 20)), (16, (60, 40)), (23, (30, 60)), (23, (30, 60))] {
    selector.step(:forward, :line, is_extending: true)
    expect ends_of(selector) == (6, free) and caret_of(selector) == caret
  }

  expect extend(edit selector, :back, :line) == "o, go three " and ends_of(selector) == (6, 16)
}

test "a run ends when anything else sets the ends, or a layout comes" {
  var selector = Selector(ragged_page())
  click(edit selector, at(61, 5))
  selector.step(:forward, :line, is_extending: true)
  match each(0..5) {
    0 => selector.step(:forward, :line_edge, is_extending: true)
    1 => selector.step(:forward, :character)
    2 => selector.set_ends(6, 10)
    3 => shift_click(edit selector, at(500, 25))
    else => selector.set_blocks([paragraph("one two,~|go~|three four")])
  }

  selector.step(:forward, :line)
  expect caret_of(selector) == (20, 40)
}

test "a run goes on after a refusal, a scroll or a touch that doesn't move a handle" {
  var selector = Selector(ragged_page())
  click(edit selector, at(61, 5))
  selector.step(:forward, :line, is_extending: true)
  expect selector.set_ends(0, 24) fails _
  for x in [300, 60] {
    touch(edit selector, :down, at(x, 10))
    touch(edit selector, :cancel, at(x, 10))
  }

  selector.step(:forward, :line)
  expect caret_of(selector) == (60, 40)
}

test "a line step goes from one column's foot to the next one's head" {
  footer: Block = :unselectable(paragraph("page 1", 0, 40))
  left = Frame { rect: rect(0, 0, 100, 60), blocks: [paragraph("aaa|bbb"), footer] }
  var selector = Selector([:columns([left, frame("ccc|ddd", 120, 0, 60)])])
  click(edit selector, at(20, 25))
  expect extend(edit selector, :forward, :line) == "b" and caret_of(selector) == (120, 0)
  expect extend(edit selector, :forward, :line) == "b\nccc" and caret_of(selector) == (120, 20)
  for _ in 0..2 { selector.step(:back, :line, is_extending: true) }
  expect ends_of(selector) == (5, 5)
}

test "a line step enters the next row by the nearest cell that has something to select" {
  var selector = Selector([grid(["aa,bb", "cc,", "dd,ee"])])
  click(edit selector, at(110, 5))
  expect extend(edit selector, :forward, :line) == "b\ncc"
  expect extend(edit selector, :forward, :line) == "b\ncc\t\ndd\te"
  for place in [6, 3, 0] {
    selector.step(:back, :line)
    expect ends_of(selector) == (place, place)
  }
}

test "line steps go through a cell's lines, over rows with nothing to select, and out of the table" {
  var selector = Selector([
    paragraph("above the table"),
    :table([
      [frame("a", 0, 20, 40), frame("bb|cc", 100, 20, 40), frame("d", 200, 20, 40)],
      [frame("##", 0, 60), frame("", 100, 60)],
      [frame("e", 0, 80), frame("ff", 100, 80), frame("g", 200, 80)],
    ]),
    paragraph("#|below the table", 0, 100),
  ])

  click(edit selector, at(110, 5))
  for (way, tops) in [(Way.forward, [20, 40, 80, 120]), (Way.back, [80, 40, 20, 0])] {
    for top in tops {
      selector.step(way, :line)
      expect caret_of(selector) == (110, top)
    }
  }
}

test "a line step from an empty cell leaves its row, and an edge belongs to the right cell" {
  var selector = Selector([grid(["a,b,c", "d,,e", "f,g,h"])])
  click(edit selector, at(150, 25))
  (way, top) = each((Way.forward, 40), (Way.back, 0))
  selector.step(way, :line)
  expect ends_of(selector)?.1 == (if way is :forward { 6 } else { 1 })
  expect caret_of(selector) == (100, top)
}

test "line steps from after a right-aligned figure keep to its column" {
  var selector = Selector([grid(["12,34", "56,78", "90,11"], is_right_aligned: true)])
  click(edit selector, at(99, 5))
  for (way, top) in [(Way.forward, 20), (Way.forward, 40), (Way.back, 20)] {
    selector.step(way, :line)
    expect caret_of(selector) == (100, top)
  }

  expect extend(edit selector, :back, :line_edge) == "56"
}

test "a line step from a cell's left edge keeps to its column" {
  var selector = Selector([grid(["12,34", "56,78", "90,11"])])
  click(edit selector, at(101, 5))
  selector.step(:forward, :line)
  expect extend(edit selector, :forward, :line_edge) == "78"
}

test "a line step from the start of a right-to-left cell keeps to its column" {
  rows = List.filled_by(2, row => List.filled_by(2, column => {
    (x, y) = (100 - 100 * column, 20 * row)
    letter = Line {
      ..line(["א", "ב", "ג", "ד"][2 * row + column], x + 90, y),
      direction: :right_to_left,
    }

    Frame { ..frame("", x, y), blocks: [:paragraph([letter])] }
  }))

  var selector = Selector([:table(rows)])
  click(edit selector, at(98, 5))
  selector.step(:forward, :line)
  expect extend(edit selector, :forward, :line_edge) == "ד"
}

test "a run keeps its side past a cell with nothing to select, and into another table" {
  var selector = Selector([
    grid(["1,2", "#,3", "4,5"], is_right_aligned: true),
    paragraph("a", 0, 60),
    grid(["6,7"], 80, is_right_aligned: true),
  ])
  click(edit selector, at(99, 5))
  for caret in [(190, 20), (100, 40), (10, 60), (100, 80)] {
    selector.step(:forward, :line)
    expect caret_of(selector) == caret
  }
}

test "a run that begins in an inner table keeps to the side of its cell there" {
  inner: Block =
    :table([[Frame { ..frame("", 0, 0), blocks: [paragraph("12", 80)] }, frame("34", 100, 0)]])

  first_row = Frame { rect: rect(0, 0, 200, 20), blocks: [inner] }
  var selector = Selector([:table([[first_row], [frame("ab", 0, 20), frame("cd", 100, 20)]])])
  (x, caret) = each((99, (20, 20)), (101, (100, 20)))
  click(edit selector, at(x, 5))
  selector.step(:forward, :line)
  expect caret_of(selector) == caret
}

test "a shared edge belongs to the right cell, for a pointer or a run that began at no cell's edge" {
  wide = Frame { rect: rect(0, 0, 200, 20), blocks: [paragraph("0123456789")] }
  above = each(paragraph("0123456789"), Block.table([[wide]]))
  var selector = Selector([above, grid(["12,34"], 20, is_right_aligned: true)])
  click(edit selector, at(99, 5))
  selector.step(:forward, :line)
  expect caret_of(selector) == (180, 20)
  click(edit selector, at(100, 25))
  expect caret_of(selector) == (180, 20)
}

test "an edge that lies inside the next cell isn't shared" {
  overlapping: Block = :table([[frame("a", 0, 20), frame("b", 99, 20)]])
  var selector = Selector([grid(["12"], is_right_aligned: true), overlapping])
  click(edit selector, at(99, 5))
  selector.step(:forward, :line)
  expect caret_of(selector) == (99, 20)
}

test "a cell that spans rows is only entered with its first row" {
  var selector = Selector([
    :table([
      [frame("a", 0, 0, 40), frame("b", 100, 0)],
      [frame("", 0, 0, 40), frame("c", 100, 20)],
      [frame("d", 0, 40), frame("e", 100, 40)],
    ]),
  ])

  click(edit selector, at(0, 45))
  for caret in [(100, 20), (0, 0)] {
    selector.step(:back, :line)
    expect caret_of(selector) == caret
  }
}

test "line steps get past a letter whose accent has wrapped, and never turn back" {
  var selector = Selector(drawn("a|e|´,x|b"))
  (x, way, stops) = each(
    // The first half of the accent picks the place before its letter.
    (0, Way.forward, [(1, (0, 20)), (1, (0, 40)), (4, (0, 60))]),
    (50, Way.forward, [(3, (10, 20)), (3, (10, 40)), (5, (10, 60))]),
    (0, Way.back, [(1, (0, 40)), (1, (0, 20)), (0, (0, 0))]),
  )

  click(edit selector, at(x, if way is :forward { 5 } else { 65 }))
  for (place, caret) in stops {
    selector.step(way, :line)
    expect ends_of(selector) == (place, place) and caret_of(selector) == caret
  }
}

test "a line step that would pick the near side of its own letter takes the far side" {
  var selector = Selector([:paragraph([line("e"), line("\u{301}x", 8, 20)])])
  click(edit selector, at(9, 5))
  selector.step(:forward, :line)
  expect ends_of(selector) == (2, 2) and caret_of(selector) == (18, 20)
}
