// What a pointer picks when it's far above or below the text.

import ../textselect { Block, Frame, Line, Options, Selector }
import ./helpers/gestures { caret_of, click, ends_of, hold, send, shift_click, touch }
import ./helpers/samples { at, frame, grid, line, paragraph, plain_page, rect }

const rest = "two three four\nthe very end"

// Returns the copy.
fn move_to(edit selector: Selector, x: Int, y: Int) -> Text {
  send(edit selector, :move, at(x, y))
  selector.text()
}

test "a drag far below the text takes its end, and follows the pointer when that comes back" {
  var selector = Selector(plain_page())
  hold(edit selector, 1, at(40, 5))
  expect move_to(edit selector, 30, 76) == "two three four\nthe"
  expect move_to(edit selector, 30, 77) == rest
  send(edit selector, :up, at(30, 50))
  expect selector.text() == "two three four\nthe"
}

test "a drag far above the text takes its start" {
  var selector = Selector(plain_page())
  hold(edit selector, 1, at(50, 25))
  expect move_to(edit selector, 40, -16) == "two three"
  expect move_to(edit selector, 40, -17) == "one two three" and caret_of(selector) == (0, 0)
}

test "a click far from the text puts both ends and the caret at its edge" {
  var selector = Selector(plain_page())
  (x, y, place, caret) = each((10, 200, 29, (120, 40)), (65, -100, 0, (0, 0)))
  click(edit selector, at(x, y))
  expect ends_of(selector) == (place, place) and caret_of(selector) == caret
}

test "a drag can begin far below the text" {
  var selector = Selector(plain_page())
  hold(edit selector, 1, at(10, 200))
  send(edit selector, :up, at(40, 45))
  expect selector.text() == "very end"
}

test "more clicks or a long press there take the last or first word or paragraph" {
  var selector = Selector(plain_page())
  (x, y, word, whole) =
    each((10, 200, "end", "the very end"), (65, -100, "one", "one two three four"))
  for (clicks, copied) in [(2, word), (3, whole)] {
    selector.clear()
    hold(edit selector, clicks, at(x, y))
    expect selector.text() == copied
  }

  selector.clear()
  touch(edit selector, :down, at(x, y))
  selector.tick(1s)
  expect selector.text() == word
}

test "a drag by words and a Shift-click reach the end too" {
  var selector = Selector(plain_page())
  hold(edit selector, 2, at(45, 5))
  send(edit selector, :up, at(-50, 300))
  expect selector.text() == rest
  click(edit selector, at(60, 25))
  shift_click(edit selector, at(0, 300))
  expect selector.text() == "four\nthe very end"
}

test "a handle is as far as the point that its finger steers" {
  var selector = Selector(plain_page())
  selector.set_ends(17, 20)
  touch(edit selector, :down, at(30, 80))
  expect selector.held_handle() == :end and selector.text() == "the"
  for (y, copied) in [
    (80, "the very"),
    (106, "the very"),
    (107, "the very end"),
    (200, "the very end"),
  ] {
    touch(edit selector, :move, at(80, y))
    expect selector.text() == copied
  }
}

test "a handle that's flicked onto the other stays where it last was" {
  var selector = Selector(plain_page())
  selector.set_ends(21, 29)
  touch(edit selector, :down, at(40, 50))
  touch(edit selector, :up, at(0, 200))
  expect selector.text() == "very end"
}

test "a footer isn't measured, and the distance follows the options through a new layout" {
  blocks = plain_page() + [Block.unselectable(paragraph("page 1", 0, 100))]
  (options, copied) = each((Options {}, rest), (Options { edge_slop: 50.0 }, "two three four\nthe"))
  var selector = Selector(blocks, options)
  if each(false, true) { selector.set_blocks(blocks) }
  hold(edit selector, 1, at(40, 5))
  expect move_to(edit selector, 30, 105) == copied
}

test "a cell is measured to its own bottom, and not to its text's" {
  var selector = Selector([:table([[frame("abcdef", 0, 0, 100)]])])
  hold(edit selector, 1, at(0, 5))
  expect move_to(edit selector, 30, 116) == "abc"
  expect move_to(edit selector, 30, 117) == "abcdef"
}

test "a column is measured to its last line, and so is a cell that overflows" {
  block: Block =
    each(Block.columns([frame("ab|cd", 0, 0, 500)]), Block.table([[frame("ab|cd", 0, 0, 10)]]))

  var selector = Selector([block])
  hold(edit selector, 1, at(0, 5))
  expect move_to(edit selector, 10, 56) == "abc"
  expect move_to(edit selector, 10, 57) == "abcd"
}

test "the end of a right-to-left line is on its left" {
  var hebrew = Line { ..line("אבגד"), direction: :right_to_left }
  for index, edit character in hebrew.characters {
    character.rect = rect(30 - 10 * index, 0, 40 - 10 * index, 20)
  }

  var selector = Selector([:paragraph([hebrew])])
  hold(edit selector, 1, at(40, 5))
  expect move_to(edit selector, 30, 100) == "אבגד" and caret_of(selector) == (0, 0)
}

test "text that moves away from a still pointer isn't a flick" {
  var selector = Selector([paragraph("one~|two~|three")])
  hold(edit selector, 1, at(10, 50))
  selector.set_blocks([paragraph("one two three")])
  send(edit selector, :up, at(11, 50))
  expect ends_of(selector) == (9, 9)
}

test "blank lines and empty cells are measured, and then passed over" {
  (above, below) = each(
    (paragraph(""), paragraph("", 0, 40)),
    (paragraph("##"), paragraph("##", 0, 40)),
    (grid([","]), grid([","], 40)),
  )

  var selector = Selector([above, paragraph("one two", 0, 20), below])
  (near, far, word, caret) = each((76, 77, "two", (70, 20)), (-16, -17, "one", (0, 20)))
  for (y, copied) in [(near, ""), (far, word)] {
    selector.clear()
    hold(edit selector, 2, at(35, y))
    expect selector.text() == copied
  }

  selector.clear()
  hold(edit selector, 1, at(35, far))
  expect caret_of(selector) == caret
}

test "a drag far past a table takes the rest of its cells" {
  var selector = Selector([grid(["ab,cd", "ef,gh"])])
  hold(edit selector, 1, at(110, 5))
  expect move_to(edit selector, 10, 56) == "d\ne"
  expect move_to(edit selector, 10, 57) == "d\nef\tgh"
  expect move_to(edit selector, 190, -17) == "ab\tc"
}

test "a drag far past a table takes a cell that spans rows, and those after it" {
  table: Block =
    :table([[frame("a", 0, 0, 50), frame("b", 100, 0)], [frame("", 0, 0, 50), frame("c", 100, 30)]])

  var selector = Selector([table])
  hold(edit selector, 1, at(0, 5))
  expect move_to(edit selector, 50, 100) == "a\tb\n\tc"
}

fn two_columns(first: Str, second: Str) -> Block {
  :columns([frame(first, 0, 0, 500), frame(second, 120, 0, 500)])
}

test "a far pointer stays in its column, at the edge of that column's text" {
  var selector = Selector([two_columns("a b|c d|e f", "p q")])
  (x, y, place, caret, word) = each(
    (10, 77, 9, (30, 40), "f"),
    (-50, 900, 9, (30, 40), "f"),
    (130, 77, 12, (150, 0), "q"),
    (20, -17, 0, (0, 0), "a"),
    (140, -17, 9, (120, 0), "p"),
  )

  hold(edit selector, 1, at(x, y))
  expect ends_of(selector) == (place, place) and caret_of(selector) == caret
  selector.clear()
  hold(edit selector, 2, at(x, y))
  expect selector.text() == word
}

test "a handle that's flicked down takes the rest of whichever column it's under" {
  var selector = Selector([:columns([frame("aa bb~|cc dd", 0, 0, 60), frame("side", 120, 0, 60)])])
  selector.set_ends(0, 2)
  touch(edit selector, :down, at(20, 10))
  for (x, copied) in [(20, "aa bb cc dd"), (130, "aa bb cc dd\nside")] {
    touch(edit selector, :move, at(x, 300))
    expect selector.text() == copied
  }
}

test "a short column is measured with the long one beside it" {
  var selector = Selector([two_columns("a b|c d|e f", "p q")])
  click(edit selector, at(130, 76))
  expect ends_of(selector) == (10, 10)
}

test "a far pointer passes over a blank line at the end of any column" {
  var selector = Selector([two_columns("a b|", "p q|")])
  (x, word, caret) = each((10, "b", (30, 0)), (130, "q", (150, 0)))
  hold(edit selector, 2, at(x, 900))
  expect selector.text() == word
  selector.clear()
  hold(edit selector, 1, at(x, 900))
  expect caret_of(selector) == caret
}

test "a flick below a column that ends with a table takes the rest of its cells" {
  spanning: Block = :table([
    [frame("a", 0, 20, 40), frame("b", 100, 20)],
    [frame("", 0, 20, 40), frame("d", 100, 40)],
  ])

  (table, copied) =
    each((grid(["a,b", "c,d"], 20), "top\na\tb\nc\td"), (spanning, "top\na\tb\n\td"))
  first = Frame { rect: rect(0, 0, 200, 60), blocks: [paragraph("top"), table] }
  var selector = Selector([:columns([first, frame("side", 220, 0, 60)])])
  hold(edit selector, 1, at(0, 5))
  expect move_to(edit selector, 50, 300) == copied
  for clicks in [2, 3] {
    selector.clear()
    hold(edit selector, clicks, at(50, 300))
    expect selector.text() == "d"
  }

  selector.clear()
  touch(edit selector, :down, at(50, 300))
  selector.tick(1s)
  expect selector.text() == "d"
}

test "a flick above a column that begins with a table takes its first cells" {
  table: Block =
    :table([[frame("a", 120, 0), frame("b", 220, 0)], [frame("c", 120, 20), frame("d", 220, 20)]])

  second = Frame { rect: rect(120, 0, 320, 60), blocks: [table, paragraph("foot", 120, 40)] }
  var selector = Selector([:columns([frame("side", 0, 0, 60), second])])
  hold(edit selector, 1, at(160, 45))
  expect move_to(edit selector, 270, -300) == "a\tb\nc\td\nfoot"
}

test "a far pointer takes the end of the innermost column that has something to select" {
  (left, right, word) = each(("b", "c", "b"), ("#", "c", "c"), ("#", "#", "a"))
  inner: Block = :columns([frame(left, 0, 20), frame(right, 100, 20)])
  outer = Frame { rect: rect(0, 0, 200, 40), blocks: [paragraph("a"), inner] }
  var selector = Selector([:columns([outer, frame("side", 220, 0, 40)])])
  hold(edit selector, 2, at(5, 300))
  expect selector.text() == word
}

test "a far pointer takes the edge of the whole text from columns with nothing to select" {
  blank: Block = :columns([frame("#", 0, 20), frame("#", 100, 20)])
  (top, y, word) = each((0, 300, "two"), (40, -300, "one"))
  text = paragraph("one two", 0, top)
  var selector = Selector(if top == 0 { [text, blank] } else { [blank, text] })
  hold(edit selector, 2, at(5, y))
  expect selector.text() == word
}

test "a far pointer isn't held by columns that come before the last line" {
  var selector = Selector([two_columns("a b", "p q"), paragraph("the end", 0, 500)])
  click(edit selector, at(10, 900))
  expect ends_of(selector) == (13, 13)
}

test "a far pointer doesn't part a letter from an accent that's in the next column" {
  rest_of_it: Block = :continuation([line("\u{301} x", 120, 0)])
  next = Frame { ..frame("", 120, 0), blocks: [rest_of_it] }
  var selector = Selector([:columns([frame("cafe", 0, 0), next])])
  (x, y) = each((10, 900), (150, -900))
  click(edit selector, at(x, y))
  expect ends_of(selector) == (5, 5)
}

test "a far pointer picks the only place in a document with nothing to select" {
  var selector = Selector(each([], [paragraph("##")], [grid([","])]))
  hold(edit selector, each(1..4), at(5, each(-900, 900)))
  expect ends_of(selector) == (0, 0) and selector.caret() is none
}
