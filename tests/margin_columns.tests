// Columns that have lines but nothing to select, such as line numbers.

import random
import ../textselect { Block, Frame, Line, Options, Rect, Selector }
import ./helpers/drafts { Draft }
import ./helpers/gestures { caret_of, click, dragged, ends_of }
import ./helpers/samples { at, lines, paragraph, rect }
import ./helpers/sheets { Sheet }

// Each | is a line break.
fn column(text: Str, room: Rect) -> Frame {
  (x, y) = (room.left.to_int_clamped(0, 999), room.top.to_int_clamped(0, 999))
  broken = lines(text, x, y).map(line => Line { ..line, ending: :line_break })
  Frame { rect: room, blocks: [:paragraph(broken)] }
}

fn code_view(numbers: Str = "#|#|#") -> Block {
  :columns([column(numbers, rect(0, 0, 30, 60)), column("one|two|three", rect(30, 0, 230, 60))])
}

test "a column of line numbers is the margin of the code beside it" {
  (from, to, copied) = each(
    (at(60, 25), at(25, 25), "two"),
    (at(30, 25), at(10, 300), "two\nthree"),
    (at(5, 45), at(200, 45), "three"),
  )

  expect dragged([code_view()], from, to).text() == copied
}

test "a double click on a line number takes that line's first word" {
  var selector = Selector([code_view()])
  click(edit selector, at(5, 25), clicks: 2)
  expect selector.text() == "two"
}

test "a column with one blank line is a margin too" {
  page: Block =
    :columns([column("one|two|three", rect(0, 0, 200, 60)), column("", rect(200, 0, 230, 60))])

  expect dragged([page], at(0, 25), at(210, 25)).text() == "two"
  expect dragged([page], at(30, 25), at(210, -300)).text() == "one\ntwo"
}

test "line numbers that go on below the code are measured, before a pointer is far" {
  page = [code_view("#|#|#|#|#")]
  expect dragged(page, at(30, 45), at(50, 116)).text() == "th"
  expect dragged(page, at(30, 45), at(50, 117)).text() == "three"
}

test "if no column of a set has anything to select, a pointer gets their nearest line" {
  blank: Block = :columns([column("#|#", rect(0, 20, 30, 60)), column("|", rect(30, 20, 230, 60))])
  var selector = Selector([paragraph("top"), blank, paragraph("foot", 0, 60)])
  (x, y, caret) = each((5, 25, (0, 20)), (100, 45, (30, 40)))
  click(edit selector, at(x, y))
  expect ends_of(selector) == (3, 3) and caret_of(selector) == caret
}

test "the room below a column of line numbers goes to whichever text is nearer" {
  code: Block =
    :columns([column("#|#", rect(0, 20, 30, 200)), column("one|two", rect(30, 20, 230, 60))])

  var selector = Selector([paragraph("top"), code, paragraph("foot", 0, 100)])
  (y, word) = each((70, "two"), (90, "foot"))
  click(edit selector, at(5, y), clicks: 2)
  expect selector.text() == word
  selector.select_all()
  expect selector.text() == "top\n\n\none\ntwo\nfoot"
}

fn has_text(frame: Frame) -> Bool {
  var selector = Selector(frame.blocks) catch e { panic("{e}") }
  selector.select_all()
  not selector.span().is_empty()
}

// Takes the lines out of each column that has nothing to select, if another of its set has.
fn emptied(blocks: [Block]) -> List<Block> {
  blocks.map(block => match block {
    :stack(inner) => Block.stack(emptied(inner))
    :columns(frames) => Block.columns(frames.map(frame => Frame {
      ..frame,
      blocks: if has_text(frame) or not frames.any(has_text) { emptied(frame.blocks) } else { [] },
    }))
    :table(rows) =>
      Block.table(rows.map(row => row.map(cell => Frame { ..cell, blocks: emptied(cell.blocks) })))
    else => block
  })
}

test "anywhere on a sheet, a column with nothing to select acts as one with no lines" (
  seed: Int,
  moves: Int,
) {
  sheet = Sheet(Draft(seed), moves)
  options = Options { edge_slop: F64.infinity() }
  var selector = Selector(sheet.blocks, options), plain = Selector(emptied(sheet.blocks), options)
  var rng = random.new(moves)
  for _ in 0..60 {
    (x, y) = (rng.between(-20, min(sheet.width, 400) + 20), rng.between(-20, sheet.height + 20))
    click(edit selector, at(x, y))
    click(edit plain, at(x, y))
    expect selector.ends() == plain.ends() and selector.caret() == plain.caret()
  }
}
