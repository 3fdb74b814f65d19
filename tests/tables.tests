// Tables with short rows, gaps, uneven cells and cells that span rows, pointed at from all around.

import random { Rng }
import ../textselect { Block, Frame, Line, Options, Rect, Selector }
import ./helpers/gestures { dragged, send }
import ./helpers/samples { at, frame, grid, line, paragraph, rect }

// Each has a different letter.
data Cell { text: Text, rect: Rect, first_row: Int, last_row: Int }

// Where a row was put. It has every cell that lies in it, wherever that began.
data Row { top: Int, bottom: Int, cells: List<Cell> }

// Every edge is at a multiple of 4, so a pointer at odd coordinates is never on one, nor halfway
// between two.
fn drawn_rows(edit rng: Rng) -> List<Row> {
  var rows = List<Row>(), y = 0, letters = 0
  for _ in 0..rng.between(1, 5) {
    top = y + 4 * rng.below(3)
    y = top + 4 * rng.between(1, 3)
    rows.push(Row { top, bottom: y, cells: [] })
  }

  for number in 0..rows.size {
    for column in 0..rng.below(4) {
      left = 24 * column
      if rows[number].cells.any(cell => cell.rect.left == F64(left)) { continue }
      last_row = if rng.chance(0.3) { rng.between(number, rows.size - 1) } else { number }
      var room = rect(left, rows[number].top, left + 4 * rng.between(5, 6), rows[last_row].bottom)

      // One cell fills its row. Those after it may end early, or even have no height.
      is_filled = rows[number].cells.any(cell => cell.first_row == cell.last_row)
      if is_filled and last_row == number and rng.chance(0.3) {
        room.bottom = room.top + F64(4 * rng.below(2))
      }

      text = "abcdefghijklmno"[letters..letters + 1]
      letters += 1
      for edit row in rows[number..last_row + 1] {
        row.cells.push(Cell { text, rect: room, first_row: number, last_row })
        row.cells.sort_by(cell => cell.rect.left)
      }
    }
  }

  rows
}

fn table_of(rows: [Row]) -> Block {
  :table(List.filled_by(rows.size, number => rows[number].cells.map(cell => {
    blocks: List<Block> = if cell.first_row == number { [paragraph(cell.text)] } else { [] }
    Frame { rect: cell.rect, blocks }
  })))
}

fn outside(low: F64, high: F64, at: Int) -> F64 { max(max(low - F64(at), F64(at) - high), 0.0) }

fn Cell.distance(self, x: Int, y: Int) -> F64 {
  outside(@rect.left, @rect.right, x) + outside(@rect.top, @rect.bottom, y)
}

// Nothing shows where a row ends if all of its cells go on into the next, nor where it starts if
// they all come from the one before. So nothing shows where the gap between those rows is either.
fn is_in_unseen_gap(rows: [Row], y: Int) -> Bool {
  below = rows.find_where(row => y < row.bottom) else return false
  if below == 0 or y > rows[below].top { return false }
  (before, after) = (rows[below - 1].cells, rows[below].cells)
  after.all(cell => before.has(cell)) or before.all(cell => after.has(cell))
}

test "a pointer gets the cell that it's in, or else the nearest cell of the nearest row" (
  seed: Int,
) {
  var rng = random.new(seed)
  all_rows = drawn_rows(edit rng)
  rows = all_rows.filter(row => not row.cells.is_empty())
  cells = rows.flat_map(row => row.cells)
  edge_slop = each(16.0, F64.infinity())
  var selector = Selector([table_of(all_rows)], Options { edge_slop })
  for y in -3..all_rows[all_rows.size - 1].bottom + 4 by 2 {
    x = 2 * rng.between(-10, 50) + 1
    row = rows.min_by(row => outside(F64(row.top), F64(row.bottom), y)) else return
    inside = cells.filter(cell => cell.distance(x, y) == 0.0)
    if inside.is_empty() and is_in_unseen_gap(rows, y) { continue }

    // Far below, it gets the last letter. Each letter is drawn from y = 0 to 20, wherever its cell
    // is.
    wanted = if cells.all(cell => F64(y) - max(cell.rect.bottom, 20.0) > edge_slop) {
      cells.filter(cell => cells.all(other => other.text <= cell.text))
    } else if inside.is_empty() {
      row.cells
    } else {
      inside
    }

    selector.clear()
    for _ in 0..2 { send(edit selector, :down, at(x, y)) }
    expect wanted.first_where(cell => cell.text == selector.text()) is some(picked)
      and wanted.all(cell => picked.distance(x, y) <= cell.distance(x, y))
  }
}

test "a drag down a table holds everything between its ends in reading order" {
  var selector = Selector([grid(["a,b,c", "d,e,f"])])
  send(edit selector, :down, at(100, 10))
  send(edit selector, :up, at(110, 30))
  expect selector.text() == "b\tc\nd\te"
}

// No point here is far enough from its table to pick the start or the end of the text.
const never_far = Options { edge_slop: 1000.0 }

test "a drag beside or below a table's short last row takes that row" {
  table = grid(["a,b,c", "d,e,f", "g"])
  expect dragged([table], at(0, 5), at(250, 39), never_far).text() == "a\tb\tc\nd\te\tf"
  expect dragged([table], at(0, 5), each(at(290, 50), at(900, 900)), never_far).text()
    == "a\tb\tc\nd\te\tf\ng"
}

test "a drag beside or above a table's short first row reaches that row" {
  selector =
    dragged([grid(["a", "d,e,f", "g,h,i"])], at(290, 50), at(290, each(10, -50)), never_far)
  expect selector.text() == "d\te\tf\ng\th\ti" and selector.span().start == 1
}

test "a drag gets a cell that spans rows from below it, but not from a gap beside it" {
  table: Block =
    :table([[frame("a", 0, 0, 50), frame("b", 100, 0)], [frame("", 0, 0, 50), frame("c", 100, 30)]])

  expect dragged([table], at(0, 5), at(150, 23), never_far).text() == "a\tb"
  expect dragged([table], at(0, 5), at(150, 27), never_far).text() == "a\tb\n\tc"
  expect dragged([table], at(0, 5), at(50, 100), never_far).text() == "a"
}

test "a cell's line break is copied as a space once a drag crosses the cells of any table" {
  broken: Block = :paragraph([Line { ..line("cd x"), ending: :line_break }, line("ls", 0, 20)])
  blocks = [
    Block.table([[Frame { rect: rect(0, 0, 100, 40), blocks: [broken] }]]),
    grid(["a,b"], 40),
  ]
  expect dragged(blocks, at(0, 5), at(50, 45)).text() == "cd x\nls\na"
  expect dragged(blocks, at(0, 5), at(150, 45)).text() == "cd x ls\na\tb"
}
