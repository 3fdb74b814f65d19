// Clicks above and below generated sheets, against a slow model that's written from the rules. It
// asks a selector for which nothing is far what the nearest line, a word or a paragraph is.

import random
import ../textselect { Block, Options, Point, Rect, Selector, Span }
import ./helpers/drafts { Draft }
import ./helpers/gestures { send }
import ./helpers/sheets { Sheet }

// A line or an empty cell, with the numbers of all the columns that it's in.
data Listed { rect: Rect, span: Span, columns: List<Int> }

type Listing { lines: List<Listed> = [], cells: List<Rect> = [], columns: Int = 0 }

fn Listing.add(edit self, blocks: [Block], columns: List<Int>) {
  for block in blocks {
    match block {
      :paragraph(lines) | :continuation(lines) => for line in lines {
        var rect = line.rect else line.characters.first()?.rect else continue
        for each in line.characters { rect = rect.union(each.rect) }
        @add_line(rect, line.characters.count(each => each.is_selectable), columns)
      }
      :stack(inner) => @add(inner, columns)
      :columns(frames) => for frame in frames {
        @columns += 1
        @add(frame.blocks, columns + [@columns])
      }
      :table(rows) => for cell in rows.flat_map(row => row) {
        before = @lines.size
        @cells.push(cell.rect)
        @add(cell.blocks, columns)
        if @lines.size == before { @add_line(cell.rect, 0, columns) }
      }
      :unselectable(_) => {}
    }
  }
}

fn Listing.add_line(edit self, rect: Rect, size: Int, columns: List<Int>) {
  start = @lines.last()?.span.end else 0
  @lines.push(Listed { rect, span: Span { start, end: start + size }, columns })
}

// Returns the line that the caret is on. No two lines of a sheet overlap.
fn Listing.line_of(self, selector: Selector) -> Listed {
  bar = selector.caret() else panic("there's text")
  @lines.first_where(line => line.rect.has(Point { x: bar.x, y: bar.top + 1.0 }))
    else panic("a caret is on a line")
}

fn clicked(sheet: Sheet, edge_slop: F64, point: Point, clicks: Int) -> Selector {
  var selector = Selector(sheet.blocks, Options { edge_slop })
  for _ in 0..clicks { send(edit selector, :down, point) }
  selector
}

test "a far pointer picks an edge of its column's text or of all the text, and no other is changed" (
  seed: Int,
  moves: Int,
) {
  sheet = Sheet(Draft(seed), moves)
  var listing = Listing {}, rng = random.new(moves)
  listing.add(sheet.blocks, [])
  rooms = listing.lines.map(line => line.rect) + listing.cells
  written = listing.lines.filter(line => not line.span.is_empty())
  if written.is_empty() { return }
  var all = rooms[0]
  for room in rooms { all = all.union(room) }
  for _ in 0..12 {
    (slop, is_under, clicks) = (F64(rng.below(30)), rng.chance(0.5), rng.between(1, 3))
    beyond = slop + [-30.0, -1.0, 0.0, 0.5, 1.0, 900.0][rng.below(6)]
    near = if rng.chance(0.3) { rooms[rng.below(rooms.size)] } else { all }
    point = Point {
      x: F64(rng.between(-20, sheet.width + 20)),
      y: if is_under { near.bottom + beyond } else { near.top - beyond },
    }

    selector = clicked(sheet, slop, point, clicks)
    plain = clicked(sheet, F64.infinity(), point, clicks)
    is_below = rooms.all(room => point.y > room.bottom + slop)
    if not is_below and not rooms.all(room => point.y < room.top - slop) {
      expect selector.span() == plain.span() and selector.caret() == plain.caret()
      continue
    }

    nearest = listing.line_of(clicked(sheet, F64.infinity(), point, 1))
    homes = nearest.columns.filter(column => written.any(line => line.columns.has(column)))
    text = written.filter(line => homes.all(column => line.columns.has(column)))
    index = if is_below { text[text.size - 1].span.end - 1 } else { text[0].span.start }
    wanted = clicked(sheet, F64.infinity(), sheet.selectable()[index].half(is_below), clicks)
    expect selector.span() == wanted.span() and selector.caret() == wanted.caret()

    // Rule 12, whichever line was wanted.
    if clicks == 1 {
      own = listing.line_of(selector)
      expect homes.all(column => own.columns.has(column))
      expect selector.span().start == if is_below { own.span.end } else { own.span.start }
    }
  }
}
