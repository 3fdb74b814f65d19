// Steps on generated pages, against a slow model that's written from the rules. It asks clicks what
// a word, a paragraph or a place on a line is.

import random
import ../textselect { Block, Handle, Line, Point, Rect, Selector, Span, Stride, Way }
import ./helpers/drafts { Draft }
import ./helpers/gestures { click, ends_of, send }
import ./helpers/samples { at, drawn }
import ./helpers/sheets { Print, Sheet }

// A cell that a line is in. No two rows of a document have the same number.
data Seat { row: Int, cell: Int, rect: Rect }

// A line with something to select. Its outermost cell comes first.
data Listed { line: Line, start: Int, end: Int, seats: List<Seat> }

type Listing { lines: List<Listed> = [], rows: Int = 0 }

fn Listing.add(edit self, blocks: [Block], seats: List<Seat>) {
  for block in blocks {
    match block {
      :paragraph(lines) | :continuation(lines) => for line in lines {
        start = @lines.last()?.end else 0
        end = start + line.characters.count(each => each.is_selectable)
        if end > start { @lines.push(Listed { line, start, end, seats }) }
      }
      :stack(inner) => @add(inner, seats)
      :columns(columns) => for column in columns { @add(column.blocks, seats) }
      :table(rows) => for cells in rows {
        @rows += 1
        row = @rows
        for cell, frame in cells {
          @add(frame.blocks, seats + [Seat { row, cell, rect: frame.rect }])
        }
      }
      :unselectable(_) => {}
    }
  }
}

fn Listed.is_across_a_row_from(self, other: Listed) -> Bool {
  @seats.any(own => other.seats.any(seat => seat.row == own.row and seat.cell != own.cell))
}

// A run of line steps has an x, and may have begun in a cell that has its own edge there.
data Run { x: F64, began_in: Rect? }

fn Run.is_on_its_side(self, cell: Rect) -> Bool {
  @began_in is some(own) and if own.left == @x { cell.left == @x } else { cell.right == @x }
}

fn Listing.next(self, from: Listed, way: Way, run: Run) -> Listed? {
  var open = match way {
    :forward => @lines.filter(each => each.start > from.start)
    :back => @lines.filter(each => each.start < from.start).reversed()
  }

  open.retain(each => not each.is_across_a_row_from(from))
  var depth = 0
  while (try open.first()).seats.get(depth) is some(first) {
    seats = open.filter_map(each => each.seats.get(depth)).filter(seat => seat.row == first.row)
    nearest = try seats.min_by(seat => {
      distance = max(max(seat.rect.left - run.x, run.x - seat.rect.right), 0.0)
      (distance, not run.is_on_its_side(seat.rect), -seat.cell)
    })

    open.retain(each => each.seats.has(nearest))
    depth += 1
  }

  open[0]
}

type Model {
  sheet: Sheet,
  prints: List<Print>,
  listing: Listing,
  fixed: Int = 0,
  free: Int = 0,
  caret: Handle,
  // The character that the caret is beside.
  beside: Int = 0,
  run: Run? = none,
}

fn bar(print: Print, is_after: Bool) -> Handle {
  Rect { left, top, right, bottom } = print.rect
  x = if is_after == (print.direction is :left_to_right) { right } else { left }
  Handle { x, top, bottom, direction: print.direction }
}

// Returns none if there's nothing to select.
fn Model.of(sheet: Sheet) -> Model? {
  var listing = Listing {}
  listing.add(sheet.blocks, [])
  prints = sheet.selectable()
  Model { sheet, prints, listing, caret: bar(try prints.first(), false) }
}

fn Model.stand(edit self, index: Int, is_after: Bool) {
  @free = index + Int(is_after)
  @beside = index
  @caret = bar(@prints[index], is_after)
}

fn Model.pass_to(edit self, place: Int) {
  if place > @free { @stand(place - 1, true) } else if place < @free { @stand(place, false) }
}

// Returns what two or three clicks on a character select, and its text.
fn Model.clicked(self, index: Int, clicks: Int) -> (Span, Text) {
  var selector = Selector(@sheet.blocks)
  for _ in 0..clicks { send(edit selector, :down, @prints[index].half(false)) }
  (selector.span(), selector.text())
}

fn Model.step(edit self, way: Way, stride: Stride, is_extending: Bool) {
  is_forward = way is :forward
  edge = if is_forward { @prints.size } else { 0 }
  ahead = if is_forward { range(@free, @prints.size) } else { range(0, @free).reversed() }
  own = @listing.lines.first_where(each => each.start <= @beside < each.end)
    else panic("it's listed")
  began_in = own.seats.last_where(seat => [seat.rect.left, seat.rect.right].has(@caret.x))?.rect
  run = @run.take() else Run { x: @caret.x, began_in }
  match stride {
    :character if not is_extending and @fixed != @free =>
      @pass_to(if is_forward { max(@fixed, @free) } else { min(@fixed, @free) })
    :character => if ahead.first() is some(index) { @stand(index, is_forward) }
    :word | :paragraph => {
      clicks = if stride is :word { 2 } else { 3 }
      next = ahead.first_where(index => stride is :paragraph or not @clicked(index, 2).1.is_blank())
      span = if next is some(index) { @clicked(index, clicks).0 } else { Span.empty_at(edge) }
      @pass_to(if is_forward { span.end } else { span.start })
    }
    :line => {
      if @listing.next(own, way, run) is some(next) {
        @click_on(next, run.x)
      } else {
        @pass_to(edge)
      }

      @run = run
    }
    :line_edge => @stand(if is_forward { own.end - 1 } else { own.start }, is_forward)
    :document_edge => @pass_to(edge)
  }

  if not is_extending { @fixed = @free }
}

fn range(start: Int, end: Int) -> List<Int> { List.filled_by(end - start, at => start + at) }

fn Model.click_on(edit self, listed: Listed, x: F64) {
  var alone = Selector([:paragraph([listed.line])])
  y = listed.line.characters[0].rect.top
  send(edit alone, :down, Point { x, y })
  @free = listed.start + alone.span().start
  @beside = listed.start
  @caret = alone.caret() else panic("the line has text")
}

test "steps go where the model's do, and highlight what they copy" (seed: Int, moves: Int) {
  draft = Draft(seed)
  sheet = Sheet(draft, moves, is_tight: each(false, true))
  var model = Model.of(sheet) else return
  var selector = Selector(sheet.blocks), rng = random.new(moves)
  for _ in 0..30 {
    if rng.chance(0.15) {
      (index, is_after) = (rng.below(model.prints.size), rng.chance(0.5))
      selector.clear()
      click(edit selector, model.prints[index].half(is_after))
      model.stand(index, is_after)
      model.fixed = model.free
      model.run = none
    }

    way = Way.all[rng.below(2)]
    stride = if rng.chance(0.5) { Stride.line } else { Stride.all[rng.below(Stride.all.size)] }
    is_extending = rng.chance(0.5)
    selector.step(way, stride, is_extending)
    model.step(way, stride, is_extending)
    expect ends_of(selector) == (model.fixed, model.free) and selector.caret() == model.caret
    _ = sheet.seen(selector, draft)
  }
}

test "on a tight sheet, line steps from either edge of any line go where the model's do" (
  seed: Int,
  wraps: Int,
) {
  sheet = Sheet(Draft(seed), wraps, is_tight: true)
  start = Model.of(sheet) else return
  for listed in start.listing.lines {
    for (index, is_after) in [(listed.start, false), (listed.end - 1, true)] {
      var selector = Selector(sheet.blocks), model = copy start
      click(edit selector, model.prints[index].half(is_after))
      model.stand(index, is_after)
      for way in [Way.forward, :forward, :forward, :back, :back, :back, :back, :back] {
        selector.step(way, :line)
        model.step(way, :line, false)
        expect ends_of(selector) == (model.free, model.free) and selector.caret() == model.caret
      }
    }
  }
}

test "new wraps keep the caret beside its glyph, if that's still drawn at the free end" (
  seed: Int,
  moves: Int,
) {
  draft = Draft(seed)
  var sheet = Sheet(draft, moves), rng = random.new(moves)
  var selector = Selector(sheet.blocks)
  for _ in 0..20 {
    selector.step(
      if rng.chance(0.7) { :forward } else { :back },
      Stride.all[rng.below(5)],
      rng.chance(0.5),
    )
    (glyph, is_after) = glyph_beside(selector, sheet) else return
    is_empty = selector.span().is_empty()
    sheet = Sheet(draft, rng.below(1_000_000))
    selector.set_blocks(sheet.blocks)
    (_, free) = ends_of(selector) else continue
    index = sheet.selectable().find_where(print => print.number == glyph) else continue

    // Equal ends go with the glyph. Otherwise a space that's now drawn may have come between.
    if is_empty { expect free == index + Int(is_after) }
    if free == index + Int(is_after) {
      expect selector.caret() == bar(sheet.selectable()[index], is_after)
    }
  }
}

// Returns the glyph that the caret is beside, unless there's one on each side of it.
fn glyph_beside(selector: Selector, sheet: Sheet) -> (Int, Bool)? {
  (_, free) = try ends_of(selector)
  prints = sheet.selectable()
  sides = [true, false].filter_map(is_after => {
    print = try prints.get(free - Int(is_after))
    if selector.caret() == bar(print, is_after) { some((print.index(), is_after)) } else { none }
  })

  expect prints.is_empty() or not sides.is_empty()
  if sides.size == 1 { sides[0] } else { none }
}

test "wherever accents wrap, steps keep their direction, reach the edge and part no letter" (
  seed: Int,
) {
  var rng = random.new(seed), text = "e", is_accent: List<Bool> = [false]
  for _ in 0..rng.below(12) {
    piece = ["e", " ", "´", "´"][rng.below(4)]
    text.add("{[",", "|", "|#|", ",#,"][rng.below(4)]}{piece}")
    is_accent.push(piece == "´")
  }

  size = is_accent.size
  var selector = Selector(drawn(text))
  for _ in 0..10 {
    if rng.chance(0.5) {
      selector.set_ends(rng.between(0, size), rng.between(0, size))
    } else {
      selector.clear()
      click(edit selector, at(rng.between(-5, 40), rng.below(20 * size)))
    }

    (way, stride) = (Way.all[rng.below(2)], Stride.all[rng.below(Stride.all.size)])
    is_extending = rng.chance(0.5)
    for _ in 0..size + 1 {
      before = selector.ends() else panic("there are ends")
      selector.step(way, stride, is_extending)
      after = selector.ends() else panic("there are ends")
      expect (after.free - before.free) * way.sign >= 0
      expect after.fixed == if is_extending { before.fixed } else { after.free }
      for place in [before.fixed, before.free, after.free] { expect is_accent.get(place) != true }
    }

    expect stride is :line_edge or selector.ends()?.free == if way is :forward { size } else { 0 }
  }
}
