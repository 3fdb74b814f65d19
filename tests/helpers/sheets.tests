// Lays a draft out with generated wraps, and keeps plain notes of where each glyph went.

import random { Rng }
import ../../textselect {
  Block, Character, Direction, Frame, Line, LineEnding, Point, Rect, Selector, Span,
}
import ./drafts { Draft, Glyph, Part, Prose }
import ./samples { covers, overlaps, rect }

// A glyph as it's drawn. `room` is all of its line's column, from a little above the line to a
// little below, where that line is nearer than any other line or frame.
pub data Print { number: Int?, rect: Rect, direction: Direction, room: Rect }

pub data Sheet { blocks: List<Block>, prints: List<Print>, width: Int, height: Int }

// On a tight sheet, frames share their edges, and each line is against one edge of its frame.
pub fn Sheet.new(draft: Draft, wraps: Int, is_tight: Bool = false) -> Sheet {
  var setter = Setter { rng: random.new(wraps), is_tight }
  width = setter.width_of(draft.parts)
  blocks = setter.blocks(draft.parts, 0, width)
  Sheet { blocks, prints: take setter.prints, width, height: setter.y }
}

// The selectable glyphs that are drawn, in reading order.
pub fn Sheet.selectable(self) -> List<Print> { @prints.filter(print => print.number is not none) }

pub fn Print.index(self) -> Int { @number else panic("it's selectable") }

// Returns a point in the half of a glyph that a reader comes to first, or else in the other half.
pub fn Print.half(self, is_second: Bool) -> Point {
  is_right = is_second == (@direction is :left_to_right)
  Point { x: @rect.left + if is_right { 8.0 } else { 2.0 }, y: @rect.top + 10.0 }
}

// Leaves out the dropped spaces at either end.
pub fn Sheet.trim(self, span: Span) -> Span? {
  drawn = @prints.filter_map(print => print.number).filter(number => span.has(number))
  Span { start: try drawn.first(), end: (try drawn.last()) + 1 }
}

// Reads the highlights as a person would, and expects them to be one unbroken run of selectable
// glyphs, which is what's copied. Returns that run.
pub fn Sheet.seen(self, selector: Selector, draft: Draft) -> Span? {
  highlights = selector.highlights()
  lit = @prints.filter(print => highlights.any(rect => overlaps(rect, print.rect)))
  expect lit.all(print => print.number is not none)
  expect lit.all(print => highlights.any(rect => covers(rect, print.rect)))
  expect highlights.sum(rect => area(rect)) == 200 * lit.size
  expect selector.span().end - selector.span().start == lit.size
  if lit.is_empty() {
    expect selector.text() == "" and selector.handles() is none
    return none
  }

  (first, last) = (lit[0], lit[lit.size - 1])
  span = Span { start: first.index(), end: last.index() + 1 }
  expect lit == @selectable().filter(print => span.has(print.index()))
  expect selector.text() == draft.copied(span)

  handles = selector.handles() else panic("a selection has handles")
  for (handle, print, is_end) in [(handles.start, first, false), (handles.end, last, true)] {
    is_right = is_end == (print.direction is :left_to_right)
    expect handle.x == if is_right { print.rect.right } else { print.rect.left }
    expect handle.top == print.rect.top and handle.bottom == print.rect.bottom
    expect handle.direction == print.direction
  }

  span
}

fn area(rect: Rect) -> Int {
  ((rect.right - rect.left) * (rect.bottom - rect.top)).to_int() else panic("a sheet is small")
}

// A line holds five glyphs and a hyphen, each 10 wide and 20 tall.
const longest_line = 5
const text_width = 70

type Setter { rng: Rng, is_tight: Bool, prints: List<Print> = [], y: Int = 0 }

// How far apart frames are.
fn Setter.gutter(self) -> Int {
  if @is_tight { 0 } else { 10 }
}

fn Setter.width_of(self, parts: [Part]) -> Int {
  widths = parts.map(part => match part {
    :paragraph(_) => text_width
    :flowing(_) => 2 * text_width + @gutter()
    :stack(inner) => @width_of(inner)
    :hidden(inner) => @width_of([inner])
    :columns(columns) => columns.size * (@widest(columns) + @gutter())
    :table(rows) => 3 * (@widest(rows.flat_map(cells => cells)) + @gutter())
  })

  max(widths.max() else 0, text_width)
}

fn Setter.widest(self, frames: [List<Part>]) -> Int {
  frames.map(parts => @width_of(parts)).max() else 0
}

// A line before it has been put anywhere.
type Cut { glyphs: List<Glyph>, ending: LineEnding }

fn Setter.blocks(edit self, parts: [Part], left: Int, width: Int) -> List<Block> {
  var blocks = List<Block>()
  for part in parts {
    match part {
      :paragraph(prose) => {
        (first, second) = @wrap(prose)
        blocks.push(:paragraph(@lines(first, prose, left, width)))
        if not second.is_empty() {
          footer = Cut { glyphs: [Glyph { text: "1", number: none }], ending: :line_break }
          blocks.push(:unselectable(:paragraph(@lines([footer], prose, left, width))))
          blocks.push(:continuation(@lines(second, prose, left, width)))
        }
      }
      :flowing(prose) => blocks.push(@flow(prose, left))
      :stack(inner) => blocks.push(:stack(@blocks(inner, left, width)))
      :hidden(inner) => blocks.push(:unselectable(:stack(@blocks([inner], left, width))))
      :columns(columns) => blocks.push(:columns(@frames(columns, left, @widest(columns))))
      :table(rows) => {
        cell_width = @widest(rows.flat_map(cells => cells))
        var made = List<List<Frame>>()
        for cells in rows { made.push(@frames(cells, left, cell_width)) }
        blocks.push(:table(made))
      }
    }
  }

  blocks
}

fn Setter.frames(edit self, contents: [List<Part>], first_left: Int, width: Int) -> List<Frame> {
  top = @y
  var frames = List<Frame>(), bottom = top + 20
  for number, parts in contents {
    left = first_left + number * (width + @gutter())
    @y = top
    blocks = @blocks(parts, left, width)
    frames.push(Frame { rect: rect(left, top, left + width, @y), blocks })
    bottom = max(bottom, @y)
  }

  for edit frame in frames { frame.rect.bottom = F64(bottom) }
  @y = bottom
  frames
}

// Each column's frame ends with its own text.
fn Setter.flow(edit self, prose: Prose, left: Int) -> Block {
  (first, second) = @wrap(prose)
  (top, next) = (@y, left + text_width + @gutter())
  start: Block = :paragraph(@lines(first, prose, left, text_width))
  first_bottom = replace(edit @y, top)
  rest: Block = :continuation(@lines(second, prose, next, text_width))
  frames: List<Frame> = [
    Frame { rect: rect(left, top, left + text_width, first_bottom), blocks: [start] },
    Frame { rect: rect(next, top, next + text_width, @y), blocks: [rest] },
  ]

  @y = max(@y, first_bottom)
  :columns(frames)
}

// Returns the lines that come before the end of a page or a column, and those after it. Either may
// have them all.
fn Setter.wrap(edit self, prose: Prose) -> (List<Cut>, List<Cut>) {
  var cuts = List<Cut>()
  for verse in prose.verses {
    var glyphs = List<Glyph>()
    for glyph in verse {
      if glyph.text == " " and @rng.chance(0.4) {
        cuts.push(Cut { glyphs: replace(edit glyphs, []), ending: :dropped_space })
        continue
      }

      glyphs.push(glyph)
      if glyphs.size == longest_line or @rng.chance(0.15) {
        if @rng.chance(0.3) { glyphs.push(Glyph { text: "-", number: none }) }
        cuts.push(Cut { glyphs: replace(edit glyphs, []), ending: :wrapped })
      }
    }

    cuts.push(Cut { glyphs, ending: :line_break })
  }

  // It makes no difference how a paragraph's last line ends.
  cuts[cuts.size - 1].ending = LineEnding.all[@rng.below(3)]
  rest = cuts.split_off(@rng.below(cuts.size + 1))
  (cuts, rest)
}

fn Setter.lines(edit self, cuts: [Cut], prose: Prose, left: Int, width: Int) -> List<Line> {
  var lines = List<Line>()
  for cut in cuts {
    lines.push(@line(cut, prose.is_right_to_left, rect(left, @y + 2, left + width, @y + 24)))
    @y += 26
  }

  lines
}

fn Setter.line(edit self, cut: Cut, is_right_to_left: Bool, room: Rect) -> Line {
  direction: Direction = if is_right_to_left { :right_to_left } else { :left_to_right }
  directions = cut.glyphs.map(glyph => direction_of(glyph) else direction)
  width = 10.0 * F64(cut.glyphs.size)
  left = if @is_tight { [room.left, room.right - width][@rng.below(2)] } else { room.left + 5.0 }
  top = room.top + 1.0
  bounds = Rect { left, top, right: left + width, bottom: top + 20.0 }

  var characters = List<Character>()
  for index, glyph in cut.glyphs {
    x = left + 10.0 * F64(column_of(index, directions, direction))
    box = Rect { ..bounds, left: x, right: x + 10.0 }
    @prints.push(Print { number: glyph.number, rect: box, direction: directions[index], room })
    characters.push(Character {
      text: glyph.text,
      rect: box,
      is_selectable: glyph.number is not none,
      direction: if directions[index] == direction { none } else { directions[index] },
    })
  }

  Line {
    characters,
    rect: if @rng.chance(0.3) { none } else { bounds },
    ending: cut.ending,
    direction,
  }
}

// A space or a sign runs the way that its line does.
fn direction_of(glyph: Glyph) -> Direction? {
  if not glyph.text[0].is_letter() { return none }
  if glyph.text == glyph.text.lower_ascii() { :left_to_right } else { :right_to_left }
}

// Each run that goes against the line's direction is turned around.
fn column_of(index: Int, directions: [Direction], line: Direction) -> Int {
  var first = index, last = index
  if directions[index] != line {
    while first > 0 and directions[first - 1] != line { first -= 1 }
    while last + 1 < directions.size and directions[last + 1] != line { last += 1 }
  }

  along = first + last - index
  if line is :left_to_right { along } else { directions.size - 1 - along }
}
