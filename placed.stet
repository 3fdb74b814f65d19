// One line as it's drawn: which character a pointer is on, and what to highlight.

import ./blocks { Direction, Line }
import ./geometry { Rect, bounds, middle, miss }
import ./spans { Span }

pub type PlacedLine {
  pub readonly rect: Rect,
  pub readonly span: Span,
  direction: Direction,
  // From left to right, which isn't reading order if the line mixes directions.
  slots: List<Slot>,
}

// The room that one character takes. An unselectable one has no index.
type Slot { left: F64, right: F64, direction: Direction, index: Size? }

// What a pointer picks: the nearest place between characters, and the nearest character, which a
// blank line doesn't have.
pub data Hit { place: Size, character: Size? }

// Numbers the line's selectable characters from `start`. Returns none for a blank line with no
// rectangle, since nothing says where it is.
pub fn PlacedLine.of(line: Line, start: Size) -> PlacedLine? {
  rect = try (line.rect else bounds(line.characters.map(character => character.rect)))
  var slots = List<Slot>(), end = start
  for character in line.characters {
    slots.push(Slot {
      left: character.rect.left,
      right: character.rect.right,
      direction: character.direction else line.direction,
      index: if character.is_selectable { end } else { none },
    })

    if character.is_selectable { end += 1 }
  }

  slots.sort_by(slot => (slot.left, slot.right))
  PlacedLine { rect, span: Span { start, end }, direction: line.direction, slots }
}

pub fn PlacedLine.blank(rect: Rect, place: Size) -> PlacedLine {
  PlacedLine { rect, span: Span.empty_at(place), direction: :left_to_right, slots: [] }
}

pub fn PlacedLine.hit(self, x: F64) -> Hit {
  selectable = @slots.filter(slot => slot.index is not none)
  nearest = selectable.min_by(slot => miss(slot.left, slot.right, x))
    else return Hit { place: @span.start, character: none }

  index = nearest.index else panic("only selectable slots were searched")

  // A margin stands for an end of the line, whichever way the text next to it runs.
  is_in_margin = selectable.all(slot => x < slot.left) or selectable.all(slot => x >= slot.right)
  place = if is_in_margin {
    if is_after(nearest, x, @direction) { @span.end } else { @span.start }
  } else {
    if is_after(nearest, x, nearest.direction) { index + 1 } else { index }
  }

  Hit { place, character: index }
}

// Whether someone who reads in this direction comes to x after the middle of the slot.
fn is_after(slot: Slot, x: F64, direction: Direction) -> Bool {
  (x >= middle(slot.left, slot.right)) == (direction is :left_to_right)
}

// Adds a rectangle for each run of neighbors that are in the span. A run takes in the gaps between
// its characters, so that spaced or justified text isn't striped.
pub fn PlacedLine.add_highlights(self, span: Span, edit rects: List<Rect>) {
  var run: Rect? = none
  for slot in @slots {
    if slot.is_in(span) {
      own = @rect_of(slot)
      run = (run else own).union(own)
    } else if run.take() is some(rect) {
      rects.push(rect)
    }
  }

  if run is some(rect) { rects.push(rect) }
}

// Returns the room that some of this line's characters take together, and the way that they run.
pub fn PlacedLine.box(self, span: Span) -> (Rect, Direction)? {
  slots = @slots.filter(slot => slot.is_in(span))
  (try bounds(slots.map(slot => @rect_of(slot))), (try slots.first()).direction)
}

fn PlacedLine.rect_of(self, slot: Slot) -> Rect {
  Rect { ..@rect, left: slot.left, right: slot.right }
}

fn Slot.is_in(self, span: Span) -> Bool { @index is some(index) and span.has(index) }
