// One line as it's drawn: which character a pointer is on, and what to highlight.

part proofs/placed

import ./blocks { Character, Direction, Line }
import ./geometry { Rect, bounds, check, covers, distance, middle, miss }
import ./spans { Span }
import ./specs/margins { is_nearest_on_line }
import ./specs/marks { is_above_or_below, is_apart, is_clear, line_rect, marks_on }

pub type PlacedLine {
  pub readonly rect: Rect,
  pub readonly span: Span,
  pub readonly direction: Direction,
  // From left to right, which isn't reading order if the line mixes directions.
  slots: List<Slot>,
  // The caller's line. An empty cell stands for a blank one.
  pub readonly source: ProofOnly<Line>,
}
  claim identical(line_rect(@source), some(@rect))
  claim @span.end == @span.start + marks_on(@source).size
  claim are_slots_of(@slots, @source.characters, @span.start)
  claim @rect.is_valid()
  claim every slot in @slots {
    slot.left.is_finite() and slot.left <= slot.right and slot.right.is_finite()
  }
  claim every i in 0..@slots.size {
    every j in 0..i { not comes_before(@slots[i], @slots[j]) }
  }

// The room that one character takes. An unselectable one has no index.
type Slot { left: F64, right: F64, direction: Direction, index: Size? }

// Numbers the line's selectable characters from `start`. Returns none for a blank line with no
// rectangle, since nothing says where it is.
pub fn PlacedLine.of(line: Line, start: Size) -> PlacedLine? {
  claim if succeeds {
    if result is some(placed) {
      identical(placed.source, line) and placed.span.start == start
    } else {
      line_rect(line) is none
    }
  }

  for character in line.characters { check(character.rect) }
  rect = try (line.rect else bounds(line.characters.map(character => character.rect)))
  check(rect)

  var slots = List<Slot>(), end = start
  for at, character in line.characters {
    invariant end == start + selectable_of(line.characters[..at]).size
    invariant every slot in slots {
      slot.left.is_finite() and slot.left <= slot.right and slot.right.is_finite()
    }

    invariant are_slots_of(slots, line.characters[..at], start)

    slots.push(Slot {
      left: character.rect.left,
      right: character.rect.right,
      direction: character.direction else line.direction,
      index: if character.is_selectable { end } else { none },
    })

    if character.is_selectable { end += 1 }
  }

  slots.sort_by(slot => (slot.left, slot.right))
  PlacedLine {
    rect,
    span: Span { start, end },
    direction: line.direction,
    slots,
    source: proof_only(line),
  }
}

pub fn PlacedLine.blank(rect: Rect, place: Size) -> PlacedLine {
  check(rect)
  PlacedLine {
    rect,
    span: Span.empty_at(place),
    direction: :left_to_right,
    slots: [],
    source: proof_only(Line { characters: [], rect }),
  }
}

// Returns the selectable character that's nearest to x, or none if the line has none.
pub fn PlacedLine.character_near(self, x: F64) -> Size? {
  spec marks = marks_on(@source)

  claim if result is some(index) {
    @span.has(index) and if x.is_finite() { is_nearest_on_line(marks[index - @span.start], x) }
  } else {
    marks.is_empty()
  }

  selectable = @slots.filter(slot => slot.index is not none)
  nearest = try selectable.min_by(slot => miss(slot.left, slot.right, x))
  index = nearest.index else panic("only selectable slots were searched")

  prove every number, mark in marks {
    any slot in selectable { slot.fits(mark.character) }
  } by {
    prove any slot in @slots { slot.index is some(own) and own == @span.start + number }
  }

  prove nearest.fits(marks[index - @span.start].character)

  index
}

// Returns the place that x picks, given the nearest character along with its accents. That's the
// nearer side of them all, however they lie among themselves.
pub fn PlacedLine.place_beside(self, nearest: Span, x: F64) -> Size {
  // The place is on this line, unless it's beside a part of that letter which is across a wrap.
  claim @span.start <= result <= @span.end or result == nearest.start or result == nearest.end

  // From a margin, it's always an end of this line.
  claim if @is_in_margin(x) { result == @span.start or result == @span.end }

  (rect, direction) = @box(nearest) else panic("the nearest character is on this line")

  // A margin stands for an end of the line, whichever way the text next to it runs.
  selectable = @slots.filter(slot => slot.index is not none)
  if selectable.all(slot => x < slot.left) or selectable.all(slot => x >= slot.right) {
    return if is_after(rect, x, @direction) { @span.end } else { @span.start }
  }

  if is_after(rect, x, direction) { nearest.end } else { nearest.start }
}

spec fn PlacedLine.is_in_margin(self, x: F64) -> Bool {
  marks = marks_on(@source)
  (every mark in marks { x < mark.character.rect.left })
    or every mark in marks { mark.character.rect.right <= x }
}

// Whether someone who reads in this direction comes to x after the middle of the rectangle.
fn is_after(rect: Rect, x: F64, direction: Direction) -> Bool {
  (x >= middle(rect.left, rect.right)) == (direction is :left_to_right)
}

// Returns a rectangle for each run of neighbors that are in the span. A run takes in the gaps
// between its characters, so that spaced or justified text isn't striped.
pub fn PlacedLine.highlights(self, span: Span) -> List<Rect> {
  claim every number, mark in marks_on(@source) {
    if span.has(@span.start + number) {
      any rect in result { covers(rect, mark.box()) }
    }
  }

  claim every room: Rect {
    if @is_clear_room(room, span) {
      every rect in result { is_apart(rect, room) }
    }
  }

  rects = @runs(span)
  prove every room: Rect {
    if @is_clear_room(room, span) {
      every rect in rects { is_apart(rect, room) }
    }
  } by {
    prove every rect in rects { is_apart(rect, room) } by { run_is_apart(self, span, rect, room) }
  }

  rects
}

pub spec fn PlacedLine.is_clear_room(self, room: Rect, span: Span) -> Bool {
  every number, mark in marks_on(@source) {
    if span.has(@span.start + number) { is_clear(room, mark) }
  }
}

fn PlacedLine.runs(self, span: Span) -> List<Rect> {
  // Every selected character is covered.
  claim every slot in @slots {
    if slot.is_in(span) {
      any rect in result { covers(rect, @rect_of(slot)) }
    }
  }

  // No other is touched, unless it's drawn over a selected one.
  claim every slot in @slots {
    if @is_clear_of(slot, span) {
      every rect in result { is_beside_slot(rect, slot) }
    }
  }

  // Each is as tall as the line, and starts and ends with a selected character.
  claim every rect in result { @is_run(rect, span) }

  var rects = List<Rect>(), run: Rect? = none
  for at, slot in @slots {
    invariant every done in @slots[..at] {
      if done.is_in(span) {
        (run is some(open) and covers(open, @rect_of(done)))
          or any rect in rects { covers(rect, @rect_of(done)) }
      }
    }

    invariant if run is some(open) { @is_run(open, span) and open.left <= open.right }

    invariant if run is some(open) {
      every i, other in @slots {
        if @is_clear_of(other, span) {
          if i < at { other.right <= open.left } else { open.right <= other.left }
        }
      }
    }

    if slot.is_in(span) {
      own = @rect_of(slot)
      run = (run else own).union(own)
    } else if run.take() is some(rect) {
      rects.push(rect)
    }
  }

  if run is some(rect) { rects.push(rect) }
  rects
}

// Returns the room that some of this line's characters take together, and the way that they run.
pub fn PlacedLine.box(self, span: Span) -> (Rect, Direction)? {
  slots = @slots.filter(slot => slot.is_in(span))
  (try bounds(slots.map(slot => @rect_of(slot))), (try slots.first()).direction)
}

fn PlacedLine.rect_of(self, slot: Slot) -> Rect {
  Rect { ..@rect, left: slot.left, right: slot.right }
}

fn Slot.is_in(self, span: Span) -> Bool { @index is some(index) and span.has(index) }

spec fn comes_before(a: Slot, b: Slot) -> Bool {
  a.left < b.left or (a.left == b.left and a.right < b.right)
}

spec fn is_beside_slot(rect: Rect, slot: Slot) -> Bool {
  rect.right <= slot.left or slot.right <= rect.left
}

// Whether a slot takes some room, and none of the span's characters is drawn in it.
spec fn PlacedLine.is_clear_of(self, slot: Slot, span: Span) -> Bool {
  slot.left < slot.right and every other in @slots {
    if other.is_in(span) { is_beside_slot(@rect_of(other), slot) }
  }
}

spec fn PlacedLine.is_run(self, rect: Rect, span: Span) -> Bool {
  rect.top == @rect.top
    and rect.bottom == @rect.bottom
    and (any slot in @slots { slot.is_in(span) and slot.left == rect.left })
    and any slot in @slots { slot.is_in(span) and slot.right == rect.right }
}

spec fn selectable_of(characters: [Character]) -> [Character] {
  characters.filter(each => each.is_selectable)
}

// Whether each character has a slot, and the selectable ones are numbered in order from `start`.
spec fn are_slots_of(slots: [Slot], characters: [Character], start: Int) -> Bool {
  numbered = selectable_of(characters)
  (every character in characters {
    any slot in slots { slot.fits(character) }
  })
    and (every number in 0..numbered.size {
      any slot in slots { slot.index is some(index) and index == start + number }
    })
    and every slot in slots {
      if slot.index is some(index) {
        0 <= index - start < numbered.size and slot.fits(numbered[index - start])
      }
    }
}

spec fn Slot.fits(self, character: Character) -> Bool {
  identical(@left, character.rect.left) and identical(@right, character.rect.right)
}
