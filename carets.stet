// Where a selection's free end is drawn. A place doesn't settle that, since it may be both the end
// of one line and the start of another.

import ./document { Document, Pick }
import ./geometry { Rect }
import ./handles { End, Handle }
import ./places { Ends }
import ./spans { Span }
import ./transcript { Transcript }

pub type Caret =
  // At one end of a character, along with any of its letter's other parts that are on its line.
  | beside(Size, End)
  // On the line with this number, which has nothing to select.
  | on_blank(Size)

// Returns the caret at the free end's handle, or with equal ends before any next character. Returns
// none if there's no text to select.
pub fn Caret.of(document: Document, ends: Ends) -> Caret? {
  if document.size() == 0 { return none }
  is_after = ends.fixed < ends.free or ends.free == document.size()
  if is_after { :beside(ends.free - 1, :end) } else { :beside(ends.free, :start) }
}

// Returns the caret for a click that picked a place.
pub fn Caret.clicked(document: Document, pick: Pick) -> Caret? {
  if document.size() == 0 { return none }
  match try pick.target {
    :near(index) | :far(index, _) =>
      Caret.on(document.layout.line_of(index).span, index, pick.span.start)
    :blank(number) => :on_blank(number)
  }
}

// Returns the caret that's as near to a place as it can be on a line. It faces the character that
// was pointed at, since where two directions meet, each side of a place is drawn somewhere else.
pub fn Caret.on(line: Span, nearest: Size, place: Size) -> Caret {
  require line.has(nearest)

  if place > nearest {
    :beside(min(place, line.end) - 1, :end)
  } else {
    :beside(max(place, line.start), :start)
  }
}

// Returns the caret that's beside the same character in a new layout, if that's still drawn at the
// free end.
pub fn Caret.carried(self, from: Transcript, document: Document, free: Size) -> Caret? {
  :beside(earlier, side) = self else return none
  text = from.offsets_of(Span { start: earlier, end: earlier + 1 })
  drawn = document.transcript.span_of(document.widened(text))
  if drawn.is_empty() { return none }
  index = if side is :start { drawn.start } else { drawn.end - 1 }
  letter = document.boundaries.around(index, :character)
  if not (letter.start <= free <= letter.end) { return none }

  // A new ligature may have moved the free end to its other side.
  :beside(index, if free > index { :end } else { :start })
}

pub fn Caret.line_number(self, document: Document) -> Size {
  match self {
    :beside(index, _) => document.layout.line_number_of(index)
    :on_blank(number) => number
  }
}

pub fn Caret.bar(self, document: Document) -> Handle {
  match self {
    :beside(index, side) => Handle.at(document, Span { start: index, end: index + 1 }, side)
    :on_blank(number) => {
      line = document.layout.line(number)
      Rect { left, top, right, bottom } = line.rect
      x = if line.direction is :left_to_right { left } else { right }
      Handle { x, top, bottom, direction: line.direction }
    }
  }
}
