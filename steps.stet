// Says where a step from a key takes a selection's free end.

import ./carets { Caret }
import ./document { Document }
import ./spans { Span }
import ./units { Unit }
import ./words { is_mark_or_hint }

// In reading order, whichever way the text runs.
pub type Way = forward | back

// How far a step goes.
pub type Stride =
  // Past one, with its accents.
  | character
  // To the next end, or the previous start, of a word that isn't spaces.
  | word
  // To the next end, or the previous start, of what a triple click selects.
  | paragraph
  // To the end or the start of the caret's line.
  | line_edge
  | document_edge

// A free end, and where it's drawn.
pub data Cursor { place: Size, caret: Caret }

// A step with nowhere further to go ends at the document's edge.
pub fn Cursor.stepped(self, document: Document, way: Way, stride: Stride) -> Cursor {
  match stride {
    :character => @passing_to(past(document, @place, way, :character))
    :word => @passing_to(past_word(document, @place, way))
    :paragraph => @passing_to(past(document, @place, way, :paragraph))
    :line_edge => @to_line_edge(document, way)
    :document_edge => @passing_to(edge_of(document, way))
  }
}

// Puts the caret beside the last character passed. It stays where it is if there's none.
pub fn Cursor.passing_to(self, place: Size) -> Cursor {
  if place == @place { return self }
  Cursor {
    place,
    caret: if place > @place { :beside(place - 1, :end) } else { :beside(place, :start) },
  }
}

fn Cursor.to_line_edge(self, document: Document, way: Way) -> Cursor {
  line = document.layout.line(@caret.line_number(document)).span
  if line.is_empty() { return @passing_to(clear_of_accents(document, @place, way)) }
  (nearest, edge) = if way is :forward {
    (line.end - 1, line.end)
  } else {
    (line.start, line.start)
  }

  // As from a margin, an edge that parts a letter from its accent gives way to the place after
  // both.
  place = @not_against(document, way, clear_of_accents(document, edge, :forward))
  Cursor { place, caret: Caret.on(line, nearest, place) }
}

// A letter whose accent has wrapped is on two lines, so a place that's picked on one of them may be
// behind the free end. The step then stays on this side of that letter.
fn Cursor.not_against(self, document: Document, way: Way, picked: Size) -> Size {
  own = clear_of_accents(document, @place, way)
  if way is :forward { max(own, picked) } else { min(own, picked) }
}

// Moves a place out of any letter that it's inside, as it can be after a layout adds an accent.
pub fn clear_of_accents(document: Document, place: Size, way: Way) -> Size {
  letter = document.boundaries.letter_around(place)
  if way is :forward { letter.end } else { letter.start }
}

fn edge_of(document: Document, way: Way) -> Size {
  if way is :forward { document.size() } else { 0 }
}

// Returns the far end of the unit that comes next.
fn past(document: Document, place: Size, way: Way, unit: Unit) -> Size {
  if place == edge_of(document, way) { return place }
  match way {
    :forward => document.boundaries.around(place, unit).end
    :back => document.boundaries.around(place - 1, unit).start
  }
}

fn past_word(document: Document, from: Size, way: Way) -> Size {
  var place = from
  while place != edge_of(document, way) {
    word = document.boundaries.around(if way is :forward { place } else { place - 1 }, :word)
    place = if way is :forward { word.end } else { word.start }
    if not is_spaces(document, word) { break }
  }

  place
}

fn is_spaces(document: Document, word: Span) -> Bool {
  var has_space = false
  for index in word.start..word.end {
    for c in document.transcript.character(index).chars {
      if c.is_space() { has_space = true } else if not is_mark_or_hint(c) { return false }
    }
  }

  has_space
}
