// Says where a step from a key takes a selection's free end.

import ./carets { Caret }
import ./document { Document }
import ./places { Way }
import ./regions { Track }
import ./units { Unit, is_drawn_as_spaces }

// How far a step goes.
pub type Stride =
  // Past one, with its accents.
  | character
  // To the next end, or the previous start, of a word that isn't spaces.
  | word
  // To the next end, or the previous start, of what a triple click selects.
  | paragraph
  // To the next or previous line that has something to select. From a cell, that's in another row.
  | line
  // To the end or the start of the caret's line.
  | line_edge
  | document_edge

// A free end, and where it's drawn. After a line step, it has the track of their run.
pub data Cursor { place: Size, caret: Caret, track: Track? = none }

// A step with nowhere further to go ends at the document's edge.
pub fn Cursor.stepped(self, document: Document, way: Way, stride: Stride) -> Cursor {
  proved require @place <= document.size()

  claim is_onward(document, @place, result.place, way)
  claim stride is :line_edge
    or is_nearer(
      steps_left(document, @place, @caret, way, stride),
      steps_left(document, result.place, result.caret, way, stride),
      document.size(),
    )

  match stride {
    :character => @passing_to(past(document, @place, way, :character))
    :word => @passing_to(past_word(document, @place, way))
    :paragraph => @passing_to(past(document, @place, way, :paragraph))
    :line => @to_next_line(document, way)
    :line_edge => @to_line_edge(document, way)
    :document_edge => @passing_to(edge_of(document, way))
  }
}

// Puts the caret beside the last character passed. It stays where it is if there's none.
pub fn Cursor.passing_to(self, place: Size) -> Cursor {
  if place == @place { return Cursor { place, caret: @caret } }
  Cursor {
    place,
    caret: if place > @place { :beside(place - 1, :end) } else { :beside(place, :start) },
  }
}

fn Cursor.to_next_line(self, document: Document, way: Way) -> Cursor {
  proved require @place <= document.size()

  claim is_onward(document, @place, result.place, way)
  claim result.place == edge_of(document, way)
    or (result.caret is :beside(index, _)
      and index < document.size()
      and if @caret is :beside(earlier, _) {
        if way is :forward { earlier < index } else { index < earlier }
      })

  from = @caret.line_number(document)
  track = @track else document.layout.track_from(from, @caret.bar(document).x)
  number = document.layout.next_line(from, way, track)
    else return Cursor { ..@passing_to(edge_of(document, way)), track }

  line = document.layout.line(number)
  nearest = line.character_near(track.x) else panic("the line has something to select")
  place = @not_against(document, way, document.place_near(nearest, track.x))
  Cursor { place, caret: Caret.on(line.span, nearest, place), track }
}

fn Cursor.to_line_edge(self, document: Document, way: Way) -> Cursor {
  line = document.layout.line(@caret.line_number(document)).span
  if line.is_empty() { return @passing_to(clear_of_accents(document, @place, way)) }
  (nearest, edge) = if way is :forward {
    (line.end - 1, line.end)
  } else {
    (line.start, line.start)
  }

  // If the edge is between a letter and its accent, go after both, as a click in the margin does.
  place = @not_against(document, way, clear_of_accents(document, edge, :forward))
  Cursor { place, caret: Caret.on(line, nearest, place) }
}

// A letter whose accent has wrapped is on two lines, so a place that's picked on one of them may be
// behind the free end. The step then stays on this side of that letter.
fn Cursor.not_against(self, document: Document, way: Way, picked: Size) -> Size {
  own = clear_of_accents(document, @place, way)
  if way is :forward { max(own, picked) } else { min(own, picked) }
}

// Moves a place out of any letter that it's inside, as it can be after a layout adds an accent.
pub fn clear_of_accents(document: Document, place: Size, way: Way) -> Size {
  letter = document.boundaries.letter_around(place)
  if way is :forward { letter.end } else { letter.start }
}

fn edge_of(document: Document, way: Way) -> Size {
  if way is :forward { document.size() } else { 0 }
}

// Returns the far end of the unit that comes next.
fn past(document: Document, place: Size, way: Way, unit: Unit) -> Size {
  if place == edge_of(document, way) { return place }
  match way {
    :forward => document.boundaries.around(place, unit).end
    :back => document.boundaries.around(place - 1, unit).start
  }
}

fn past_word(document: Document, from: Size, way: Way) -> Size {
  proved require from <= document.size()

  claim is_onward(document, from, result, way)
    and (result != from or from == edge_of(document, way))

  var place = from
  while place != edge_of(document, way) {
    word = document.boundaries.around(if way is :forward { place } else { place - 1 }, :word)
    place = if way is :forward { word.end } else { word.start }
    if not is_drawn_as_spaces(document.transcript, word) { break }
  }

  place
}

// Whether a place is in the document, isn't inside a letter, and isn't behind another.
pub spec fn is_onward(document: Document, from: Int, to: Int, way: Way) -> Bool {
  0 <= to <= document.size()
    and document.boundaries.is_boundary(to, :character)
    and if way is :forward { from <= to } else { to <= from }
}

// The most steps that it can take to reach the document's edge, which is 0 only there. A line step
// may move the caret and not its place, so that's measured by the caret's character.
pub spec fn steps_left(
  document: Document,
  place: Int,
  caret: Caret?,
  way: Way,
  stride: Stride,
) -> Int {
  size = document.size()
  distance = if way is :forward { size - place } else { place }
  if stride is not :line or distance == 0 { return distance }
  some(:beside(index, _)) = caret else return size + 1
  if index >= size { size + 1 } else if way is :forward { size - index } else { index + 1 }
}

pub spec fn is_nearer(before: Int, after: Int, size: Int) -> Bool {
  0 <= after <= size and (after == 0 or after < before)
}
