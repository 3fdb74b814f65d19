// Finds the characters, words and paragraphs that one, two and three clicks select.

import unicode
import ./spans { Span }
import ./transcript { Transcript }
import ./words { word_starts }

// From smallest to largest. A character is what a person sees as one, so a letter isn't parted from
// its accent even if the caller gave each a rectangle.
pub type Unit = character | word | paragraph

// For each character, the largest unit that starts there.
pub type Boundaries { starts: List<Unit?> }

pub fn Boundaries.new(transcript: Transcript) -> Boundaries {
  claim result.size() == transcript.size()

  // Words are found in the whole text, so that one can run over a wrap or into the next column.
  var text = "", offsets = List<Size>()
  for index in 0..transcript.size() {
    if transcript.gap_before(index) is not :nothing { text.push('\n') }
    offsets.push(text.size)
    text.add(transcript.character(index))
  }

  var by_byte = List<Unit?>.filled(text.size + 1, none), at = 0
  var is_after_spaces = List.filled(text.size + 1, false), is_in_spaces = false
  graphemes = unicode.graphemes(text).list()
  is_word_start = word_starts(graphemes.map(first_char))
  for index, grapheme in graphemes {
    by_byte[at] = if is_word_start[index] { :word } else { :character }
    if is_word_start[index] { is_in_spaces = first_char(grapheme).is_space() }
    if is_in_spaces { is_after_spaces[at + 1..at + 1 + grapheme.size].fill(true) }
    at += grapheme.size
  }

  by_byte[text.size] = :word  // A last character that has no text starts here.
  var starts = List<Unit?>.filled_by(offsets.size, index => match transcript.gap_before(index) {
    :nothing => by_byte[offsets[index]]
    :space => some(:word)
    :new_paragraph => some(:paragraph)
  })

  // A character with no text has no bytes to end a run of spaces with, so it's taken out of one.
  for index, offset in offsets {
    if is_after_spaces[offset] and transcript.character(index).is_empty() {
      set_apart(edit starts, transcript, index)
    }
  }

  Boundaries { starts }
}

// Makes a character a word of its own, along with any accents on it. Those are what follows it
// and starts nothing, short of a space or another character with no text.
fn set_apart(edit starts: [Unit?], transcript: Transcript, index: Size) {
  var end = index + 1
  while end < starts.size and starts[end] is none and not transcript.character(end).is_blank() {
    end += 1
  }

  for place in [index, end] {
    if place < starts.size and starts[place] != :paragraph { starts[place] = :word }
  }
}

fn first_char(grapheme: Str) -> Char {
  (grapheme.bytes.decode_char(0) else panic("a grapheme isn't empty")).0
}

pub fn Boundaries.size(self) -> Size { @starts.size }

// Returns the whole unit that a character is part of.
pub fn Boundaries.around(self, index: Size, unit: Unit) -> Span {
  require index < @size()

  claim result.has(index) and result.end <= @size()
  claim @is_boundary(result.start, unit) and @is_boundary(result.end, unit)
  claim every place in result.start + 1..result.end { not @is_boundary(place, unit) }

  var start = index, end = index + 1
  while not @is_boundary(start, unit) { start -= 1 }
  while not @is_boundary(end, unit) { end += 1 }
  Span { start, end }
}

// Returns the letter and accents that a place is inside, or else just that place.
pub fn Boundaries.letter_around(self, place: Size) -> Span {
  if @is_boundary(place, :character) { Span.empty_at(place) } else { @around(place, :character) }
}

// Whether a unit starts or ends at a place between two characters.
pub fn Boundaries.is_boundary(self, place: Int, unit: Unit) -> Bool {
  if place <= 0 or place >= @starts.size { return true }
  @starts[place] is some(largest) and Int(largest) >= Int(unit)
}
