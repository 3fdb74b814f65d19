// Finds the characters, words and paragraphs that one, two and three clicks select.

import unicode
import ./spans { Span }
import ./transcript { Transcript }
import ./words { is_mark_or_hint, word_starts }

// From smallest to largest. A character is what a person sees as one, so a letter isn't parted from
// its accent even if the caller gave each a rectangle.
pub type Unit = character | word | paragraph

// For each character, the largest unit that starts there.
pub type Boundaries { starts: List<Unit?> }

pub fn Boundaries.new(transcript: Transcript) -> Boundaries {
  claim result.size() == transcript.size()

  (text, positions) = joined(transcript)
  seams = seams_in(text)

  // A picture has no bytes to end a run of spaces with, so the seams don't show it. After spaces,
  // it's a word of its own, along with any accents on it, and another word starts after that.
  var starts = List<Unit?>.filled(positions.size, none), is_after_picture = false
  for index, position in positions {
    seam = seams[position]
    is_picture = seam.follows_spaces and transcript.character(index).is_empty()
    is_its_accent =
      is_after_picture and seam.starts is none and not transcript.character(index).is_blank()
    starts[index] = match transcript.gap_before(index) {
      :new_paragraph => :paragraph
      :space => :word
      :nothing if is_picture or (is_after_picture and not is_its_accent) => :word
      :nothing => seam.starts
    }

    is_after_picture = is_picture or is_its_accent
  }

  Boundaries { starts }
}

// Returns the whole text, so that a word can run over a wrap or into the next column, and where in
// it each character starts. A newline stands for any break or dropped space.
fn joined(transcript: Transcript) -> (Text, List<Size>) {
  claim result.1.size == transcript.size()

  var text = "", positions = List<Size>()
  positions.reserve(transcript.size())
  for index in 0..transcript.size() {
    if transcript.gap_before(index) is not :nothing { text.push('\n') }
    positions.push(text.size)
    text.add(transcript.character(index))
  }

  (text, positions)
}

// What a text alone says about a position between two of its bytes: the largest unit that starts
// there, and whether the byte before is in a run of spaces.
type Seam { starts: Unit? = none, follows_spaces: Bool = false }

// Returns a seam for the start of each byte, and one for the end of the text.
fn seams_in(text: Str) -> List<Seam> {
  var seams = List.filled(text.size + 1, Seam {}), at = 0, is_in_spaces = false
  graphemes = unicode.graphemes(text).list()
  firsts = graphemes.map(first_char)
  for index, is_word_start in word_starts(firsts) {
    seams[at].starts = if is_word_start { :word } else { :character }
    if is_word_start { is_in_spaces = firsts[index].is_space() }
    end = at + graphemes[index].size
    if is_in_spaces {
      for byte in at..end { seams[byte + 1].follows_spaces = true }
    }

    at = end
  }

  seams[at].starts = :word
  seams
}

fn first_char(grapheme: Str) -> Char {
  (grapheme.bytes.decode_char(0) else panic("a grapheme isn't empty")).0
}

// Whether a word step passes over a word, because all that's drawn of it is spaces, with any
// accents and invisible hints.
//
// That's narrower than a seam's run of spaces, which is any word of the joined text that begins
// with one. A seam has to count a dropped space, so that a picture stands apart however the lines
// wrap. A step goes by the caller's characters, so that it stops for a ligature which only begins
// with a space. It never sees a dropped space, and so it also stops for a hint that follows one.
pub fn is_drawn_as_spaces(transcript: Transcript, word: Span) -> Bool {
  var has_space = false
  for index in word.start..word.end {
    for c in transcript.character(index).chars {
      if c.is_space() { has_space = true } else if not is_mark_or_hint(c) { return false }
    }
  }

  has_space
}

pub fn Boundaries.size(self) -> Size { @starts.size }

// Returns the whole unit that a character is part of.
pub fn Boundaries.around(self, index: Size, unit: Unit) -> Span {
  require index < @size()

  claim result.has(index) and result.end <= @size()
  claim @is_boundary(result.start, unit) and @is_boundary(result.end, unit)
  claim every place in result.start + 1..result.end { not @is_boundary(place, unit) }

  var start = index, end = index + 1
  while not @is_boundary(start, unit) { start -= 1 }
  while not @is_boundary(end, unit) { end += 1 }
  Span { start, end }
}

// Returns the letter and accents that a place is inside, or else just that place.
pub fn Boundaries.letter_around(self, place: Size) -> Span {
  if @is_boundary(place, :character) { Span.empty_at(place) } else { @around(place, :character) }
}

// Whether a unit starts or ends at a place between two characters.
pub fn Boundaries.is_boundary(self, place: Int, unit: Unit) -> Bool {
  if place <= 0 or place >= @starts.size { return true }
  @starts[place] is some(largest) and Int(largest) >= Int(unit)
}
