// A document's text and its layout together, which turns a point into a span.

import ./blocks { Block, Direction }
import ./carets { Caret }
import ./events { Distance }
import ./geometry { BadRect, Point, Rect }
import ./layout { Layout, Target }
import ./offsets { ExactOffset, Extent, Offset }
import ./places { BadPlace, Ends, Way }
import ./spans { Span }
import ./transcript { Transcript }
import ./units { Boundaries, Unit }
import ./specs/far_pointers { is_reached, way_beyond }
import ./specs/margins { is_pointed_at, may_pick, points_at_nothing }
import ./specs/marks { marks_in, texts_of }
import ./specs/tokens { tokens_in }
import ./specs/wraps { cuts, is_at, is_inside }

pub type Document {
  pub readonly transcript: Transcript,
  pub readonly layout: Layout,
  pub readonly boundaries: Boundaries,
  pub readonly edge_slop: Distance,
}
  // The text and the layout are of the same blocks, and number the same characters.
  claim @transcript.tokens == tokens_in(@layout.blocks, 0)
  claim @transcript.texts() == texts_of(marks_in(@layout.blocks))
  claim @boundaries.size() == @transcript.size()

pub fn Document.new(blocks: [Block], edge_slop: Distance) -> Document fails BadRect {
  claim if succeeds {
    identical(result.layout.blocks, blocks) and identical(result.edge_slop, edge_slop)
  }

  layout = Layout(blocks)
  transcript = Transcript(blocks)
  boundaries = Boundaries(transcript)
  Document { transcript, layout, boundaries, edge_slop }
}

pub fn Document.size(self) -> Size { @transcript.size() }

// What a press or a drag takes at a point, and the target that it was worked out from. There's no
// target if the document has no lines.
pub data Pick { span: Span, target: Target? }

// Picks the word or paragraph at a point. For `:character`, and on a blank line, it picks just a
// place, as an empty span.
pub fn Document.pick(self, point: Point, unit: Unit) -> Pick {
  claim result.span.end <= @size()
  claim if unit is :character {
    result.span.is_empty() and @is_place_at(point, result.span.start)
  } else {
    @is_unit_at(point, unit, result.span)
  }

  // A letter is never parted from its accents.
  claim @boundaries.is_boundary(result.span.start, :character)
    and @boundaries.is_boundary(result.span.end, :character)

  target = @layout.target_at(point, @edge_slop)
  span = match target {
    some(:near(index) | :far(index, _)) if unit is not :character => @boundaries.around(index, unit)
    some(:near(index)) => {
      place = @place_near(index, point.x)

      // The place is beside this character, which is on the pointer's line.
      spec line = @layout.line_of(index).span
      spec next = place.clamp(line.start, line.end - 1)
      prove may_pick(@layout.blocks, point, marks_in(@layout.blocks)[next].line)
      Span.empty_at(place)
    }
    some(:far(index, :forward)) => Span.empty_at(@past_accents(index + 1))
    some(:far(index, :back)) => Span.empty_at(@past_accents(index))
    some(:blank(number)) => Span.empty_at(@past_accents(@layout.line(number).span.start))
    none => Span.empty_at(0)
  }

  Pick { span, target }
}

// Returns the place that x picks on a line, given the character that's nearest to it there.
pub fn Document.place_near(self, nearest: Size, x: F64) -> Size {
  require nearest < @size()

  @past_accents(@layout.line_of(nearest).place_beside(@boundaries.around(nearest, :character), x))
}

// A line or a column may end between a letter and its accent. A pointer then gets the place after
// both.
fn Document.past_accents(self, place: Size) -> Size { @boundaries.letter_around(place).end }

// Moves an end that's between a letter and its accent outward. Equal ends move after the accent.
pub fn Document.ends_at(self, fixed: Int, free: Int) -> Ends fails BadPlace {
  if not (0 <= fixed <= @size()) { fail BadPlace { place: fixed, last: @size() } }
  if not (0 <= free <= @size()) { fail BadPlace { place: free, last: @size() } }
  (at_fixed, at_free) = (@boundaries.letter_around(fixed), @boundaries.letter_around(free))
  Ends {
    fixed: if fixed < free { at_fixed.start } else { at_fixed.end },
    free: if free < fixed { at_free.start } else { at_free.end },
  }
}

// Returns the offsets of what was picked. Where a space was dropped, the end of one line and the
// start of the next are the same place, so the caret says which side of the space is meant.
pub fn Document.offsets_picked(self, span: Span, caret: Caret?) -> Extent {
  spec tokens = @transcript.tokens

  claim is_at(tokens, result.start.exact(), span.start)
    and is_at(tokens, result.end.exact(), span.end)

  if span.is_empty() and caret is some(:beside(_, :start)) {
    return Extent.empty_at(@transcript.offset_of(span.start))
  }

  @transcript.offsets_of(span)
}

// Moves each end that's inside a character outward, to take in that character and its accents.
pub fn Document.widened(self, extent: Extent) -> Extent {
  claim result.start <= extent.start and extent.end <= result.end
  claim @is_widened(extent.start, result.start) and @is_widened(extent.end, result.end)

  Extent { start: @around(extent.start).start, end: @around(extent.end).end }
}

// The same, but a lone offset moves to the end of the character that it's inside, and takes none.
pub fn Document.fitted(self, extent: Extent) -> Extent {
  claim @is_uncut(result)

  wide = @widened(extent)
  if extent.is_empty() { Extent.empty_at(wide.end) } else { wide }
}

// Returns the character that an offset is inside, along with its accents, or else just that offset.
fn Document.around(self, offset: Offset) -> Extent {
  index = @transcript.character_around(offset) else return Extent.empty_at(offset)
  @transcript.offsets_of(@boundaries.around(index, :character))
}

// Returns where a character is drawn, along with any accents, and the way that it runs.
pub fn Document.character_box(self, index: Size) -> (Rect, Direction) {
  require index < @size()

  whole = @boundaries.around(index, :character)
  @layout.line_of(index).box(whole) else panic("a line has a slot for each of its characters")
}

// Whether a span is one whole word or paragraph, and has the character that a pointer is on. It's
// only empty if there's no such character.
pub spec fn Document.is_unit_at(self, point: Point, unit: Unit, span: Span) -> Bool {
  blocks = @layout.blocks
  if span.is_empty() { return @gets_nothing(point) }
  @boundaries.is_boundary(span.start, unit)
    and @boundaries.is_boundary(span.end, unit)
    and (every place in span.start + 1..span.end { not @boundaries.is_boundary(place, unit) })
    and any index, mark in marks_in(blocks) {
      span.start <= index < span.end
        and if @way_to(point) is some(way) {
          is_reached(blocks, point, way, index)
        } else {
          is_pointed_at(blocks, point, mark)
        }
    }
}

// Whether a place is beside a letter that's on the line which a pointer gets, or partly on it. For
// a far pointer, it's at the outer side of the character that it gets.
spec fn Document.is_place_at(self, point: Point, place: Int) -> Bool {
  blocks = @layout.blocks
  @gets_nothing(point) or any index, mark in marks_in(blocks) {
    if @way_to(point) is some(way) {
      is_reached(blocks, point, way, index)
        and @is_at_or_past_accents(place, if way is :forward { index + 1 } else { index })
    } else {
      may_pick(blocks, point, mark.line) and @is_beside(place, index)
    }
  }
}

// Whether a place is `from`, or has only gone on from there to leave a letter.
spec fn Document.is_at_or_past_accents(self, place: Int, from: Int) -> Bool {
  from <= place and every passed in from..place { not @boundaries.is_boundary(passed, :character) }
}

spec fn Document.gets_nothing(self, point: Point) -> Bool {
  blocks = @layout.blocks
  if @way_to(point) is none {
    points_at_nothing(blocks, point)
  } else {
    marks_in(blocks).is_empty()
  }
}

spec fn Document.way_to(self, point: Point) -> Way? {
  way_beyond(@layout.blocks, point, @edge_slop)
}

// Whether there's nothing between a place and a character but more of the same letter.
spec fn Document.is_beside(self, place: Int, index: Int) -> Bool {
  every between in min(place, index) + 1..max(place, index + 1) {
    not @boundaries.is_boundary(between, :character)
  }
}

// Whether neither end of an extent is inside a character.
pub spec fn Document.is_uncut(self, extent: Extent) -> Bool {
  tokens = @transcript.tokens
  not cuts(tokens, extent.start.exact()) and not cuts(tokens, extent.end.exact())
}

// Whether an offset has stayed where it was, or else has left a character that it was inside.
pub spec fn Document.is_widened(self, from: Offset, to: Offset) -> Bool {
  tokens = @transcript.tokens
  if not cuts(tokens, from.exact()) { return to == from }
  any place in 0..=@size() {
    is_at(tokens, to.exact(), place) and @is_outside(from.exact(), place)
  }
}

// Whether a place is at a boundary of the letter that an offset is inside, if it's inside one.
pub spec fn Document.is_outside(self, offset: ExactOffset, place: Int) -> Bool {
  every index in 0..@size() {
    if is_inside(@transcript.tokens, offset, index) {
      @boundaries.is_boundary(place, :character) and @is_beside(place, index)
    }
  }
}
