// A selection that grows and shrinks around what was first picked.

import ./carets { Caret }
import ./document { Document }
import ./geometry { Point }
import ./handles { End }
import ./offsets { Extent }
import ./places { Ends, Way }
import ./regions { Track }
import ./spans { Span }
import ./steps { Cursor, Stride, clear_of_accents, is_nearer, is_onward, steps_left }
import ./transcript { Transcript }
import ./units { Unit }
import ./specs/tokens { Token, characters }
import ./specs/wraps { agree, ends, is_at, is_carried, shares, starts }

pub type Selection {
  // What a drag or a Shift-click extends from. It's the place, word or paragraph that a press
  // picked, or just the fixed end once the ends have been set, or moved by a step or a handle.
  pub readonly anchor: Span,
  pub readonly unit: Unit,
  pub readonly span: Span,
  // The anchor in the transcript's offsets, by which it's found in a new layout.
  anchor_offsets: Extent,
  // It's the end that was last away from the anchor.
  free: End = :end,
  // It's none only if there's no text to select.
  pub readonly caret: Caret?,
  // What a run of line steps keeps to.
  track: Track? = none,
}
  claim @span.start <= @anchor.start and @anchor.end <= @span.end

pub fn Selection.begin(document: Document, point: Point, unit: Unit) -> Selection {
  claim result.fits(document.transcript.tokens) and result.anchor == result.span
  claim unit is :character or document.is_unit_at(point, unit, result.span)

  pick = document.pick(point, unit)
  anchor = pick.span
  clicked = if unit is :character { Caret.clicked(document, pick) } else { none }
  Selection {
    anchor,
    unit,
    span: anchor,
    anchor_offsets: document.offsets_picked(anchor, clicked),
    caret: clicked else Caret.of(document, Ends { fixed: anchor.start, free: anchor.end }),
  }
}

// Makes a selection that's anchored at its fixed end, with the caret at its free end's handle.
pub fn Selection.between(document: Document, to: Ends) -> Selection {
  claim result.fits(document.transcript.tokens) and result.ends() == to

  Selection.with_caret(document, to, Caret.of(document, to), none)
}

fn Selection.with_caret(document: Document, to: Ends, caret: Caret?, track: Track?) -> Selection {
  claim result.fits(document.transcript.tokens) and result.ends() == to
  claim result.caret == caret

  span = to.span()
  offsets = document.offsets_picked(span, caret)
  is_backward = to.free < to.fixed
  Selection {
    anchor: Span.empty_at(to.fixed),
    unit: :character,
    span,
    anchor_offsets: Extent.empty_at(if is_backward { offsets.end } else { offsets.start }),
    free: if is_backward { :start } else { :end },
    caret,
    track,
  }
}

pub fn Selection.ends(self) -> Ends { ends_of(@span, @free) }

fn ends_of(span: Span, free: End) -> Ends {
  match free {
    :start => Ends { fixed: span.end, free: span.start }
    :end => Ends { fixed: span.start, free: span.end }
  }
}

// Returns the same selection in a new layout, less any space at its ends that's now dropped, and
// with all of any character that an end now falls inside. Returns none if nothing is left, or if
// the text up to its end has changed.
pub fn Selection.carried(self, from: Transcript, document: Document) -> Selection? {
  proved require @fits(from.tokens)

  spec tokens = document.transcript.tokens

  claim if result is some(kept) { kept.fits(tokens) and kept.unit == @unit }
  claim if result is some(kept) { kept.is_free_at_end() == @is_free_at_end() }
  claim is_carried(from.tokens, @span, tokens, result?.span else Span.empty_at(0))
  claim if result is some(kept) and not @span.is_empty() {
    document.is_outside(starts(from.tokens)[@span.start], kept.span.start)
      and document.is_outside(ends(from.tokens)[@span.end - 1], kept.span.end)
  }

  claim if result is some(kept) {
    every index in 0..characters(tokens) {
      if shares(from.tokens, @anchor, tokens, index) {
        kept.anchor.start <= index < kept.anchor.end
      }
    }
  }

  claim if result is some(kept) { kept.span.is_empty() == @span.is_empty() }

  // An anchor that's just one end of what's selected is still that end.
  claim if result is some(kept) and @anchor.is_empty() and not @span.is_empty() {
    (if @anchor.start == @span.start { kept.anchor == Span.empty_at(kept.span.start) })
      and if @anchor.end == @span.end { kept.anchor == Span.empty_at(kept.span.end) }
  }

  // A click's place is kept too, for a drag or a Shift-click to extend from.
  spec clicked = @anchor_offsets.start

  claim if @span.is_empty() and agree(from.tokens, tokens, clicked.bytes) {
    result is some(kept)
      and clicked <= kept.anchor_offsets.start
      and document.is_widened(clicked, kept.anchor_offsets.start)
  }

  before = @offsets_in(from)
  if not document.transcript.agrees_with(from, before.end) { return none }
  after = document.fitted(before)
  span = document.transcript.span_of(after)
  if span.is_empty() and not @span.is_empty() { return none }

  // A dropped space that's just outside the selection stays outside, even if the anchor had it.
  anchor_offsets = anchor_carried(document, @anchor_offsets.within(before), before, after)
  to = ends_of(span, @free)
  Selection {
    anchor: document.transcript.span_of(anchor_offsets),
    unit: @unit,
    span,
    anchor_offsets,
    free: @free,
    caret: @caret?.carried(from, document, to.free) else Caret.of(document, to),
  }
}

// With nothing selected, only the anchor knows which side of a dropped space a click was on.
fn Selection.offsets_in(self, transcript: Transcript) -> Extent {
  if @span.is_empty() {
    Extent.empty_at(@anchor_offsets.start)
  } else {
    transcript.offsets_of(@span)
  }
}

// Returns an anchor's offsets in a new layout, given its selection's from before and after.
fn anchor_carried(document: Document, anchor: Extent, before: Extent, after: Extent) -> Extent {
  proved require document.is_uncut(after)

  claim document.is_uncut(result) and after.start <= result.start and result.end <= after.end
  claim if anchor.start < anchor.end and after.start <= anchor.start and anchor.end <= after.end {
    result.start <= anchor.start and anchor.end <= result.end
  }

  // A place at either end of the selection goes with that end.
  if anchor == Extent.empty_at(before.start) { return Extent.empty_at(after.start) }
  if anchor == Extent.empty_at(before.end) { return Extent.empty_at(after.end) }
  document.fitted(anchor).within(after)
}

// Takes in what a pointer has reached. Back at the anchor, the free end stays the same.
pub fn Selection.extend(edit self, document: Document, point: Point) {
  @span = @anchor.union(document.pick(point, @unit).span)
  if @span != @anchor { @free = @unanchored_end() }
  @caret = Caret.of(document, @ends())
  @track = none
}

pub fn Selection.step(edit self, document: Document, way: Way, stride: Stride, is_extending: Bool) {
  proved require @fits(document.transcript.tokens)

  spec before = (old self).ends()

  claim @fits(document.transcript.tokens) and is_onward(document, before.free, @ends().free, way)
  claim @ends().fixed == if is_extending { before.fixed } else { @ends().free }
  claim stride is :line_edge
    or is_nearer(
      (old self).steps_left(document, way, stride, is_extending),
      @steps_left(document, way, stride, is_extending),
      document.size(),
    )

  if document.size() == 0 { return }
  Ends { fixed, free } = @ends()
  from = Cursor {
    place: free,
    caret: @caret else panic("there's text, so there's a caret"),
    track: @track,
  }

  to = if stride is :character and not is_extending and fixed != free {
    from.passing_to(
      clear_of_accents(document, if way is :forward { @span.end } else { @span.start }, way)
    )
  } else {
    from.stepped(document, way, stride)
  }

  stepped = Ends { fixed: if is_extending { fixed } else { to.place }, free: to.place }
  self = Selection.with_caret(document, stepped, to.caret, to.track)
}

// Returns the end that's away from the anchor.
fn Selection.unanchored_end(self) -> End {
  if @span.start < @anchor.start { :start } else { :end }
}

// Moves one end and anchors the selection at the other, which it may cross. Returns which end it
// then is. Nothing changes unless it really moves, and right at the other end it stays where it
// was, since an empty selection would have no handles.
pub fn Selection.move_handle(edit self, document: Document, held: End, point: Point) -> End {
  (fixed, from) = if held is :start { (@span.end, @span.start) } else { (@span.start, @span.end) }
  to = document.pick(point, :character).span.start
  if to == from or to == fixed { return held }
  self = Selection.between(document, Ends { fixed, free: to })
  @free
}

// Whether it's inside this text, and its anchor's offsets are where its anchor is.
pub spec fn Selection.fits(self, tokens: [Token]) -> Bool {
  @span.end <= characters(tokens)
    and is_at(tokens, @anchor_offsets.start.exact(), @anchor.start)
    and is_at(tokens, @anchor_offsets.end.exact(), @anchor.end)
}

pub spec fn Selection.is_free_at_end(self) -> Bool { @free is :end }

// A character step without Shift may spend itself on bringing the ends together.
pub spec fn Selection.steps_left(
  self,
  document: Document,
  way: Way,
  stride: Stride,
  is_extending: Bool,
) -> Int {
  left = steps_left(document, @ends().free, @caret, way, stride)
  if left > 0 and stride is :character and not is_extending and not @span.is_empty() {
    left + 1
  } else {
    left
  }
}
