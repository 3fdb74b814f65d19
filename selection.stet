// A selection that grows and shrinks around what was first picked.

import ./document { Document }
import ./geometry { Point }
import ./handles { End }
import ./spans { Span }
import ./transcript { Transcript }
import ./units { Unit }

// The anchor is the place, word or paragraph where it began.
pub type Selection {
  pub readonly anchor: Span,
  pub readonly unit: Unit,
  pub readonly span: Span,
  // The anchor in the transcript's offsets, by which it's found in a new layout.
  anchor_offsets: Span,
}
  claim @span.start <= @anchor.start and @anchor.end <= @span.end

pub fn Selection.begin(document: Document, point: Point, unit: Unit) -> Selection {
  anchor = document.span_at(point, unit)
  Selection { anchor, unit, span: anchor, anchor_offsets: document.offsets_picked(anchor, point) }
}

// Makes a selection that's anchored at one place and reaches to another, on either side of it.
pub fn Selection.between(document: Document, anchor: Size, reach: Size) -> Selection {
  span = Span { start: min(anchor, reach), end: max(anchor, reach) }
  offsets = document.transcript.offsets_of(span)
  anchor_offsets = Span.empty_at(if anchor < reach { offsets.start } else { offsets.end })
  Selection { anchor: Span.empty_at(anchor), unit: :character, span, anchor_offsets }
}

// Returns the same selection in a new layout, less any space at its ends that's now dropped.
// Returns none if that was all it held, or if the text up to its end has changed.
pub fn Selection.carried(self, from: Transcript, to: Transcript) -> Selection? {
  offsets = if @span.is_empty() {
    Span.empty_at(@anchor_offsets.start)
  } else {
    from.offsets_of(@span)
  }

  if not to.agrees_with(from, offsets.end) { return none }

  // A dropped space that's just outside the selection stays outside, even if the anchor had it.
  anchor_offsets = @anchor_offsets.within(offsets)
  anchor = to.span_of(anchor_offsets)
  span = anchor.union(to.span_of(offsets))
  if span.is_empty() and not @span.is_empty() { return none }
  Selection { anchor, unit: @unit, span, anchor_offsets }
}

pub fn Selection.extend(edit self, document: Document, point: Point) {
  @span = @anchor.union(document.span_at(point, @unit))
}

// Anchors the selection at its other end, so that this one can be moved.
pub fn Selection.hold(edit self, document: Document, end: End) {
  self = match end {
    :start => Selection.between(document, @span.end, @span.start)
    :end => Selection.between(document, @span.start, @span.end)
  }
}

// Returns the end that's away from the anchor.
pub fn Selection.free_end(self) -> End {
  if @span.start < @anchor.start { :start } else { :end }
}

// Moves the free end, which may cross the anchor. Right at the anchor it stays where it was, since
// an empty selection would have no handles.
pub fn Selection.move_handle(edit self, document: Document, point: Point) {
  span = @anchor.union(document.span_at(point, :character))
  if not span.is_empty() { @span = span }
}
