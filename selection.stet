// A selection that grows and shrinks around what was first picked.

import ./document { Document }
import ./geometry { Point }
import ./handles { End }
import ./spans { Span }
import ./units { Unit }

// The anchor is the place, word or paragraph where it began.
pub type Selection { pub readonly anchor: Span, pub readonly unit: Unit, pub readonly span: Span }
  claim @span.start <= @anchor.start and @anchor.end <= @span.end

pub fn Selection.begin(document: Document, point: Point, unit: Unit) -> Selection {
  anchor = document.span_at(point, unit)
  Selection { anchor, unit, span: anchor }
}

// Makes a selection that's anchored at one place and reaches to another, on either side of it.
pub fn Selection.between(anchor: Size, reach: Size) -> Selection {
  span = Span { start: min(anchor, reach), end: max(anchor, reach) }
  Selection { anchor: Span.empty_at(anchor), unit: :character, span }
}

pub fn Selection.extend(edit self, document: Document, point: Point) {
  @span = @anchor.union(document.span_at(point, @unit))
}

// Anchors the selection at its other end, so that this one can be moved.
pub fn Selection.hold(edit self, end: End) {
  self = match end {
    :start => Selection.between(@span.end, @span.start)
    :end => Selection.between(@span.start, @span.end)
  }
}

// Returns the end that's away from the anchor.
pub fn Selection.free_end(self) -> End {
  if @span.start < @anchor.start { :start } else { :end }
}

// Moves the free end, which may cross the anchor. Right at the anchor it stays where it was, since
// an empty selection would have no handles.
pub fn Selection.move_handle(edit self, document: Document, point: Point) {
  span = @anchor.union(document.span_at(point, :character))
  if not span.is_empty() { @span = span }
}
