// A selection that grows and shrinks around what was first picked.

import ./document { Document }
import ./geometry { Point }
import ./spans { Span }
import ./units { Unit }

// The anchor is the place, word or paragraph where it began.
pub type Selection { pub readonly anchor: Span, pub readonly unit: Unit, pub readonly span: Span }

pub fn Selection.begin(document: Document, point: Point, unit: Unit) -> Selection {
  anchor = document.span_at(point, unit)
  Selection { anchor, unit, span: anchor }
}

// Makes a selection that's anchored at one place and reaches to another, on either side of it.
pub fn Selection.between(anchor: Size, reach: Size) -> Selection {
  span = Span { start: min(anchor, reach), end: max(anchor, reach) }
  Selection { anchor: Span.empty_at(anchor), unit: :character, span }
}

pub fn Selection.extend(edit self, document: Document, point: Point) {
  @span = @anchor.union(document.span_at(point, @unit))
}
