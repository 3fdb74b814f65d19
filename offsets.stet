// Positions in a document's text that are the same in every layout, however its lines wrap and
// however its characters divide the text.

// The first part counts the bytes before it, with one for each dropped space. A character may have
// no text, so the rest tell apart the positions between two bytes: whether it's past every such
// character there, and if not, how many it's past. Offsets sort in reading order.
pub type Offset = (Int, Bool, Int)

// The text between two offsets.
pub data Extent { start: Offset, end: Offset } where start <= end

pub fn Extent.empty_at(offset: Offset) -> Extent { Extent { start: offset, end: offset } }

pub fn Extent.is_empty(self) -> Bool { @start == @end }

// Moves each end to the nearest offset in another extent.
pub fn Extent.within(self, outer: Extent) -> Extent {
  Extent { start: outer.nearest(@start), end: outer.nearest(@end) }
}

fn Extent.nearest(self, offset: Offset) -> Offset {
  if offset < @start { @start } else if offset > @end { @end } else { offset }
}
