// Offsets sort in reading order.
pub data Offset {
  // How many bytes come before it, with one for each dropped space.
  bytes: Int,
  // A character may have no text, so these tell apart the positions between two bytes: whether it's
  // past every such character there, and if not, how many it's past.
  is_past_empties: Bool = false,
  empties: Int = 0,
}

pub Offset is Ordered

// The same with no limit on its numbers, since the claims are about text of any length.
pub spec data ExactOffset { bytes: Int, is_past_empties: Bool = false, empties: Int = 0 }

pub ExactOffset is Ordered

pub spec fn Offset.exact(self) -> ExactOffset {
  ExactOffset { bytes: @bytes, is_past_empties: @is_past_empties, empties: @empties }
}

// The text between two offsets.
pub data Extent { start: Offset, end: Offset } where start <= end

pub fn Extent.empty_at(offset: Offset) -> Extent { Extent { start: offset, end: offset } }

pub fn Extent.is_empty(self) -> Bool { @start == @end }

// Moves each end to the nearest offset in another extent.
pub fn Extent.within(self, outer: Extent) -> Extent {
  Extent { start: outer.nearest(@start), end: outer.nearest(@end) }
}

fn Extent.nearest(self, offset: Offset) -> Offset {
  if offset < @start { @start } else if offset > @end { @end } else { offset }
}
