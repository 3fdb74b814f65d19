// A run of selectable characters, which are numbered from 0 in reading order. `end` is one past the
// last of them, so an empty span is a place between two characters.
pub data Span { start: Size, end: Size } where start <= end

pub fn Span.empty_at(place: Size) -> Span { Span { start: place, end: place } }

pub fn Span.is_empty(self) -> Bool { @start == @end }

pub fn Span.has(self, index: Int) -> Bool { @start <= index < @end }

// Moves each end to the nearest place in another span.
pub fn Span.within(self, outer: Span) -> Span {
  Span { start: @start.clamp(outer.start, outer.end), end: @end.clamp(outer.start, outer.end) }
}

// Returns the smallest span that includes both.
pub fn Span.union(self, other: Span) -> Span {
  Span { start: min(@start, other.start), end: max(@end, other.end) }
}
