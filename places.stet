// The two ends of a selection, as a program reads, sets and moves them.

import ./spans { Span }

// Both are places, numbered as a span's are. Either may come first.
pub data Ends { fixed: Size, free: Size }

pub fn Ends.span(self) -> Span { Span { start: min(@fixed, @free), end: max(@fixed, @free) } }

// In reading order, whichever way the text runs.
pub table Way | sign: Int {
  forward     | 1
  back        | -1
}

// A place isn't in the document, whose places go from 0 to `last`.
pub data BadPlace { place: Int, last: Size }

BadPlace is Shown {
  fn text(self) -> Text {
    "place {@place} is outside the document, which goes from 0 to {@last}"
  }
}
