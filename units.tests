import ./blocks { Block, Character, Line }
import ./tests/helpers/samples { grid, line, lines, paragraph, rect }

// Lists a document's units in order.
fn split(blocks: [Block], unit: Unit) -> List<Text> {
  transcript = Transcript(blocks)
  boundaries = Boundaries(transcript)
  var found = List<Text>(), start = 0
  while start < transcript.size() {
    span = boundaries.around(start, unit)
    expect span.start == start and boundaries.around(span.end - 1, unit) == span
    found.push(transcript.text(span))
    start = span.end
  }

  found
}

fn drawn_as(pieces: [Str]) -> Block {
  characters = pieces.map(text => Character { text, rect: rect(0, 0, 10, 20) })
  :paragraph([Line { characters }])
}

test "a word keeps its apostrophe, and a number its point" {
  expect split([paragraph("can't  pay 3.50, café")], :word)
    == ["can't", "  ", "pay", " ", "3.50", ",", " ", "café"]
}

test "a word runs over a wrap, an unselectable hyphen and the end of a column" {
  expect split([paragraph("ex#|am"), :continuation(lines("ple"))], :word) == ["example"]
}

test "a word stops at every break" {
  spaced = Line { ..line("a"), ending: :dropped_space }
  expect split([:paragraph([spaced, line("b")]), grid(["c,d"])], :word) == ["a", "b", "c", "d"]
}

test "a paragraph runs over wraps, and stops at a line break or the edge of a cell" {
  spaced = Line { ..line("a"), ending: :dropped_space }
  broken = Line { ..line("c"), ending: :line_break }
  blocks: List<Block> = [:paragraph([spaced, line("b "), broken, line("d")]), grid(["e f,g"])]
  expect split(blocks, :paragraph) == ["a b c", "d", "e f", "g"]
}

test "an accent or a flag that's drawn in pieces is one character" {
  expect split([drawn_as(["e", "\u{301}", "🇳", "🇴", "x"])], :character) == ["e\u{301}", "🇳🇴", "x"]
}

test "a ligature is never split" {
  expect split([drawn_as(["o", "ffi", "c", "e", " ", "a-b", "c"])], :word)
    == ["office", " ", "a-bc"]
}

test "a character with no text can be selected" {
  expect split([drawn_as(["a", "", "b", ""])], :character) == ["a", "", "b", ""]
}

test "a Burmese word keeps its vowel signs" {
  expect split([paragraph("မြန်မာ စကား")], :word) == ["မြန်မာ", " ", "စကား"]
}

test "a Thai word stops where the script changes" {
  expect split([paragraph("ซื้อiPhoneใหม่2เครื่อง")], :word) == ["ซื้อ", "iPhone", "ใหม่", "2", "เครื่อง"]
}
