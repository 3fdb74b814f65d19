// Where words start and end, which the claims take as given. Every short text is tried against the
// rules in NOTES.md, with a wrap or an unselectable sign in each gap.

import unicode
import ../textselect { Character, Line, Selector }
import ./helpers/gestures { hold, send }
import ./helpers/samples { at, paragraph, rect }

type Class = letter | digit | space | han | hiragana | katakana | thai | apostrophe | point | sign

// An accent has a rectangle of its own.
table Symbol | text: Str | accent: Str | class: Class {
  letter     | "a"       | ""          | :letter
  accented   | "e"       | "\u{301}"   | :letter
  underscore | "_"       | ""          | :letter
  digit      | "7"       | ""          | :digit
  space      | " "       | ""          | :space
  han        | "東"      | ""          | :han
  hiragana   | "の"      | ""          | :hiragana
  katakana   | "カ"      | ""          | :katakana
  thai       | "ก"       | "\u{e34}"   | :thai
  apostrophe | "'"       | ""          | :apostrophe
  point      | "."       | ""          | :point
  comma      | ","       | ""          | :point
  sign       | "-"       | ""          | :sign
}

// Whether a symbol is in the same word as the one before it.
fn is_joined(symbols: [Symbol], index: Int) -> Bool {
  if index <= 0 or index >= symbols.size { return false }
  (before, own) = (symbols[index - 1].class, symbols[index].class)
  if before is :space | :han | :hiragana | :katakana | :thai { return own == before }
  is_wordy(symbols, index - 1) and is_wordy(symbols, index)
}

fn is_wordy(symbols: [Symbol], index: Int) -> Bool {
  (before, after) = (symbols.get(index - 1)?.class, symbols.get(index + 1)?.class)
  match symbols[index].class {
    :letter | :digit => true
    :apostrophe => before == :letter and after == :letter
    :point => before == :digit and after == :digit
    else => false
  }
}

type Gap = nothing | unselectable | wrap

// Symbols are 20 apart, and each is also 20 lower than the last if there are wraps.
fn drawn(symbols: [Symbol], gap: Gap) -> List<Line> {
  var lines: List<Line> = [Line { characters: [] }]
  for index, symbol in symbols {
    (x, y) = (20 * index, if gap is :wrap { 20 * index } else { 0 })
    if gap is :wrap { lines.push(Line { characters: [] }) }
    edit characters = lines[lines.size - 1].characters
    characters.push(Character { text: symbol.text, rect: rect(x, y, x + 10, y + 20) })
    if symbol.accent != "" {
      characters.push(Character { text: symbol.accent, rect: rect(x + 2, y, x + 8, y + 20) })
    }

    if gap is :unselectable {
      box = rect(x + 10, y, x + 20, y + 20)
      characters.push(Character { text: "-", rect: box, is_selectable: false })
    }
  }

  lines
}

fn expect_words(symbols: [Symbol], gap: Gap) {
  var selector = Selector([:paragraph(drawn(symbols, gap))])
  for index in 0..symbols.size {
    var start = index, end = index + 1
    while is_joined(symbols, start) { start -= 1 }
    while is_joined(symbols, end) { end += 1 }

    selector.clear()
    point = at(20 * index + 5, if gap is :wrap { 20 * index + 5 } else { 5 })
    hold(edit selector, 2, point)
    expect selector.text() == symbols[start..end].map(each => each.text + each.accent).join("")
  }
}

test "a double click takes the right word in every text of three symbols" {
  for a in Symbol.all {
    for b in Symbol.all {
      for c in Symbol.all {
        for gap in Gap.all { expect_words([a, b, c], gap) }
      }
    }
  }
}

test "a double click takes the right word in longer texts" (symbols: [Symbol; 8], gap: Gap) {
  expect_words(symbols, gap)
}

test "no mark in Unicode ends a word" {
  for code in 0..0x110000 {
    mark = Char.of(u32(code)) else continue
    if not unicode.category(mark).label.starts_with("M") { continue }
    var selector = Selector([paragraph("a{mark}b c")])
    for _ in 0..2 { send(edit selector, :down, at(5, 5)) }
    expect selector.text() == "a{mark}b"
  }
}
