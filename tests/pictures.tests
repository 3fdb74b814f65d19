// Characters with no text, such as pictures, among words and spaces.

import ../textselect { Line, LineEnding, Selector }
import ./helpers/gestures { click, ends_of }
import ./helpers/samples { at, drawn, line_of, lines }

// Each * is a picture.
fn pictured(text: Str) -> Selector {
  var made = lines(text)
  for edit line in made {
    for edit character in line.characters {
      if character.text == "*" { character.text = "" }
    }
  }

  Selector([:paragraph(made)])
}

fn double_click(edit selector: Selector, x: Int, y: Int) -> (Int, Int)? {
  selector.clear()
  click(edit selector, at(x, y), clicks: 2)
  ends_of(selector)
}

test "a picture between spaces is a word of its own, even if either space is dropped" {
  (text, x, y, word, stops) = each(
    ("see * here", 45, 5, (4, 5), [3, 5, 10]),
    ("see~|* here", 5, 25, (3, 4), [3, 4, 9]),
    ("see *~|here", 45, 5, (4, 5), [3, 5, 9]),
  )

  var selector = pictured(text)
  for stop in stops {
    selector.step(:forward, :word)
    expect ends_of(selector) == (stop, stop)
  }

  expect double_click(edit selector, x, y) == word
}

test "a picture inside a word is part of it" {
  var selector = pictured("see*here")
  expect double_click(edit selector, 5, 5) == (0, 8)
}

test "a picture adds nothing to the copy" {
  var selector = pictured(each("see * here", "see~|* here", "see *~|here"))
  selector.select_all()
  expect selector.text() == "see  here"
}

test "an accent that comes after a picture stays on it, and not on the space before" {
  var selector = Selector(drawn("a, ,,´, ,b"))
  expect double_click(edit selector, each(25, 35), 5) == (2, 4)
}

// Those with an ending aren't drawn, and end their line.
table Symbol | text: Str  | ending: LineEnding?  | is_space: Bool {
  picture    | ""         | none                 | false
  letter     | "a"        | none                 | false
  sign       | "-"        | none                 | false
  hint       | "\u{200e}" | none                 | false
  accent     | "\u{301}"  | none                 | false
  space      | " "        | none                 | true
  dropped    | ""         | some(:dropped_space) | true
  line_break | ""         | some(:line_break)    | true
}

// Returns the lines, and for each symbol that's drawn, its number and a point on it.
fn set_out(symbols: [Symbol]) -> (List<Line>, List<(Int, Int, Int)>) {
  var made = List<Line>(), texts = List<Text>(), spots = List<(Int, Int, Int)>()
  for number, symbol in symbols {
    if symbol.ending is some(ending) {
      made.push(Line { ..line_of(replace(edit texts, []), 20 * made.size), ending })
    } else {
      spots.push((number, 10 * texts.size + 5, 20 * made.size + 5))
      texts.push(symbol.text)
    }
  }

  (made + [line_of(texts, 20 * made.size)], spots)
}

fn expect_pictures_stand_apart(symbols: [Symbol]) {
  (made, spots) = set_out(symbols)
  var selector = Selector([:paragraph(made)])
  for index, (number, x, y) in spots {
    if symbols[number] is not :picture { continue }
    (start, end) = double_click(edit selector, x, y) else panic("a double click leaves ends")
    expect start <= index < end and not selector.text().contains(" ")

    before = symbols[..number].last_where(symbol => symbol is not :picture)
    after = symbols[number..].first_where(symbol => symbol is not :picture)
    if before == :letter and after == :letter { expect start < index and index + 1 < end }
    if (before?.is_space == true or after?.is_space == true) and after != :accent {
      expect (start, end) == (index, index + 1)
    }

    // A word step stops for it from either side.
    selector.set_ends(start, start)
    selector.step(:forward, :word)
    expect ends_of(selector) == (end, end)
    selector.step(:back, :word)
    expect ends_of(selector) == (start, start)
  }
}

test "no picture is lost in spaces, in any text of four symbols" {
  for a in Symbol.all {
    for b in Symbol.all {
      for c in Symbol.all {
        for d in Symbol.all { expect_pictures_stand_apart([a, b, c, d]) }
      }
    }
  }
}

test "no picture is lost in spaces, in longer texts" (symbols: [Symbol; 10]) {
  expect_pictures_stand_apart(symbols)
}
