// Characters with no text, such as pictures, among words and spaces.

import ../textselect { Selector }
import ../samples { lines }
import ./readers { click, ends_of }

// Each * is a picture.
fn pictured(text: Str) -> Selector {
  var made = lines(text)
  for edit line in made {
    for edit character in line.characters {
      if character.text == "*" { character.text = "" }
    }
  }

  Selector([:paragraph(made)])
}

fn double_click(edit selector: Selector, x: Int, y: Int) -> (Int, Int)? {
  selector.clear()
  for _ in 0..2 { click(edit selector, x, y) }
  ends_of(selector)
}

test "a picture between spaces is a word of its own, even if either space is dropped" {
  (text, x, y, word, stops) = each(
    ("see * here", 45, 5, (4, 5), [3, 5, 10]),
    ("see~|* here", 5, 25, (3, 4), [3, 4, 9]),
    ("see *~|here", 45, 5, (4, 5), [3, 5, 9]),
  )

  var selector = pictured(text)
  for stop in stops {
    selector.step(:forward, :word)
    expect ends_of(selector) == (stop, stop)
  }

  expect double_click(edit selector, x, y) == word
}

test "a picture inside a word is part of it" {
  var selector = pictured("see*here")
  expect double_click(edit selector, 5, 5) == (0, 8)
}

test "a picture adds nothing to the copy" {
  var selector = pictured(each("see * here", "see~|* here", "see *~|here"))
  selector.select_all()
  expect selector.text() == "see  here"
}
