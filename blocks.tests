import ./tests/helpers/samples { at, rect }

test "a measured line has a rectangle for each character that a person sees" {
  line = Line.measured("ie\u{301}m", at(5, 40), 20.0, text => if text == "i" { 4.0 } else { 10.0 })
  expect line.characters.map(character => character.text) == ["i", "e\u{301}", "m"]
  expect line.characters.map(character => character.rect)
    == [rect(5, 40, 9, 60), rect(9, 40, 19, 60), rect(19, 40, 29, 60)]

  expect line.rect == rect(5, 40, 29, 60)
}

test "a blank line still has a place" {
  expect Line.measured("", at(5, 40), 20.0, _ => 10.0).rect == rect(5, 40, 5, 60)
}
