import ./tests/helpers/samples { line, mixed_line, rect }

// The line's characters are numbered from 100.
fn placed(source: Line) -> PlacedLine { PlacedLine.of(source, 100) else panic("it has no place") }

data Pick { place: Size, character: Size? }

// No character here has an accent.
fn PlacedLine.pick(self, x: F64) -> Pick {
  index = @character_near(x) else return Pick { place: @span.start, character: none }
  Pick { place: @place_beside(Span { start: index, end: index + 1 }, x), character: index }
}

fn highlights(source: Line, start: Size, end: Size) -> List<Rect> {
  placed(source).highlights(Span { start, end })
}

test "a pointer picks the character under it, and that character's nearer edge" {
  abc = placed(line("abc"))
  expect abc.pick(10.0) == Pick { place: 101, character: 101 }
  expect abc.pick(14.9) == Pick { place: 101, character: 101 }
  expect abc.pick(15.0) == Pick { place: 102, character: 101 }
}

test "a margin or an unselectable character leads to the nearest selectable one" {
  numbered = placed(line("##a##b"))
  expect numbered.pick(-1e300) == Pick { place: 100, character: 100 }
  expect numbered.pick(15.0) == Pick { place: 100, character: 100 }
  expect numbered.pick(39.0) == Pick { place: 101, character: 100 }
  expect numbered.pick(41.0) == Pick { place: 101, character: 101 }
  expect numbered.pick(900.0) == Pick { place: 102, character: 101 }
}

test "the far margins are the line's ends, however far away they are" {
  expect placed(line("abc")).pick(1e300).place == 103
}

test "a line with nothing to select has one place" {
  expect placed(line(each("", "##"))).pick(5.0) == Pick { place: 100, character: none }
  expect PlacedLine.of(Line { characters: [] }, 0) is none
}

test "a right-to-left character starts at its right edge" {
  mixed = placed(mixed_line("aBCD", [0, 3, 2, 1]))
  expect mixed.pick(38.0) == Pick { place: 101, character: 101 }
  expect mixed.pick(12.0) == Pick { place: 104, character: 103 }
}

test "the line's own direction says which margin is its end" {
  expect placed(mixed_line("aBCD", [0, 3, 2, 1])).pick(50.0).place == 104
  hebrew = placed(Line { ..mixed_line("ABcd", [3, 2, 0, 1]), direction: :right_to_left })
  expect hebrew.pick(50.0).place == 100 and hebrew.pick(-5.0).place == 104
}

test "neighbors share a highlight, even with gaps between them" {
  expect highlights(line("abcd"), 101, 103) == [rect(10, 0, 30, 20)]
  expect highlights(mixed_line("abc", [0, 2, 5]), 0, 200) == [rect(0, 0, 60, 20)]
  expect highlights(line("abcd"), 102, 102).is_empty()
}

test "a highlight is split around whatever isn't selected" {
  expect highlights(line("a#bc"), 100, 102) == [rect(0, 0, 10, 20), rect(20, 0, 30, 20)]
  expect highlights(mixed_line("aBCD", [0, 3, 2, 1]), 100, 102)
    == [rect(0, 0, 10, 20), rect(30, 0, 40, 20)]
}

test "a highlight is as tall as the line's rectangle, or else as its tallest character" {
  var capital = line("Ab")
  capital.characters[0].rect.bottom = 60.0
  expect highlights(capital, 101, 102) == [rect(10, 0, 20, 20)]
  expect highlights(Line { ..capital, rect: none }, 101, 102) == [rect(10, 0, 20, 60)]
}
