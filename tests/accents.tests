// A letter and its accents are one character, however they're drawn.

import ../textselect { Character, Direction, Line, Point, Selector, Span }
import ./helpers/gestures { dragged, send }
import ./helpers/samples { at, paragraph, rect }

type Across = Int where 0 <= it <= 8
type Piece { from: Across, to: Across }

// A letter and two accents, anywhere in a cell that's 8 wide.
type Letter { pieces: [Piece; 3], direction: Direction }

fn drawn(letters: [Letter]) -> List<List<Character>> {
  List.filled_by(letters.size, number => List.filled_by(3, index => {
    Piece { from, to } = letters[number].pieces[index]
    Character {
      text: ["abc"[number..number + 1], "\u{301}", "\u{323}"][index],
      rect: rect(8 * number + min(from, to), 0, 8 * number + max(from, to), 20),
      direction: letters[number].direction,
    }
  }))
}

fn joined(pieces: [Character]) -> Character {
  Character {
    ..pieces[0],
    text: pieces.map(piece => piece.text).join(""),
    rect: pieces[0].rect.union(pieces[1].rect).union(pieces[2].rect),
  }
}

fn is_on(line: Line, x: F64) -> Bool {
  line.characters.any(character => character.rect.left < x < character.rect.right)
}

test "a drag selects the same text whether or not accents have rectangles of their own" (
  letters: [Letter; 3],
  direction: Direction,
) {
  in_pieces = Line { characters: drawn(letters).flat_map(pieces => pieces), direction }
  whole = Line { characters: drawn(letters).map(pieces => joined(pieces)), direction }
  for step in -2..52 {
    x = F64(step) / 2.0 + 0.25

    // Between a letter's own pieces, the next letter may be just as near.
    if is_on(whole, x) and not is_on(in_pieces, x) { continue }
    got = dragged([:paragraph([in_pieces])], Point { x, y: 10.0 }, at(100, 10))
    wanted = dragged([:paragraph([whole])], Point { x, y: 10.0 }, at(100, 10))
    expect got.text() == wanted.text() and got.handles() == wanted.handles()
  }
}

test "a drag doesn't part a letter from its accent" {
  characters: List<Character> = [
    Character { text: "e", rect: rect(0, 0, 10, 20) },
    Character { text: "\u{301}", rect: rect(4, 0, 4, 20) },
    Character { text: "x", rect: rect(10, 0, 20, 20) },
  ]

  var selector = Selector([:paragraph([Line { characters }])])
  send(edit selector, :down, at(0, 5))
  send(edit selector, :move, at(8, 5))
  expect selector.text() == "e\u{301}"
  expect selector.handles()?.end.x == 10.0
}

test "a drag from just before a letter takes it, even if its accent is drawn first" {
  // This vowel sign comes after its letter in the text, and is drawn to the left of it.
  characters: List<Character> = [
    Character { text: "क", rect: rect(6, 0, 16, 20) },
    Character { text: "ि", rect: rect(0, 0, 6, 20) },
    Character { text: "त", rect: rect(16, 0, 26, 20) },
  ]

  var selector = Selector([:paragraph([Line { characters }])])
  send(edit selector, :down, at(each(1, 4, 7), 10))
  send(edit selector, :up, at(100, 10))
  expect selector.text() == "कित"
}

test "a drag to the end of a line takes an accent that has wrapped onto the next" {
  selector = dragged([paragraph("cafe|\u{301} x")], at(0, 5), at(200, 5))
  expect selector.text() == "cafe\u{301}" and selector.span() == Span { start: 0, end: 5 }
}

test "a selection doesn't grow to take a separate accent that a later layout adds" {
  var selector = Selector([paragraph("cafe")])
  selector.select_all()
  selector.set_blocks([paragraph("cafe|\u{301}")])
  expect selector.text() == "cafe"
}
