import ./transcript { Transcript }
import ./tests/helpers/samples { at, frame, grid, line, paragraph, rect }

// Returns the character that a pointer gets if nothing is far, or else the number of the place.
fn picked_at(blocks: [Block], point: Point) -> Text {
  layout = Layout(blocks)
  match layout.target_at(point, F64.infinity()) else return "nothing" {
    :near(index) => Transcript(blocks).character(index)
    :far(_, _) => panic("nothing is far")
    :blank(number) => "{layout.line(number).span.start}"
  }
}

fn picked(blocks: [Block], x: Int, y: Int) -> Text { picked_at(blocks, at(x, y)) }

// A long column beside a short one, between a heading and a footer.
fn page() -> List<Block> {
  [
    paragraph("HEAD"),
    :columns([frame("ab|cdddddddde|f|g", 0, 40, 80), frame("pq|rs", 120, 40, 40)]),
    paragraph("WXXXXXXXXXXXXXXXXXXXXZ", 0, 140),
  ]
}

test "a side margin picks the line beside it, even if a longer line is closer" {
  expect picked(page(), -50, 45) == "a"
  expect picked(page(), 95, 59) == "b"
  expect picked(page(), 95, 60) == "e"
  expect picked(page(), 900, 65) == "s"
}

test "the gutter belongs to the nearer column" {
  expect picked(page(), 109, 45) == "b"
  expect picked(page(), 111, 65) == "r"
}

test "below a short column, its last line is picked, though others are closer" {
  expect picked(page(), 121, 119) == "r"
}

test "above, between and below blocks, the nearest line is picked" {
  expect picked(page(), 15, -500) == "E"
  expect picked(page(), 125, 29) == "D"
  expect picked(page(), 125, 31) == "p"
  expect picked(page(), 900, 900) == "Z"
}

test "a cell has all of its rectangle, however short its text is" {
  table = [grid(["a,b", "c,d"])]
  expect picked(table, 99, 5) == "a"
  expect picked(table, 100, 20) == "d"
  expect picked(table, -40, 25) == "c"
  expect picked(table, 900, 5) == "b"
  expect picked(table, 150, 900) == "d"
}

test "an empty cell is a place between its neighbors" {
  expect picked([grid(["ab,,c"])], 150, 5) == "2"
}

test "a cell that spans rows is picked from any of them, but not from the gap between its neighbors" {
  table: Block = :table([
    [frame("a", 0, 0, 40), frame("b", 100, 0, 16)],
    [frame("", 0, 0, 40), frame("c", 100, 20)],
  ])

  expect picked([table], 50, 35) == "a"
  expect picked([table], 150, 35) == "c"
  expect picked([table], 150, 17) == "b"
}

test "a cell spans the rows that it covers, even if they have no empty frame for it" {
  table: Block = :table([
    [frame("a", 0, 0, 80), frame("b", 100, 0)],
    [frame("c", 100, 30)],
    [frame("d", 100, 60)],
  ])

  expect picked([table], -50, each(10, 40, 55, 900)) == "a"
  expect picked([table], 150, 53) == "c" and picked([table], 150, 57) == "d"
}

test "beside an edge that two rows share, the lower one is picked" {
  expect picked([grid(["a,b", "c"])], 900, 20) == "c"
}

test "below a table, its last row with cells is picked, even if that has no height" {
  table: Block = :table([[frame("a", 0, 0), frame("b", 100, 0)], [frame("c", 0, 20, 0)], []])
  expect picked([table], 900, 900) == "c"
}

test "unselectable blocks and empty columns are margins" {
  gutter = Frame { rect: rect(0, 0, 100, 40), blocks: [:unselectable(paragraph("1|2"))] }
  expect picked([:columns([gutter, frame("a|b", 100, 0, 40)])], 5, 25) == "b"
  expect picked([:unselectable(paragraph("a")), :columns([])], 5, 5) == "nothing"
}

test "lines that overlap share the overlap" {
  tight: Block = :paragraph([line("a"), line("b", 0, 14)])
  expect picked([tight], 5, 16) == "a"
  expect picked([tight], 5, 18) == "b"
}

test "a paragraph that's drawn beside another is found" {
  blocks = [paragraph("a|b|c"), paragraph("x", 200, 20)]
  expect picked(blocks, 190, 25) == "x"
  expect picked(blocks, 20, 25) == "b"
}

test "highlights follow reading order through the columns" {
  expect Layout(page()).highlights(Span { start: 15, end: 19 })
    == [rect(90, 60, 100, 80), rect(0, 80, 10, 100), rect(0, 100, 10, 120), rect(120, 40, 130, 60)]
}

test "a bad rectangle is refused, wherever it is" {
  bad = rect(5, 0, 4, 20)
  var bad_character = line("a")
  bad_character.characters[0].rect = bad
  blocks: List<Block> = [
    :paragraph([bad_character]),
    :paragraph([Line { ..line("a"), rect: bad }]),
    :columns([Frame { rect: bad, blocks: [] }]),
    :table([[Frame { rect: bad, blocks: [] }]]),
  ]

  for block in blocks { expect Layout([block]) fails BadRect { .. } }
  expect "{BadRect { rect: bad }}"
    == "the rectangle from (5, 0) to (4, 20) isn't finite, or is inside out"
}

test "a pointer picks the nearest line even from so far away that distances round to the same" {
  far = each(1e20, F64.max_value())
  columns: Block = :columns([frame("a|b", 0, 0, 40), frame("c|d", 100, 0, 40)])
  block = each(columns, grid(["a,c", "b,d"]))
  for (x, y, index) in [(-far, -far, "a"), (far, 5.0, "c"), (5.0, far, "b"), (far, far, "d")] {
    expect picked_at([block], Point { x, y }) == index
  }
}

test "an edge that two columns share belongs to the right one, even below its end" {
  expect picked([:columns([frame("a|b", 0, 0, 40), frame("c", 100, 0)])], 100, 30) == "c"
}

test "a line beside a drop cap can be pointed at" {
  var first = Line { ..line("Tone"), rect: none }
  first.characters[0].rect.bottom = 60.0
  beside: Block = :paragraph([first, line("second", 10, 20), line("third", 10, 40)])
  expect picked([beside], 15, 19) == "o"
  expect picked([beside], 15, each(20, 30, 39)) == "s"
  expect picked([beside], 15, 40) == "t"
}

type Edge = Int where 0 <= it <= 12

test "a line or a column never hides one that lies inside it" (edges: [(Edge, Edge); 3]) {
  ranges = edges.map(((a, b)) => (min(a, b), max(a, b)))
  is_columns = each(true, false)
  var lines = List<Line>(), frames = List<Frame>()
  for index, (low, high) in ranges {
    text = "{index}"
    lines.push(Line { ..line(text), rect: rect(0, 2 * low, 10, 2 * high) })
    frames.push(Frame { ..frame(text, 0, 0), rect: rect(2 * low, 0, 2 * high, 20) })
  }

  block: Block = if is_columns { :columns(frames) } else { :paragraph(lines) }
  for step in 0..12 {
    text = if is_columns {
      picked([block], 2 * step + 1, 5)
    } else {
      picked([block], 5, 2 * step + 1)
    }

    own = ranges[text.to_int() else panic("each has a digit")]
    for (low, high) in ranges {
      if low <= step < high and own.0 <= low and high <= own.1 { expect own == (low, high) }
    }
  }
}
