import ./tests/helpers/samples { frame, grid, line, lines, paragraph, rect }

fn copied(blocks: [Block], start: Size = 0, end: Size? = none) -> Text {
  transcript = Transcript(blocks)
  transcript.text(Span { start, end: end else transcript.size() })
}

fn holding(blocks: [Block]) -> Frame { Frame { rect: rect(0, 0, 100, 20), blocks } }

test "a document with no text copies nothing" {
  expect copied([]) == ""
  expect copied([paragraph(""), grid([",", ","]), :stack([])]) == ""
}

test "paragraphs are on lines of their own, however they're nested" {
  expect copied([paragraph("a"), :stack([:stack([paragraph("b")]), paragraph("c")])]) == "a\nb\nc"
  expect copied([:columns([frame("a", 0, 0), frame("", 100, 0), frame("b", 200, 0)])]) == "a\nb"
}

test "a blank line is kept, but a block with no lines adds nothing" {
  expect copied([paragraph("a"), paragraph(""), paragraph("b")]) == "a\n\nb"
  expect copied([paragraph("a"), :paragraph([]), :table([]), paragraph("b")]) == "a\nb"
}

test "each kind of line ending has its separator" {
  spaced = Line { ..line("b"), ending: :dropped_space }
  broken = Line { ..line("c"), ending: :line_break }
  expect copied([:paragraph([line("a"), spaced, broken, spaced]), paragraph("d")]) == "ab c\nb\nd"
}

test "a paragraph that flows into the next column is joined up" {
  columns: Block = :columns([frame("one ", 0, 0), holding([:continuation(lines("two"))])])
  expect copied([columns]) == "one two"
  expect copied([grid(["a"]), :continuation(lines("b"))]) == "a\nb"
}

test "a continuation joins whatever selectable paragraph is just before it" {
  note = paragraph("1. A note", 0, 20)
  (between, wanted) =
    each((note, "it is\n1. A notenot so"), (Block.unselectable(note), "it is not so"))
  expect copied([paragraph("it is~"), between, :continuation(lines("not so", 0, 40))]) == wanted
}

test "a paragraph starts a new line even if all of its lines are in a continuation" {
  blocks: List<Block> = [paragraph("first"), :paragraph([]), :continuation(lines("second"))]
  expect copied(blocks) == "first\nsecond"
}

test "unselectable characters and blocks are left out" {
  blocks = [paragraph("#exam#|ple"), :unselectable(paragraph("page 2")), paragraph("#end")]
  expect copied(blocks) == "example\nend"
}

test "separators only go between the characters of the span" {
  blocks = [paragraph("ab"), paragraph("cd"), grid(["e,f"])]
  expect copied(blocks, 2, 4) == "cd"
  expect copied(blocks, 1, 5) == "b\ncd\ne"
  expect copied(blocks, 5, 6) == "f"
  expect copied(blocks, 2, 2) == ""
}

test "a table has tabs between cells and newlines between rows" {
  blocks = [paragraph("before"), grid(["a,b,c", "d,,", ",,i"]), paragraph("after")]
  expect copied(blocks) == "before\na\tb\tc\nd\t\t\n\t\ti\nafter"
}

test "empty cells at the start of the first row keep it lined up with the next" {
  expect copied([grid([",,x", "a,b,c"])]) == "\t\tx\na\tb\tc"
  expect copied([paragraph("p"), grid([",x", "a,b"])], 1) == "\tx\na\tb"
  expect copied([grid(["p,q", ",x", "a,b"])], 2) == "\tx\na\tb"
}

test "no tab leads a single row, or stands for a cell that has text" {
  expect copied([grid([",x,y", "a,b,c"])], 0, 2) == "x\ty"
  expect copied([grid(["w,,x", "a,b,c"])], 1) == "x\na\tb\tc"
}

test "a space at the start of a row leaves out the tabs, whether it's drawn or dropped" {
  expect copied([grid([", x", "a,b"])], 1) == "x\na\tb"
  expect copied([grid([",~|x", "a,b"])]) == "x\na\tb"
  expect copied([grid(["~|,x", "a,b"])]) == "x\na\tb"
}

test "a cell's own breaks become spaces only when the span leaves the cell" {
  cell = holding([paragraph("a"), paragraph("b"), grid(["c,d", "e,f"])])
  blocks: List<Block> = [:table([[cell, frame("g", 0, 0)], [frame("h", 0, 0)]])]
  expect copied(blocks) == "a b c d e f\tg\nh"
  expect copied(blocks, 0, 6) == "a\nb\nc\td\ne\tf"
}

test "a cell's own tab or newline is copied as it is" {
  expect copied([grid(["a\tb,c\nd"])]) == "a\tb\tc\nd"
}
