// Times each call on a book of about a million characters.

import textselect { Action, Block, Line, Point, PointerEvent, Selector, Stride }

const sentence = "The quick brown fox jumps over the lazy dog, and then it runs away. "
const paragraphs = 3000
const lines_each = 5

fn book(drops_spaces: Bool) -> List<Block> {
  List.filled_by(paragraphs, number => Block.paragraph(List.filled_by(lines_each, row => {
    top = F64(number * lines_each + row) * 20.0
    var line = Line.measured(sentence, Point { x: 0.0, y: top }, 20.0, _ => 10.0)
    if drops_spaces and row < lines_each - 1 {
      _ = line.characters.pop()
      line.ending = :dropped_space
    }

    line
  })))
}

fn timed(name: Str, repeats: Int, work: fn(Int) -> Int) {
  start = Clock.monotonic()
  var answer = 0
  for round in 0..repeats { answer = work(round) }
  Console.print("{name}: {(Clock.monotonic() - start) / repeats} (answer {answer})")
}

fn mouse(edit selector: Selector, action: Action, y: Int) -> Int {
  selector.send(PointerEvent { action, point: Point { x: 55.0, y: F64(y) }, time: 0s })
  selector.span().end
}

fn time_layout(name: Str, edit selector: Selector, blocks: [Block]) {
  timed(name, 1, _ => {
    selector.set_blocks(blocks) catch e { panic("{e}") }
    selector.span().end
  })
}

fn main() {
  var selector = Selector([])
  time_layout("set_blocks", edit selector, book(drops_spaces: false))
  _ = mouse(edit selector, :down, 0)
  timed("a move", 100, round => mouse(edit selector, :move, round * 3000))
  timed("a move far below the text", 100, round => mouse(edit selector, :move, 400_000 + round))
  for stride in Stride.all {
    selector.set_ends(500_000, 500_000)
    timed("a step by {stride.name}", 1000, round => {
      selector.step(if round % 4 < 3 { :forward } else { :back }, stride, is_extending: true)
      selector.span().start
    })
  }

  selector.select_all()
  timed("highlights of everything", 10, _ => selector.highlights().size)
  timed("handles", 100, _ => Int(selector.handles() is not none))
  timed("text of everything", 10, _ => selector.text().size)
  time_layout("set_blocks with everything selected", edit selector, book(drops_spaces: true))
}
