// Lays out a small page, plays some gestures on it, and prints what a program would draw and copy.

import textselect { Action, Block, Frame, Line, Point, Pointer, PointerEvent, Rect, Selector }

// A real program would ask its font for each width.
fn line(text: Str, x: F64, y: F64) -> Line { Line.measured(text, Point { x, y }, 20.0, _ => 10.0) }

fn frame(x: F64, y: F64, height: F64, take lines: List<Line>) -> Frame {
  rect = Rect { left: x, top: y, right: x + 180.0, bottom: y + height }
  Frame { rect, blocks: [:paragraph(lines)] }
}

fn cell(text: Str, x: F64, y: F64) -> Frame { frame(x, y, 20.0, [line(text, x, y)]) }

fn page() -> List<Block> {
  var bulleted = line("•Bring boots.", 200.0, 40.0)
  bulleted.characters[0].is_selectable = false
  [
    :paragraph([line("Tides at Gull Point", 0.0, 0.0)]),
    :columns([
      frame(0.0, 40.0, 40.0, [
        line("The causeway is ", 0.0, 40.0),
        line("dry at noon.", 0.0, 60.0),
      ]),
      frame(200.0, 40.0, 40.0, [bulleted]),
    ]),
    :table([
      [cell("Low", 0.0, 100.0), cell("12:10", 200.0, 100.0)],
      [cell("High", 0.0, 120.0), cell("18:25", 200.0, 120.0)],
    ]),
    :unselectable(:paragraph([line("Page 1", 0.0, 160.0)])),
  ]
}

// Each step is an action, a point, and a time in milliseconds.
fn play(edit selector: Selector, pointer: Pointer, steps: [(Action, F64, F64, Int)]) {
  for (action, x, y, ms) in steps {
    time = Duration.from_ms(ms)
    selector.send(PointerEvent { action, point: Point { x, y }, time, pointer })
  }
}

fn show(title: Str, selector: Selector) {
  Console.print(title)
  for rect in selector.highlights() {
    Console.print("  highlight ({rect.left}, {rect.top}) to ({rect.right}, {rect.bottom})")
  }

  if selector.handles() is some(handles) {
    Console.print("  handles at x = {handles.start.x} and x = {handles.end.x}")
  }

  Console.print("  copy \"{selector.text().replace("\n", `\n`).replace("\t", `\t`)}\"")
}

fn main() {
  var selector = Selector(page())

  play(edit selector, :mouse, [(:down, -20.0, 65.0, 0), (:up, 400.0, 170.0, 300)])
  show("A drag from the left margin to the foot of the page", selector)

  play(edit selector, :mouse, [(:down, 75.0, 45.0, 1000), (:up, 75.0, 45.0, 1050)])
  play(edit selector, :mouse, [(:down, 75.0, 45.0, 1200), (:up, 15.0, 45.0, 1600)])
  show("A double click on \"causeway\", dragged to the left", selector)

  play(edit selector, :finger(1), [(:down, 0.0, 70.0, 3000), (:up, 30.0, 90.0, 3500)])
  show("The start handle, dragged past the end handle", selector)
}
