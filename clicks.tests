import ./tests/helpers/samples { at }

fn event(x: Int, ms: Int) -> PointerEvent {
  PointerEvent { action: :down, point: at(x, 0), time: Duration.from_ms(ms) }
}

// Each press is an x and a time in milliseconds.
fn units(presses: [(Int, Int)], options: Options = Options {}) -> Text {
  var clicks = Clicks(), names = List<Text>()
  for (x, ms) in presses { names.push(clicks.press(event(x, ms), options).name) }
  names.join(" ")
}

test "quick clicks go from characters to words to paragraphs, and stay there" {
  expect units([(0, 0), (0, 500), (4, 1000), (0, 1100)]) == "character word paragraph paragraph"
}

test "a late click starts again, and so does one from a clock that went backward" {
  expect units([(0, 0), (0, 501), (0, 600)]) == "character character word"
  expect units([(0, 100), (0, 99)]) == "character character"
}

test "a click too far from the first starts again" {
  expect units([(0, 0), (3, 10), (6, 20)]) == "character word character"
}

test "the limits can be changed" {
  expect units([(0, 0), (9, 900)], Options { multi_click_time: 1s, mouse_slop: 9.0 })
    == "character word"
}

test "a drag isn't the first half of a double click" {
  var clicks = Clicks()
  _ = clicks.press(event(0, 0), Options {})
  clicks.drag(event(50, 10), Options {})
  expect clicks.press(event(0, 20), Options {}) == :character
}
