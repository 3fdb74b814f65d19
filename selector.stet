// Follows a pointer's events, and keeps the one selection that they make.

import ./blocks { Block }
import ./clicks { Clicks }
import ./document { Document }
import ./events { Options, PointerEvent }
import ./geometry { Rect }
import ./layout { BadRect }
import ./selection { Selection }
import ./spans { Span }

pub type Selector {
  document: Document,
  options: Options,
  selection: Selection? = none,
  clicks: Clicks = Clicks(),
  is_pressed: Bool = false,
}

// Starts with nothing selected. The selector keeps what it needs of the blocks.
pub fn Selector.new(blocks: [Block], options: Options = Options {}) -> Selector fails BadRect {
  Selector { document: Document(blocks), options }
}

// Takes the next event. For a mouse, report presses of the main button only.
pub fn Selector.send(edit self, event: PointerEvent) {
  match event.action {
    :down => @press(event)
    :move => @drag(event)
    :up => {
      @drag(event)
      @is_pressed = false
    }
    :cancel => {
      @clicks.reset()
      @is_pressed = false
    }
  }
}

// Whether a pointer is changing the selection. Meanwhile, keep sending its events even if it leaves
// the view.
pub fn Selector.is_dragging(self) -> Bool { @is_pressed }

// Returns which characters are selected. It's empty if none are.
pub fn Selector.span(self) -> Span { @selection?.span else Span.empty_at(0) }

// Returns the rectangles to paint, line by line in reading order.
pub fn Selector.highlights(self) -> List<Rect> { @document.layout.highlights(@span()) }

// Returns the text to copy.
pub fn Selector.text(self) -> Text { @document.transcript.text(@span()) }

// Selects everything, and ends any drag.
pub fn Selector.select_all(edit self) {
  @clear()
  @selection = Selection.between(0, @document.size())
}

// Selects nothing, and ends any drag.
pub fn Selector.clear(edit self) {
  @selection = none
  @clicks.reset()
  @is_pressed = false
}

fn Selector.press(edit self, event: PointerEvent) {
  @is_pressed = true
  if event.is_extending and edit @selection is some(selection) {
    @clicks.reset()
    selection.extend(@document, event.point)
  } else {
    @selection = Selection.begin(@document, event.point, @clicks.press(event, @options))
  }
}

fn Selector.drag(edit self, event: PointerEvent) {
  if not @is_pressed { return }
  @clicks.drag(event, @options)
  if edit @selection is some(selection) { selection.extend(@document, event.point) }
}
