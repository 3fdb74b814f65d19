// Follows the mouse, the fingers and the keys, and keeps the one selection that they make.

part specs/selector_terms

import ./blocks { Block }
import ./clicks { Clicks }
import ./document { Document }
import ./events { Options, Pointer, PointerEvent, is_still_at }
import ./geometry { BadRect, Point, Rect }
import ./handles { End, Grip, Handle, Handles, grab }
import ./offsets { ExactOffset }
import ./places { BadPlace, Ends, Way }
import ./selection { Selection }
import ./spans { Span }
import ./steps { Stride, is_nearer }
import ./units { Unit }
import ./specs/tokens { Token, characters, tokens_in }
import ./specs/wraps { ends, is_carried, shares, starts }

pub type Selector {
  document: Document,
  options: Options,
  selection: Selection? = none,
  clicks: Clicks = Clicks(),
  press: Press? = none,
  // Every pointer that's down, whether or not it's being followed.
  down: List<Pointer> = [],
}
  claim if @selection is some(selection) { selection.fits(@document.transcript.tokens) }
  claim if @press?.gesture is some(:resting(finger)) and finger.word is some(word) {
    word.fits(@document.transcript.tokens)
  }
  claim if @press?.gesture is some(:holding_handle(_)) {
    @selection is some(selection) and not selection.span.is_empty()
  }
  claim identical(@document.edge_slop, @options.edge_slop)
  claim every method except [set_blocks] { @has_setup_of(old self) }

// The one pointer that's being followed.
type Press { pointer: Pointer, gesture: Gesture }

type Gesture =
  | selecting
  // A press has picked a word or a paragraph, and isn't a drag until it moves off.
  | holding_unit(origin: Point)
  // A single click or a Shift-click, which hasn't yet pointed anywhere else.
  | holding_place(origin: Point)
  | holding_handle(HeldHandle)
  | resting(RestingFinger)

type HeldHandle {
  end: End,
  grip: Grip,
  // Where the finger went down, until it points anywhere else.
  origin: Point?,
}

// A finger that will be a long press, unless it taps or scrolls before that's due.
type RestingFinger {
  origin: Point,
  due: Duration,
  // The word that it went down on, which is none if a new layout has lost that.
  word: Selection?,
}

// Starts with nothing selected. The selector keeps what it needs of the blocks.
pub fn Selector.new(blocks: [Block], options: Options = Options {}) -> Selector fails BadRect {
  claim if succeeds {
    identical(result.blocks(), blocks) and identical(result.settings(), options)
  }

  Selector { document: Document(blocks, options.edge_slop), options }
}

// Takes a new layout, as after a resize. The selection and any drag carry on if the text up to the
// selection's end is the same, so text may be added below it. A dropped space counts as a space,
// and a ligature as its letters. If it's not the same, the selection is cleared, since it might now
// hold text that nobody chose. A space at either end leaves the selection if it's now dropped, and
// the rest of a ligature there joins it. A failure changes nothing.
pub fn Selector.set_blocks(edit self, blocks: [Block]) fails BadRect {
  claim if succeeds { identical(@blocks(), blocks) } else { identical(self, old self) }

  spec from = (old self).tokens()
  spec to = tokens_in(blocks, 0)
  spec before = (old self).span()

  claim if succeeds { is_carried(from, before, to, @span()) }

  // An end that falls inside a character takes that and its accents, and nothing more.
  claim if succeeds and not @span().is_empty() {
    not before.is_empty()
      and @is_outside(starts(from)[before.start], @span().start)
      and @is_outside(ends(from)[before.end - 1], @span().end)
  }

  claim if not @span().is_empty() {
    @is_dragging() == (old self).is_dragging() and @held_handle() == (old self).held_handle()
  }

  // The free end stays on its own side.
  claim if not @span().is_empty() {
    (@ends()?.free == @span().end) == ((old self).ends()?.free == before.end)
  }

  // What a drag began on stays in it, and no new press begins.
  claim if succeeds and not @span().is_empty() {
    every index in 0..characters(to) {
      if shares(from, (old self).anchor(), to, index) { @anchor().start <= index < @anchor().end }
    }
  }

  claim if not (old self).is_resting() { not @is_resting() }
  claim if (old self).held_handle() is none { @held_handle() is none }
  claim if succeeds
      and not @span().is_empty()
      and (old self).has_fixed_end_at((old self).span().start) {
    @has_fixed_end_at(@span().start)
  }

  claim if succeeds
      and not @span().is_empty()
      and (old self).has_fixed_end_at((old self).span().end) {
    @has_fixed_end_at(@span().end)
  }

  document = Document(blocks, @options.edge_slop)
  selection = if @selection is some(earlier) {
    earlier.carried(@document.transcript, document)
  } else {
    none
  }

  // A resting finger has a word of its own, which may still be there.
  if @selection is not none and selection is none and not @is_resting() { @abandon_press() }
  if edit @press is some(press) and press.gesture is :resting(finger) {
    word = finger.word?.carried(@document.transcript, document)
    press.gesture = :resting(RestingFinger { ..finger, word })
  }

  @document = document
  @selection = selection
}

// Takes the next event. For a mouse, report presses of the main button only. End each press with an
// `:up` or a `:cancel`, since fingers are ignored while another pointer is down.
pub fn Selector.send(edit self, event: PointerEvent) {
  // No press can make a double click with a Shift-click.
  claim if event.action is :down and event.pointer is :mouse and event.is_extending {
    every next: PointerEvent { @clicks.is_over_by(next, @options) }
  }

  is_pressed = @press?.pointer == event.pointer

  // A canceled finger may have been scrolling all along, so it's never taken for a long press.
  if is_pressed and event.action is :move | :up { @tick(event.time) }
  match event.action {
    :down => @begin_press(event)
    :move => if is_pressed { @drag(event) }
    :up => if is_pressed { @release(event) }
    :cancel => if is_pressed { @abandon_press() }
  }

  if event.action is :down { _ = @down.push_unique(event.pointer) }
  if event.action is :up | :cancel { @down.retain(pointer => pointer != event.pointer) }
}

// Returns when to call `tick`, if a finger is resting and might become a long press.
pub fn Selector.next_tick(self) -> Duration? {
  claim (result is not none) == @is_resting()

  if @press?.gesture is some(:resting(finger)) { finger.due } else { none }
}

internal fn Selector.is_resting(self) -> Bool { @press?.gesture is some(:resting(_)) }

// Says what time it is, since a resting finger sends no events. It's safe to call on every frame.
pub fn Selector.tick(edit self, time: Duration) {
  if edit @press is some(press) and press.gesture is :resting(finger) and time >= finger.due {
    if finger.word is none { return @abandon_press() }
    @selection = finger.word
    press.gesture = :holding_unit(finger.origin)
    @clicks.reset()
  }
}

// Whether a pointer is changing the selection. Meanwhile, keep sending its events even if it leaves
// the view, and don't scroll with it.
pub fn Selector.is_dragging(self) -> Bool { @press is not none and not @is_resting() }

// Returns which characters are selected. It's empty if none are.
pub fn Selector.span(self) -> Span { @selection?.span else Span.empty_at(0) }

// Returns the fixed end and the free one, which are equal after a single click. The free end is the
// one that a pointer last moved, or else the later one.
pub fn Selector.ends(self) -> Ends? { @selection?.ends() }

// Returns the rectangles to paint, line by line in reading order.
pub fn Selector.highlights(self) -> List<Rect> { @document.layout.highlights(@span()) }

// Returns where the touch handles go, or none if nothing is selected.
pub fn Selector.handles(self) -> Handles? { Handles.of(@document, @span()) }

// Returns a bar at the free end, to draw or to scroll to. Returns none if there are no ends, or no
// text to select.
pub fn Selector.caret(self) -> Handle? { @selection?.caret?.bar(@document) }

// Returns the handle that a finger is holding. That changes when it crosses the other.
pub fn Selector.held_handle(self) -> End? {
  if @press?.gesture is some(:holding_handle(held)) { held.end } else { none }
}

// Returns the text to copy.
pub fn Selector.text(self) -> Text { @document.transcript.text(@span()) }

// Selects everything, and ends any drag.
pub fn Selector.select_all(edit self) {
  @clear()
  @selection = Selection.between(@document, Ends { fixed: 0, free: @document.size() })
}

// Selects what's between two places, in either order, and ends any drag. An end that's between a
// letter and its accent moves outward, and equal ends move after the accent. A failure changes
// nothing.
pub fn Selector.set_ends(edit self, fixed: Int, free: Int) fails BadPlace {
  spec size = characters((old self).tokens())

  claim succeeds == (0 <= fixed <= size and 0 <= free <= size)
  claim if fails { identical(self, old self) } else { not @is_dragging() }

  // Each end moves only as far as it must to be out of a letter.
  claim if succeeds {
    @ends() is some(set)
      and @is_next_boundary(fixed, set.fixed, if fixed < free { :back } else { :forward })
      and @is_next_boundary(free, set.free, if free < fixed { :back } else { :forward })
  }

  to = @document.ends_at(fixed, free)
  @clear()
  @selection = Selection.between(@document, to)
}

// Moves the free end as a key would. Unless `is_extending` (Shift), the fixed end goes there too,
// and a character step only goes to the start or end of anything that's selected. With no ends, it
// begins at the document's start. It does nothing while a pointer is selecting.
pub fn Selector.step(edit self, way: Way, stride: Stride, is_extending: Bool = false) {
  spec before = (old self).ends_or_start()

  claim @is_dragging() == (old self).is_dragging()
  claim if @is_dragging() {
    identical(self, old self)
  } else {
    @ends() is some(after)
      and (if way is :forward { before.free <= after.free } else { after.free <= before.free })
      and after.fixed == (if is_extending { before.fixed } else { after.free })
      and @is_between_letters(after.free)
  }

  // Each step brings the document's edge nearer.
  claim if not @is_dragging() and stride is not :line_edge {
    is_nearer(
      (old self).steps_left(way, stride, is_extending),
      @steps_left(way, stride, is_extending),
      characters(@tokens()),
    )
  }

  if @is_dragging() { return }
  var selection = @selection else Selection.between(@document, Ends { fixed: 0, free: 0 })
  selection.step(@document, way, stride, is_extending)
  @selection = selection
}

// Selects nothing, and ends any drag. It forgets which pointers are down, in case a release was
// lost.
pub fn Selector.clear(edit self) {
  @abandon_press()
  @down.clear()
  @selection = none
}

fn Selector.begin_press(edit self, event: PointerEvent) {
  if event.pointer is :mouse { return @press_mouse(event) }
  if @down.any(other => other != event.pointer) {
    // A second finger doesn't disturb a drag. Before one, it means a pinch, and not a long press.
    // A finger that goes down twice was lifted unseen, so its own press is over too.
    if @is_resting() or @press?.pointer == event.pointer { @abandon_press() }
    return
  }

  @press_finger(event)
}

fn Selector.press_mouse(edit self, event: PointerEvent) {
  gesture: Gesture = if event.is_extending {
    @clicks.reset()
    if edit @selection is some(selection) {
      selection.extend(@document, event.point)
    } else {
      @selection = Selection.begin(@document, event.point, :character)
    }

    :holding_place(event.point)
  } else {
    unit = @clicks.press(event, @options)
    @selection = Selection.begin(@document, event.point, unit)
    if unit is :character { :holding_place(event.point) } else { :holding_unit(event.point) }
  }

  @press = Press { pointer: event.pointer, gesture }
}

fn Selector.press_finger(edit self, event: PointerEvent) {
  unit = @clicks.press(event, @options)

  // A third tap comes before a handle, since the word from the second has put handles within reach.
  gesture: Gesture = if unit is not :character {
    @selection = Selection.begin(@document, event.point, unit)
    :holding_unit(event.point)
  } else if grab(@document, @span(), event.point, @options.handle_reach) is some((which, grip)) {
    :holding_handle(HeldHandle { end: which, grip, origin: event.point })
  } else {
    word = Selection.begin(@document, event.point, :word)
    due = event.time + @options.long_press_time
    :resting(RestingFinger { origin: event.point, due, word })
  }

  @press = Press { pointer: event.pointer, gesture }
}

fn Selector.drag(edit self, event: PointerEvent) {
  press = @press else return
  @clicks.drag(event, @options)
  unit = @selection?.unit else :character
  match press.gesture {
    :holding_unit(origin) if is_still_at(origin, event, @options) => {}
    :holding_place(origin)
      if is_still_at(origin, event, @options) and @picks_alike(origin, event.point, unit) => {}
    :holding_unit(_) | :holding_place(_) | :selecting => {
      @press = Press { ..press, gesture: :selecting }
      if edit @selection is some(selection) { selection.extend(@document, event.point) }
    }
    :holding_handle(held) => @drag_handle(held, event)
    // A finger that moves off at once is scrolling.
    :resting(finger) => if not is_still_at(finger.origin, event, @options) { @abandon_press() }
  }
}

fn Selector.drag_handle(edit self, held: HeldHandle, event: PointerEvent) {
  proved require @held_handle() == held.end

  aim = held.grip.aim(event.point)
  if held.origin is some(origin)
      and is_still_at(origin, event, @options)
      and @picks_alike(held.grip.aim(origin), aim, :character) {
    return
  }

  edit selection = @selection else return
  before = selection.span
  end = selection.move_handle(@document, held.end, aim)
  gesture: Gesture = :holding_handle(HeldHandle { end, grip: held.grip, origin: none })
  @press = Press { pointer: event.pointer, gesture }

  // A finger that nudges a handle and takes hold again isn't a double tap.
  if selection.span != before { @clicks.reset() }
}

// Whether a drag would reach the same text from either point. It's asked of the layout as it is
// now, so that text which has moved under a pointer isn't taken for a move of the pointer.
fn Selector.picks_alike(self, a: Point, b: Point, unit: Unit) -> Bool {
  @document.pick(a, unit).span == @document.pick(b, unit).span
}

fn Selector.release(edit self, event: PointerEvent) {
  @drag(event)

  // A finger that's lifted while it's still resting is a tap.
  if @is_resting() { @selection = none }
  @press = none
}

fn Selector.abandon_press(edit self) {
  @clicks.reset()
  @press = none
}
