// The terms in which selector.stet and proved.stet state their claims about a Selector. They're
// part of that module so that they can read its fields, and are never run.

part of selector

// The blocks that it was last given.
internal spec fn Selector.blocks(self) -> [Block] { @document.layout.blocks }

// Whether something is selected, with one end at `fixed`, and no pointer but one on the other end's
// handle is down.
internal spec fn Selector.has_fixed_end_at(self, fixed: Int) -> Bool {
  span = @span()
  not span.is_empty()
    and (span.start == fixed or span.end == fixed)
    and if @press is some(press) {
      press.gesture is :holding_handle(held) and (held.end is :start) == (span.end == fixed)
    }
}

// Whether the selection is just as it was, and no pointer but one on a handle is down.
internal spec fn Selector.is_only_touched_since(self, before: Selector) -> Bool {
  @has_setup_of(before)
    and identical(@selection, before.selection)
    and if @press is some(press) { press.gesture is :holding_handle(_) }
}

internal spec fn Selector.tokens(self) -> [Token] { tokens_in(@blocks(), 0) }

internal spec fn Selector.anchor(self) -> Span { @selection?.anchor else @span() }

internal spec fn Selector.settings(self) -> Options { @options }

internal spec fn Selector.has_setup_of(self, other: Selector) -> Bool {
  identical(@document, other.document) and identical(@options, other.options)
}

internal spec fn Selector.is_unit_at(self, point: Point, unit: Unit, span: Span) -> Bool {
  @document.is_unit_at(point, unit, span)
}

internal spec fn Selector.ends_or_start(self) -> Ends { @ends() else Ends { fixed: 0, free: 0 } }

// Whether a place doesn't part a letter from its accents.
spec fn Selector.is_between_letters(self, place: Int) -> Bool {
  @document.boundaries.is_boundary(place, :character)
}

// Whether `to` is the first such place that's at `from` or beyond it.
spec fn Selector.is_next_boundary(self, from: Int, to: Int, way: Way) -> Bool {
  @is_between_letters(to) and match way {
    :forward => from <= to and every place in from..to { not @is_between_letters(place) }
    :back => to <= from and every place in to + 1..from + 1 { not @is_between_letters(place) }
  }
}

internal spec fn Selector.steps_left(self, way: Way, stride: Stride, is_extending: Bool) -> Int {
  @selection?.steps_left(@document, way, stride, is_extending) else @document.size() + 1
}

spec fn Selector.is_outside(self, offset: ExactOffset, place: Int) -> Bool {
  @document.is_outside(offset, place)
}

// Whether a press would be heeded, and wouldn't be counted with any before it.
internal spec fn Selector.is_ready_for(self, press: PointerEvent) -> Bool {
  @clicks.is_over_by(press, @options) and @heeds(press.pointer)
}

internal spec fn Selector.heeds(self, pointer: Pointer) -> Bool {
  pointer is :mouse or every other in @down { other == pointer }
}

internal spec fn Selector.has_counted(
  self,
  count: Int,
  first: PointerEvent,
  latest: PointerEvent,
) -> Bool {
  @clicks.has_counted(count, first, latest)
}

// Whether no press is being followed, and any pointer of this kind would be heeded.
internal spec fn Selector.is_released(self, pointer: Pointer) -> Bool {
  @press is none and (pointer is :mouse or @down.is_empty())
}

// Whether this press is down, and hasn't been a long press yet.
internal spec fn Selector.is_clicking(self, down: PointerEvent) -> Bool {
  @press is some(press)
    and press.pointer == down.pointer
    and @heeds(down.pointer)
    and if press.gesture is :resting(finger) {
      down.pointer is not :mouse
        and finger.due == down.time + @options.long_press_time
        and @clicks.began_at(finger.origin)
    }
}

// Whether a finger at `origin` has the word there, or will have it once it has rested until `due`.
internal spec fn Selector.awaits(self, origin: Point, due: Duration) -> Bool {
  press = @press else return false
  :resting(finger) = press.gesture else return @has_just_picked(origin, :word)
  identical(finger.origin, origin)
    and finger.due == due
    and finger.word is some(word)
    and word.anchor == word.span
    and @is_unit_at(origin, :word, word.span)
}

// Whether a press has just picked the word or paragraph at `origin`.
internal spec fn Selector.has_just_picked(self, origin: Point, unit: Unit) -> Bool {
  @is_unit_at(origin, unit, @span()) and @extends_from(@span()) and @selects_only(@span(), origin)
}

// Whether the selection grew from `first`, and no finger is about to replace or move it.
internal spec fn Selector.extends_from(self, first: Span) -> Bool {
  @selection is some(selection)
    and selection.anchor == first
    and not @is_resting()
    and @held_handle() is none
}

// Whether just `picked` is selected, and any press that's down is holding it at `origin`.
internal spec fn Selector.selects_only(self, picked: Span, origin: Point) -> Bool {
  @span() == picked
    and if @press is some(press) { press.gesture is :holding_unit(at) and identical(at, origin) }
}
