// Counts presses that come quickly and in one place.

import ./events { Options, PointerEvent, is_still_at, is_within_slop }
import ./geometry { Point }
import ./units { Unit }

pub type Clicks { series: Series? }

// Places are compared with the first press, so that a series can't creep across the page.
type Series { origin: Point, latest: Duration, is_mouse: Bool, unit: Unit }

pub fn Clicks.new() -> Clicks { Clicks { series: none } }

// Returns what this press selects. A fourth click, and any after it, keeps the paragraph.
pub fn Clicks.press(edit self, event: PointerEvent, options: Options) -> Unit {
  if edit @series is some(series) and series.is_continued_by(event, options) {
    series.latest = event.time
    series.unit = if series.unit is :character { :word } else { :paragraph }
    return series.unit
  }

  is_mouse = event.pointer is :mouse
  @series = Series { origin: event.point, latest: event.time, is_mouse, unit: :character }
  :character
}

// A press that has become a drag isn't the start of a double click, even if it comes back.
pub fn Clicks.drag(edit self, event: PointerEvent, options: Options) {
  if @series is some(series) and not is_still_at(series.origin, event, options) { @series = none }
}

pub fn Clicks.reset(edit self) { @series = none }

fn Series.is_continued_by(self, event: PointerEvent, options: Options) -> Bool {
  @is_mouse == (event.pointer is :mouse)
    and 0s <= event.time - @latest <= options.multi_click_time
    and is_still_at(@origin, event, options)
}

// Whether a press is too late, too far off or of the wrong kind to add to the clicks before it.
pub spec fn Clicks.is_over_by(self, press: PointerEvent, options: Options) -> Bool {
  if @series is some(series) {
    not is_repeat(press, series.origin, series.latest, series.is_mouse, options)
  }
}

// Whether so many presses have been counted, from the first to the latest.
pub spec fn Clicks.has_counted(
  self,
  count: Int,
  first: PointerEvent,
  latest: PointerEvent,
) -> Bool {
  @series is some(series)
    and identical(series.origin, first.point)
    and series.latest == latest.time
    and series.is_mouse == (first.pointer is :mouse)
    and series.unit == unit_of(count)
}

pub spec fn Clicks.began_at(self, point: Point) -> Bool {
  @series is some(series) and identical(series.origin, point)
}

pub spec fn unit_of(count: Int) -> Unit {
  if count <= 1 { :character } else if count == 2 { :word } else { :paragraph }
}

// Whether a press is soon enough after the latest, and near enough to the first, to be counted.
pub spec fn is_repeat(
  press: PointerEvent,
  origin: Point,
  latest: Duration,
  is_mouse: Bool,
  options: Options,
) -> Bool {
  (press.pointer is :mouse) == is_mouse
    and 0s <= press.time - latest <= options.multi_click_time
    and is_within_slop(press, origin, options)
}
