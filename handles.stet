// The two handles at the ends of a selection, and a finger's grip on one.

import ./blocks { Direction }
import ./document { Document }
import ./events { Distance }
import ./geometry { Point, Rect, middle }
import ./spans { Span }

// An end of the selection, in reading order.
pub type End = start | end

// An upright bar, as tall as its line. The direction is that of the character which it's beside,
// for a caller whose knobs lean away from the selection.
pub data Handle { x: F64, top: F64, bottom: F64, direction: Direction }

pub data Handles { start: Handle, end: Handle }

// The way from a finger to the point in the text that it steers. Without it, a finger on a knob
// below the line would pull the handle down to the next line.
pub data Grip { right: F64, down: F64 }

pub fn Grip.aim(self, finger: Point) -> Point {
  Point { x: finite(finger.x + @right), y: finite(finger.y + @down) }
}

// A sum that overflows is beyond all the text, and so is the largest number.
fn finite(sum: F64) -> F64 { sum.clamp(-F64.max_value(), F64.max_value()) }

// Returns none if nothing is selected.
internal fn Handles.of(document: Document, span: Span) -> Handles? {
  if span.is_empty() { return none }
  Handles { start: Handle.at(document, span, :start), end: Handle.at(document, span, :end) }
}

internal fn Handle.at(document: Document, span: Span, end: End) -> Handle {
  require not span.is_empty()

  placed(document, span, end).0
}

// Takes hold of the nearer handle, if it's within reach.
pub fn grab(document: Document, span: Span, finger: Point, reach: Distance) -> (End, Grip)? {
  if span.is_empty() { return none }
  (start, start_aim) = placed(document, span, :start)
  (end, end_aim) = placed(document, span, :end)
  (to_start, to_end) = (start.distance_to(finger), end.distance_to(finger))
  if min(to_start, to_end) > reach { return none }

  (which, aim) = if to_start < to_end { (End.start, start_aim) } else { (End.end, end_aim) }
  y = height_on_line(document, character_at(span, which), aim)
  (which, Grip { right: aim.x - finger.x, down: y - finger.y })
}

// The middle of a line that has a drop cap belongs to a line beside that. Its own text is at the
// top.
fn height_on_line(document: Document, character: Size, aim: Point) -> F64 {
  line = document.layout.line_of(character)
  if line_start_at(document, aim) == line.span.start { return aim.y }
  near_top = Point { ..aim, y: middle(line.rect.top, middle(line.rect.top, aim.y)) }
  if line_start_at(document, near_top) == line.span.start { near_top.y } else { aim.y }
}

fn line_start_at(document: Document, point: Point) -> Size? {
  document.layout.line(try document.layout.line_at(point)).span.start
}

fn character_at(span: Span, end: End) -> Size {
  require not span.is_empty()

  if end is :start { span.start } else { span.end - 1 }
}

fn Handle.distance_to(self, point: Point) -> F64 {
  point.distance_to(Point { x: @x, y: min(max(point.y, @top), @bottom) })
}

// Returns a handle, and a point that picks the place where it stands. That's a little inside its
// character, because where two directions meet, the edge itself stands for two places.
fn placed(document: Document, span: Span, end: End) -> (Handle, Point) {
  require not span.is_empty()

  (rect, direction) = document.character_box(character_at(span, end))
  Rect { left, top, right, bottom } = rect
  x = if (end is :start) == (direction is :left_to_right) { left } else { right }
  inside = x + (middle(left, right) - x) / 16.0
  (Handle { x, top, bottom, direction }, Point { x: inside, y: middle(top, bottom) })
}
