// What a caller reports about its pointers, and the settings for reading that.

import ./geometry { Point }

pub data PointerEvent {
  action: Action,
  // In the same coordinates as the characters, so with any scrolling taken into account.
  point: Point,
  // Since any fixed moment, such as the program's start.
  time: Duration,
  pointer: Pointer = :mouse,
  // Whether Shift is held, which makes a mouse click extend the selection.
  is_extending: Bool = false,
}

// A finger has a number that tells it from the others that are down.
pub type Pointer = mouse | finger(Int)

// `cancel` ends a press without using its point, as when a finger starts to scroll the view.
pub type Action = down | move | up | cancel

pub type Distance = F64 where it >= 0.0

// The distances suit coordinates in logical pixels.
pub data Options {
  // The longest time from one press to the next in a double or triple click.
  multi_click_time: Duration = 500ms,
  // How long a finger has to rest to select a word.
  long_press_time: Duration = 500ms,
  // How far a mouse or a finger may stray and still be in the same place.
  mouse_slop: Distance = 4.0,
  finger_slop: Distance = 16.0,
  // How far from a handle's bar a finger can take hold of it.
  handle_reach: Distance = 24.0,
  // How far above or below the text a pointer may stray before it picks the start or the end.
  edge_slop: Distance = 16.0,
}

// Whether an event is near enough to an earlier point that its pointer hasn't really moved.
pub fn is_still_at(origin: Point, event: PointerEvent, options: Options) -> Bool {
  slop = if event.pointer is :mouse { options.mouse_slop } else { options.finger_slop }
  origin.distance_to(event.point) <= slop
}

// The same, for the claims.
pub spec fn is_within_slop(event: PointerEvent, origin: Point, options: Options) -> Bool {
  origin.distance_to(event.point) <= match event.pointer {
    :mouse => options.mouse_slop
    :finger(_) => options.finger_slop
  }
}
