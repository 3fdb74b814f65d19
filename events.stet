// What a caller reports about its pointers, and the settings for reading that.

import ./geometry { Point }

pub data PointerEvent {
  action: Action,
  // In the same coordinates as the characters, so with any scrolling taken into account.
  point: Point,
  // Since any fixed moment, such as the program's start.
  time: Duration,
  // Whether Shift is held, which makes a click extend the selection.
  is_extending: Bool = false,
}

// `cancel` ends a press without using its point, as when the window loses the pointer.
pub type Action = down | move | up | cancel

pub type Distance = F64 where it >= 0.0

// The distances suit coordinates in logical pixels.
pub data Options {
  // The longest time from one press to the next in a double or triple click.
  multi_click_time: Duration = 500ms,
  // How far a mouse may stray and still be in the same place.
  mouse_slop: Distance = 4.0,
}
