// Finds the line that a pointer picks, by narrowing down to a column or a cell first.

import ./geometry { Point, Rect, bounds, middle, miss }

pub type Region { pub readonly rect: Rect, content: Content }

// A group is never empty, so every region leads to a line.
type Content = line(Size) | group(Arrangement, Parts)
type Parts = List<Region> where it.size > 0

// The lines of a column are stacked, columns are side by side, and the cells of a table are tiled.
pub type Arrangement = stacked | side_by_side | tiled

pub fn Region.line(rect: Rect, number: Size) -> Region { Region { rect, content: :line(number) } }

// Returns none if there are no parts. Without a frame, the group is as large as its parts.
pub fn Region.group(
  arrangement: Arrangement,
  take parts: List<Region>,
  frame: Rect? = none,
) -> Region? {
  if parts.is_empty() { return none }
  rect = try (frame else bounds(parts.map(part => part.rect)))
  Region { rect, content: :group(arrangement, parts) }
}

pub fn Region.line_at(self, point: Point) -> Size {
  match @content {
    :line(number) => number
    :group(arrangement, parts) => parts[nearest(parts, arrangement, point)].line_at(point)
  }
}

// Among stacked parts, only height decides which is nearest, so a short line is picked from
// anywhere beside it. Sideways distance settles ties, and where lines overlap, the nearer middle
// does. For columns, the two directions swap. For cells both count, or one that spans rows would
// win from anywhere in the gap between them.
fn nearest(parts: Parts, arrangement: Arrangement, point: Point) -> Size {
  found = parts.find_min_by(part => {
    Rect { left, top, right, bottom } = part.rect
    (across, down) = (miss(left, right, point.x), miss(top, bottom, point.y))
    match arrangement {
      :stacked => (down, across, (middle(top, bottom) - point.y).abs())
      :side_by_side => (across, down, (middle(left, right) - point.x).abs())
      :tiled => ((down.0 + across.0, down.1), across, 0.0)
    }
  })

  found else panic("a group has parts")
}
