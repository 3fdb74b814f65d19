// Points and rectangles, in whatever unit the caller draws in. x grows rightward and y downward.

pub data Point { x: F64, y: F64 } where x.is_finite() and y.is_finite()

pub data Rect { left: F64, top: F64, right: F64, bottom: F64 }

// Whether the edges are finite and in order. A rectangle may have no width or no height.
pub fn Rect.is_valid(self) -> Bool { is_interval(@left, @right) and is_interval(@top, @bottom) }

fn is_interval(low: F64, high: F64) -> Bool { low.is_finite() and high.is_finite() and low <= high }

// Returns the smallest rectangle that holds both.
pub fn Rect.union(self, other: Rect) -> Rect {
  Rect {
    left: min(@left, other.left),
    top: min(@top, other.top),
    right: max(@right, other.right),
    bottom: max(@bottom, other.bottom),
  }
}

// Returns the smallest rectangle that holds them all, or none if there aren't any.
pub fn bounds(rects: [Rect]) -> Rect? {
  var all = try rects.first()
  for rect in rects { all = all.union(rect) }
  all
}
