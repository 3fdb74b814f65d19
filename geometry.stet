// Points and rectangles, in whatever unit the caller draws in. x grows rightward and y downward.

pub data Point { x: F64, y: F64 } where x.is_finite() and y.is_finite()

pub data Rect { left: F64, top: F64, right: F64, bottom: F64 }

// Whether the edges are finite and in order. A rectangle may have no width or no height.
pub fn Rect.is_valid(self) -> Bool { is_interval(@left, @right) and is_interval(@top, @bottom) }

fn is_interval(low: F64, high: F64) -> Bool { low.is_finite() and high.is_finite() and low <= high }

// A rectangle isn't finite, or its edges are in the wrong order.
pub data BadRect { rect: Rect }

BadRect is Shown {
  fn text(self) -> Text {
    Rect { left, top, right, bottom } = @rect
    "the rectangle from ({left}, {top}) to ({right}, {bottom}) isn't finite, or is inside out"
  }
}

pub fn check(rect: Rect) {
  if not rect.is_valid() { fail BadRect { rect } }
}

// Whether a point is inside, or on an edge.
pub fn Rect.has(self, point: Point) -> Bool {
  @left <= point.x <= @right and @top <= point.y <= @bottom
}

// Returns the smallest rectangle that holds both.
pub fn Rect.union(self, other: Rect) -> Rect {
  Rect {
    left: min(@left, other.left),
    top: min(@top, other.top),
    right: max(@right, other.right),
    bottom: max(@bottom, other.bottom),
  }
}

// Returns the smallest rectangle that holds them all, or none if there aren't any.
pub fn bounds(rects: [Rect]) -> Rect? {
  claim identical(result, hull(rects))

  var all = try rects.first()
  for at in 1..rects.size { all = all.union(rects[at]) }
  all
}

// What the claims mean by that.
pub spec fn hull(rects: [Rect]) -> Rect? {
  claim (result is none) == rects.is_empty()

  last = rects.last() else return none
  earlier = hull(rects[..rects.size - 1]) else return last
  Rect {
    left: min(earlier.left, last.left),
    top: min(earlier.top, last.top),
    right: max(earlier.right, last.right),
    bottom: max(earlier.bottom, last.bottom),
  }
}

pub proof fn hull_covers(rects: [Rect]) {
  require every rect in rects { rect.is_valid() }

  claim if hull(rects) is some(whole) {
    whole.is_valid() and every rect in rects { covers(whole, rect) }
  }
}

pub spec fn covers(outer: Rect, inner: Rect) -> Bool {
  outer.left <= inner.left
    and inner.right <= outer.right
    and outer.top <= inner.top
    and inner.bottom <= outer.bottom
}

// How far a coordinate is outside an interval.
pub fn distance(low: F64, high: F64, at: F64) -> F64 {
  claim if is_interval(low, high) and at.is_finite() {
    result == max(max(low - at, at - high), 0.0)
  }

  if at < low { low - at } else if at > high { at - high } else { 0.0 }
}

// A key that sorts intervals from the nearest. Where two touch, their shared edge belongs to the
// second, as a pixel's does. From very far away the distances round to the same number, and then
// the nearer edge decides.
pub type Miss = (F64, Bool, F64)

pub fn miss(low: F64, high: F64, at: F64) -> Miss {
  edge = if at >= high { -high } else if at < low { low } else { -F64.infinity() }
  (distance(low, high, at), at >= high, edge)
}

// Each end is halved first, since their sum could overflow.
pub fn middle(low: F64, high: F64) -> F64 { low / 2.0 + high / 2.0 }

pub fn Point.distance_to(self, other: Point) -> F64 { (@x - other.x).hypot(@y - other.y) }
