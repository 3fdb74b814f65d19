// Lemmas for the claims in margins.stet.

part of margins

proof fn is_stacked(block: Block, rect: Rect, point: Point, line: Line) {
  claim if leads_to(block, rect, point, line) {
    any each in stacked(block) { identical(each, rect) }
  }

  if block is :stack(inner) {
    prove every child in inner {
      if leads_to(child, rect, point, line) {
        any each in stacked(child) { identical(each, rect) }
      }
    } by {
      is_stacked(child, rect, point, line)
    }
  }
}
