// Lemmas for the claims in rows.stet.

part of rows

proof fn is_as_tall_as_its_cells(rows: [List<Rect>], number: Int) {
  require 0 <= number < rows.size and not rows[number].is_empty()
  require every other, cells in rows {
    other == number or every each in rows[number] { not spans_row(each, cells) }
  }

  claim hull(rows[number]) is some(room)
    and identical(row_top(rows, number), room.top)
    and identical(row_bottom(rows, number), room.bottom)

  prove identical(beyond(rows, number, number - 1), hull(rows[number]))
  prove identical(beyond(rows, number, number + 1), hull(rows[number]))
}

proof fn hull_is_tight(rects: [Rect]) {
  require every rect in rects { rect.is_valid() }

  claim if hull(rects) is some(whole) {
    (any rect in rects { rect.top == whole.top })
      and any rect in rects { rect.bottom == whole.bottom }
  }
}
