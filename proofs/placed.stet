// Lemmas for the claims in placed.stet.

part of placed

proof fn run_is_apart(line: PlacedLine, span: Span, rect: Rect, room: Rect) {
  require line.is_run(rect, span) and line.is_clear_room(room, span)
  require every slot in line.slots {
    if line.is_clear_of(slot, span) { is_beside_slot(rect, slot) }
  }

  claim is_apart(rect, room)

  spec characters = line.source.characters
  prove every slot in line.slots {
    if slot.is_in(span) {
      is_above_or_below(room, line.rect)
        or (every each in characters { room.right <= each.rect.left })
        or (every each in characters { each.rect.right <= room.left })
        or (is_beside_slot(room, slot) and room.left < room.right and any each in characters {
          each.rect.left == room.left and each.rect.right == room.right
        })
    }
  } by {
    if slot.index is some(index) {
      prove is_clear(room, marks_on(line.source)[index - line.span.start])
    }
  }
}
