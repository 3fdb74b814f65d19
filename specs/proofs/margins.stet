// Lemmas for the claims in margins.stet.

part of margins

pub proof fn text_needs_lines(blocks: [Block]) {
  claim marks_in(blocks).is_empty() or not stacked_in(blocks).is_empty()

  prove every block in blocks { marks_of(block).is_empty() or not stacked(block).is_empty() } by {
    block_needs_lines(block)
  }
}

proof fn block_needs_lines(block: Block) {
  claim marks_of(block).is_empty() or not stacked(block).is_empty()

  match block {
    :stack(inner) => {
      prove every child in inner {
        marks_of(child).is_empty() or not stacked(child).is_empty()
      } by {
        block_needs_lines(child)
      }
    }
    :columns(columns) => {
      prove every column in columns {
        if has_text(column) { not stacked_in(column.blocks).is_empty() }
      } by {
        prove every child in column.blocks {
          marks_of(child).is_empty() or not stacked(child).is_empty()
        } by {
          block_needs_lines(child)
        }
      }
    }
    else => {}
  }
}

proof fn is_stacked(block: Block, rect: Rect, point: Point, line: Line) {
  claim if leads_to(block, rect, point, line) {
    any each in stacked(block) { identical(each, rect) }
  }

  if block is :stack(inner) {
    prove every child in inner {
      if leads_to(child, rect, point, line) {
        any each in stacked(child) { identical(each, rect) }
      }
    } by {
      is_stacked(child, rect, point, line)
    }
  }
}
