// Where a document's characters are drawn. It numbers them just as the transcript does.

part builder

import ./blocks { Block, Frame, Line }
import ./events { Distance }
import ./geometry { BadRect, Point, Rect, bounds, check, covers, hull }
import ./grid { Grid }
import ./placed { PlacedLine }
import ./places { Way }
import ./regions { Home, Nearest, Region, Track, rects_of }
import ./spans { Span }
import ./specs/far_pointers {
  is_home, is_reached, lies_in, lies_inside, rooms_in, rooms_of, way_beyond,
}
import ./specs/margins {
  any_has_text, cell_rects, column_rects, counted_rects, counts, text_needs_lines, is_pointed_at,
  leads_to, listed, may_pick, points_at_nothing, stacked, stacked_in, stands_for,
}
import ./specs/marks { Mark, are_highlights, line_rect, marks_in, marks_of, marks_on }

// The lines are in reading order. There's no root if there are no lines.
pub type Layout {
  lines: List<PlacedLine>,
  characters: Size,
  root: Region?,
  // All the room that the lines and cells take. It leaves out what a column has to spare.
  room: Rect?,
  pub readonly blocks: ProofOnly<List<Block>>,
}
  claim are_numbered(@lines, marks_in(@blocks))
  claim if @root is some(root) {
    picks_in(root, @lines, @blocks)
  } else {
    stacked_in(@blocks).is_empty()
  }
  claim @characters == marks_in(@blocks).size and identical(@room, hull(rooms_in(@blocks)))
  claim if @root is some(root) { is_housed(root, @lines, marks_in(@blocks), :stack(@blocks)) }

// What a pointer gets.
pub type Target =
  // The character that's nearest to it, on its nearest line.
  | near(character: Size)
  // The last character of its column, or the first, for a pointer that's far past the text.
  | far(character: Size, way: Way)
  // Its nearest line, which has nothing to select.
  | blank(line: Size)

pub fn Layout.new(blocks: [Block]) -> Layout fails BadRect {
  claim if succeeds { identical(result.blocks, blocks) }

  var builder = Builder {}
  root = Region.group(:stacked, builder.stack(blocks))
  Layout {
    lines: take builder.lines,
    characters: builder.characters,
    root,
    room: bounds(builder.rooms),
    blocks: proof_only(blocks),
  }
}

// A pointer is far if it's more than `slop` below or above the text. Returns none only if the
// document has no lines.
pub fn Layout.target_at(self, point: Point, slop: Distance) -> Target? {
  spec marks = marks_in(@blocks)
  spec beyond = way_beyond(@blocks, point, slop)

  claim match result {
    some(:near(index)) =>
      beyond is none and index < marks.size and is_pointed_at(@blocks, point, marks[index])
    some(:far(index, way)) =>
      beyond == way and index < marks.size and is_reached(@blocks, point, way, index)
    some(:blank(_)) | none =>
      points_at_nothing(@blocks, point) and (beyond is none or marks.is_empty())
  }

  claim if result is some(:blank(number)) {
    number < @lines.size and @lines[number].span.start <= marks.size
  }

  proof text_needs_lines(@blocks)
  Nearest { line, home } = (try @root).search(point)
  if @characters > 0 and @way_past(point, slop) is some(way) {
    prove lies_inside(:stack(@blocks), @lines[line].source, home?.source)
    prove is_home(@blocks, @lines[line].source, home?.span)
    text = home?.span else Span { start: 0, end: @characters }
    return :far(if way is :forward { text.end - 1 } else { text.start }, way)
  }

  if @lines[line].character_near(point.x) is some(index) { :near(index) } else { :blank(line) }
}

fn Layout.way_past(self, point: Point, slop: Distance) -> Way? {
  room = try @room
  if point.y - room.bottom > slop { return :forward }
  if room.top - point.y > slop { :back } else { none }
}

// Returns the number of a pointer's nearest line, however far away that is.
pub fn Layout.line_at(self, point: Point) -> Size? { @root?.search(point).line }

// Returns the track of a run of line steps that begins at x on a line.
pub fn Layout.track_from(self, line: Size, x: F64) -> Track {
  (@root else panic("there's a line, so there's a root")).track_from(line, x)
}

// Returns the number of the line that a line step leads to, or none if there's nowhere further.
pub fn Layout.next_line(self, from: Size, way: Way, track: Track) -> Size? {
  (try @root).next_line(@lines, from, way, track)
}

pub fn Layout.line(self, number: Size) -> read PlacedLine { @lines[number] }

pub fn Layout.line_number_of(self, character: Size) -> Size {
  @lines.partition_point(line => line.span.end <= character)
}

pub fn Layout.line_of(self, character: Size) -> read PlacedLine {
  spec marks = marks_in(@blocks)

  claim result.span.end <= marks.size
  claim if character < marks.size {
    result.span.has(character) and every index in result.span.start..result.span.end {
      identical(marks[index].line, result.source)
    }
  }

  @lines[@line_number_of(character)]
}

pub fn Layout.highlights(self, span: Span) -> List<Rect> {
  spec marks = marks_in(@blocks)

  claim if span.end <= marks.size { are_highlights(result, marks[span.start..span.end]) }

  var rects = List<Rect>()
  for at, line in @lines {
    invariant every done in @lines[..at] {
      every index in span.start..span.end {
        if done.span.start <= index < done.span.end {
          any rect in rects { covers(rect, marks[index].box()) }
        }
      }
    }

    prove every index in line.span.start..line.span.end {
      identical(marks[index], marks_on(line.source)[index - line.span.start])
    }

    if line.span.start < span.end and span.start < line.span.end {
      rects.append(line.highlights(span))
    }
  }

  prove every index, mark in marks {
    if span.start <= index < span.end {
      any rect in rects { covers(rect, mark.box()) }
    }
  }

  rects
}

// Whether the lines' spans number these characters in order, with none left out.
spec fn are_numbered(lines: [PlacedLine], marks: [Mark]) -> Bool {
  (every index in 0..marks.size {
    any line in lines { line.span.start <= index < line.span.end }
  })
    and (every j in 0..lines.size {
      every i in 0..j { lines[i].span.end <= lines[j].span.start }
    })
    and every line in lines {
      line.span.end <= marks.size
        and identical(marks[line.span.start..line.span.end], marks_on(line.source))
    }
}

// Whether a region only leads to lines which the caller's blocks allow.
spec fn picks_in(region: Region, lines: [PlacedLine], blocks: [Block]) -> Bool {
  every point: Point {
    every number: Size {
      if region.may_pick(point, number) {
        number < lines.size and may_pick(blocks, point, lines[number].source)
      }
    }
  }
}

// Whether each of a region's lines has the home that a block gives it, with that column's own
// characters.
spec fn is_housed(region: Region, lines: [PlacedLine], marks: [Mark], block: Block) -> Bool {
  every number: Size {
    every home: Home? {
      if region.houses(number, home) {
        number < lines.size
          and lies_inside(block, lines[number].source, home?.source)
          and if home is some(column) {
            column.span.start < column.span.end <= marks.size
              and identical(
                marks[column.span.start..column.span.end],
                marks_in(column.source.blocks),
              )
          }
      }
    }
  }
}
