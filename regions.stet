// Finds the line that a pointer picks, by narrowing down to a column, or a row and a cell, first.
// It also finds the line that a step leads to.

import ./blocks { Frame }
import ./geometry { Miss, Point, Rect, bounds, distance, hull, miss }
import ./grid { Grid }
import ./placed { PlacedLine }
import ./places { Way }
import ./spans { Span }
import ./specs/margins { is_nearest, reach }
import ./specs/rows { may_pick_cell }

pub type Region { pub readonly rect: Rect, content: Content } where rect.is_valid()
  claim if @content is :table(grid, parts) { identical(grid.cells, rects_of(parts)) }

// A group is never empty, so every region leads to a line.
type Content = line(Size) | group(Arrangement, Parts, Home?) | table(Grid, Parts)
type Parts = List<Region> where it.size > 0

// The lines of a column are stacked, columns are side by side, and the cells of a table are tiled.
pub type Arrangement = stacked | side_by_side | tiled

// A column that has something to select, and the characters that it has. A far pointer keeps to it.
pub data Home { span: Span, source: ProofOnly<Frame> }

// The number of a pointer's nearest line, and the innermost home around that, if any.
pub data Nearest { line: Size, home: Home? }

pub fn Region.line(rect: Rect, number: Size) -> Region { Region { rect, content: :line(number) } }

// Returns none if there are no parts. Without a frame, the group is as large as its parts.
pub fn Region.group(
  arrangement: Arrangement,
  take parts: List<Region>,
  frame: Rect? = none,
  home: Home? = none,
) -> Region? {
  claim (result is none) == parts.is_empty()
  claim if result is some(group) {
    identical(some(group.rect), frame else hull(rects_of(parts))) and every point: Point {
      every number: Size {
        if group.may_pick(point, number) {
          any part in parts {
            is_nearest(part.rect, rects_of(parts), arrangement, point)
              and part.may_pick(point, number)
          }
        }
      }
    }
  }

  if parts.is_empty() { return none }
  rect = try (frame else bounds(parts.map(part => part.rect)))
  Region { rect, content: :group(arrangement, parts, home) }
}

// The parts are the grid's cells. Returns none if there aren't any.
pub fn Region.table(take grid: Grid, take parts: List<Region>) -> Region? {
  proved require identical(grid.cells, rects_of(parts))

  claim identical(result?.rect, hull(grid.cells))
  claim if result is some(table) {
    every point: Point {
      every number: Size {
        if table.may_pick(point, number) {
          any part in parts {
            may_pick_cell(part.rect, grid.source, point) and part.may_pick(point, number)
          }
        }
      }
    }
  }

  if parts.is_empty() { return none }
  Region { rect: try bounds(grid.cells), content: :table(grid, parts) }
}

pub fn Region.search(self, point: Point) -> Nearest {
  claim @may_pick(point, result.line) and @houses(result.line, result.home)

  match @content {
    :line(line) => Nearest { line, home: none }
    :group(arrangement, parts, own) => {
      inner = parts[nearest(parts, part => part.rect, arrangement, point)].search(point)
      Nearest { line: inner.line, home: inner.home else own }
    }
    :table(grid, parts) => {
      cells = grid.candidates(point)
      rects = cells.map(cell => grid.cells[cell])
      parts[cells[nearest(rects, rect => rect, :tiled, point)]].search(point)
    }
  }
}

// What a run of line steps keeps to: the x that it began with, and which side of that it takes
// where two cells meet there.
pub data Track { x: F64, keeps_left: Bool }

// Returns the track of a run that begins at x on a line.
pub fn Region.track_from(self, line: Size, x: F64) -> Track {
  Track { x, keeps_left: @cell_with_side_at(line, x) is some(cell) and cell.left < x }
}

// Returns the innermost cell around a line that has its own left or right side at x.
fn Region.cell_with_side_at(self, line: Size, x: F64) -> Rect? {
  match @content {
    :line(_) => none
    :group(_, parts, _) => parts[part_with(parts, line)].cell_with_side_at(line, x)
    :table(_, parts) => {
      cell = parts[part_with(parts, line)]
      if cell.cell_with_side_at(line, x) is some(inner) { return inner }
      if cell.rect.left == x or cell.rect.right == x { cell.rect } else { none }
    }
  }
}

// Returns the first line here that's beyond `from` and has something to select, as a step along the
// track comes to them. The step may begin inside this region, or outside it.
pub fn Region.next_line(self, lines: [PlacedLine], from: Size, way: Way, track: Track) -> Size? {
  claim if result is some(number) { is_beyond(number, from, way) }

  match @content {
    :line(number) => {
      if is_beyond(number, from, way) and not lines[number].span.is_empty() { number } else { none }
    }
    :group(_, parts, _) => {
      var at: Int = part_with(parts, from)
      while parts.get(at) is some(part) {
        if part.next_line(lines, from, way, track) is some(number) { return number }
        at += way.sign
      }

      none
    }
    :table(grid, parts) => {
      own = part_with(parts, from)
      var row: Int = grid.row_of(own)

      // A cell is left for another row, and never for its neighbor.
      if @first_line() <= from <= @last_line() {
        if parts[own].next_line(lines, from, way, track) is some(number) { return number }
        row += way.sign
      }

      while grid.listed_in(row) is some(cells) {
        if enter_row(parts[cells.start..cells.end], lines, from, way, track) is some(number) {
          return number
        }

        row += way.sign
      }

      none
    }
  }
}

fn is_beyond(line: Size, from: Size, way: Way) -> Bool {
  if way is :forward { line > from } else { line < from }
}

// A row is entered by the cell that's nearest to the track, of those with something to select.
fn enter_row(cells: [Region], lines: [PlacedLine], from: Size, way: Way, track: Track) -> Size? {
  claim if result is some(number) { is_beyond(number, from, way) }

  takes_left = track.keeps_left and cells.any(cell => cell.rect.left == track.x)
  var best: ((Bool, Miss), Size)? = none
  for cell in cells {
    Rect { left, right, .. } = cell.rect
    is_on_its_side = takes_left and left < track.x and right == track.x
    rank = (not is_on_its_side, miss(left, right, track.x))
    if best is some((least, _)) and least <= rank { continue }
    if cell.next_line(lines, from, way, track) is some(number) { best = (rank, number) }
  }

  best?.1
}

// Returns the part that has a line, or else the first or last if the line is before or after them.
fn part_with(parts: [Region], line: Size) -> Size {
  parts[1..].partition_point(part => part.first_line() <= line)
}

fn Region.first_line(self) -> Size {
  match @content {
    :line(number) => number
    :group(_, parts, _) | :table(_, parts) => parts[0].first_line()
  }
}

fn Region.last_line(self) -> Size {
  match @content {
    :line(number) => number
    :group(_, parts, _) | :table(_, parts) => parts[parts.size - 1].last_line()
  }
}

// Among stacked parts, only height decides which is nearest, so a short line is picked from
// anywhere beside it. Sideways distance settles ties. Where lines overlap, `sprawl` does, so
// that a tall line can't hide one inside it. For columns, the two directions swap. For a row's
// cells both count, or one that spans rows would win from anywhere in the gap between them.
fn nearest<T>(parts: [T], rect_of: fn(T) -> Rect, arrangement: Arrangement, point: Point) -> Size {
  claim result < parts.size
    and is_nearest(rect_of(parts[result]), parts.map(part => rect_of(part)), arrangement, point)

  var best = parts.find_min_by(part => gap(rect_of(part), arrangement, point))
    else panic("a group has parts")

  least = gap(rect_of(parts[best]), arrangement, point)
  for index in best + 1..parts.size {
    rect = rect_of(parts[index])
    if gap(rect, arrangement, point) == least
        and tie_rank(rect, arrangement, point)
          < tie_rank(rect_of(parts[best]), arrangement, point) {
      best = index
    }
  }

  best
}

fn gap(rect: Rect, arrangement: Arrangement, point: Point) -> F64 {
  claim if rect.is_valid() { result == reach(rect, arrangement, point) }

  down = distance(rect.top, rect.bottom, point.y)
  across = distance(rect.left, rect.right, point.x)
  match arrangement {
    :stacked => down
    :side_by_side => across
    :tiled => down + across
  }
}

fn tie_rank(rect: Rect, arrangement: Arrangement, point: Point) -> (Miss, Miss, (F64, F64)) {
  Rect { left, top, right, bottom } = rect
  (across, down) = (miss(left, right, point.x), miss(top, bottom, point.y))
  match arrangement {
    :stacked => (down, across, sprawl(top, bottom, point.y))
    :side_by_side => (across, down, sprawl(left, right, point.x))
    :tiled => ((0.0, down.1, 0.0), across, (down.2, 0.0))
  }
}

// A key that sorts intervals by how near their far edge is, and then by size. So one comes before
// any that it lies inside, and two of the same size share their overlap evenly.
fn sprawl(low: F64, high: F64, at: F64) -> (F64, F64) { (max(at - low, high - at), high - low) }

// Whether the line can be reached by taking a nearest part at every level.
pub spec fn Region.may_pick(self, point: Point, line_number: Int) -> Bool {
  match @content {
    :line(number) => number == line_number
    :group(arrangement, parts, _) => any part in parts {
      is_nearest(part.rect, rects_of(parts), arrangement, point)
        and part.may_pick(point, line_number)
    }
    :table(grid, parts) => any part in parts {
      may_pick_cell(part.rect, grid.source, point) and part.may_pick(point, line_number)
    }
  }
}

// Whether it has a line, and this is the innermost of its homes that's around that.
pub spec fn Region.houses(self, line_number: Int, home: Home?) -> Bool {
  match @content {
    :line(number) => number == line_number and home is none
    :group(_, parts, own) => any part in parts {
      (part.houses(line_number, home) and (home is not none or own is none))
        or (part.houses(line_number, none) and identical(home, own))
    }
    :table(_, parts) => any part in parts { part.houses(line_number, home) }
  }
}

pub spec fn rects_of(parts: [Region]) -> [Rect] { parts.map(part => part.rect) }
