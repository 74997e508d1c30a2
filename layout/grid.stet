// A growing set of points, sorted into square cells, so that those near a place are quick to find.
import ./plane { Point, distance }

// No map is this many cells across, since a cell is never much smaller than `min_width`.
const max_cell = 1 << 40

type Cell = Int where -max_cell <= it <= max_cell

pub type Grid { side: F64, cells: Map<(Int, Int), List<Point>> }

pub fn Grid.new(side: F64) -> Grid { Grid { side, cells: Map() } }

pub fn Grid.add(edit self, at: Point) {
  @cells.get_or_insert((@cell(at.x), @cell(at.y)), []).push(at)
}

// `reach` is at most the side of a cell.
pub fn Grid.has_within(self, at: Point, reach: F64) -> Bool {
  claim terminates
  claim never panics

  (column, row) = (@cell(at.x), @cell(at.y))
  for x in column - 1..=column + 1 {
    for y in row - 1..=row + 1 {
      points = @cells.get((x, y)) else continue
      if points.any(other => distance(at, other) <= reach) { return true }
    }
  }

  false
}

fn Grid.cell(self, coordinate: F64) -> Cell {
  (coordinate / @side).floor().to_int_clamped(-max_cell, max_cell)
}
