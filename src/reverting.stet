// Putting cells back to the baseline.
import ./block { Block, Cell }
import ./calibration { Calibration, has_shape, is_in_range }
import ./differences
import ./response {
  Position, axis_points_give_their_cell, cell_position, is_inside, pressure_at, pressure_if_inside,
}
import ./scale { Stored }

pub data BeyondBaseline { place: Text }

BeyondBaseline is Shown {
  fn text(self) -> Text { "the baseline doesn't reach {@place}" }
}

spec fn position_of(map: Calibration, row: Int, column: Int) -> Position {
  Position { pedal: map.pedal.points[row], speed: map.speed.points[column] }
}

// Says that the baseline reaches the part of the block that comes before a row and a column, and
// that `cells` has its response there and the table's own values elsewhere.
spec fn is_back_up_to(
  cells: [List<Stored>],
  map: Calibration,
  baseline: Calibration,
  block: Block,
  next: (Int, Int),
) -> Bool {
  has_shape(cells, map.pedal.points.size, map.speed.points.size)
    and every row in 0..map.pedal.points.size {
      every column in 0..map.speed.points.size {
        at = position_of(map, row, column)
        if block.has(row, column) and (row < next.0 or (row == next.0 and column < next.1)) {
          is_inside(baseline, at) and cells[row][column] == pressure_at(baseline, at)
        } else {
          cells[row][column] == map.cells[row][column]
        }
      }
    }
}

// Each cell of the block becomes the baseline's response at its position.
pub fn put_back(map: Calibration, baseline: Calibration, block: Block) -> Calibration {
  require block.bottom < map.pedal.size(), block.right < map.speed.size()
  require differences.is_comparable(baseline, map)
  claim succeeds == every row in block.top..=block.bottom {
    every column in block.left..=block.right { is_inside(baseline, position_of(map, row, column)) }
  }

  claim if succeeds {
    every row in 0..map.pedal.points.size {
      every column in 0..map.speed.points.size {
        result.cells[row][column]
          == if block.has(row, column) {
            pressure_at(baseline, position_of(map, row, column))
          } else {
            map.cells[row][column]
          }
      }
    }
  }

  claim if succeeds {
    result.pedal == map.pedal and result.speed == map.speed and result.pressure == map.pressure
  }

  claim if succeeds { not result.is_reviewed }

  var cells = map.cells
  for row in block.top..block.bottom + 1 {
    // The rows above are back, and the baseline reached them all.
    invariant is_in_range(cells, map.pressure)
      and is_back_up_to(cells, map, baseline, block, (row, block.left))

    for column in block.left..block.right + 1 {
      invariant is_in_range(cells, map.pressure)
        and is_back_up_to(cells, map, baseline, block, (row, column))

      cell = Cell { row, column }
      cells[row][column] = pressure_if_inside(baseline, cell_position(map, cell))
        else fail BeyondBaseline { place: map.place(cell) }
    }
  }

  Calibration.new(map.pedal, map.speed, map.pressure, cells)
}

// This holds for any table with those values, so it doesn't matter whether the mark is on.
pub proof fn the_probe_shows_no_difference(
  map: Calibration,
  baseline: Calibration,
  block: Block,
  after: Calibration,
  cell: Cell,
) {
  require block.bottom < map.pedal.size(), block.right < map.speed.size()
  require differences.is_comparable(baseline, map), block.has(cell.row, cell.column)
  require put_back(map, baseline, block) returns reverted and after.has_same_values(reverted)

  spec at = position_of(map, cell.row, cell.column)
  claim is_inside(after, at) and is_inside(baseline, at)
  claim pressure_at(after, at) == pressure_at(baseline, at)

  axis_points_give_their_cell(after, cell.row, cell.column)
}

// How many cells differ between two tables of the same shape.
pub fn count_changed(before: Calibration, after: Calibration) -> Int {
  require before.pedal.size() == after.pedal.size(), before.speed.size() == after.speed.size()
  claim (result == 0) == (before.cells == after.cells)

  var count = 0
  for row in 0..before.pedal.size() {
    invariant count >= 0
      and (count == 0) == every above in 0..row { before.cells[above] == after.cells[above] }

    spec count_above = count
    for column in 0..before.speed.size() {
      invariant count >= count_above
        and (count == count_above)
          == every left in 0..column { before.cells[row][left] == after.cells[row][left] }

      if before.cells[row][column] != after.cells[row][column] { count += 1 }
    }
  }

  count
}

// It isn't enough that no cell differs, since a point may be missing, or a jump limit or room
// changed.
pub fn is_all_back(map: Calibration, baseline: Calibration) -> Bool {
  claim result == map.has_same_values(baseline)

  map.pedal == baseline.pedal
    and map.speed == baseline.speed
    and map.pressure == baseline.pressure
    and map.cells == baseline.cells
}
