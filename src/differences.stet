// How a table differs from its baseline. Cells are matched by their axis points and not by their
// indexes, so an inserted point doesn't make the cells after it look changed.
import ./block { Cell }
import ./calibration { Calibration }
import ./scale { Stored }

// Stored integers can only be compared if they mean the same in both tables.
pub fn is_comparable(baseline: Calibration, map: Calibration) -> Bool {
  baseline.pedal.scale == map.pedal.scale
    and baseline.speed.scale == map.speed.scale
    and baseline.pressure == map.pressure
}

// Returns none if the baseline lacks one of the cell's axis points.
pub fn baseline_value(baseline: Calibration, map: Calibration, cell: Cell) -> Stored? {
  row = try baseline.pedal.index_of(map.pedal.points[cell.row])
  column = try baseline.speed.index_of(map.speed.points[cell.column])
  baseline.cells[row][column]
}

// Says that the baseline has no cell with the same pedal travel, speed and pressure.
spec fn is_new_or_changed(baseline: Calibration, map: Calibration, cell: Cell) -> Bool {
  cell.row < map.pedal.points.size
    and cell.column < map.speed.points.size
    and every row in 0..baseline.pedal.points.size {
      every column in 0..baseline.speed.points.size {
        baseline.pedal.points[row] != map.pedal.points[cell.row]
          or baseline.speed.points[column] != map.speed.points[cell.column]
          or baseline.cells[row][column] != map.cells[cell.row][cell.column]
      }
    }
}

pub fn differs(baseline: Calibration, map: Calibration, cell: Cell) -> Bool {
  require cell.row < map.pedal.size(), cell.column < map.speed.size()
  claim result == is_new_or_changed(baseline, map, cell)

  baseline_value(baseline, map, cell) != map.at(cell)
}

pub fn differing_cells(baseline: Calibration, map: Calibration) -> List<Cell> {
  claim every cell: Cell { result.has(cell) == is_new_or_changed(baseline, map, cell) }
  claim result.all_distinct(cell => cell)

  var found = List<Cell>()
  for row in 0..map.pedal.size() {
    for column in 0..map.speed.size() {
      invariant every cell: Cell {
        is_passed = cell.row < row or (cell.row == row and cell.column < column)
        found.has(cell) == (is_new_or_changed(baseline, map, cell) and is_passed)
      }

      invariant found.all_distinct(cell => cell)

      if differs(baseline, map, Cell { row, column }) { found.push(Cell { row, column }) }
    }
  }

  found
}
