// How a table differs from its baseline. Cells are matched by their axis points and not by their
// indexes, so an inserted point doesn't make the cells after it look changed.
import ./axis { Axis, JumpLimit, MaxPoints }
import ./block { Cell }
import ./calibration { Calibration }
import ./scale { Stored }

pub type AxisChange =
  | inserted(Stored)
  | removed(Stored)
  | jump_limit(was: JumpLimit, now: JumpLimit)
  | room(was: MaxPoints?, now: MaxPoints?)

// Stored integers can only be compared if they mean the same in both tables.
pub fn is_comparable(baseline: Calibration, map: Calibration) -> Bool {
  baseline.pedal.scale == map.pedal.scale
    and baseline.speed.scale == map.speed.scale
    and baseline.pressure == map.pressure
}

// Returns none if the baseline lacks one of the cell's axis points.
pub fn baseline_value(baseline: Calibration, map: Calibration, cell: Cell) -> Stored? {
  row = try baseline.pedal.index_of(map.pedal.points[cell.row])
  column = try baseline.speed.index_of(map.speed.points[cell.column])
  baseline.cells[row][column]
}

// Says that the baseline has no cell with the same pedal travel, speed and pressure.
spec fn is_new_or_changed(baseline: Calibration, map: Calibration, cell: Cell) -> Bool {
  cell.row < map.pedal.points.size
    and cell.column < map.speed.points.size
    and every row in 0..baseline.pedal.points.size {
      every column in 0..baseline.speed.points.size {
        baseline.pedal.points[row] != map.pedal.points[cell.row]
          or baseline.speed.points[column] != map.speed.points[cell.column]
          or baseline.cells[row][column] != map.cells[cell.row][cell.column]
      }
    }
}

pub fn differs(baseline: Calibration, map: Calibration, cell: Cell) -> Bool {
  require cell.row < map.pedal.size(), cell.column < map.speed.size()
  claim result == is_new_or_changed(baseline, map, cell)

  baseline_value(baseline, map, cell) != map.at(cell)
}

pub fn differing_cells(baseline: Calibration, map: Calibration) -> List<Cell> {
  claim every cell: Cell { result.has(cell) == is_new_or_changed(baseline, map, cell) }
  claim result.all_distinct(cell => cell)

  var found = List<Cell>()
  for row in 0..map.pedal.size() {
    for column in 0..map.speed.size() {
      invariant every cell: Cell {
        is_passed = cell.row < row or (cell.row == row and cell.column < column)
        found.has(cell) == (is_new_or_changed(baseline, map, cell) and is_passed)
      }

      if differs(baseline, map, Cell { row, column }) { found.push(Cell { row, column }) }
    }
  }

  found
}

// Says that the table lacks the pedal point or the speed point of a cell of the baseline.
spec fn is_removed(baseline: Calibration, map: Calibration, cell: Cell) -> Bool {
  cell.row < baseline.pedal.points.size
    and cell.column < baseline.speed.points.size
    and not (map.pedal.points.has(baseline.pedal.points[cell.row])
      and map.speed.points.has(baseline.speed.points[cell.column]))
}

// These have the baseline's rows and columns, and not the table's.
pub fn removed_cells(baseline: Calibration, map: Calibration) -> List<Cell> {
  claim every cell: Cell { result.has(cell) == is_removed(baseline, map, cell) }
  claim result.all_distinct(cell => cell)

  var found = List<Cell>()
  for row in 0..baseline.pedal.size() {
    for column in 0..baseline.speed.size() {
      invariant every cell: Cell {
        is_passed = cell.row < row or (cell.row == row and cell.column < column)
        found.has(cell) == (is_removed(baseline, map, cell) and is_passed)
      }

      if map.pedal.index_of(baseline.pedal.points[row]) is none
          or map.speed.index_of(baseline.speed.points[column]) is none {
        found.push(Cell { row, column })
      }
    }
  }

  found
}

pub fn axis_changes(before: Axis, after: Axis) -> List<AxisChange> {
  claim every change: AxisChange {
    result.has(change) == match change {
      :inserted(point) => after.points.has(point) and not before.points.has(point)
      :removed(point) => before.points.has(point) and not after.points.has(point)
      :jump_limit(was, now) => was == before.jump_limit and now == after.jump_limit and was != now
      :room(was, now) => was == before.max_points and now == after.max_points and was != now
    }
  }

  claim result.all_distinct(change => change)

  var changes = points_only_in(after, before).map(point => AxisChange.inserted(point))
    + points_only_in(before, after).map(point => AxisChange.removed(point))
  if before.jump_limit != after.jump_limit {
    changes.push(:jump_limit(before.jump_limit, after.jump_limit))
  }

  if before.max_points != after.max_points {
    changes.push(:room(before.max_points, after.max_points))
  }

  changes
}

fn points_only_in(axis: Axis, other: Axis) -> List<Stored> {
  claim every point: Stored {
    result.has(point) == (axis.points.has(point) and not other.points.has(point))
  }

  claim result.all_distinct(point => point)

  axis.points.filter(point => other.index_of(point) is none)
}

// No difference of any kind can slip between the two lists.
pub proof fn nothing_listed_means_nothing_changed(baseline: Calibration, map: Calibration) {
  require is_comparable(baseline, map), differing_cells(baseline, map).is_empty()
  require axis_changes(baseline.pedal, map.pedal).is_empty()
  require axis_changes(baseline.speed, map.speed).is_empty()
  claim map.has_same_values(baseline)

  unchanged_axes_are_equal(baseline.pedal, map.pedal)
  unchanged_axes_are_equal(baseline.speed, map.speed)
  prove every row in 0..map.cells.size { map.cells[row] == baseline.cells[row] } by {
    prove every column in 0..map.speed.points.size {
      map.cells[row][column] == baseline.cells[row][column]
    } by {
      prove not differing_cells(baseline, map).has(Cell { row, column })
    }
  }
}

proof fn unchanged_axes_are_equal(before: Axis, after: Axis) {
  require before.scale == after.scale, axis_changes(before, after).is_empty()
  claim before == after

  same_members_sorted(before.points, after.points, (a, b) => a < b)
}
