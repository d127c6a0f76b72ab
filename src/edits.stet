// Changes to a block of cells. Each makes a new table, so one that's refused can't be half done.
part edits_smoothing

import ./axis { Axis }
import ./block { Block, Cell }
import ./calibration { Calibration, Direction, has_shape, is_in_range }
import ./scale { Amount, OutOfRange, Stored, is_nearest, nearest }

pub type Change = set(i128) | add(steps: Int) | multiply(factor: Amount) | smooth(Direction)

pub data CellOutOfRange { place: Text, reason: OutOfRange }

CellOutOfRange is Shown {
  fn text(self) -> Text { "at {@place}, {@reason}" }
}

// Moves a value halfway to the straight line between its neighbors. That allows for uneven points,
// so a straight ramp isn't bent.
fn smoothed(axis: Axis, index: Size, before: Stored, value: Stored, after: Stored) -> i128 {
  require 0 < index < axis.size() - 1
  claim is_smoothed(result, axis, index, before, value, after)

  (back, ahead) = (i128(axis.gap(index - 1)), i128(axis.gap(index)))
  nearest(value * (back + ahead) + before * ahead + after * back, 2 * (back + ahead))
}

spec fn is_smoothed(
  smooth: Int,
  axis: Axis,
  index: Int,
  before: Int,
  value: Int,
  after: Int,
) -> Bool {
  (from, at, to) = (axis.points[index - 1], axis.points[index], axis.points[index + 1])
  line = before * (to - from) + (after - before) * (at - from)
  is_nearest(smooth, value * (to - from) + line, 2 * (to - from))
}

// What a change would make of one cell, before its range is checked.
fn proposed(map: Calibration, change: Change, row: Size, column: Size) -> i128 {
  require row < map.pedal.size(), column < map.speed.size()
  spec was = map.cells[row][column]
  claim never panics
  claim match change {
    :set(wanted) => result == wanted
    :add(steps) => result == was + steps
    :multiply(factor) => is_nearest(result, was * factor.units, 10_000_000_000)
    :smooth(:pedal) => if row == 0 or row == map.pedal.points.size - 1 {
      result == was
    } else {
      is_smoothed(
        result,
        map.pedal,
        row,
        map.cells[row - 1][column],
        was,
        map.cells[row + 1][column],
      )
    }
    :smooth(:speed) => if column == 0 or column == map.speed.points.size - 1 {
      result == was
    } else {
      is_smoothed(
        result,
        map.speed,
        column,
        map.cells[row][column - 1],
        was,
        map.cells[row][column + 1],
      )
    }
  }

  (cells, value) = (map.cells, map.cells[row][column])
  match change {
    :set(wanted) => wanted
    :add(steps) => i128(value) + steps
    :multiply(factor) => nearest(i128(value) * factor.units, Amount(1).units)
    :smooth(:pedal) if 0 < row < map.pedal.size() - 1 =>
      smoothed(map.pedal, row, cells[row - 1][column], value, cells[row + 1][column])
    :smooth(:speed) if 0 < column < map.speed.size() - 1 =>
      smoothed(map.speed, column, cells[row][column - 1], value, cells[row][column + 1])
    // The ends stay put, so that smoothing can't make a released pedal brake.
    :smooth(_) => value
  }
}

// Says that `cells` has the change in the part of the block that comes before a row and a column.
spec fn is_changed_up_to(
  cells: [List<Stored>],
  map: Calibration,
  block: Block,
  change: Change,
  next: (Int, Int),
) -> Bool {
  has_shape(cells, map.pedal.points.size, map.speed.points.size)
    and every row in 0..map.pedal.points.size {
      every column in 0..map.speed.points.size {
        is_done = block.has(row, column) and (row < next.0 or (row == next.0 and column < next.1))
        cells[row][column]
          == if is_done { proposed(map, change, row, column) } else { map.cells[row][column] }
      }
    }
}

pub fn apply(map: Calibration, block: Block, change: Change) -> Calibration {
  require block.bottom < map.pedal.size(), block.right < map.speed.size()
  claim succeeds == every row in block.top..=block.bottom {
    every column in block.left..=block.right {
      map.pressure.min <= proposed(map, change, row, column) <= map.pressure.max
    }
  }

  claim if succeeds {
    every row in 0..map.pedal.points.size {
      every column in 0..map.speed.points.size {
        is_inside = block.top <= row <= block.bottom and block.left <= column <= block.right
        result.cells[row][column]
          == if is_inside { proposed(map, change, row, column) } else { map.cells[row][column] }
      }
    }
  }

  claim if succeeds {
    result.pedal == map.pedal and result.speed == map.speed and result.pressure == map.pressure
  }

  claim if succeeds { not result.is_reviewed }

  var cells = map.cells
  for row in block.top..block.bottom + 1 {
    // The rows above are done, and none was refused.
    invariant is_in_range(cells, map.pressure)
      and is_changed_up_to(cells, map, block, change, (row, block.left))

    for column in block.left..block.right + 1 {
      // The prover can sometimes find these by itself, but only after a long search.
      invariant is_in_range(cells, map.pressure)
        and is_changed_up_to(cells, map, block, change, (row, column))

      value = proposed(map, change, row, column)
      cells[row][column] = map.pressure.checked(value) catch reason {
        fail CellOutOfRange { place: map.place(Cell { row, column }), reason }
      }
    }
  }

  Calibration.new(map.pedal, map.speed, map.pressure, cells)
}
