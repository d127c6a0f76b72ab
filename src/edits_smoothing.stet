// Smoothing is meant to tidy a table. This proves that it can't spoil one.
part of edits

pub proof fn smoothing_is_never_refused(map: Calibration, block: Block, direction: Direction) {
  require block.bottom < map.pedal.size(), block.right < map.speed.size()
  claim apply(map, block, :smooth(direction)) succeeds

  prove every row in 0..map.pedal.points.size {
    every column in 0..map.speed.points.size {
      map.pressure.min <= proposed(map, :smooth(direction), row, column) <= map.pressure.max
    }
  } by {
    smoothed_cell_is_in_range(map, direction, row, column)
  }
}

pub proof fn smoothing_along_the_pedal_makes_no_reversal(map: Calibration, block: Block) {
  require block.bottom < map.pedal.size(), block.right < map.speed.size()
  require map.has_no_reversal()
  claim if apply(map, block, :smooth(:pedal)) returns smooth { smooth.has_no_reversal() }

  prove every row in 1..map.pedal.points.size {
    every column in 0..map.speed.points.size { stay_in_order(map, row, column) }
  } by {
    neighbors_stay_in_order(map, row, column)
  }
}

// A value moves at most halfway to the lowest or the highest of the three, before it's rounded.
proof fn moves_halfway_at_most(
  smooth: Int,
  axis: Axis,
  index: Int,
  before: Int,
  value: Int,
  after: Int,
  low: Int,
  high: Int,
) {
  require 0 < index < axis.points.size - 1, is_smoothed(smooth, axis, index, before, value, after)
  require low <= before <= high, low <= after <= high
  claim value + low <= 2 * smooth <= value + high + 1

  spec (from, at, to) = (axis.points[index - 1], axis.points[index], axis.points[index + 1])
  spec line = before * (to - from) + (after - before) * (at - from)
  prove from < at < to
  prove low * (to - from) <= line <= high * (to - from)
}

proof fn smoothed_cell_is_in_range(
  map: Calibration,
  direction: Direction,
  row: Size,
  column: Size,
) {
  require row < map.pedal.points.size, column < map.speed.points.size

  spec smooth = proposed(map, :smooth(direction), row, column)
  spec (cells, low, high) = (map.cells, map.pressure.min, map.pressure.max)
  claim low <= smooth <= high

  if direction is :pedal and 0 < row < map.pedal.points.size - 1 {
    spec (before, after) = (cells[row - 1][column], cells[row + 1][column])
    moves_halfway_at_most(smooth, map.pedal, row, before, cells[row][column], after, low, high)
  }

  if direction is :speed and 0 < column < map.speed.points.size - 1 {
    spec (before, after) = (cells[row][column - 1], cells[row][column + 1])
    moves_halfway_at_most(smooth, map.speed, column, before, cells[row][column], after, low, high)
  }
}

// Says that a cell is no lower than the one above it, whichever of the two are smoothed.
spec fn stay_in_order(map: Calibration, row: Size, column: Size) -> Bool {
  max(map.cells[row - 1][column], proposed(map, :smooth(:pedal), row - 1, column))
    <= min(map.cells[row][column], proposed(map, :smooth(:pedal), row, column))
}

proof fn neighbors_stay_in_order(map: Calibration, row: Size, column: Size) {
  require map.has_no_reversal(), 0 < row < map.pedal.points.size, column < map.speed.points.size
  claim stay_in_order(map, row, column)

  spec (upper, lower) = (map.cells[row - 1][column], map.cells[row][column])
  if row > 1 {
    spec (smooth, above) =
      (proposed(map, :smooth(:pedal), row - 1, column), map.cells[row - 2][column])
    moves_halfway_at_most(smooth, map.pedal, row - 1, above, upper, lower, above, lower)
  }

  if row < map.pedal.points.size - 1 {
    spec (smooth, below) = (proposed(map, :smooth(:pedal), row, column), map.cells[row + 1][column])
    moves_halfway_at_most(smooth, map.pedal, row, upper, lower, below, upper, below)
  }
}
