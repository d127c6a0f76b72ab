// Smoothing is meant to tidy a table. This proves that it can't spoil one.
part of edits

pub proof fn smoothing_is_never_refused(map: Calibration, block: Block, direction: Direction) {
  require block.bottom < map.pedal.size(), block.right < map.speed.size()
  claim apply(map, block, :smooth(direction)) succeeds
}

pub proof fn smoothing_along_the_pedal_makes_no_reversal(map: Calibration, block: Block) {
  require block.bottom < map.pedal.size(), block.right < map.speed.size()
  require map.has_no_reversal()
  claim if apply(map, block, :smooth(:pedal)) returns smooth { smooth.has_no_reversal() }

  prove every row in 1..map.pedal.points.size {
    every column in 0..map.speed.points.size { stay_in_order(map, row, column) }
  } by {
    neighbors_stay_in_order(map, row, column)
  }
}

// A value moves at most halfway to the lowest or the highest of the three, before it's rounded.
proof fn moves_halfway_at_most(
  smooth: Int,
  axis: Axis,
  index: Int,
  before: Int,
  value: Int,
  after: Int,
  low: Int,
  high: Int,
) {
  require 0 < index < axis.points.size - 1, is_smoothed(smooth, axis, index, before, value, after)
  require low <= before <= high, low <= after <= high
  claim value + low <= 2 * smooth <= value + high + 1
}

// Says that a cell is no lower than the one above it, whichever of the two are smoothed.
spec fn stay_in_order(map: Calibration, row: Size, column: Size) -> Bool {
  max(map.cells[row - 1][column], proposed(map, :smooth(:pedal), row - 1, column))
    <= min(map.cells[row][column], proposed(map, :smooth(:pedal), row, column))
}

proof fn neighbors_stay_in_order(map: Calibration, row: Size, column: Size) {
  require map.has_no_reversal(), 0 < row < map.pedal.points.size, column < map.speed.points.size
  claim stay_in_order(map, row, column)

  spec (upper, lower) = (map.cells[row - 1][column], map.cells[row][column])

  // The upper cell can't rise past the middle of the two.
  if row > 1 {
    spec (smooth, above) =
      (proposed(map, :smooth(:pedal), row - 1, column), map.cells[row - 2][column])
    moves_halfway_at_most(smooth, map.pedal, row - 1, above, upper, lower, above, lower)
  }

  // Nor can the lower one fall past it.
  if row < map.pedal.points.size - 1 {
    spec (smooth, below) = (proposed(map, :smooth(:pedal), row, column), map.cells[row + 1][column])
    moves_halfway_at_most(smooth, map.pedal, row, upper, lower, below, upper, below)
  }
}
