// The pressure that a table requests between its cells.
part response_corners, response_order

import ./axis { Axis }
import ./block { Cell }
import ./calibration { Calibration }
import ./scale { Stored, is_nearest, nearest, rounding_keeps_bounds }

// A place on the two axes, in their stored integers.
pub data Position { pedal: Stored, speed: Stored }

pub fn cell_position(map: Calibration, cell: Cell) -> Position {
  Position { pedal: map.pedal.points[cell.row], speed: map.speed.points[cell.column] }
}

pub fn is_inside(map: Calibration, at: Position) -> Bool {
  map.pedal.covers(at.pedal) and map.speed.covers(at.speed)
}

// A row's two cells from `column`, each weighted by the distance from the speed to the other.
spec fn row_total(map: Calibration, row: Int, column: Int, speed: Int) -> Int {
  map.cells[row][column] * (map.speed.points[column + 1] - speed)
    + map.cells[row][column + 1] * (speed - map.speed.points[column])
}

// Says that a pressure is the rounded, weighted average of the four cells from `row` and `column`.
spec fn is_bilinear(pressure: Int, map: Calibration, at: Position, row: Int, column: Int) -> Bool {
  (from, to) = (map.pedal.points[row], map.pedal.points[row + 1])
  total = row_total(map, row, column, at.speed) * (to - at.pedal)
    + row_total(map, row + 1, column, at.speed) * (at.pedal - from)
  is_nearest(
    pressure,
    total,
    (to - from) * (map.speed.points[column + 1] - map.speed.points[column]),
  )
}

// Interpolates along both axes, and rounds only once.
pub fn pressure_at(map: Calibration, at: Position) -> Stored {
  require is_inside(map, at)
  claim never panics
  claim is_bilinear(result, map, at, map.pedal.segment(at.pedal), map.speed.segment(at.speed))
  claim map.pressure.min <= result <= map.pressure.max

  (row, column) = (map.pedal.segment(at.pedal), map.speed.segment(at.speed))
  (height, width) = (map.pedal.gap(row), map.speed.gap(column))
  upper = map.speed.blend(column, at.speed, map.cells[row][column], map.cells[row][column + 1])
  lower =
    map.speed.blend(column, at.speed, map.cells[row + 1][column], map.cells[row + 1][column + 1])
  total = map.pedal.blend(row, at.pedal, upper, lower)
  pressure = nearest(total, i128(height) * width)

  spec (low, high) = (map.pressure.min, map.pressure.max)
  proof blend_is_between(map.pedal, row, at.pedal, upper, lower, low * width, high * width)
  proof rounding_keeps_bounds(pressure, total, height * width, low, high)
  Int(pressure)
}

// The table's response, or none where its axes don't reach.
pub fn pressure_if_inside(map: Calibration, at: Position) -> Stored? {
  if is_inside(map, at) { pressure_at(map, at) } else { none }
}

proof fn blend_is_between(
  axis: Axis,
  segment: Size,
  position: Int,
  start: Int,
  end: Int,
  low: Int,
  high: Int,
) {
  require segment + 1 < axis.points.size

  spec (from, to) = (axis.points[segment], axis.points[segment + 1])

  require from <= position <= to, low <= start <= high, low <= end <= high

  claim low * (to - from) <= start * (to - position) + end * (position - from) <= high * (to - from)
}

pub proof fn axis_points_give_their_cell(map: Calibration, row: Size, column: Size) {
  require row < map.pedal.points.size, column < map.speed.points.size

  spec at = Position { pedal: map.pedal.points[row], speed: map.speed.points[column] }
  claim is_inside(map, at) and pressure_at(map, at) == map.cells[row][column]

  spec (top, left) = (map.pedal.segment(at.pedal), map.speed.segment(at.speed))
  spec (height, width) = (map.pedal.gap(top), map.speed.gap(left))
  spec cell = map.cells[row][column]

  // The cell is a corner of its patch, so it has all of the weight.
  prove row == top or row == top + 1
  prove column == left or column == left + 1  // and likewise across
  prove is_nearest(pressure_at(map, at), cell * width * height, height * width)

  // A whole number rounds to itself.
  rounding_keeps_bounds(pressure_at(map, at), cell * width * height, height * width, cell, cell)
}
