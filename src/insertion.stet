// New axis points. Their cells follow the response that was there, to the nearest step. Beyond the
// end of an axis they repeat its last cells, since extending the slope could leave the range.
import ./axis { Axis }
import ./calibration { Calibration, Direction }
import ./response {
  Position, axis_points_give_their_cell, more_pedal_never_brakes_less, pressure_at,
}
import ./scale { Stored }

pub spec fn closest_on(axis: Axis, point: Stored) -> Stored {
  if point < axis.first() {
    axis.first()
  } else if point > axis.last() {
    axis.last()
  } else {
    point
  }
}

pub fn add_point(map: Calibration, direction: Direction, point: Stored) -> Calibration {
  match direction {
    :pedal => add_pedal_point(map, point)
    :speed => add_speed_point(map, point)
  }
}

pub fn add_pedal_point(map: Calibration, point: Stored) -> Calibration {
  claim succeeds == map.pedal.can_insert(point)
  claim if succeeds {
    at = map.pedal.place_for(point)
    result.pedal == map.pedal.with_point(point)
      and result.cells[..at] == map.cells[..at]
      and result.cells[at + 1..] == map.cells[at..]
      and result.speed == map.speed
      and result.pressure == map.pressure
      and not result.is_reviewed
  }

  claim if succeeds {
    every column, speed in map.speed.points {
      result.cells[map.pedal.place_for(point)][column]
        == pressure_at(map, Position { pedal: closest_on(map.pedal, point), speed })
    }
  }

  // It neither makes a reversal nor hides one.
  claim if succeeds { result.has_no_reversal() == map.has_no_reversal() }

  axis = map.pedal.with_point(point)
  pedal = point.clamp(map.pedal.first(), map.pedal.last())
  var cells = map.cells
  cells.insert(
    map.pedal.place_for(point),
    List.filled_by(map.speed.size(), column => pressure_at(map, Position {
      pedal,
      speed: map.speed.points[column],
    })),
  )
  prove every column in 0..map.speed.points.size {
    fits_its_column(map, pedal, column, cells[map.pedal.place_for(point)][column])
  } by {
    response_fits_its_column(map, pedal, column)
  }

  Calibration.new(axis, map.speed, map.pressure, cells)
}

pub fn add_speed_point(map: Calibration, point: Stored) -> Calibration {
  claim succeeds == map.speed.can_insert(point)
  claim if succeeds {
    at = map.speed.place_for(point)
    result.speed == map.speed.with_point(point)
      and result.pedal == map.pedal
      and result.pressure == map.pressure
      and not result.is_reviewed
      and every row in 0..map.cells.size {
        result.cells[row][..at] == map.cells[row][..at]
          and result.cells[row][at + 1..] == map.cells[row][at..]
      }
  }

  claim if succeeds {
    every row, pedal in map.pedal.points {
      result.cells[row][map.speed.place_for(point)]
        == pressure_at(map, Position { pedal, speed: closest_on(map.speed, point) })
    }
  }

  claim if succeeds { result.has_no_reversal() == map.has_no_reversal() }

  axis = map.speed.with_point(point)
  speed = point.clamp(map.speed.first(), map.speed.last())
  column = map.speed.place_for(point)
  var cells = map.cells
  for row in 0..cells.size {
    cells[row].insert(column, pressure_at(map, Position { pedal: map.pedal.points[row], speed }))
  }

  prove every row in 1..cells.size {
    if map.has_no_reversal() { cells[row - 1][column] <= cells[row][column] }
  } by {
    more_pedal_never_brakes_less(
      map,
      Position { pedal: map.pedal.points[row - 1], speed },
      Position { pedal: map.pedal.points[row], speed },
    )
  }

  Calibration.new(map.pedal, axis, map.pressure, cells)
}

// Says that if a table has no reversal, a pressure at this pedal travel wouldn't make one.
spec fn fits_its_column(map: Calibration, pedal: Int, column: Int, pressure: Int) -> Bool {
  not map.has_no_reversal() or every row, other in map.pedal.points {
    (other > pedal or map.cells[row][column] <= pressure)
      and (other < pedal or map.cells[row][column] >= pressure)
  }
}

proof fn response_fits_its_column(map: Calibration, pedal: Stored, column: Size) {
  require map.pedal.covers(pedal), column < map.speed.points.size

  spec at = Position { pedal, speed: map.speed.points[column] }
  claim fits_its_column(map, pedal, column, pressure_at(map, at))

  if map.has_no_reversal() {
    spec pressure = pressure_at(map, at)
    prove every row, other in map.pedal.points {
      (other > pedal or map.cells[row][column] <= pressure)
        and (other < pedal or map.cells[row][column] >= pressure)
    } by {
      axis_points_give_their_cell(map, row, column)
      if other <= pedal {
        more_pedal_never_brakes_less(map, Position { ..at, pedal: other }, at)
      }

      if other >= pedal {
        more_pedal_never_brakes_less(map, at, Position { ..at, pedal: other })
      }
    }
  }
}
