// New axis points. Their cells follow the response that was there, to the nearest step. Beyond the
// end of an axis they repeat its last cells, since extending the slope could leave the range.
import ./calibration { Calibration }
import ./response { Position, pressure_at }
import ./scale { Stored }

pub fn add_pedal_point(map: Calibration, point: Stored) -> Calibration {
  claim succeeds == map.pedal.has_room_for(point)
  claim if succeeds {
    at = map.pedal.place_for(point)
    result.pedal == map.pedal.with_point(point)
      and result.cells[..at] == map.cells[..at]
      and result.cells[at + 1..] == map.cells[at..]
      and result.speed == map.speed
      and result.pressure == map.pressure
      and not result.is_reviewed
  }

  axis = map.pedal.with_point(point)
  pedal = point.clamp(map.pedal.first(), map.pedal.last())
  var cells = map.cells
  cells.insert(
    map.pedal.place_for(point),
    List.filled_by(map.speed.size(), column => pressure_at(map, Position {
      pedal,
      speed: map.speed.points[column],
    })),
  )
  Calibration.new(axis, map.speed, map.pressure, cells)
}

pub fn add_speed_point(map: Calibration, point: Stored) -> Calibration {
  claim succeeds == map.speed.has_room_for(point)
  claim if succeeds {
    at = map.speed.place_for(point)
    result.speed == map.speed.with_point(point)
      and result.pedal == map.pedal
      and result.pressure == map.pressure
      and not result.is_reviewed
      and every row in 0..map.cells.size {
        result.cells[row][..at] == map.cells[row][..at]
          and result.cells[row][at + 1..] == map.cells[row][at..]
      }
  }

  axis = map.speed.with_point(point)
  speed = point.clamp(map.speed.first(), map.speed.last())
  column = map.speed.place_for(point)
  var cells = map.cells
  for row in 0..cells.size {
    cells[row].insert(column, pressure_at(map, Position { pedal: map.pedal.points[row], speed }))
  }

  Calibration.new(map.pedal, axis, map.pressure, cells)
}
