// Removing and moving axis points.
import ./calibration { Calibration, Direction }
import ./insertion { closest_on }
import ./response { Position, pressure_at }
import ./scale { Stored }

pub fn remove_point(map: Calibration, direction: Direction, index: Size) -> Calibration {
  require index < map.axis(direction).size()
  claim succeeds == (map.axis(direction).points.size > 2)
  claim if succeeds { result.pressure == map.pressure and not result.is_reviewed }
  claim if succeeds and direction is :pedal {
    result.pedal == map.pedal.without_point(index)
      and result.speed == map.speed
      and result.cells == map.cells[..index] + map.cells[index + 1..]
  }

  claim if succeeds and direction is :speed {
    result.speed == map.speed.without_point(index)
      and result.pedal == map.pedal
      and every row, cells in map.cells { result.cells[row] == cells[..index] + cells[index + 1..] }
  }

  claim if succeeds and map.has_no_reversal() { result.has_no_reversal() }

  shorter = map.axis(direction).without_point(index)
  var cells = map.cells
  match direction {
    :pedal => {
      _ = cells.remove(index)
      Calibration.new(shorter, map.speed, map.pressure, cells)
    }
    :speed => {
      for edit row in cells { _ = row.remove(index) }
      Calibration.new(map.pedal, shorter, map.pressure, cells)
    }
  }
}

// Inserts the new point and then removes the old one, so the new cells come from the whole table.
pub fn move_point(map: Calibration, direction: Direction, index: Size, to: Stored) -> Calibration {
  require index < map.axis(direction).size()
  spec side = map.axis(direction)
  claim succeeds == (side.can_insert(to) and side.is_between_neighbors(index, to))
  claim if succeeds { result.pressure == map.pressure and not result.is_reviewed }
  claim if succeeds {
    moved = result.axis(direction)
    moved.points == side.points[..index] + [to] + side.points[index + 1..]
      and moved.has_same_settings(side)
  }

  claim if succeeds and direction is :pedal {
    result.speed == map.speed
      and every row, cells in map.cells { row == index or result.cells[row] == cells }
      and every column, speed in map.speed.points {
        result.cells[index][column]
          == pressure_at(map, Position { pedal: closest_on(side, to), speed })
      }
  }

  claim if succeeds and direction is :speed {
    result.pedal == map.pedal and every row, pedal in map.pedal.points {
      result.cells[row][index] == pressure_at(map, Position { pedal, speed: closest_on(side, to) })
        and every column, cell in map.cells[row] {
          column == index or result.cells[row][column] == cell
        }
    }
  }

  claim if succeeds and map.has_no_reversal() { result.has_no_reversal() }

  map.axis(direction).check_neighbors(index, to)
  grown = insertion.add_point(map, direction, to)
  is_lower = to < map.axis(direction).points[index]
  remove_point(grown, direction, if is_lower { index + 1 } else { index })
}
