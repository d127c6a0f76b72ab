// Removing axis points.
import ./calibration { Calibration, Direction }

pub fn remove_point(map: Calibration, direction: Direction, index: Size) -> Calibration {
  require index < map.axis(direction).size()
  claim succeeds == (map.axis(direction).points.size > 2)
  claim if succeeds { result.pressure == map.pressure and not result.is_reviewed }
  claim if succeeds and direction is :pedal {
    result.pedal == map.pedal.without_point(index)
      and result.speed == map.speed
      and result.cells == map.cells[..index] + map.cells[index + 1..]
  }

  claim if succeeds and direction is :speed {
    result.speed == map.speed.without_point(index)
      and result.pedal == map.pedal
      and every row, cells in map.cells { result.cells[row] == cells[..index] + cells[index + 1..] }
  }

  claim if succeeds and map.has_no_reversal() { result.has_no_reversal() }

  shorter = map.axis(direction).without_point(index)
  var cells = map.cells
  match direction {
    :pedal => {
      _ = cells.remove(index)
      Calibration.new(shorter, map.speed, map.pressure, cells)
    }
    :speed => {
      for edit row in cells { _ = row.remove(index) }
      Calibration.new(map.pedal, shorter, map.pressure, cells)
    }
  }
}
