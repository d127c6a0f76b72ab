// Putting cells back to the baseline.
import ./block { Block, Cell }
import ./calibration { Calibration }
import ./differences
import ./response { Position, is_inside, pressure_at }

pub data BeyondBaseline { place: Text }

BeyondBaseline is Shown {
  fn text(self) -> Text { "the baseline doesn't reach {@place}" }
}

// Each cell of the block becomes the baseline's response at its position.
pub fn put_back(map: Calibration, baseline: Calibration, block: Block) -> Calibration {
  require block.bottom < map.pedal.size(), block.right < map.speed.size()
  require differences.is_comparable(baseline, map)

  var cells = map.cells
  for row in block.top..block.bottom + 1 {
    for column in block.left..block.right + 1 {
      at = Position { pedal: map.pedal.points[row], speed: map.speed.points[column] }
      if not is_inside(baseline, at) {
        fail BeyondBaseline { place: map.place(Cell { row, column }) }
      }

      cells[row][column] = pressure_at(baseline, at)
    }
  }

  Calibration.new(map.pedal, map.speed, map.pressure, cells)
}

// How many cells differ between two tables of the same shape.
pub fn count_changed(before: Calibration, after: Calibration) -> Int {
  require before.pedal.size() == after.pedal.size(), before.speed.size() == after.speed.size()

  var count = 0
  for row in 0..before.pedal.size() {
    for column in 0..before.speed.size() {
      if before.cells[row][column] != after.cells[row][column] { count += 1 }
    }
  }

  count
}
