// Tables for other tests to work on.
import ./axis { Axis }
import ./calibration { Calibration }
import ./scale { Scale, Stored }

pub const mm = Scale { unit: "mm", step: 0.1, min: 0, max: 1000 }
pub const kmh = Scale { unit: "km/h", step: 0.5, min: 0, max: 511 }
pub const bar = Scale { unit: "bar", step: 0.05, min: 0, max: 4095 }

// Pedal travel is 0, 10, 20 and 40 mm, and speed is 0, 50 and 150 km/h.
pub fn with_cells(take cells: List<List<Stored>>) -> Calibration {
  Calibration.new(Axis.new(mm, [0, 100, 200, 400]), Axis.new(kmh, [0, 100, 300]), bar, cells)
}

pub fn small() -> Calibration {
  with_cells([[0, 0, 0], [200, 220, 260], [500, 540, 600], [1200, 1300, 1400]])
}
