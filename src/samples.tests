// Tables for other tests to work on.
import ./axis { Axis, JumpLimit, MaxPoints }
import ./calibration { Calibration }
import ./scale { Scale, Stored }

pub const mm = Scale { unit: "mm", step: 0.1, min: 0, max: 1000 }
pub const kmh = Scale { unit: "km/h", step: 0.5, min: 0, max: 511 }
pub const bar = Scale { unit: "bar", step: 0.05, min: 0, max: 4095 }

// Pedal travel is 0, 10, 20 and 40 mm, and speed is 0, 50 and 150 km/h.
pub fn with_cells(take cells: List<List<Stored>>) -> Calibration {
  Calibration.new(
    Axis.new(mm, [0, 100, 200, 400], JumpLimit { rise: 5, run: 1 }),
    Axis.new(kmh, [0, 100, 300], JumpLimit { rise: 2, run: 1 }),
    bar,
    cells,
  )
}

pub fn small() -> Calibration {
  with_cells([[0, 0, 0], [200, 220, 260], [500, 540, 600], [1200, 1300, 1400]])
}

pub fn with_room(map: Calibration, pedal: MaxPoints?, speed: MaxPoints?) -> Calibration {
  Calibration.new(
    Axis.new(map.pedal.scale, map.pedal.points, map.pedal.jump_limit, pedal),
    Axis.new(map.speed.scale, map.speed.points, map.speed.jump_limit, speed),
    map.pressure,
    map.cells,
  )
}

pub fn reviewed(take map: Calibration) -> Calibration {
  map.mark_reviewed()
  map
}

// A Sketch's axis may be within this room, or beyond it.
pub type Room = Int where 2 <= it <= 8

// A table of any shape, for tests with generated inputs. Each axis is given by the gaps between its
// points, and `values` are repeated to fill the cells.
pub data Sketch { pedal_gaps: Gaps, speed_gaps: Gaps, values: Values }
pub type Gap = Int where 1 <= it <= 40
pub type Gaps = List<Gap> where 1 <= it.size <= 5
pub type Value = Int where -100 <= it <= 100
pub type Values = List<Value> where not it.is_empty()

fn axis_with(unit: Scale, gaps: [Gap]) -> Axis {
  Axis.new(
    Scale { ..unit, min: -50 },
    List.filled_by(gaps.size + 1, at => gaps[..at].sum() - 20),
    JumpLimit { rise: 7, run: 2 },
  )
}

pub fn Sketch.build(self) -> Calibration {
  pedal = axis_with(mm, @pedal_gaps)
  speed = axis_with(kmh, @speed_gaps)
  cells: List<List<Stored>> = List.filled_by(pedal.size(), row => {
    List.filled_by(speed.size(), column => @values[(row * speed.size() + column) % @values.size])
  })

  Calibration.new(pedal, speed, Scale { ..bar, min: -100, max: 100 }, cells)
}

// The same table with each column sorted, so that it has no reversal.
pub fn Sketch.build_rising(self) -> Calibration {
  map = @build()
  columns = List.filled_by(map.speed.size(), column => map.cells.map(row => row[column]).sorted())
  cells = List.filled_by(map.pedal.size(), row => columns.map(column => column[row]))
  Calibration.new(map.pedal, map.speed, map.pressure, cells)
}
