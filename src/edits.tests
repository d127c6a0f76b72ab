import ./samples

const everything = Block { top: 0, left: 0, bottom: 3, right: 2 }
const middle = Block { top: 1, left: 1, bottom: 2, right: 1 }

fn cells_after(block: Block, change: Change) -> List<List<Stored>> {
  apply(samples.small(), block, change).cells
}

test "a change reaches its block and nothing else" {
  expect cells_after(middle, :set(7))
    == [[0, 0, 0], [200, 7, 260], [500, 7, 600], [1200, 1300, 1400]]
  expect cells_after(middle, :add(-1))[2] == [500, 539, 600]
}

test "scaling rounds each cell to the nearest step" {
  expect cells_after(everything, :multiply(1.025))[1..3] == [[205, 226, 267], [513, 554, 615]]
}

test "one cell out of range refuses the whole block, and is named" {
  expect cells_after(everything, :multiply(2.925))[3][2] == 4095
  expect cells_after(everything, :multiply(2.926)) fails CellOutOfRange {
    place: "40.0 mm, 150.0 km/h",
    ..,
  }

  expect cells_after(everything, :add(-1)) fails CellOutOfRange { place: "0.0 mm, 0.0 km/h", .. }
  expect cells_after(middle, :multiply(Amount.units(Int.max_value()))) fails CellOutOfRange { .. }
}

test "smoothing works from the old values, and keeps the ends" {
  spike = samples.with_cells([[0, 0, 0], [0, 80, 0], [0, 0, 0], [0, 0, 0]])
  expect apply(spike, everything, :smooth(:pedal)).cells
    == [[0, 0, 0], [0, 40, 0], [0, 27, 0], [0, 0, 0]]
  expect apply(spike, everything, :smooth(:speed)).cells
    == [[0, 0, 0], [0, 40, 0], [0, 0, 0], [0, 0, 0]]
}

test "smoothing doesn't bend a straight ramp on uneven points" {
  ramp = samples.with_cells([[0, 10, 30], [100, 110, 130], [200, 210, 230], [400, 410, 430]])
  expect apply(ramp, everything, :smooth(each(Direction.all))) == ramp
}

test "smoothing along the pedal never makes a reversal" (
  sketch: samples.Sketch,
  corner: (u8, u8),
  opposite: (u8, u8),
) {
  map = sketch.build_rising()
  (rows, columns) = (map.pedal.size(), map.speed.size())
  block = Block.between(
    Cell { row: corner.0 % rows, column: corner.1 % columns },
    Cell { row: opposite.0 % rows, column: opposite.1 % columns },
  )
  var smooth = apply(map, block, :smooth(:pedal))
  smooth.mark_reviewed()
  expect smooth.is_reviewed
}
