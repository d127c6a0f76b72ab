import ./axis { JumpLimit }
import ./samples
import ./scale { Scale }

test "it interpolates along either axis, and along both" {
  map = samples.small()
  expect pressure_at(map, Position { pedal: 150, speed: 0 }) == 350
  expect pressure_at(map, Position { pedal: 100, speed: 150 }) == 230
  expect pressure_at(map, Position { pedal: 300, speed: 50 }) == 885
}

test "it rounds once, and a tie goes up" {
  map = samples.with_cells([[0, 1, 1], [0, 0, 0], [0, 0, 0], [0, 0, 0]])
  expect pressure_at(map, Position { pedal: 0, speed: 50 }) == 1
  expect pressure_at(map, Position { pedal: 0, speed: 49 }) == 0
  expect pressure_at(map, Position { pedal: 50, speed: 50 }) == 0
}

test "every axis point gives its cell" (sketch: samples.Sketch) {
  map = sketch.build()
  for row, pedal in map.pedal.points {
    for column, speed in map.speed.points {
      expect pressure_at(map, Position { pedal, speed }) == map.cells[row][column]
    }
  }
}

test "the widest ranges don't overflow" {
  widest = Scale { unit: "", step: 1, min: -(1 << 31), max: (1 << 32) - 1 }
  (low, high) = (widest.min, widest.max)
  side = Axis.new(widest, [low, high], JumpLimit { rise: 1, run: 1 })
  map = Calibration.new(side, side, widest, [[low, low], [high, high]])
  for pedal in [low, -1, 7, high] {
    expect pressure_at(map, Position { pedal, speed: 12345 }) == pedal
  }
}
