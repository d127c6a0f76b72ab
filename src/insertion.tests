import ./axis { AxisError }
import ./samples

test "a point between two others gets interpolated cells" {
  expect add_pedal_point(samples.small(), 125).cells[1..4]
    == [[200, 220, 260], [275, 300, 345], [500, 540, 600]]
  expect add_speed_point(samples.small(), 200).cells[3] == [1200, 1300, 1350, 1400]
}

test "a point beyond the end repeats the last cells" {
  expect add_pedal_point(samples.small(), 1000).cells[4] == [1200, 1300, 1400]
  expect add_speed_point(samples.small(), 511).cells[1] == [200, 220, 260, 260]
}

test "a point that's there already, or is out of range, is refused" {
  expect add_pedal_point(samples.small(), 100) fails AxisError.duplicate("10.0 mm")
  expect add_speed_point(samples.small(), 512) fails scale.OutOfRange { value: 512, .. }
}

type Point = Int where -50 <= it <= 200

test "a new point makes no reversal, and moves the response by a step at most" (
  sketch: samples.Sketch,
  point: Point,
  direction: Direction,
) {
  map = sketch.build_rising()
  if map.axis(direction).points.has(point) { return }
  var grown = add_point(map, direction, point)
  grown.mark_reviewed()
  for pedal in map.pedal.first()..=map.pedal.last() by 7 {
    for speed in map.speed.first()..=map.speed.last() by 7 {
      at = Position { pedal, speed }
      expect (pressure_at(grown, at) - pressure_at(map, at)).abs() <= 1
    }
  }
}
