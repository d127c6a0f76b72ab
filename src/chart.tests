import ./samples

fn drawn(map: Calibration, baseline: Calibration, size: (Int, Int) = (26, 5)) -> Frame {
  var frame = Frame.new(size)
  draw(edit frame, map, baseline, Position { pedal: map.pedal.last(), speed: map.speed.first() })
  frame
}

fn has_red(frame: Frame) -> Bool {
  frame.runs().any(row => row.any(run => run.style.color is :red))
}

test "the response is a line from corner to corner, with its ends labeled" {
  ramp = samples.with_cells([[0, 0, 0], [100, 0, 0], [200, 0, 0], [400, 0, 0]])
  lines = drawn(ramp, ramp).text().lines().map(line => "{line}")
  expect lines[0].starts_with("20.00│") and lines[0].ends_with("●")
  expect lines[3].starts_with(" 0.00│⣀")
  expect lines[4] == "      0.0 mm       40.0 mm"
}

test "a fall is red, however small" {
  falling = samples.with_cells([[0, 0, 0], [200, 0, 0], [199, 0, 0], [4000, 0, 0]])
  expect has_red(drawn(falling, samples.small()))
  expect not has_red(drawn(samples.small(), falling))
}

test "a level stretch isn't red" {
  level = samples.with_cells([[0, 0, 0], [200, 0, 0], [200, 0, 0], [4000, 0, 0]])
  expect not has_red(drawn(level, level))
}

test "any two tables can be drawn at any size" (
  map: samples.Sketch,
  baseline: samples.Sketch,
  columns: u8,
  rows: u8,
) {
  expect drawn(map.build(), baseline.build(), (columns, rows)).rows == rows
}
