const mm = Scale { unit: "mm", step: 0.1, min: 0, max: 1000 }

expect Axis.new(mm, [0, 5, 1000]).label(1) == "0.5 mm"

test "an axis has two points or more, which rise and are in range" {
  expect Axis.new(mm, [7]) fails AxisError.too_few_points
  expect Axis.new(mm, [0, 7, 7]) fails AxisError.not_rising(7, 7)
  expect Axis.new(mm, [0, 7, 6]) fails AxisError.not_rising(7, 6)
  expect Axis.new(mm, [0, 1001]) fails scale.OutOfRange { value: 1001, .. }
}
