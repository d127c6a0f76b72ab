const mm = Scale { unit: "mm", step: 0.1, min: 0, max: 1000 }
const limit = JumpLimit { rise: 5, run: 1 }

expect Axis.new(mm, [0, 5, 1000], limit).label(1) == "0.5 mm"

test "an axis has two points or more, which rise and are in range" {
  expect Axis.new(mm, [7], limit) fails AxisError.too_few_points
  expect Axis.new(mm, [0, 7, 7], limit) fails AxisError.not_rising(7, 7)
  expect Axis.new(mm, [0, 7, 6], limit) fails AxisError.not_rising(7, 6)
  expect Axis.new(mm, [0, 1001], limit) fails scale.OutOfRange { value: 1001, .. }
}
