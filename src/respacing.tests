import ./axis { AxisError }
import ./samples

test "a point is removed with its cells, and no other" {
  expect remove_point(samples.small(), :pedal, 1).cells
    == [[0, 0, 0], [500, 540, 600], [1200, 1300, 1400]]
  expect remove_point(samples.small(), :speed, 0).cells
    == [[0, 0], [220, 260], [540, 600], [1300, 1400]]
}

test "an axis keeps its last two points" {
  narrow = remove_point(samples.small(), :speed, 1)
  expect remove_point(narrow, :speed, each(0, 1)) fails AxisError.too_few_points
}
