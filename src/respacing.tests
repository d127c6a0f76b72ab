import ./axis { AxisError }
import ./samples

test "a point is removed with its cells, and no other" {
  expect remove_point(samples.small(), :pedal, 1).cells
    == [[0, 0, 0], [500, 540, 600], [1200, 1300, 1400]]
  expect remove_point(samples.small(), :speed, 0).cells
    == [[0, 0], [220, 260], [540, 600], [1300, 1400]]
}

test "an axis keeps its last two points" {
  narrow = remove_point(samples.small(), :speed, 1)
  expect remove_point(narrow, :speed, each(0, 1)) fails AxisError.too_few_points
}

test "a moved point's cells are the response that was at its new place" {
  expect move_point(samples.small(), :pedal, 1, 125).cells
    == [[0, 0, 0], [275, 300, 345], [500, 540, 600], [1200, 1300, 1400]]
  expect move_point(samples.small(), :speed, 2, 200).cells
    == [[0, 0, 0], [200, 220, 240], [500, 540, 570], [1200, 1300, 1350]]
}

test "an end point that moves outward keeps its cells" {
  direction = each(Direction.all)
  map = remove_point(samples.small(), direction, 0)
  side = map.axis(direction)
  expect move_point(map, direction, 0, side.scale.min).cells == map.cells
  expect move_point(map, direction, side.size() - 1, side.scale.max).cells == map.cells
}

test "a point can't reach or pass a neighbor, or leave the range" {
  map = samples.small()
  expect move_point(map, :pedal, 2, each(50, 100)) fails AxisError.not_above("10.0 mm")
  expect move_point(map, :pedal, 2, each(400, 401)) fails AxisError.not_below("40.0 mm")
  expect move_point(map, :speed, 0, -1) fails scale.OutOfRange { value: -1, .. }
  expect move_point(map, :speed, 2, 512) fails scale.OutOfRange { value: 512, .. }
}
