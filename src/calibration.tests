import ./samples

test "the cells have to match the axes" {
  expect samples.with_cells([[0, 0, 0]]) fails WrongShape { rows: 4, columns: 3 }
  expect samples.with_cells([[0, 0, 0], [1, 1, 1], [2, 2], [3, 3, 3]]) fails WrongShape { .. }
}

test "a table can't start with a cell that's out of range" {
  expect samples.with_cells([
    [0, 0, 0],
    [1, 1, 1],
    [2, 2, 2],
    [3, 4096, 3],
  ]) fails scale.OutOfRange { value: 4096, .. }
}
