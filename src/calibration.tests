import ./samples

test "the cells have to match the axes" {
  expect samples.with_cells([[0, 0, 0]]) fails WrongShape { rows: 4, columns: 3 }
  expect samples.with_cells([[0, 0, 0], [1, 1, 1], [2, 2], [3, 3, 3]]) fails WrongShape { .. }
}

test "a table can't start with a cell that's out of range" {
  expect samples.with_cells([
    [0, 0, 0],
    [1, 1, 1],
    [2, 2, 2],
    [3, 4096, 3],
  ]) fails scale.OutOfRange { value: 4096, .. }
}

test "a fall of one step in any cell prevents a review" {
  var cells = samples.small().cells
  (row, column) = (each(2..4), each(0..3))
  cells[row][column] = cells[row - 1][column]
  var level = samples.with_cells(cells)
  level.mark_reviewed()
  expect level.is_reviewed

  cells[row][column] -= 1
  var falling = samples.with_cells(cells)
  expect falling.mark_reviewed() fails Reversal { .. }
  expect not falling.is_reviewed
}

test "a table can be reviewed just if both axes are within their room" {
  (pedal, speed) = (each(3..=5), each(2..=4))
  var map = samples.with_room(samples.small(), pedal, speed)
  if pedal >= 4 and speed >= 3 {
    map.mark_reviewed()
  } else {
    expect map.mark_reviewed() fails OverRoom { .. }
    expect not map.is_reviewed
  }
}
