import ./samples
import ./scale { Stored }

fn described(take cells: List<List<Stored>>) -> List<Text> {
  map = samples.with_cells(cells)
  find(map).map(flag => flag.describe(map))
}

expect find(samples.small()).is_empty()

test "a fall of one step is a reversal, and a level stretch isn't" {
  expect described([[0, 0, 0], [200, 200, 200], [200, 199, 201], [300, 300, 300]])
    == ["Reversal at 50.0 km/h: 10.00 to 9.95 bar from 10.0 to 20.0 mm"]
}

test "pressure may fall as speed rises" {
  expect described([[9, 5, 0], [9, 5, 0], [9, 5, 0], [9, 5, 0]]).is_empty()
}

test "a jump is judged by its slope, and the limit itself is allowed" {
  expect described([[0, 0, 0], [500, 500, 501], [501, 501, 501], [1501, 1502, 1501]]) == [
    "Steep jump at 150.0 km/h: 0.00 to 25.05 bar from 0.0 to 10.0 mm",
    "Steep jump at 50.0 km/h: 25.05 to 75.10 bar from 20.0 to 40.0 mm",
  ]
}

test "a jump along the speed axis counts in either direction" {
  expect described([[0, 0, 0], [0, 0, 0], [201, 0, 400], [201, 0, 401]]) == [
    "Steep jump at 20.0 mm: 10.05 to 0.00 bar from 0.0 to 50.0 km/h",
    "Steep jump at 40.0 mm: 10.05 to 0.00 bar from 0.0 to 50.0 km/h",
    "Steep jump at 40.0 mm: 0.00 to 20.05 bar from 50.0 to 150.0 km/h",
  ]
}
