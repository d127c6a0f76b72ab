import ./insertion
import ./model { Table }
import ./samples { Sketch }

test "the block goes back, and the other cells stay" {
  flat = samples.with_cells([[7, 7, 7], [7, 7, 7], [7, 7, 7], [7, 7, 7]])
  expect put_back(flat, samples.small(), Block { top: 1, left: 1, bottom: 2, right: 2 }).cells
    == [[7, 7, 7], [7, 220, 260], [7, 540, 600], [7, 7, 7]]
}

test "the cell that's named is the first by pedal travel, and then by speed" {
  wider = insertion.add_speed_point(insertion.add_speed_point(samples.small(), 400), 500)
  map = insertion.add_pedal_point(wider, 500)
  (top, place) = each((1, "10.0 mm, 200.0 km/h"), (4, "50.0 mm, 50.0 km/h"))
  expect put_back(map, samples.small(), Block {
    top,
    left: 1,
    bottom: 4,
    right: 4,
  }) fails BeyondBaseline { place }
}

test "a block takes the plain baseline's response, whatever the two tables' points are" (
  sketch: Sketch,
  baseline_sketch: Sketch,
  corner: (u8, u8),
  opposite: (u8, u8),
) {
  (map, baseline) = (sketch.build(), baseline_sketch.build())
  (rows, columns) = (map.pedal.size(), map.speed.size())
  block = Block.between(
    Cell { row: corner.0 % rows, column: corner.1 % columns },
    Cell { row: opposite.0 % rows, column: opposite.1 % columns },
  )

  var wanted = Table.of(map)
  for row, pedal in map.pedal.points {
    for column, speed in map.speed.points {
      if not block.has(row, column) { continue }
      wanted.cells[row][column] = Table.of(baseline).response(pedal, speed) else {
        place = map.place(Cell { row, column })
        expect put_back(map, baseline, block) fails BeyondBaseline { place }
        return
      }
    }
  }

  expect Table.of(put_back(map, baseline, block)) == wanted
}
