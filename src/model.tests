// A slow, plain table for other tests to compare with. It's written from SPEC.md and NOTES.md, and
// calls none of the editor's arithmetic, so that one slip can't change both.
import ./calibration { Calibration }

pub data Table { pedal: List<Int>, speed: List<Int>, cells: List<List<Int>>, is_reviewed: Bool }

pub fn Table.of(map: Calibration) -> Table {
  Table {
    pedal: map.pedal.points.map(point => Int(point)),
    speed: map.speed.points.map(point => Int(point)),
    cells: map.cells.map(row => row.map(cell => Int(cell))),
    is_reviewed: map.is_reviewed,
  }
}

// A tie goes up.
pub fn rounded(numerator: Int, denominator: Int) -> Int {
  below = numerator.floor_div(denominator)
  if numerator - below * denominator < (below + 1) * denominator - numerator {
    below
  } else {
    below + 1
  }
}

// How much each point counts at a position. They're all 0 beyond the axis.
fn weights(points: [Int], position: Int) -> List<Int> {
  List.filled_by(points.size, at => {
    if points[at] == position { return 1 }
    if points.get(at - 1) is some(before) and before < position < points[at] {
      return position - before
    }

    if points.get(at + 1) is some(after) and points[at] < position < after {
      return after - position
    }

    0
  })
}

// Returns none beyond the axes.
pub fn Table.response(self, pedal: Int, speed: Int) -> Int? {
  var total = 0, weight = 0
  for row, down in weights(@pedal, pedal) {
    for column, across in weights(@speed, speed) {
      total += @cells[row][column] * down * across
      weight += down * across
    }
  }

  if weight == 0 { none } else { rounded(total, weight) }
}

// Returns none unless both are axis points.
pub fn Table.cell_at(self, pedal: Int, speed: Int) -> Int? {
  @cells[try @pedal.find(pedal)][try @speed.find(speed)]
}
