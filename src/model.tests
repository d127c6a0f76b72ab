// A slow, plain table for other tests to compare with. It's written from SPEC.md and NOTES.md, and
// calls none of the editor's arithmetic, so that one slip can't change both.
import ./calibration { Calibration }

pub data Table { pedal: List<Int>, speed: List<Int>, cells: List<List<Int>>, is_reviewed: Bool }

pub fn Table.of(map: Calibration) -> Table {
  Table {
    pedal: map.pedal.points.map(point => Int(point)),
    speed: map.speed.points.map(point => Int(point)),
    cells: map.cells.map(row => row.map(cell => Int(cell))),
    is_reviewed: map.is_reviewed,
  }
}

// A tie goes up.
pub fn rounded(numerator: Int, denominator: Int) -> Int {
  below = numerator.floor_div(denominator)
  if numerator - below * denominator < (below + 1) * denominator - numerator {
    below
  } else {
    below + 1
  }
}

// How much each point counts at a position. They're all 0 beyond the axis.
fn weights(points: [Int], position: Int) -> List<Int> {
  List.filled_by(points.size, at => {
    if points[at] == position { return 1 }
    if points.get(at - 1) is some(before) and before < position < points[at] {
      return position - before
    }

    if points.get(at + 1) is some(after) and points[at] < position < after {
      return after - position
    }

    0
  })
}

// Returns none beyond the axes.
pub fn Table.response(self, pedal: Int, speed: Int) -> Int? {
  var total = 0, weight = 0
  for row, down in weights(@pedal, pedal) {
    for column, across in weights(@speed, speed) {
      total += @cells[row][column] * down * across
      weight += down * across
    }
  }

  if weight == 0 { none } else { rounded(total, weight) }
}

// Returns none unless both are axis points.
pub fn Table.cell_at(self, pedal: Int, speed: Int) -> Int? {
  @cells[try @pedal.find(pedal)][try @speed.find(speed)]
}

// How far the response moved, and at what pedal travel and speed.
pub type Change = (Int, Int, Int)

// Compares wherever a pedal point of either table crosses a speed point of either.
pub fn Table.changes_from(self, before: Table) -> List<Change> {
  (@pedal + before.pedal).flat_map(pedal => (@speed + before.speed).filter_map(speed => {
    (now, was) = (try @response(pedal, speed), try before.response(pedal, speed))
    (now - was, pedal, speed)
  }))
}

// The sign is 1 for a rise, and -1 for a fall.
pub fn largest(changes: [Change], sign: Int) -> Change? {
  changes
    .filter(change => change.0 * sign > 0)
    .min_by(((steps, pedal, speed)) => (-steps * sign, pedal, speed))
}

pub fn Table.column(self, column: Int) -> List<Int> { @cells.map(row => row[column]) }

// What smoothing makes of one value in a row or a column.
pub fn smoothed(points: [Int], values: [Int], at: Int) -> Int {
  if at == 0 or at == points.size - 1 { return values[at] }
  span = points[at + 1] - points[at - 1]
  line = values[at - 1] * span + (values[at + 1] - values[at - 1]) * (points[at] - points[at - 1])
  rounded(values[at] * span + line, 2 * span)
}

// The same response on other axes.
pub fn Table.resampled(self, pedal: [Int], speed: [Int]) -> Table {
  cells = pedal.map(down => speed.map(across => {
    @response(within(@pedal, down), within(@speed, across)) else panic("that's on both axes")
  }))

  Table { pedal, speed, cells, is_reviewed: false }
}

fn within(points: [Int], position: Int) -> Int {
  position.clamp(points[0], points[points.size - 1])
}

pub fn Table.reversals(self) -> Int {
  var count = 0
  for row in 1..@pedal.size {
    for column in 0..@speed.size {
      if @cells[row][column] < @cells[row - 1][column] { count += 1 }
    }
  }

  count
}

// Counts the slopes that are above rise / run, along either axis.
pub fn Table.steep_jumps(self, rise: Int, run: Int) -> Int {
  var count = @cells.sum(row => jumps_along(@speed, row, rise, run))
  for column in 0..@speed.size { count += jumps_along(@pedal, @column(column), rise, run) }
  count
}

fn jumps_along(points: [Int], values: [Int], rise: Int, run: Int) -> Int {
  var count = 0
  for at in 1..points.size {
    if (values[at] - values[at - 1]).abs() * run > (points[at] - points[at - 1]) * rise {
      count += 1
    }
  }

  count
}
