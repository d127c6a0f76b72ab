// The places in a table that need an engineer's attention.
import ./axis { Axis }
import ./block { Cell }
import ./calibration { Calibration }

pub type Kind = reversal | pedal_jump | speed_jump

// A flag is about two neighboring cells, and is put on the later one.
pub data Flag { kind: Kind, cell: Cell }

spec fn is_too_steep(axis: Axis, index: Int, change: Int) -> Bool {
  allowed = axis.jump_limit.rise * (axis.points[index] - axis.points[index - 1])
  not (-allowed <= change * axis.jump_limit.run <= allowed)
}

spec fn deserves(map: Calibration, flag: Flag) -> Bool {
  (row, column) = (flag.cell.row, flag.cell.column)
  row < map.pedal.points.size and column < map.speed.points.size and match flag.kind {
    :reversal => row > 0 and map.cells[row][column] < map.cells[row - 1][column]
    :pedal_jump =>
      row > 0 and is_too_steep(map.pedal, row, map.cells[row][column] - map.cells[row - 1][column])
    :speed_jump => column > 0
      and is_too_steep(map.speed, column, map.cells[row][column] - map.cells[row][column - 1])
  }
}

// The neighbor that a flag's cell is compared with, or none at the table's edge.
fn Flag.earlier(self) -> Cell? {
  match @kind {
    :reversal | :pedal_jump => Cell { ..@cell, row: try Size.of(@cell.row - 1) }
    :speed_jump => Cell { ..@cell, column: try Size.of(@cell.column - 1) }
  }
}

pub fn Flag.is_raised(self, map: Calibration) -> Bool {
  require @cell.row < map.pedal.size(), @cell.column < map.speed.size()
  claim never panics
  claim result == deserves(map, self)

  earlier = @earlier() else return false
  change = map.at(@cell) - map.at(earlier)
  match @kind {
    :reversal => change < 0
    :pedal_jump => map.pedal.is_steep(earlier.row, change)
    :speed_jump => map.speed.is_steep(earlier.column, change)
  }
}

// Reversals come first.
pub fn find(map: Calibration) -> List<Flag> {
  claim every flag: Flag { result.has(flag) == deserves(map, flag) }
  claim result.all_distinct(flag => flag)
  claim every at in 1..result.size {
    if result[at].kind is :reversal { result[at - 1].kind is :reversal }
  }

  find_kind(map, :reversal) + find_kind(map, :pedal_jump) + find_kind(map, :speed_jump)
}

fn find_kind(map: Calibration, kind: Kind) -> List<Flag> {
  claim every flag: Flag {
    result.has(flag) == (flag.kind == kind and deserves(map, flag))
  }

  claim result.all_distinct(flag => flag)

  var found = List<Flag>()
  for row in 0..map.pedal.size() {
    for column in 0..map.speed.size() {
      invariant every flag: Flag {
        is_passed = flag.cell.row < row or (flag.cell.row == row and flag.cell.column < column)
        found.has(flag) == (flag.kind == kind and deserves(map, flag) and is_passed)
      }

      here = Flag { kind, cell: Cell { row, column } }
      if here.is_raised(map) { found.push(here) }
    }
  }

  found
}

// The count on the screen never disagrees with the test for reversals that `r` makes.
pub proof fn no_reversal_is_counted_just_when_there_is_none(map: Calibration) {
  claim (find(map).count(flag => flag.kind is :reversal) == 0) == map.has_no_reversal()

  prove every row in 1..map.pedal.points.size {
    every column in 0..map.speed.points.size {
      find(map).has(Flag { kind: :reversal, cell: Cell { row, column } })
        == (map.cells[row][column] < map.cells[row - 1][column])
    }
  }
}

// As in "Reversal at 0.0 km/h: 1.50 to 1.00 bar from 5.0 to 10.0 mm".
pub fn Flag.describe(self, map: Calibration) -> Text {
  earlier = @earlier() else panic("a cell with no earlier neighbor is never flagged")
  pressures = "{map.pressure.number(map.at(earlier))} to {map.pressure.quantity(map.at(@cell))}"
  title = if @kind is :reversal { "Reversal" } else { "Steep jump" }
  (fixed, span) = match @kind {
    :reversal | :pedal_jump => (map.speed.label(@cell.column), map.pedal.segment_label(earlier.row))
    :speed_jump => (map.pedal.label(@cell.row), map.speed.segment_label(earlier.column))
  }

  "{title} at {fixed}: {pressures} from {span}"
}

// As in "1 reversal, 2 steep jumps".
pub fn summary(flags: [Flag]) -> Text {
  spec falls = flags.count(flag => flag.kind is :reversal)
  spec steep = flags.count(flag => flag.kind is :pedal_jump | :speed_jump)
  claim result
    == falls.with_noun("reversal", "reversals")
      + ", "
      + steep.with_noun("steep jump", "steep jumps")

  reversals = flags.count(flag => flag.kind is :reversal)
  jumps = flags.size - reversals
  "{reversals.with_noun("reversal", "reversals")}, {jumps.with_noun("steep jump", "steep jumps")}"
}
