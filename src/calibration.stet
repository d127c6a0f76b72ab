// The table of requested pressure. Only this module can change one, so its claims cover every table
// that the program holds.
import ./axis { Axis }
import ./block { Cell }
import ./scale { Scale, Stored }

// There's a row for each pedal point, and a column for each speed point.
pub type Calibration {
  pub readonly pedal: Axis,
  pub readonly speed: Axis,
  pub readonly pressure: Scale,
  pub readonly cells: List<List<Stored>>,
  pub readonly is_reviewed: Bool = false,
}
  claim has_shape(@cells, @pedal.points.size, @speed.points.size)
  claim is_in_range(@cells, @pressure)
  claim if @is_reviewed { never_falls(@cells, @speed.points.size) }
  claim if @is_reviewed { @pedal.fits_its_room() and @speed.fits_its_room() }

// One of the two axes. `line_name` is what the cells of one of its points are called.
pub table Direction | line_name: Str {
  pedal             | "row"
  speed             | "column"
}

pub data WrongShape { rows: Size, columns: Size }

WrongShape is Shown {
  fn text(self) -> Text { "the axes call for {@rows} rows of {@columns} cells" }
}

pub data Reversal { place: Text }

Reversal is Shown {
  fn text(self) -> Text {
    "pressure falls with more pedal at {@place}, so this can't be marked as reviewed"
  }
}

pub data OverRoom { excess: Text }

OverRoom is Shown {
  fn text(self) -> Text { "{@excess}, so this can't be marked as reviewed" }
}

pub spec fn has_shape(cells: [List<Stored>], rows: Int, columns: Int) -> Bool {
  cells.size == rows and every row in cells { row.size == columns }
}

pub spec fn is_in_range(cells: [List<Stored>], pressure: Scale) -> Bool {
  every row in cells {
    every cell in row { pressure.min <= cell <= pressure.max }
  }
}

pub spec fn never_falls(cells: [List<Stored>], columns: Int) -> Bool {
  every row in 1..cells.size {
    every column in 0..columns { cells[row - 1][column] <= cells[row][column] }
  }
}

pub fn Calibration.new(
  take pedal: Axis,
  take speed: Axis,
  take pressure: Scale,
  take cells: List<List<Stored>>,
) -> Calibration {
  claim succeeds
    == (has_shape(cells, pedal.points.size, speed.points.size) and is_in_range(cells, pressure))
  claim if succeeds { result.pedal == pedal and result.speed == speed }
  claim if succeeds {
    result.pressure == pressure and result.cells == cells and not result.is_reviewed
  }

  if cells.size != pedal.size() or cells.any(row => row.size != speed.size()) {
    fail WrongShape { rows: pedal.size(), columns: speed.size() }
  }

  for row in cells {
    for cell in row { _ = pressure.checked(cell) }
  }

  Calibration { pedal, speed, pressure, cells }
}

pub fn Calibration.at(self, cell: Cell) -> Stored { @cells[cell.row][cell.column] }

pub fn Calibration.axis(self, direction: Direction) -> read Axis {
  match direction {
    :pedal => @pedal
    :speed => @speed
  }
}

// Names a cell by its axis points, as in "10.0 mm, 50.0 km/h".
pub fn Calibration.place(self, cell: Cell) -> Text {
  "{@pedal.label(cell.row)}, {@speed.label(cell.column)}"
}

pub spec fn Calibration.has_no_reversal(self) -> Bool { never_falls(@cells, @speed.points.size) }

pub spec fn Calibration.can_be_reviewed(self) -> Bool {
  @has_no_reversal() and @pedal.fits_its_room() and @speed.fits_its_room()
}

// As in "9 pedal points, room for 8", or none if the controller has room for both axes.
pub fn Calibration.excess_points(self) -> Text? {
  claim (result is none) == (@pedal.fits_its_room() and @speed.fits_its_room())

  (pedal, speed) = (@excess_on(:pedal), @excess_on(:speed))
  if pedal is some(first) and speed is some(second) { return "{first}; {second}" }
  pedal else speed
}

fn Calibration.excess_on(self, direction: Direction) -> Text? {
  side = @axis(direction)
  most = try side.max_points
  if side.size() > most { "{side.size()} {direction.name} points, room for {most}" } else { none }
}

// Says that two tables differ in their review marks at most.
pub spec fn Calibration.has_same_values(self, other: Calibration) -> Bool {
  @pedal == other.pedal
    and @speed == other.speed
    and @pressure == other.pressure
    and @cells == other.cells
}

pub fn Calibration.mark_reviewed(edit self) {
  claim succeeds == @can_be_reviewed()
  claim if succeeds { @is_reviewed } else { self == old self }
  claim @has_same_values(old self)

  if @excess_points() is some(excess) { fail OverRoom { excess } }
  for row in 1..@pedal.size() {
    for column in 0..@speed.size() {
      if @cells[row][column] < @cells[row - 1][column] {
        fail Reversal { place: @place(Cell { row, column }) }
      }
    }
  }

  @is_reviewed = true
}

pub fn Calibration.clear_review(edit self) {
  claim not @is_reviewed and @has_same_values(old self)

  @is_reviewed = false
}
