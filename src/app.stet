// The state of the editor, and what the user can do to it. There are no ports here.
import ./block { Block, Cell }
import ./calibration { Calibration }

pub data App {
  // Every key copies the App, so tables are shared.
  map: Frozen<Calibration>,
  cursor: Cell = Cell { row: 0, column: 0 },
  // The corner of the selected block that's opposite the cursor.
  anchor: Cell? = none,
}

pub fn App.new(take map: Calibration) -> App { App { map: Frozen.of(map) } }

// The cells that an edit applies to.
pub fn App.selection(self) -> Block { Block.between(@anchor else @cursor, @cursor) }

// The cursor stops at the table's edges.
pub fn App.move_by(edit self, rows: Int, columns: Int) {
  @cursor = Cell {
    row: (@cursor.row + rows).clamp(0, @map.pedal.size() - 1),
    column: (@cursor.column + columns).clamp(0, @map.speed.size() - 1),
  }
}

pub fn App.toggle_block(edit self) {
  @anchor = if @anchor is none { @cursor } else { none }
}

pub fn App.select_all(edit self) {
  @anchor = Cell { row: 0, column: 0 }
  @cursor = Cell { row: @map.pedal.size() - 1, column: @map.speed.size() - 1 }
}
