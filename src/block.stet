// Places in the table. A row is the index of a pedal point, and a column that of a speed point.
import ./calibration { Direction }

pub data Cell { row: Size, column: Size }

// The index of the cell's point on one axis.
pub fn Cell.index(self, direction: Direction) -> Size {
  match direction {
    :pedal => @row
    :speed => @column
  }
}

pub fn Cell.with_index(self, direction: Direction, index: Size) -> Cell {
  match direction {
    :pedal => Cell { ..self, row: index }
    :speed => Cell { ..self, column: index }
  }
}

// A rectangle of cells, which includes all four of its edges.
pub data Block { top: Size, left: Size, bottom: Size, right: Size }
  where top <= bottom and left <= right

pub fn Block.between(corner: Cell, opposite: Cell) -> Block {
  // It's the smallest block that has both.
  claim result.has(corner.row, corner.column) and result.has(opposite.row, opposite.column)
  claim result.bottom - result.top == (corner.row - opposite.row).abs()
  claim result.right - result.left == (corner.column - opposite.column).abs()

  Block {
    top: min(corner.row, opposite.row),
    left: min(corner.column, opposite.column),
    bottom: max(corner.row, opposite.row),
    right: max(corner.column, opposite.column),
  }
}

pub fn Block.has(self, row: Int, column: Int) -> Bool {
  @top <= row <= @bottom and @left <= column <= @right
}

pub fn Block.size(self) -> Int { (@bottom - @top + 1) * (@right - @left + 1) }

test "a block is the same from either corner" {
  block = Block.between(Cell { row: 3, column: 1 }, Cell { row: 1, column: 2 })
  expect block == Block { top: 1, left: 1, bottom: 3, right: 2 } and block.size() == 6
  expect block.has(3, 2) and not block.has(0, 1) and not block.has(1, 3)
}
