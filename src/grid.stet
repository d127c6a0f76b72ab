// Draws the table. Each axis point and each cell shows its amount, and then its stored integer.
import extra/tui { Color, Frame, Style }
import ./app { App }
import ./block { Block, Cell }
import ./differences
import ./flags { Flag, Kind }
import ./scale { Scale, Stored }

// Room for any value of a scale, so that the columns stay put while values change.
data Widths { amount: Size, stored: Size }

fn Widths.of(scale: Scale) -> Widths {
  Widths {
    amount: max(scale.number(scale.min).size, scale.number(scale.max).size),
    stored: max("{scale.min}".size, "{scale.max}".size),
  }
}

fn Widths.total(self) -> Size { @amount + 1 + @stored }

// Returns the first and the end of the items that fit, with the cursor near their middle.
pub fn window(count: Size, room: Int, cursor: Size) -> (Size, Size) {
  shown = room.clamp(1, max(count, 1))
  first = (cursor - shown / 2).clamp(0, max(count - shown, 0))
  (first, min(first + shown, count))
}

pub fn draw(edit frame: Frame, app: App) {
  map = app.map
  pedal_widths = Widths.of(map.pedal.scale)
  (speeds, pressures) = (Widths.of(map.speed.scale), Widths.of(map.pressure))
  widths = Widths {
    amount: max(speeds.amount, pressures.amount),
    stored: max(speeds.stored, pressures.stored),
  }

  left = pedal_widths.total() + 2
  pitch = widths.total() + 2

  // Part of a number would look like another number.
  if frame.columns < left + pitch { return frame.put(0, 0, "Too narrow", Style {}) }

  probed = probed_block(app)
  lit = probed else app.selection()
  center = if probed is some(block) {
    Cell { row: block.bottom, column: block.right }
  } else {
    app.cursor
  }

  (top, bottom) = window(map.pedal.size(), frame.rows - 1, center.row)
  (first, end) = window(map.speed.size(), (frame.columns - left - 1) / pitch, center.column)

  for column in first..end {
    x = left + (column - first) * pitch + 1
    style = heading_style(lit.left <= column <= lit.right)
    put_value(edit frame, x, 0, map.speed.scale, map.speed.points[column], widths, style)
  }

  for row in top..bottom {
    y = row - top + 1
    heading = heading_style(lit.top <= row <= lit.bottom)
    put_value(edit frame, 0, y, map.pedal.scale, map.pedal.points[row], pedal_widths, heading)
    frame.put(left - 1, y, "│", Style { dim: true })
    for column in first..end {
      x = left + (column - first) * pitch + 1
      cell = Cell { row, column }
      (mark, color) = cell_mark(app, cell)
      style = Style { ..cell_style(app, cell, lit), color }
      put_value(edit frame, x, y, map.pressure, map.at(cell), widths, style)
      frame.append(mark, Style { color, bold: true })
    }
  }

  // Arrows show where the table goes on beyond the screen.
  if top > 0 { frame.put(left - 1, 1, "↑", Style {}) }
  if bottom < map.pedal.size() { frame.put(left - 1, bottom - top, "↓", Style {}) }
  if first > 0 { frame.put(left - 1, 0, "←", Style {}) }
  if end < map.speed.size() { frame.put(frame.columns - 1, 0, "→", Style {}) }
}

// The cells that the probe's answer comes from.
fn probed_block(app: App) -> Block? {
  at = try app.probe
  (top, bottom) = app.map.pedal.points_around(at.pedal)
  (left, right) = app.map.speed.points_around(at.speed)
  Block { top, left, bottom, right }
}

// Each kind has a mark as well as a color, for terminals that have no colors.
pub table flag_mark(kind: Kind) -> (Str, Color) {
  :reversal                  => ("▼", :red)
  :pedal_jump or :speed_jump => ("!", :yellow)
}

fn cell_mark(app: App, cell: Cell) -> (Str, Color) {
  for kind in Kind.all {
    flag = Flag { kind, cell }
    if flag.is_raised(app.map) { return flag_mark(kind) }
  }

  if differences.differs(app.baseline.map, app.map, cell) { ("*", :cyan) } else { (" ", :usual) }
}

fn heading_style(is_lit: Bool) -> Style { Style { bold: true, underline: is_lit } }

fn cell_style(app: App, cell: Cell, lit: Block) -> Style {
  is_lit = lit.has(cell.row, cell.column)
  if app.probe is not none { return Style { underline: is_lit, bold: is_lit } }
  Style { reverse: is_lit, bold: cell == app.cursor }
}

fn put_value(
  edit frame: Frame,
  x: Int,
  y: Int,
  scale: Scale,
  value: Stored,
  widths: Widths,
  style: Style,
) {
  frame.put(x, y, scale.number(value).pad_start(widths.amount) + " ", style)
  frame.append("{value}".pad_start(widths.stored), Style { ..style, bold: false, dim: true })
}
