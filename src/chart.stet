// Plots pressure against pedal travel at one speed, in braille dots.
import extra/tui { Frame, Style }
import ./calibration { Calibration }
import ./response { Position, pressure_at }
import ./scale { Stored }

// Where two pens meet in one character, the later one's style is used.
table Pen  | style: Style {
  baseline | Style { dim: true }
  rising   | Style { color: :cyan }
  falling  | Style { color: :red, bold: true }
}

// A character has two columns of four dots. These are their bits, by row and then by column.
const dot_bits: [[u8; 2]; 4] = [[0x01, 0x08], [0x02, 0x10], [0x04, 0x20], [0x40, 0x80]]
const blank_braille = 0x2800

data Glyph { dots: u8 = 0, pen: Pen = :baseline }
data Span { low: Stored, high: Stored }
data Plot { glyphs: List<List<Glyph>>, pedal: Span, pressure: Span }

// The nearest of `count` dots that are spread over the span.
fn Span.dot(self, value: Stored, count: Size) -> Int {
  if @high == @low { return 0 }
  Int(scale.nearest(i128(value - @low) * (count - 1), @high - @low))
}

// Returns a point's column and row, in dots from the top left.
fn Plot.locate(self, pedal: Stored, pressure: Stored) -> (Int, Int) {
  (width, height) = (@glyphs[0].size * 2, @glyphs.size * 4)
  (@pedal.dot(pedal, width), height - 1 - @pressure.dot(pressure, height))
}

fn Plot.line(edit self, from: (Int, Int), to: (Int, Int), pen: Pen) {
  (across, down) = (to.0 - from.0, to.1 - from.1)
  length = max(max(across.abs(), down.abs()), 1)
  for step in 0..=length {
    x = from.0 + Int(scale.nearest(across * step, length))
    y = from.1 + Int(scale.nearest(down * step, length))
    if pen is :baseline and x % 2 == 1 { continue }
    edit glyph = @glyphs[y / 4][x / 2]
    glyph.dots |= dot_bits[y % 4][x % 2]
    if Int(pen) > Int(glyph.pen) { glyph.pen = pen }
  }
}

// This joins the axis points and doesn't sample between them, so no fall is too short to show.
fn Plot.curve(edit self, map: Calibration, speed: Stored, is_baseline: Bool) {
  points = map.pedal.points
  pressures = points.map(pedal => pressure_at(map, Position { pedal, speed }))
  for at in 1..points.size {
    pen: Pen = if is_baseline {
      :baseline
    } else if pressures[at] < pressures[at - 1] {
      :falling
    } else {
      :rising
    }

    from = @locate(points[at - 1], pressures[at - 1])
    to = @locate(points[at], pressures[at])
    @line(from, to, pen)
  }
}

// The span covers every speed, so that the plot keeps its scale as the cursor moves.
fn pressure_span(map: Calibration, baseline: Calibration) -> Span {
  var span = Span { low: map.cells[0][0], high: map.cells[0][0] }
  for row in map.cells + baseline.cells {
    for cell in row {
      span = Span { low: min(span.low, cell), high: max(span.high, cell) }
    }
  }

  span
}

pub fn draw(edit frame: Frame, map: Calibration, baseline: Calibration, focus: Position) {
  pressure = pressure_span(map, baseline)
  pedal = Span {
    low: min(map.pedal.first(), baseline.pedal.first()),
    high: max(map.pedal.last(), baseline.pedal.last()),
  }

  (top, bottom) = (map.pressure.number(pressure.high), map.pressure.number(pressure.low))
  left = max(top.size, bottom.size) + 1
  (columns, rows) = (frame.columns - left, frame.rows - 1)
  if columns < 1 or rows < 2 { return }

  var plot = Plot { glyphs: List.filled(rows, List.filled(columns, Glyph {})), pedal, pressure }
  if baseline.speed.covers(focus.speed) { plot.curve(baseline, focus.speed, is_baseline: true) }
  plot.curve(map, focus.speed, is_baseline: false)
  for y, row in plot.glyphs {
    frame.put(left - 1, y, "│", Style { dim: true })
    for x, glyph in row {
      char = Char.of(blank_braille + u32(glyph.dots)) else panic("all 256 patterns are characters")
      if glyph.dots != 0 { frame.put(left + x, y, "{char}", glyph.pen.style) }
    }
  }

  (focus_x, focus_y) = plot.locate(focus.pedal, pressure_at(map, focus))
  frame.put(left + focus_x / 2, focus_y / 4, "●", Style { bold: true })

  frame.put(0, 0, top.pad_start(left - 1), Style {})
  frame.put(0, rows - 1, bottom.pad_start(left - 1), Style {})

  (first, last) = (map.pedal.scale.quantity(pedal.low), map.pedal.scale.quantity(pedal.high))
  if tui.display_width(first) + tui.display_width(last) < columns {
    frame.put(left, rows, first, Style {})
    frame.put(frame.columns - tui.display_width(last), rows, last, Style {})
  }
}
