// The checks only look at cells. This proves that they also cover everything in between.
part of response

pub proof fn more_pedal_never_brakes_less(map: Calibration, light: Position, heavy: Position) {
  require is_inside(map, light), is_inside(map, heavy)
  require light.speed == heavy.speed, light.pedal <= heavy.pedal
  claim if map.has_no_reversal() { pressure_at(map, light) <= pressure_at(map, heavy) }
  claim if map.is_reviewed { pressure_at(map, light) <= pressure_at(map, heavy) }

  if map.has_no_reversal() {
    spec (speed, column) = (light.speed, map.speed.segment(light.speed))
    spec (first, last) = (map.pedal.segment(light.pedal), map.pedal.segment(heavy.pedal))
    spec (less, more) = (pressure_at(map, light), pressure_at(map, heavy))
    spec width = map.speed.points[column + 1] - map.speed.points[column]
    spec (early, late) = (ramp(map, first, column, speed), ramp(map, last, column, speed))
    row_totals_rise(map, first, first + 1, column, speed)
    row_totals_rise(map, last, last + 1, column, speed)
    if first == last {
      rises_along_a_ramp(early, light.pedal, heavy.pedal, less, more, width)
    } else {
      row_totals_rise(map, first + 1, last, column, speed)
      ramp_is_between_its_ends(early, light.pedal, less, width)
      ramp_is_between_its_ends(late, heavy.pedal, more, width)
      prove (2 * less - 1) * width < (2 * more + 1) * width
    }
  }
}

// The response at one speed between two pedal points, before it's divided by the speed's gap.
spec data Ramp { from: Int, to: Int, start: Int, end: Int }

spec fn ramp(map: Calibration, row: Int, column: Int, speed: Int) -> Ramp {
  Ramp {
    from: map.pedal.points[row],
    to: map.pedal.points[row + 1],
    start: row_total(map, row, column, speed),
    end: row_total(map, row + 1, column, speed),
  }
}

spec fn is_on_ramp(line: Ramp, pedal: Int, pressure: Int, width: Int) -> Bool {
  total = line.start * (line.to - pedal) + line.end * (pedal - line.from)
  line.from <= pedal <= line.to and is_nearest(pressure, total, (line.to - line.from) * width)
}

proof fn row_totals_rise(map: Calibration, upper: Int, lower: Int, column: Size, speed: Int) {
  require map.has_no_reversal(), 0 <= upper <= lower < map.pedal.points.size
  require column + 1 < map.speed.points.size

  spec (from, to) = (map.speed.points[column], map.speed.points[column + 1])

  require from <= speed <= to

  claim row_total(map, upper, column, speed) <= row_total(map, lower, column, speed)

  if upper < lower {
    row_totals_rise(map, upper, lower - 1, column, speed)

    // Neither cell falls from one row to the next, and neither weight is negative.
    mul_monotonic(map.cells[lower - 1][column], map.cells[lower][column], to - speed)

    // The same goes for the next column.
    mul_monotonic(map.cells[lower - 1][column + 1], map.cells[lower][column + 1], speed - from)
  }
}

proof fn rises_along_a_ramp(line: Ramp, light: Int, heavy: Int, less: Int, more: Int, width: Int) {
  require line.from < line.to, line.start <= line.end, width > 0, light <= heavy
  require is_on_ramp(line, light, less, width), is_on_ramp(line, heavy, more, width)
  claim less <= more
}

proof fn ramp_is_between_its_ends(line: Ramp, pedal: Int, pressure: Int, width: Int) {
  require line.from < line.to, line.start <= line.end, width > 0
  require is_on_ramp(line, pedal, pressure, width)
  claim 2 * line.start < (2 * pressure + 1) * width and (2 * pressure - 1) * width <= 2 * line.end
}
