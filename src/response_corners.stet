// This proves that the probe's answers at the corners of a rectangle, within one patch of four
// cells, settle its answers inside that rectangle to less than a step.
part of response

// Two places on an axis, weighted so that they average to a position between them.
pub spec data Bracket { low: Stored, high: Stored, low_weight: Int, high_weight: Int }

pub spec fn Bracket.weight(self) -> Int { @low_weight + @high_weight }

pub spec fn Bracket.mix(self, at_low: Int, at_high: Int) -> Int {
  at_low * @low_weight + at_high * @high_weight
}

pub spec fn Bracket.has_weight(self) -> Bool {
  @low_weight >= 0 and @high_weight >= 0 and @weight() > 0
}

pub spec fn Bracket.averages_to(self, position: Int) -> Bool {
  @has_weight() and @mix(@low, @high) == position * @weight()
}

pub spec fn Bracket.is_in_segment(self, axis: Axis, segment: Int) -> Bool {
  axis.points[segment] <= @low <= @high <= axis.points[segment + 1]
}

// The weighted total of the probe's answers at the two ends of one side of the rectangle.
pub spec fn side_total(map: Calibration, pedal: Stored, across: Bracket) -> Int {
  across.mix(
    pressure_at(map, Position { pedal, speed: across.low }),
    pressure_at(map, Position { pedal, speed: across.high }),
  )
}

pub proof fn answer_is_near_its_corners(
  map: Calibration,
  at: Position,
  down: Bracket,
  across: Bracket,
) {
  require is_inside(map, at), down.averages_to(at.pedal), across.averages_to(at.speed)

  spec (row, column) = (map.pedal.segment(at.pedal), map.speed.segment(at.speed))

  require down.is_in_segment(map.pedal, row), across.is_in_segment(map.speed, column)

  spec (upper, lower) = (side_total(map, down.low, across), side_total(map, down.high, across))
  spec (answer, weight) = (pressure_at(map, at), across.weight() * down.weight())
  claim (answer - 1) * weight < down.mix(upper, lower) < (answer + 1) * weight

  spec patch = patch_of(map, row, column)
  side_is_rounded(map, row, column, down.low, at.speed, across)
  side_is_rounded(map, row, column, down.high, at.speed, across)
  patch_gives_the_answer(map, row, column, at)
  sides_settle_the_answer(patch, at, down, across.weight(), upper, lower, answer)
}

// Four neighboring cells, and their axis points.
spec data Patch {
  top: Int,
  bottom: Int,
  left: Int,
  right: Int,
  upper: (Int, Int),
  lower: (Int, Int),
}

spec fn patch_of(map: Calibration, row: Int, column: Int) -> Patch {
  Patch {
    top: map.pedal.points[row],
    bottom: map.pedal.points[row + 1],
    left: map.speed.points[column],
    right: map.speed.points[column + 1],
    upper: (map.cells[row][column], map.cells[row][column + 1]),
    lower: (map.cells[row + 1][column], map.cells[row + 1][column + 1]),
  }
}

spec fn Patch.area(self) -> Int { (@bottom - @top) * (@right - @left) }

spec fn Patch.along(self, cells: (Int, Int), speed: Int) -> Int {
  cells.0 * (@right - speed) + cells.1 * (speed - @left)
}

// The response before it's rounded, times the area.
spec fn Patch.total(self, pedal: Int, speed: Int) -> Int {
  @along(@upper, speed) * (@bottom - pedal) + @along(@lower, speed) * (pedal - @top)
}

// This holds even on a patch's far edges, where the probe uses the next patch.
proof fn patch_gives_the_answer(map: Calibration, row: Size, column: Size, at: Position) {
  require row + 1 < map.pedal.points.size, column + 1 < map.speed.points.size

  spec patch = patch_of(map, row, column)

  require patch.top <= at.pedal <= patch.bottom, patch.left <= at.speed <= patch.right

  claim is_inside(map, at)
  claim is_nearest(pressure_at(map, at), patch.total(at.pedal, at.speed), patch.area())

  spec (used_row, used_column) = (map.pedal.segment(at.pedal), map.speed.segment(at.speed))
  spec (used, beside) = (patch_of(map, used_row, used_column), patch_of(map, row, used_column))
  spec answer = pressure_at(map, at)
  prove is_nearest(answer, used.total(at.pedal, at.speed), used.area())
  if used_row != row {
    prove used_row == row + 1
    agrees_with_patch_below(beside, used, at.speed, answer)
  }

  if used_column != column {
    prove used_column == column + 1
    agrees_with_patch_beside(patch, beside, at.pedal, answer)
  }
}

proof fn agrees_with_patch_below(patch: Patch, below: Patch, speed: Int, answer: Int) {
  require patch.top < patch.bottom, patch.bottom == below.top, below.top < below.bottom
  require patch.left == below.left, patch.right == below.right, patch.lower == below.upper
  require is_nearest(answer, below.total(below.top, speed), below.area())
  claim is_nearest(answer, patch.total(below.top, speed), patch.area())

  spec (edge, width) = (patch.along(patch.lower, speed), patch.right - patch.left)
  factor_cancels(answer, edge, width, below.bottom - below.top)
  factor_cancels(answer, edge, width, patch.bottom - patch.top)
}

proof fn agrees_with_patch_beside(patch: Patch, beside: Patch, pedal: Int, answer: Int) {
  require patch.left < patch.right, patch.right == beside.left, beside.left < beside.right
  require patch.top == beside.top, patch.bottom == beside.bottom
  require patch.upper.1 == beside.upper.0, patch.lower.1 == beside.lower.0
  require is_nearest(answer, beside.total(pedal, beside.left), beside.area())
  claim is_nearest(answer, patch.total(pedal, beside.left), patch.area())

  spec edge = patch.upper.1 * (patch.bottom - pedal) + patch.lower.1 * (pedal - patch.top)
  factor_cancels(answer, edge, patch.bottom - patch.top, beside.right - beside.left)
  factor_cancels(answer, edge, patch.bottom - patch.top, patch.right - patch.left)
}

proof fn factor_cancels(rounded: Int, numerator: Int, denominator: Int, factor: Int) {
  require factor > 0
  claim is_nearest(rounded, numerator * factor, denominator * factor)
    == is_nearest(rounded, numerator, denominator)
}

// Says that a weighted total of rounded answers is within half a step, for each unit of weight, of
// the exact one.
spec fn is_rounded_total(rounded: Int, exact: Int, weight: Int, area: Int) -> Bool {
  (2 * rounded - weight) * area <= 2 * exact < (2 * rounded + weight) * area
}

proof fn mixing_keeps_rounding(
  bracket: Bracket,
  rounded: (Int, Int),
  exact: (Int, Int),
  weight: Int,
  area: Int,
) {
  require bracket.has_weight()
  require is_rounded_total(rounded.0, exact.0, weight, area)
  require is_rounded_total(rounded.1, exact.1, weight, area)
  claim is_rounded_total(
    bracket.mix(rounded.0, rounded.1),
    bracket.mix(exact.0, exact.1),
    weight * bracket.weight(),
    area,
  )
}

proof fn is_linear_across(patch: Patch, pedal: Int, speed: Int, across: Bracket) {
  require across.averages_to(speed)
  claim across.mix(patch.total(pedal, across.low), patch.total(pedal, across.high))
    == patch.total(pedal, speed) * across.weight()
}

proof fn is_linear_down(patch: Patch, pedal: Int, speed: Int, down: Bracket, weight: Int) {
  require down.averages_to(pedal)
  claim down.mix(patch.total(down.low, speed) * weight, patch.total(down.high, speed) * weight)
    == patch.total(pedal, speed) * (weight * down.weight())
}

proof fn side_is_rounded(
  map: Calibration,
  row: Size,
  column: Size,
  pedal: Stored,
  speed: Int,
  across: Bracket,
) {
  require row + 1 < map.pedal.points.size, column + 1 < map.speed.points.size

  spec patch = patch_of(map, row, column)

  require patch.top <= pedal <= patch.bottom,
    across.averages_to(speed),
    across.is_in_segment(map.speed, column)

  claim is_rounded_total(
    side_total(map, pedal, across),
    patch.total(pedal, speed) * across.weight(),
    across.weight(),
    patch.area(),
  )

  spec (slow, fast) =
    (Position { pedal, speed: across.low }, Position { pedal, speed: across.high })
  patch_gives_the_answer(map, row, column, slow)
  patch_gives_the_answer(map, row, column, fast)
  spec exact = (patch.total(pedal, across.low), patch.total(pedal, across.high))
  mixing_keeps_rounding(
    across,
    (pressure_at(map, slow), pressure_at(map, fast)),
    exact,
    1,
    patch.area(),
  )
  is_linear_across(patch, pedal, speed, across)
}

proof fn sides_settle_the_answer(
  patch: Patch,
  at: Position,
  down: Bracket,
  weight: Int,
  upper: Int,
  lower: Int,
  answer: Int,
) {
  spec exact = (patch.total(down.low, at.speed) * weight, patch.total(down.high, at.speed) * weight)

  require down.averages_to(at.pedal), weight > 0, patch.top < patch.bottom, patch.left < patch.right
  require is_rounded_total(upper, exact.0, weight, patch.area())
  require is_rounded_total(lower, exact.1, weight, patch.area())
  require is_nearest(answer, patch.total(at.pedal, at.speed), patch.area())

  spec whole = weight * down.weight()
  claim (answer - 1) * whole < down.mix(upper, lower) < (answer + 1) * whole

  mixing_keeps_rounding(down, (upper, lower), exact, weight, patch.area())
  is_linear_down(patch, at.pedal, at.speed, down, weight)
  two_roundings_are_close(
    answer,
    down.mix(upper, lower),
    patch.total(at.pedal, at.speed),
    whole,
    patch.area(),
  )
}

proof fn two_roundings_are_close(answer: Int, rounded: Int, exact: Int, weight: Int, area: Int) {
  require weight > 0, area > 0, is_nearest(answer, exact, area)
  require is_rounded_total(rounded, exact * weight, weight, area)
  claim (answer - 1) * weight < rounded < (answer + 1) * weight
}
