// The tables are only compared at crossings. This proves that nothing larger hides between them,
// apart from one step of rounding.
part of response_change

pub proof fn response_moved_at_most_a_step_more(
  before: Calibration,
  after: Calibration,
  at: Position,
) {
  require is_inside(before, at), is_inside(after, at)

  spec change = pressure_at(after, at) - pressure_at(before, at)
  claim largest(before, after) is some(peaks)
    and (peaks.fall?.change else 0) - 1 <= change <= (peaks.rise?.change else 0) + 1

  // The four crossings around the position are within one patch of each table.
  spec down = bracket(before.pedal, after.pedal, at.pedal)
  spec across = bracket(before.speed, after.speed, at.speed)
  prove is_crossing(before, after, Position { pedal: down.low, speed: across.low })
  if largest(before, after) is some(peaks) {
    spec (fall, rise) = (peaks.fall?.change else 0, peaks.rise?.change else 0)

    corners_bound_the_change(before, after, at, fall, rise)
  }
}

// The nearest points of either axis, on each side of a position.
spec fn bracket(before: Axis, after: Axis, position: Stored) -> Bracket {
  opaque

  require before.covers(position), after.covers(position)
  claim result.averages_to(position)
  claim result.is_in_segment(before, before.segment(position))
  claim result.is_in_segment(after, after.segment(position))
  claim is_shared_point(before, after, result.low) and is_shared_point(before, after, result.high)

  (first, second) = (before.segment(position), after.segment(position))
  low = max(before.points[first], after.points[second])
  high = min(before.points[first + 1], after.points[second + 1])
  Bracket {
    low,
    high,
    low_weight: if low == high { 1 } else { high - position },
    high_weight: position - low,
  }
}

proof fn corners_bound_the_change(
  before: Calibration,
  after: Calibration,
  at: Position,
  fall: Int,
  rise: Int,
) {
  require is_inside(before, at), is_inside(after, at)
  require every corner: Position {
    if is_crossing(before, after, corner) { fall <= change_at(before, after, corner) <= rise }
  }

  claim fall - 1 <= pressure_at(after, at) - pressure_at(before, at) <= rise + 1

  spec down = bracket(before.pedal, after.pedal, at.pedal)
  spec across = bracket(before.speed, after.speed, at.speed)
  response.answer_is_near_its_corners(before, at, down, across)
  response.answer_is_near_its_corners(after, at, down, across)
  side_is_bounded(before, after, down.low, across, fall, rise)
  side_is_bounded(before, after, down.high, across, fall, rise)
  spec was = (side_total(before, down.low, across), side_total(before, down.high, across))
  spec now = (side_total(after, down.low, across), side_total(after, down.high, across))
  mixing_keeps_bounds(down, was, now, fall, rise, across.weight())

  // Each answer is less than a step from its corners' average. Together that's less than two steps,
  // and a whole number.
  spec answers = (pressure_at(before, at), pressure_at(after, at))
  rounding_adds_a_step(
    answers,
    (down.mix(was.0, was.1), down.mix(now.0, now.1)),
    fall,
    rise,
    across.weight() * down.weight(),
  )
}

proof fn side_is_bounded(
  before: Calibration,
  after: Calibration,
  pedal: Stored,
  across: Bracket,
  fall: Int,
  rise: Int,
) {
  spec (slow, fast) =
    (Position { pedal, speed: across.low }, Position { pedal, speed: across.high })

  require across.has_weight(), is_crossing(before, after, slow), is_crossing(before, after, fast)
  require fall <= change_at(before, after, slow) <= rise,
    fall <= change_at(before, after, fast) <= rise

  spec change = side_total(after, pedal, across) - side_total(before, pedal, across)
  claim fall * across.weight() <= change <= rise * across.weight()
}

proof fn mixing_keeps_bounds(
  ends: Bracket,
  was: (Int, Int),
  now: (Int, Int),
  fall: Int,
  rise: Int,
  weight: Int,
) {
  require ends.has_weight()
  require fall * weight <= now.0 - was.0 <= rise * weight,
    fall * weight <= now.1 - was.1 <= rise * weight

  spec whole = weight * ends.weight()
  claim fall * whole <= ends.mix(now.0, now.1) - ends.mix(was.0, was.1) <= rise * whole
}

proof fn rounding_adds_a_step(
  answers: (Int, Int),
  totals: (Int, Int),
  fall: Int,
  rise: Int,
  weight: Int,
) {
  require (answers.0 - 1) * weight < totals.0 < (answers.0 + 1) * weight
  require (answers.1 - 1) * weight < totals.1 < (answers.1 + 1) * weight
  require fall * weight <= totals.1 - totals.0 <= rise * weight
  claim fall - 1 <= answers.1 - answers.0 <= rise + 1
}
