// How far the response moved from one table to another, whose axis points may differ.
part response_change_bound

import ./axis { Axis }
import ./calibration { Calibration, Direction }
import ./response { Bracket, Position, is_inside, pressure_at, side_total }
import ./scale { Stored }

// `change` is in steps of pressure, and is negative for a fall.
pub data Peak { change: Int, at: Position }
pub data Peaks { rise: Peak? = none, fall: Peak? = none }

spec fn is_shared_point(before: Axis, after: Axis, point: Stored) -> Bool {
  (before.points.has(point) or after.points.has(point))
    and before.covers(point)
    and after.covers(point)
}

// The points of either axis, within what both cover.
fn shared_points(before: Axis, after: Axis) -> List<Stored> {
  claim every point: Stored { result.has(point) == is_shared_point(before, after, point) }
  claim axis.is_rising(result)

  (low, high) = (max(before.first(), after.first()), min(before.last(), after.last()))
  merged(before.points, after.points).filter(point => low <= point <= high)
}

fn merged(first: [Stored], second: [Stored]) -> List<Stored> {
  claim every point: Stored { result.has(point) == (first.has(point) or second.has(point)) }
  claim axis.is_rising(result)

  var points = (first + second).sorted()
  points.dedup()
  points
}

fn change_at(before: Calibration, after: Calibration, at: Position) -> Int {
  require is_inside(before, at), is_inside(after, at)

  pressure_at(after, at) - pressure_at(before, at)
}

spec fn is_crossing(before: Calibration, after: Calibration, at: Position) -> Bool {
  is_shared_point(before.pedal, after.pedal, at.pedal)
    and is_shared_point(before.speed, after.speed, at.speed)
}

// Says that the response really moved that far there. The sign is 1 for a rise, and -1 for a fall.
spec fn is_real(peak: Peak?, sign: Int, before: Calibration, after: Calibration) -> Bool {
  Peak { change, at } = peak else return true
  is_crossing(before, after, at) and change == change_at(before, after, at) and change * sign > 0
}

// Says that a change elsewhere is smaller than the peak, or loses a tie with it.
spec fn is_unbeaten(peak: Peak?, sign: Int, change: Int, at: Position) -> Bool {
  best = peak else return change * sign <= 0
  is_first = best.at.pedal < at.pedal or (best.at.pedal == at.pedal and best.at.speed <= at.speed)
  change * sign < best.change * sign or (change == best.change and is_first)
}

spec fn Peaks.allow(self, change: Int, at: Position) -> Bool {
  is_unbeaten(@rise, 1, change, at) and is_unbeaten(@fall, -1, change, at)
}

spec fn Peaks.has_one_at(self, at: Position) -> Bool { @rise?.at == at or @fall?.at == at }

// Returns the largest rise and fall where the two tables' points cross, or none if they share no
// position.
pub fn largest(before: Calibration, after: Calibration) -> Peaks? {
  claim if result is some(found) {
    is_real(found.rise, 1, before, after) and is_real(found.fall, -1, before, after)
  }

  claim every at: Position {
    if is_crossing(before, after, at) {
      result is some(found) and found.allow(change_at(before, after, at), at)
    }
  }

  pedals = shared_points(before.pedal, after.pedal)
  speeds = shared_points(before.speed, after.speed)
  if pedals.is_empty() or speeds.is_empty() { return none }

  // In this order, a tie stays with the lowest pedal travel, and then the lowest speed.
  var peaks = Peaks {}
  for row, pedal in pedals {
    // The peaks are right for the crossings that have been passed.
    invariant is_real(peaks.rise, 1, before, after) and is_real(peaks.fall, -1, before, after)
    invariant every at: Position {
      is_passed = pedals[..row].has(at.pedal) and speeds.has(at.speed)
      if is_passed {
        peaks.allow(change_at(before, after, at), at)
      } else {
        not peaks.has_one_at(at)
      }
    }

    for column, speed in speeds {
      invariant is_real(peaks.rise, 1, before, after) and is_real(peaks.fall, -1, before, after)
      invariant every at: Position {
        is_passed = (pedals[..row].has(at.pedal) and speeds.has(at.speed))
          or (at.pedal == pedal and speeds[..column].has(at.speed))
        if is_passed {
          peaks.allow(change_at(before, after, at), at)
        } else {
          not peaks.has_one_at(at)
        }
      }

      at = Position { pedal, speed }
      change = change_at(before, after, at)
      if change > (peaks.rise?.change else 0) { peaks.rise = Peak { change, at } }
      if change < (peaks.fall?.change else 0) { peaks.fall = Peak { change, at } }
    }
  }

  peaks
}

// The screen and the report use the same words.
pub fn lines(before: Calibration, after: Calibration) -> List<Text> {
  compared: List<Text> = if largest(before, after) is some(peaks) {
    ["Largest rise: {peak_text(after, peaks.rise)}", "Largest fall: {peak_text(after, peaks.fall)}"]
  } else {
    ["The tables share no position."]
  }

  compared + span_lines(before, after, :pedal) + span_lines(before, after, :speed)
}

fn peak_text(map: Calibration, peak: Peak?) -> Text {
  Peak { change, at } = peak else return "none"
  "{map.pressure.difference(change)} at {map.pedal.scale.quantity(at.pedal)},"
    + " {map.speed.scale.quantity(at.speed)}"
}

fn span_lines(before: Calibration, after: Calibration, direction: Direction) -> List<Text> {
  (was, now) = (before.axis(direction), after.axis(direction))
  if was.first() == now.first() and was.last() == now.last() { return [] }
  ["The {direction.name} span was {span_text(was)}, and is {span_text(now)}."]
}

fn span_text(side: Axis) -> Text {
  "{side.scale.number(side.first())} to {side.scale.quantity(side.last())}"
}
