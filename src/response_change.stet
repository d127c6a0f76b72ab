// How far the response moved from one table to another, whose axis points may differ.
import ./axis { Axis }
import ./calibration { Calibration }
import ./response { Position, is_inside, pressure_at }
import ./scale { Stored }

// `change` is in steps of pressure, and is negative for a fall.
pub data Peak { change: Int, at: Position }
pub data Peaks { rise: Peak? = none, fall: Peak? = none }

spec fn is_shared_point(before: Axis, after: Axis, point: Stored) -> Bool {
  (before.points.has(point) or after.points.has(point))
    and before.covers(point)
    and after.covers(point)
}

// The points of either axis, within what both cover.
fn shared_points(before: Axis, after: Axis) -> List<Stored> {
  claim every point: Stored { result.has(point) == is_shared_point(before, after, point) }
  claim axis.is_rising(result)

  var points = (before.points + after.points).sorted()
  points.dedup()
  points.filter(point => before.covers(point) and after.covers(point))
}

fn change_at(before: Calibration, after: Calibration, at: Position) -> Int {
  require is_inside(before, at), is_inside(after, at)

  pressure_at(after, at) - pressure_at(before, at)
}

// Returns the largest rise and fall where the two tables' points cross, or none if they share no
// position.
pub fn largest(before: Calibration, after: Calibration) -> Peaks? {
  pedals = shared_points(before.pedal, after.pedal)
  speeds = shared_points(before.speed, after.speed)
  if pedals.is_empty() or speeds.is_empty() { return none }

  // In this order, a tie stays with the lowest pedal travel, and then the lowest speed.
  var peaks = Peaks {}
  for pedal in pedals {
    for speed in speeds {
      at = Position { pedal, speed }
      change = change_at(before, after, at)
      if change > (peaks.rise?.change else 0) { peaks.rise = Peak { change, at } }
      if change < (peaks.fall?.change else 0) { peaks.fall = Peak { change, at } }
    }
  }

  peaks
}

// The screen and the report use the same words.
pub fn lines(before: Calibration, after: Calibration) -> List<Text> {
  compared: List<Text> = if largest(before, after) is some(peaks) {
    ["Largest rise: {peak_text(after, peaks.rise)}", "Largest fall: {peak_text(after, peaks.fall)}"]
  } else {
    ["The tables share no position."]
  }

  compared
    + span_lines("pedal", before.pedal, after.pedal)
    + span_lines("speed", before.speed, after.speed)
}

fn peak_text(map: Calibration, peak: Peak?) -> Text {
  Peak { change, at } = peak else return "none"
  "{map.pressure.difference(change)} at {map.pedal.scale.quantity(at.pedal)},"
    + " {map.speed.scale.quantity(at.speed)}"
}

fn span_lines(name: Str, before: Axis, after: Axis) -> List<Text> {
  if before.first() == after.first() and before.last() == after.last() { return [] }
  ["The {name} span was {span_text(before)}, and is {span_text(after)}."]
}

fn span_text(side: Axis) -> Text {
  "{side.scale.number(side.first())} to {side.scale.quantity(side.last())}"
}
