import ./insertion
import ./model { Table }
import ./samples { Sketch }

test "a tie goes to the lowest pedal travel, and then the lowest speed" {
  changed = samples.with_cells([[0, 0, 0], [200, 222, 262], [502, 540, 597], [1197, 1297, 1400]])
  expect lines(samples.small(), changed) == [
    "Largest rise: +0.10 bar (#2) at 10.0 mm, 50.0 km/h",
    "Largest fall: -0.15 bar (#-3) at 20.0 mm, 150.0 km/h",
  ]
}

test "an axis's span is given just if one of its ends differs" {
  longer = insertion.add_speed_point(insertion.add_pedal_point(samples.small(), 500), 50)
  expect lines(samples.small(), longer) == [
    "Largest rise: none",
    "Largest fall: none",
    "The pedal span was 0.0 to 40.0 mm, and is 0.0 to 50.0 mm.",
  ]
}

type Shift = Int where -30 <= it <= 30

fn shifted_axis(side: Axis, steps: Int) -> Axis {
  Axis.new(side.scale, side.points.map(point => Stored(point + steps)), side.jump_limit)
}

fn shifted(map: Calibration, pedal: Int, speed: Int) -> Calibration {
  Calibration.new(
    shifted_axis(map.pedal, pedal),
    shifted_axis(map.speed, speed),
    map.pressure,
    map.cells,
  )
}

test "tables that only touch are compared there, and one step further they share no position" {
  map = samples.small()
  expect lines(map, shifted(map, 400, 0))[..2]
    == ["Largest rise: none", "Largest fall: -70.00 bar (#-1400) at 40.0 mm, 150.0 km/h"]
  expect lines(map, shifted(map, 401, 0)) == [
    "The tables share no position.",
    "The pedal span was 0.0 to 40.0 mm, and is 40.1 to 80.1 mm.",
  ]
}

test "a change can be larger than any stored integer" {
  widest = scale.Scale { unit: "Pa", step: 1, min: -(1 << 31), max: (1 << 32) - 1 }
  (low, high) = (widest.min, widest.max)
  side = Axis.new(samples.mm, [0, 10], axis.JumpLimit { rise: 1, run: 1 })
  expect lines(
    Calibration.new(side, side, widest, [[low, low], [high, high]]),
    Calibration.new(side, side, widest, [[high, high], [low, low]]),
  )
    == [
      "Largest rise: +6442450943 Pa (#6442450943) at 0.0 mm, 0.0 mm",
      "Largest fall: -6442450943 Pa (#-6442450943) at 1.0 mm, 0.0 mm",
    ]
}

fn Peak.plain(self) -> model.Change { (@change, @at.pedal, @at.speed) }

test "the largest rise and fall are a plain table's" (
  first: Sketch,
  second: Sketch,
  shift: (Shift, Shift),
) {
  (before, after) = (first.build(), shifted(second.build(), shift.0, shift.1))
  changes = Table.of(after).changes_from(Table.of(before))
  peaks = largest(before, after)
  expect (peaks is none) == changes.is_empty()
  expect peaks?.rise?.plain() == model.largest(changes, sign: 1)
  expect peaks?.fall?.plain() == model.largest(changes, sign: -1)
}

test "nowhere did the response move by more than a step beyond them" (
  first: Sketch,
  second: Sketch,
  shift: (Shift, Shift),
) {
  (before, after) = (first.build(), shifted(second.build(), shift.0, shift.1))
  peaks = largest(before, after)
  (fall, rise) = (peaks?.fall?.change else 0, peaks?.rise?.change else 0)
  for pedal in before.pedal.first()..=before.pedal.last() {
    for speed in before.speed.first()..=before.speed.last() {
      at = Position { pedal, speed }
      if not is_inside(after, at) { continue }
      expect peaks is not none
      expect fall - 1 <= pressure_at(after, at) - pressure_at(before, at) <= rise + 1
    }
  }
}
