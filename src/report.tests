import ./block { Block }
import ./edits
import ./insertion
import ./samples

fn as_baseline(map: Calibration) -> Baseline { Baseline.decode(table_file.encode(map)) }

// Leaves out the heading, with its digests.
fn body(baseline: Calibration, map: Calibration) -> Text {
  text(as_baseline(baseline), map).lines()[6..].join("\n")
}

test "a table that hasn't changed has nothing to list" {
  expect body(samples.small(), samples.small()) == """
    The table is not reviewed, and the baseline is not reviewed.

    Flags: 0 reversals, 0 steep jumps

    Axis changes: 0

    Cells that differ: 0
    """
}

test "it lists flags, new points and changed cells, but not cells that only moved" {
  var map = insertion.add_pedal_point(insertion.add_pedal_point(samples.small(), 50), 500)
  map = edits.apply(map, Block { top: 1, left: 0, bottom: 2, right: 0 }, :set(150))
  map = edits.apply(map, Block { top: 4, left: 2, bottom: 4, right: 2 }, :add(1))
  expect body(samples.small(), map) == """
    The table is not reviewed, and the baseline is not reviewed.

    Flags: 1 reversal, 0 steep jumps
      Reversal at 150.0 km/h: 70.05 to 70.00 bar from 40.0 to 50.0 mm

    Axis changes: 2
      Inserted the pedal point 5.0 mm (#50)
      Inserted the pedal point 50.0 mm (#500)

    Cells that differ: 8
      pedal  speed    was    now  change     was     now  change
         mm   km/h    bar    bar     bar  stored  stored  stored
        5.0    0.0   5.00   7.50   +2.50     100     150     +50  new
        5.0   50.0   5.50   5.50    0.00     110     110       0  new
        5.0  150.0   6.50   6.50    0.00     130     130       0  new
       10.0    0.0  10.00   7.50   -2.50     200     150     -50
       40.0  150.0  70.00  70.05   +0.05    1400    1401      +1
       50.0    0.0      -  60.00       -       -    1200       -  new
       50.0   50.0      -  65.00       -       -    1300       -  new
       50.0  150.0      -  70.00       -       -    1400       -  new
      A new cell is compared with the baseline's response there, if it has one.
    """
}

test "it lists what was changed outside the editor" {
  baseline = insertion.add_speed_point(samples.small(), 200)
  by_hand =
    table_file.encode(samples.small()).replace(`"rise": 5`, `"rise": 50`).replace("false", "true")
  report = body(baseline, table_file.decode(by_hand))
  expect report.contains("The table is reviewed, and the baseline is not reviewed.")
  expect report.contains("Removed the speed point 100.0 km/h (#200)")
  expect report.contains("pedal jump limit from 0.25 bar per 0.1 mm to 2.50 bar per 0.1 mm")
}

test "the baseline and the report are enough to rebuild the table" (
  before: samples.Sketch,
  after: samples.Sketch,
) {
  (baseline, map) = (before.build(), after.build())
  var rebuilt = by_position(baseline)
  for line in body(baseline, map).lines() {
    match line.words().list() {
      ["Removed", _, "pedal", _, point, ..] => rebuilt.retain((at, _) => at.0 != point)
      ["Removed", _, "speed", _, point, ..] => rebuilt.retain((at, _) => at.1 != point)
      [pedal, speed, _, _, _, _, now, _, ..] if pedal.to_float() is not none =>
        rebuilt[("{pedal}", "{speed}")] = "{now}"
      else => {}
    }
  }

  expect rebuilt == by_position(map)
}

fn by_position(map: Calibration) -> Map<(Text, Text), Text> {
  var cells = Map<(Text, Text), Text>()
  for row, pedal in map.pedal.points {
    for column, speed in map.speed.points {
      cells[(map.pedal.scale.number(pedal), map.speed.scale.number(speed))] =
        "{map.cells[row][column]}"
    }
  }

  cells
}
