import ./axis { Axis }
import ./block { Block }
import ./edits
import ./insertion
import ./model { Table }
import ./samples
import ./scale { Amount }

fn as_baseline(map: Calibration) -> Baseline { Baseline.decode(table_file.encode(map)) }

// Leaves out the heading, with its digests.
fn body(baseline: Calibration, map: Calibration) -> Text {
  text(as_baseline(baseline), map).lines()[6..].join("\n")
}

test "a table that hasn't changed has nothing to list" {
  expect body(samples.small(), samples.small()) == """
    The table is not reviewed, and the baseline is not reviewed.

    Flags: 0 reversals, 0 steep jumps

    Axis changes: 0

    Cells that differ: 0

    Cells removed: 0

    Response change
      Largest rise: none
      Largest fall: none
    """
}

test "it lists flags, new points and changed cells, but not cells that only moved" {
  var map = insertion.add_pedal_point(insertion.add_pedal_point(samples.small(), 50), 500)
  map = edits.apply(map, Block { top: 1, left: 0, bottom: 2, right: 0 }, :set(150))
  map = edits.apply(map, Block { top: 4, left: 2, bottom: 4, right: 2 }, :add(1))
  expect body(samples.small(), map) == """
    The table is not reviewed, and the baseline is not reviewed.

    Flags: 1 reversal, 0 steep jumps
      Reversal at 150.0 km/h: 70.05 to 70.00 bar from 40.0 to 50.0 mm

    Axis changes: 2
      Inserted the pedal point 5.0 mm (#50)
      Inserted the pedal point 50.0 mm (#500)

    Cells that differ: 8
      pedal  speed    was    now  change     was     now  change
         mm   km/h    bar    bar     bar  stored  stored  stored
        5.0    0.0   5.00   7.50   +2.50     100     150     +50  new
        5.0   50.0   5.50   5.50    0.00     110     110       0  new
        5.0  150.0   6.50   6.50    0.00     130     130       0  new
       10.0    0.0  10.00   7.50   -2.50     200     150     -50
       40.0  150.0  70.00  70.05   +0.05    1400    1401      +1
       50.0    0.0      -  60.00       -       -    1200       -  new
       50.0   50.0      -  65.00       -       -    1300       -  new
       50.0  150.0      -  70.00       -       -    1400       -  new
      A new cell is compared with the baseline's response there, if it has one.

    Cells removed: 0

    Response change
      Largest rise: +2.50 bar (#50) at 5.0 mm, 0.0 km/h
      Largest fall: -2.50 bar (#-50) at 10.0 mm, 0.0 km/h
      The pedal span was 0.0 to 40.0 mm, and is 0.0 to 50.0 mm.
    """
}

test "it lists the cells that are gone, with what the table now requests there" {
  baseline = samples.small()
  map = Calibration.new(
    Axis.new(samples.mm, [0, 100, 400], baseline.pedal.jump_limit),
    Axis.new(samples.kmh, [0, 100], baseline.speed.jump_limit),
    samples.bar,
    [[0, 0], [200, 220], [1100, 1300]],
  )
  expect body(baseline, map).contains("""
    Cells removed: 6
      pedal  speed    was    now  change     was     now  change
         mm   km/h    bar    bar     bar  stored  stored  stored
        0.0  150.0   0.00      -       -       0       -       -
       10.0  150.0  13.00      -       -     260       -       -
       20.0    0.0  25.00  25.00    0.00     500     500       0
       20.0   50.0  27.00  29.00   +2.00     540     580     +40
       20.0  150.0  30.00      -       -     600       -       -
       40.0  150.0  70.00      -       -    1400       -       -
    """)
}

test "it lists every kind of flag, and says that a review was lost" {
  var baseline = samples.small()
  baseline.mark_reviewed()
  map = edits.apply(baseline, Block { top: 2, left: 1, bottom: 2, right: 1 }, :set(219))
  expect body(baseline, map).starts_with("""
    The table is not reviewed, and the baseline is reviewed.

    Flags: 1 reversal, 2 steep jumps
      Reversal at 50.0 km/h: 11.00 to 10.95 bar from 10.0 to 20.0 mm
      Steep jump at 50.0 km/h: 10.95 to 65.00 bar from 20.0 to 40.0 mm
      Steep jump at 20.0 mm: 25.00 to 10.95 bar from 0.0 to 50.0 km/h

    Axis changes: 0
    """)
}

test "it lists what was changed outside the editor" {
  baseline = insertion.add_speed_point(samples.small(), 200)
  by_hand = table_file.encode(samples.small()).replace(`"rise": 5`, `"rise": 50`)
  var map = table_file.decode(by_hand).map
  map.mark_reviewed()
  report = body(baseline, map)
  expect report.contains("The table is reviewed, and the baseline is not reviewed.")
  expect report.contains("Removed the speed point 100.0 km/h (#200)")
  expect report.contains("pedal jump limit from 0.25 bar per 0.1 mm to 2.50 bar per 0.1 mm")
}

test "a room that isn't the baseline's is an axis change" {
  baseline = samples.with_room(samples.small(), pedal: 8, speed: 6)
  expect body(baseline, baseline).contains("Axis changes: 0")
  expect body(baseline, samples.with_room(baseline, pedal: 7, speed: none)).contains("""
    Axis changes: 2
      Changed the pedal room from 8 points to 7 points
      Changed the speed room from 6 points to no limit
    """)
  expect body(samples.small(), baseline).contains("speed room from no limit to 6 points")
}

test "it says when the table is beyond its own room, whatever the baseline's is" {
  over = samples.with_room(samples.small(), pedal: 3, speed: 2)
  expect body(samples.small(), over).lines()[1]
    == "The table has 4 pedal points, room for 3; 3 speed points, room for 2."
  expect not body(over, samples.small()).contains("room for")
}

test "the baseline and the report are enough to rebuild the table" (
  before: samples.Sketch,
  after: samples.Sketch,
  limits: (JumpLimit, JumpLimit),
) {
  baseline = before.build()

  // The closer ones share more of their points and cells with the baseline.
  for sketch in [
    after,
    samples.Sketch { ..before, values: after.values },
    samples.Sketch { ..before, pedal_gaps: after.pedal_gaps },
    samples.Sketch { ..before, speed_gaps: after.speed_gaps },
  ] {
    for map in [sketch.build(), with_limits(sketch.build(), limits.0, limits.1)] {
      report = body(baseline, map)
      expect rebuilt(baseline, report) == map
      expect_removed_cells(baseline, map, report)
    }
  }
}

fn with_limits(map: Calibration, pedal: JumpLimit, speed: JumpLimit) -> Calibration {
  Calibration.new(
    Axis.new(map.pedal.scale, map.pedal.points, pedal),
    Axis.new(map.speed.scale, map.speed.points, speed),
    map.pressure,
    map.cells,
  )
}

// Returns the number in a section's title, and its lines.
fn read_section(report: Str, title: Str) -> (Int, List<Text>) {
  section =
    report.split_text("\n\n").first_where(part => part.starts_with(title)) else panic("no {title}")
  lines = section.lines()
  (integer(lines[0].trim_prefix(title)), lines[1..].map(line => "{line}"))
}

fn integer(word: Str) -> Int {
  word.trim_chars(ascii_set("(#)")).to_int() else panic("{word} isn't an integer")
}

// The number of steps that an amount comes to exactly. A jump limit may be too large for an Amount.
fn steps(scale: Scale, word: Str) -> Int {
  (whole, places) = word.cut('.')
  digits = places else ""
  units = i128(integer("{whole}{digits}")) * 10.pow(Amount.places - digits.size)
  expect units % scale.step.units == 0
  Int(units / scale.step.units)
}

fn rebuilt_axis(name: Str, axis: Axis, pressure: Scale, lines: [Text]) -> Axis {
  var points = copy axis.points, limit = axis.jump_limit
  for line in lines.filter(line => line.contains(" the {name} ")) {
    match line.words().list() {
      [verb, _, _, "point", amount, unit, stored] => {
        point = integer(stored)
        expect steps(axis.scale, amount) == point and unit == axis.scale.unit
        expect verb == if points.has(point) { "Removed" } else { "Inserted" }
        if verb == "Removed" { points.retain(other => other != point) } else { points.push(point) }
      }
      [
        "Changed",
        _,
        _,
        _,
        _,
        "from",
        old_rise,
        _,
        "per",
        old_run,
        _,
        "to",
        rise,
        _,
        "per",
        run,
        _,
      ] => {
        expect limit
          == JumpLimit { rise: steps(pressure, old_rise), run: steps(axis.scale, old_run) }
        limit = JumpLimit { rise: steps(pressure, rise), run: steps(axis.scale, run) }
        expect limit != axis.jump_limit
      }
      else => panic("can't read {line}")
    }
  }

  Axis.new(axis.scale, points.sorted(), limit)
}

// Checks every column of a row, and returns its position and its stored value.
fn read_row(baseline: Calibration, line: Str) -> ((Int, Int), Int) {
  (words, pressure, plain) = (line.words().list(), baseline.pressure, Table.of(baseline))
  (pedal, speed) = (steps(baseline.pedal.scale, words[0]), steps(baseline.speed.scale, words[1]))
  now = integer(words[6])
  if plain.response(pedal, speed) is some(was) {
    expect words[2..5].map(word => steps(pressure, word)) == [was, now, now - was]
    expect words[5..8].map(word => integer(word)) == [was, now, now - was]
    expect [words[4], words[7]].all(change => change.starts_with("+") == (now > was))
  } else {
    expect steps(pressure, words[3]) == now and [2, 4, 5, 7].all(at => words[at] == "-")
  }

  expect plain.cell_at(pedal, speed) != now
  expect words[8..].join(" ") == if plain.cell_at(pedal, speed) is none { "new" } else { "" }
  ((pedal, speed), now)
}

// Applies a report to its baseline, and checks each count and each old value on the way.
fn rebuilt(baseline: Calibration, report: Str) -> Calibration {
  (change_count, changes) = read_section(report, "Axis changes: ")
  expect change_count == changes.size
  pedal = rebuilt_axis("pedal", baseline.pedal, baseline.pressure, changes)
  speed = rebuilt_axis("speed", baseline.speed, baseline.pressure, changes)

  (cell_count, lines) = read_section(report, "Cells that differ: ")
  rows = lines.filter(line => line.words().first()?.to_float() is not none)
  listed = Map.of(rows, row => read_row(baseline, row))
  expect cell_count == rows.size and cell_count == listed.size

  plain = Table.of(baseline)
  cells: List<List<scale.Stored>> = pedal.points.map(down => speed.points.map(across => {
    listed.get((down, across))
      else plain.cell_at(down, across)
      else panic("a new cell isn't listed")
  }))

  Calibration.new(pedal, speed, baseline.pressure, cells)
}

// Checks the count of removed cells, their order and every column.
fn expect_removed_cells(baseline: Calibration, map: Calibration, report: Str) {
  (before, after) = (Table.of(baseline), Table.of(map))
  var wanted = List<List<Int?>>()
  for row, pedal in before.pedal {
    for column, speed in before.speed {
      if after.cell_at(pedal, speed) is not none { continue }
      (was, now) = (before.cells[row][column], after.response(pedal, speed))
      change = now.map(value => value - was)
      wanted.push([pedal, speed, was, now, change, was, now, change])
    }
  }

  (count, lines) = read_section(report, "Cells removed: ")
  rows = lines.filter(line => line.words().first()?.to_float() is not none)
  expect count == wanted.size and rows.size == wanted.size

  scales = [map.pedal.scale, map.speed.scale, map.pressure, map.pressure, map.pressure]
  for at, row in rows {
    words = row.words().list()
    expect wanted[at] == List.filled_by(words.size, column => {
      if words[column] == "-" { return none }
      some(
        if column < scales.size {
          steps(scales[column], words[column])
        } else {
          integer(words[column])
        }
      )
    })
  }
}
