import ./axis { Axis, JumpLimit }
import ./baseline { Baseline }
import ./bench { Bench, down, end, escape, home, left, page_down, prose, right, shift_down, up }
import ./calibration { Calibration }
import ./report
import ./respacing
import ./response_change
import ./samples
import ./scale { Scale, Step, Stored }

fn screen_after(keys: Str) -> Text {
  var bench = Bench.new()
  bench.press(keys)
}

test "each point and cell shows its amount and its stored integer" {
  screen = screen_after("")
  expect screen.contains("   0.0    0    50.0  100   150.0  300")
  expect screen.contains(" 20.0  200 │  25.00  500   27.00  540   30.00  600")
}

test "the cursor moves, and stops at the edges" {
  expect screen_after("{down}{right}").contains("10.0 mm, 50.0 km/h: 11.00 bar (#220)")
  expect screen_after("{up}{left}").contains("0.0 mm, 0.0 km/h: 0.00 bar (#0)")
  expect screen_after("{page_down}{end}{down}{right}").contains("150.0 km/h: 70.00 bar (#1400)")
}

test "Space starts a block, and Escape drops it" {
  expect screen_after("{down} {down}{right}")
    .contains("Block of 4 cells: 10.0 mm to 20.0 mm, 0.0 km/h to 50.0 km/h")
  expect screen_after("a").contains("Block of 12 cells")
  expect not screen_after("a{escape}").contains("Block of")
}

test "a table that doesn't fit scrolls to the cursor" {
  var bench = Bench.new(size: (44, 7))
  before = bench.press("")
  expect before.contains("→│") and not before.contains("70.00 1400")
  after = bench.press("{page_down}{end}")
  expect after.contains("←") and after.contains("↑") and after.contains("70.00 1400")
}

test "the probe starts on the cursor's cell, and the arrows move it" {
  expect screen_after("{down}{right}p")
    .contains("Probe at 10.0 mm (#100), 50.0 km/h (#100): 11.00 bar (#220)")
  expect screen_after("p{down}{right}").contains("0.8 mm (#8), 3.0 km/h (#6): 0.80 bar (#16)")
  expect screen_after("p{shift_down}{left}").contains("0.1 mm (#1), 0.0 km/h (#0): 0.10 bar (#2)")
  expect not screen_after("p{escape}").contains("Probe at")
}

test "a position that's typed is rounded to the axes' steps" {
  expect screen_after("p30.04 24.9\r")
    .contains("Probe at 30.0 mm (#300), 25.0 km/h (#50): 44.25 bar (#885)")
}

test "the probe compares its answer with the baseline's, where that reaches" {
  expect screen_after("p5 0\r").contains("Baseline 5.00 bar (#100), difference 0.00 bar (#0)")
  expect screen_after("{down}12\rp5 0\r").contains("5.00 bar (#100), difference +1.00 bar (#20)")
  expect screen_after("{down}9\rp5 0\r").contains("5.00 bar (#100), difference -0.50 bar (#-10)")
  expect screen_after(each("i50\rp", "I200\rp")).contains("The baseline doesn't reach there.")
}

test "a position that's refused stays, to be corrected" {
  expect screen_after("p41 0\r").contains("Refused: the table only covers 0.0 mm to 40.0 mm")
  expect screen_after("p10\r").contains("Refused: type the pedal travel and the speed")
  expect screen_after("p10 x\r").contains("Refused: expected a number")

  corrected = screen_after("p10\r 50\r")
  expect corrected.contains("11.00 bar (#220)") and not corrected.contains("Refused")
}

fn flawed() -> Calibration {
  samples.with_cells([[0, 0, 0], [200, 220, 260], [500, 219, 600], [1200, 1300, 1400]])
}

test "flags are marked in the table, and listed" {
  var bench = Bench.new(flawed())
  screen = bench.press("")
  expect screen.contains("10.95  219▼") and screen.contains("65.00 1300!")
  expect screen.contains("1 reversal, 2 steep jumps")
  expect screen.contains("▼ Reversal at 50.0 km/h: 11.00 to 10.95 bar from 10.0 to 20.0 mm")
}

test "a jump along the speed axis alone is marked" {
  var bench = Bench.new(samples.with_cells([[0, 0, 0], [0, 0, 0], [0, 0, 0], [0, 0, 401]]))
  expect bench.press("").contains("20.05  401!")
}

test "n visits every flag, even two on one cell, and then starts again" {
  var bench = Bench.new(flawed())
  for expected in [
    "Reversal at 50.0", "Steep jump at 50.0", "Steep jump at 20.0", "Reversal at 50.0",
  ] {
    _ = bench.press("n")
    expect ui.highlighted_text(bench.render()).contains(expected)
  }

  expect screen_after("n").contains("Nothing is flagged.")
}

test "r marks a sound table as reviewed, and takes the mark off again" {
  expect screen_after("r").contains("REVIEWED")
  expect screen_after("rr").contains("not reviewed")
}

test "a reversal prevents a review, and a steep jump doesn't" {
  var falling = Bench.new(flawed())
  expect falling.press("r")
    .contains("Refused: pressure falls with more pedal at 20.0 mm, 50.0 km/h")
  expect not falling.app.map.is_reviewed

  var steep = Bench.new(samples.with_cells([[0, 0, 0], [0, 0, 0], [0, 0, 0], [0, 0, 401]]))
  expect steep.press("r").contains("Marked as reviewed, with 0 reversals, 1 steep jump.")
}

test "a typed pressure is rounded, and the notice says what was stored" {
  screen = screen_after("{down}10.53\r")
  expect screen.contains("Set 1 cell to 10.55 bar (#211).") and screen.contains("10.55  211")
  expect screen_after("{down} {right}#215\r").contains("Set 2 cells to 10.75 bar (#215).")
  expect screen_after("{down}10.02\r").contains("No stored value changed.")
  expect screen_after("{down}99{escape}").contains("10.00 bar (#200)")
}

test "the keys nudge, scale and smooth the selection" {
  expect screen_after("{down}>><").contains("10.05 bar (#201)")
  expect screen_after("a*1.1\r").contains("77.00 1540")
  expect screen_after("{down}m").contains("11.25 bar (#225)")
  expect screen_after("{page_down}{right}M").contains("64.15 bar (#1283)")
}

test "an edit that's refused changes nothing, and keeps the review" {
  var bench = Bench.new()
  _ = bench.press("r")
  before = bench.app.map
  expect bench.press(each("204.8\r", "\r-1\r", "#4096\r", "<", "a*3\r", "*x\r", "\r\r"))
    .contains("Refused: ")
  expect bench.app.map == before
}

test "an edit takes the review mark off, and undoing it puts it back" {
  edited = screen_after("r{down}>")
  expect edited.contains("not reviewed") and edited.contains("It needs a new review.")
  expect screen_after("r{down}>u").contains("REVIEWED")
  expect screen_after("r{down}*1\r").contains("REVIEWED")
}

test "a fall that rounds away isn't a reversal" {
  expect screen_after("{down}{down}9.98\rr").contains("REVIEWED")
  expect screen_after("{down}{down}9.97\rr").contains("Refused: pressure falls")
}

test "undo returns to the edit, and a new edit ends the redo" {
  expect screen_after("{down}>>{right}u").contains("10.0 mm, 0.0 km/h: 10.05 bar (#201)")
  expect screen_after("{down}>>uuU").contains("10.05 bar (#201)")
  expect screen_after("{down}>u<U").contains("nothing to redo")
  expect screen_after("u").contains("nothing to undo")
}

test "i and I insert a point, and put the cursor on it" {
  expect screen_after("i12.54\r").contains("12.5 mm, 0.0 km/h: 13.75 bar (#275)")
  expect screen_after("{down}I100\r").contains("10.0 mm, 100.0 km/h: 12.00 bar (#240)")
  expect screen_after("i100\ru").contains("0.0 mm, 0.0 km/h: 0.00 bar (#0)")
}

test "i and I name their own axis, in the prompt and afterwards" {
  expect screen_after("i").contains("New pedal point (mm, or #integer):")
  expect screen_after("I").contains("New speed point (km/h, or #integer):")
  expect screen_after("i5\r").contains("Inserted a row at 5.0 mm (#50).")
  expect screen_after("I5\r").contains("Inserted a column at 5.0 km/h (#10).")
}

test "a point that rounds onto another, or out of range, is refused" {
  expect screen_after("i10.04\r").contains("Refused: there's already a point at 10.0 mm")
  expect screen_after("I255.75\r").contains("Refused: stored value 512 is outside 0 to 511")
}

test "x and X remove a point, and compare the response with the table as it just was" {
  screen = screen_after("r{down}x")
  expect screen.contains("Removed the pedal point 10.0 mm (#100). It needs a new review.")
  expect screen.contains("Largest rise: +2.50 bar (#50) at 10.0 mm, 0.0 km/h")
  expect screen.contains("20.0 mm, 0.0 km/h: 25.00 bar (#500)")

  again = screen_after("{down}xX")
  expect again.contains("Largest rise: none")
  expect again.contains("The speed span was 0.0 to 150.0 km/h, and is 50.0 to 150.0 km/h.")
  expect screen_after("XX").contains("Refused: an axis needs at least two points")
}

test "v and V move a point, and say how far the response moved" {
  screen = screen_after("r{down}v15.04\r")
  expect screen.contains(
    "Moved the pedal point from 10.0 mm to 15.0 mm (#150). It needs a new review."
  )
  expect screen.contains("Largest rise: +1.65 bar (#33) at 10.0 mm, 0.0 km/h")
  expect screen_after("aV200\r").contains("40.0 mm, 200.0 km/h: 70.00 bar (#1400)")
  expect screen_after("v9.95\r")
    .contains("Refused: the point must stay below its neighbor at 10.0 mm")
}

test "moving a point to where it is keeps the mark, the block and what can be redone" {
  var bench = Bench.new()
  screen = bench.press("r>uav40.04\r")
  expect screen.contains("nothing changed") and screen.contains("REVIEWED")
  expect screen.contains("Block of 12 cells") and bench.press("U").contains("0.05    1*")
}

test "b counts the cells that changed, and keeps the block" {
  screen = screen_after("{down}>{right}>ab")
  expect screen.contains("Put 2 cells back to the baseline.") and not screen.contains("unsaved")
  expect screen.contains("Block of 12 cells")
  expect screen_after(">rb").contains("Put 1 cell back to the baseline. It needs a new review.")
}

test "a b that changes nothing, or is refused, keeps the mark and what can be redone" {
  (keys, said) = each(
    ("b", "No stored value changed."),
    ("ab", "Refused: the baseline doesn't reach 50.0 mm, 0.0 km/h"),
  )
  var bench = Bench.new()
  screen = bench.press("i50\r{up}r>u{keys}")
  expect screen.contains(said) and screen.contains("REVIEWED")
  expect bench.press("U").contains("60.05 1201*")
}

test "b brings back a reviewed baseline's mark, and typing its values doesn't" {
  var bench = Bench.new(samples.reviewed(samples.small()))
  expect bench.press(">#0\r").contains("not reviewed")
  partly_back = bench.press(">{right}>b")
  expect partly_back.contains("not reviewed") and not partly_back.contains("axes differ")

  screen = bench.press(each("ab", "rab"))
  expect screen.contains("Put 1 cell back to the baseline. It's reviewed, as the baseline is.")
  expect screen.contains("REVIEWED") and not screen.contains("new review")
}

test "b doesn't pass the baseline's mark to a table with other axes, though no cell differs" {
  baseline = samples.reviewed(samples.small())
  lax = Axis.new(baseline.speed.scale, baseline.speed.points, JumpLimit { rise: 900, run: 1 })
  map = each(
    respacing.remove_point(baseline, :pedal, 1),
    respacing.remove_point(baseline, :speed, 2),
    Calibration.new(baseline.pedal, lax, baseline.pressure, baseline.cells),
    samples.with_room(baseline, pedal: 3, speed: none),
    samples.with_room(baseline, pedal: none, speed: 3),
  )

  var bench = Bench.new()
  bench.app = App.new(Baseline { map: baseline, digest: "" }, map)
  screen = bench.press(each(">b", ">rb"))
  expect bench.app.map.value == map and screen.contains("not reviewed")
  expect screen.contains("Put 1 cell back to the baseline.")
  expect screen.contains("The baseline's review doesn't cover it, since their axes differ.")
  expect bench.press("d").contains("Cells that differ: 0")
}

test "b does nothing behind the probe, the report or the list of keys" {
  expect screen_after(">{each("p", "d", "?")}b{escape}").contains("0.05    1*")
}

test "a table beyond its room says so, and can't be reviewed until it fits" {
  var bench = Bench.new(samples.with_room(samples.small(), pedal: 4, speed: 3))
  expect not bench.press("r").contains("room for")
  expect bench.press("i5\rI5\r{down}").lines()[1].trim()
    == "5 pedal points, room for 4; 4 speed points, room for 3"
  expect bench.press("xr").contains("Refused: 4 speed points, room for 3, so this can't be marked")

  fitting = bench.press("Xr")
  expect fitting.contains("REVIEWED") and not fitting.contains("room for")
}

test "a cell that differs from the baseline is marked, and says what it was" {
  screen = screen_after("{down}>")
  expect screen.contains("10.05  201*") and screen.contains("(#201), baseline 10.00 bar (#200)")
  expect not screen_after("{down}><").contains("200*")
  expect screen_after("i5\r").contains("(#100), not in the baseline")
}

test "d shows the report, which scrolls, and no key edits the table behind it" {
  expect screen_after("{down}>d").contains("Cells that differ: 1")
  expect screen_after("a>d{end}").contains("40.0  150.0  70.00  70.05")
  expect screen_after("d>{down}{escape}").contains("0.0 mm, 0.0 km/h: 0.00 bar (#0)")
}

test "the chart follows the cursor's speed, or the probe's" {
  expect screen_after(right).contains("Response at 50.0 km/h")
  expect screen_after("p5 75\r").contains("Response at 75.0 km/h")
}

test "a minus sign starts a number, and isn't lost" {
  expect screen_after("{down}-5\r")
    .contains("Refused: at 10.0 mm, 0.0 km/h, stored value -100 is outside 0 to 4095")
}

test "a number's first character is never lost" {
  (typed, stored) = each((".5", 10), ("+5", 100), ("#5", 5))
  expect screen_after("{typed}\r").contains("bar (#{stored}).")
}

test "? lists the keys and the marks" {
  expect screen_after("?").contains("insert a pedal point")
  expect screen_after("?").contains("x  X        remove the cursor's pedal point, its speed point")
  expect screen_after("?").contains("v  V        move the cursor's pedal point, its speed point")
  expect screen_after("?").contains("b           put the cell or the block back to the baseline")
  expect screen_after("?").contains("* not as in baseline")
  expect screen_after("?").contains("move; Home, End") and screen_after("?").contains("close")
  expect not screen_after("?{escape}").contains("insert a pedal point")
}

// Pieces of input that reach every mode, and that often combine into numbers.
const moves: List<Text> = [up, down, down, left, right, end, page_down, shift_down, " ", "a", "\t"]

const numbers: List<Text> = [
  "0", "7", "35.55\r", "-1\r", "#4095\r", "#4096\r", "12 60\r", "\r", "\r",
]

const changes: List<Text> = [">", "<", "*1.5\r", "*0\r", "m", "M", "b", "u", "u", "U", "r", "r"]
const insertions: List<Text> = ["i", "I", "i15\r", "i100\r", "I255.5\r"]
const respacings: List<Text> = ["x", "X", "v", "V", "v5\r", "V200\r"]
const modes: List<Text> = ["p", "n", "d", "?", "q", escape, escape]
const gestures: List<Text> = moves + numbers + changes + insertions + respacings + modes

type Gestures = List<u8> where it.size <= 60

fn has_reversal(map: Calibration) -> Bool {
  for column in 0..map.speed.size() {
    if not map.cells.map(row => row[column]).is_sorted() { return true }
  }

  false
}

test "the rules hold whatever is typed, on a screen of any size" (
  choices: Gestures,
  columns: u8,
  rows: u8,
) {
  expect_rules_to_hold(samples.small(), choices, size: (columns % 100, rows % 40))
}

test "the rules hold whatever is typed, on a table of any shape" (
  sketch: samples.Sketch,
  is_rising: Bool,
  room: (samples.Room?, samples.Room?),
  choices: Gestures,
) {
  map = if is_rising { sketch.build_rising() } else { sketch.build() }
  expect_rules_to_hold(samples.with_room(map, room.0, room.1), choices)
}

test "the rules hold whatever is typed, from a reviewed baseline" (choices: Gestures) {
  expect_rules_to_hold(samples.reviewed(samples.small()), choices)
}

fn expect_rules_to_hold(start: Calibration, choices: [u8], size: (Int, Int) = (80, 24)) {
  var bench = Bench.new(start, size)
  for choice in choices {
    before = bench.app.map
    gesture = gestures[choice % gestures.size]
    _ = bench.press(gesture)
    (app, map) = (bench.app, bench.app.map)
    expect app.selection().bottom < map.pedal.size() and app.selection().right < map.speed.size()
    expect not (map.is_reviewed and has_reversal(map))
    is_over =
      [map.pedal, map.speed].any(side => side.max_points is some(most) and side.size() > most)
    expect not (map.is_reviewed and is_over)
    if app.notice is some(:refused(_)) { expect map == before }
    if map.is_reviewed and map != before {
      expect gesture is "r" | "u" | "U" or (gesture == "b" and map.value == start)
    }

    if app.probe is some(at) { expect response.is_inside(map, at) }
  }

  while not bench.app.past.is_empty() { bench.app.undo() }
  expect bench.app.map.value == start
}

// A controller whose steps are all 1/1024, which takes ten places to write.
fn finely_stepped() -> Calibration {
  fine = Scale { unit: "bar", step: 0.0009765625, min: 0, max: 262143 }
  limit = JumpLimit { rise: 4, run: 1 }
  Calibration.new(
    Axis.new(Scale { ..fine, unit: "mm" }, [0, 81920], limit),
    Axis.new(Scale { ..fine, unit: "km/h" }, [0, 204800], limit),
    fine,
    [[0, 0], [153600, 163840]],
  )
}

test "the probe's answer isn't cut off when the steps are fine" {
  var bench = Bench.new(finely_stepped())
  expect prose(bench.press("p70 150\r")).contains("137.8125000000 bar (#141120)")
}

test "a wide report scrolls sideways and back, and opens at its left edge" {
  var bench = Bench.new(finely_stepped())
  start = bench.press(">d")
  expect bench.press(right.repeat(50)).contains("│…") and bench.press("").contains("+1")
  expect bench.press(each(left.repeat(50), "dd")) == start
}

test "flags that wrap leave room for the chart, even below a tall table" {
  var bench = Bench.new(finely_stepped())
  for pedal in 1..=9 { _ = bench.press("i{pedal}\r") }
  screen = bench.press("{page_down}5\r")
  expect screen.contains("▼ Reversal") and screen.contains("●")
}

type UsualStep = Step where it <= 100
type Highest = Stored where it >= 4

// All three scales are alike, and the first column falls from the highest pressure to the lowest.
fn falling_throughout(unit: Scale) -> Calibration {
  axis = Axis.new(unit, [unit.min, unit.max], JumpLimit { rise: 0, run: 1 })
  Calibration.new(axis, axis, unit, [[unit.max, unit.max], [unit.min, unit.max]])
}

test "at 80 by 24, all that's said can be read, whatever the steps and ranges" (
  step: UsualStep,
  highest: Highest,
) {
  unit = Scale { unit: "km/h", step, min: -(highest / 2), max: highest }
  (low, high, raised) = (unit.quantity(unit.min), unit.quantity(unit.max), unit.both(unit.min + 1))
  var bench = Bench.new(falling_throughout(unit))

  edited = prose(bench.press("{down}>"))
  expect edited.contains("{high}, {low}: {raised}, baseline {unit.both(unit.min)}")
  expect edited.contains(flags.find(bench.app.map)[0].describe(bench.app.map))
  expect prose(bench.press("p")).contains("{unit.both(unit.max)}, {unit.both(unit.min)}: {raised}")
  expect prose(bench.press(""))
    .contains("Baseline {unit.both(unit.min)}, difference +{unit.both(1)}")
  expect prose(bench.press("pa")).contains("4 cells: {low} to {high}, {low} to {high}")

  // The report may take the arrows to read.
  var seen = bench.press("d") + bench.press(end)
  for _ in 0..12 { seen += bench.press("{right}{home}") + bench.press(end) }
  words = Set.of(seen.replace("│", " ").replace("┃", " ").words().map(word => "{word}"))
  for word in report.text(bench.app.baseline, bench.app.map).words() { expect words.has(word) }
}

test "at 80 by 24, a move's whole outcome can be read below a tall table that's beyond its room" (
  step: UsualStep,
) {
  unit = Scale { unit: "km/h", step, min: -(1 << 31), max: (1 << 32) - 1 }
  points: List<Stored> = List.filled_by(30, at => 4_000_000_000 + 10 * at)
  side = Axis.new(unit, points, JumpLimit { rise: 0, run: 1 }, max_points: 29)
  cells: List<List<Stored>> = List.filled_by(30, row => {
    List.filled_by(30, column => if (row + column) % 2 == 0 { unit.min } else { unit.max })
  })

  before = Calibration.new(side, side, unit, cells)
  var bench = Bench.new(before)
  screen = prose(bench.press("v#{unit.min}\r"))
  said = response_change.lines(before, bench.app.map)
  expect said.size == 3 and said.all(line => screen.contains(line) and not line.contains("none"))
  expect screen.contains("Moved the pedal point from {side.label(0)} to {unit.both(unit.min)}.")
  expect screen.contains("30 pedal points, room for 29; 30 speed points, room for 29")
}

const number_bytes = ascii_set("0123456789.")

test "however narrow the screen is, the table and the chart show only whole numbers" {
  map = if each(true, false) { samples.small() } else { finely_stepped() }
  var true_numbers = Set<Text>()
  for (unit, values) in [
    (map.pedal.scale, map.pedal.points),
    (map.speed.scale, map.speed.points),
    (map.pressure, map.cells.flat_map(row => row)),
  ] {
    for value in values { true_numbers.extend([unit.number(value), "{value}"]) }
  }

  var bench = Bench.new(map, size: (each(1..=80), 24))
  for line in bench.press(end).lines() {
    if not line.starts_with("│") { continue }
    spaced = line.bytes.map(byte => if number_bytes.has(byte) { byte } else { ' ' })
    for number in spaced.utf8_lossy().words() { expect true_numbers.has(number) }
  }
}
