// The report of a table's differences from its baseline.
import unicode
import ./axis { Axis, JumpLimit }
import ./block { Cell }
import ./calibration { Calibration }
import ./differences
import ./flags
import ./response { Position }
import ./response_change
import ./scale { Scale }
import ./table_file { DroppedMark, digest_of }

// The digest is that of the baseline's file, so that a reader can tell which version was used.
pub data Baseline { map: Calibration, digest: Text, dropped_mark: DroppedMark? = none }

pub fn Baseline.decode(contents: [u8]) -> Baseline {
  file = table_file.decode(contents)
  Baseline { map: file.map, digest: digest_of(contents), dropped_mark: file.dropped_mark }
}

const first_line = "Brake calibration report"

// How much of a file `is_own` needs, which includes the end of the line.
pub const start_size = first_line.size + 2

// Says whether a file that starts with these bytes is one of the editor's reports.
pub fn is_own(start: [u8]) -> Bool {
  start == first_line
    or start.starts_with("{first_line}\n")
    or start.starts_with("{first_line}\r\n")
}

pub fn text(baseline: Baseline, map: Calibration) -> Text {
  require differences.is_comparable(baseline.map, map)

  found = flags.find(map)
  cells = differences.differing_cells(baseline.map, map)
  axes = axis_lines("pedal", baseline.map.pedal, map.pedal, map.pressure)
    + axis_lines("speed", baseline.map.speed, map.speed, map.pressure)
  heading = """
    {first_line}

    SHA-256 of the two files
      baseline  {baseline.digest}
      table     {digest_of(table_file.encode(map))}

    The table is {review_state(map)}, and the baseline is {review_state(baseline.map)}.

    """
  heading
    + section("Flags: {flags.summary(found)}", found.map(flag => flag.describe(map)))
    + section("Axis changes: {axes.size}", axes)
    + section("Cells that differ: {cells.size}", cell_lines(baseline.map, map, cells))
    + section("Response change", response_change.lines(baseline.map, map))
}

fn review_state(map: Calibration) -> Str {
  if map.is_reviewed { "reviewed" } else { "not reviewed" }
}

fn section(title: Str, lines: [Text]) -> Text {
  "\n{title}\n" + lines.map(line => "  {line}\n").join("")
}

fn axis_lines(name: Str, before: Axis, after: Axis, pressure: Scale) -> List<Text> {
  differences.axis_changes(before, after).map(change => match change {
    :inserted(point) => "Inserted the {name} point {after.scale.both(point)}"
    :removed(point) => "Removed the {name} point {before.scale.both(point)}"
    :jump_limit(was, now) =>
      "Changed the {name} jump limit from {limit_text(was, before.scale, pressure)}"
        + " to {limit_text(now, after.scale, pressure)}"
  })
}

fn limit_text(limit: JumpLimit, along: Scale, pressure: Scale) -> Text {
  "{pressure.quantity(limit.rise)} per {along.quantity(limit.run)}"
}

fn cell_lines(baseline: Calibration, map: Calibration, cells: [Cell]) -> List<Text> {
  if cells.is_empty() { return [] }

  unit = map.pressure.unit
  var rows: List<List<Text>> = [
    ["pedal", "speed", "was", "now", "change", "was", "now", "change"],
    [map.pedal.scale.unit, map.speed.scale.unit, unit, unit, unit, "stored", "stored", "stored"],
  ]
  for cell in cells { rows.push(cell_row(baseline, map, cell)) }

  var lines: List<Text> = unicode.format_table(rows, [:right; 8]).lines().map(line => "{line}")
  if cells.any(cell => differences.baseline_value(baseline, map, cell) is none) {
    lines.push("A new cell is compared with the baseline's response there, if it has one.")
  }

  lines
}

fn cell_row(baseline: Calibration, map: Calibration, cell: Cell) -> List<Text> {
  at = Position { pedal: map.pedal.points[cell.row], speed: map.speed.points[cell.column] }
  (now, pressure) = (map.at(cell), map.pressure)
  var row: List<Text> = [map.pedal.scale.number(at.pedal), map.speed.scale.number(at.speed)]
  if response.is_inside(baseline, at) {
    was = response.pressure_at(baseline, at)
    plus = if now > was { "+" } else { "" }
    row += [pressure.number(was), pressure.number(now), "{plus}{pressure.number(now - was)}"]
    row += ["{was}", "{now}", "{plus}{now - was}"]
  } else {
    row += ["-", pressure.number(now), "-", "-", "{now}", "-"]
  }

  if differences.baseline_value(baseline, map, cell) is none { row.push("new") }
  row
}
