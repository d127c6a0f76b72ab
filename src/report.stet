// The report of a table's differences from its baseline.
import unicode
import ./axis { JumpLimit, MaxPoints }
import ./baseline { Baseline }
import ./block { Cell }
import ./calibration { Calibration, Direction }
import ./differences
import ./flags
import ./response { cell_position, pressure_if_inside }
import ./response_change
import ./scale { Scale, Stored }
import ./table_file { digest_of }

const first_line = "Brake calibration report"

// How much of a file `is_own` needs, which includes the end of the line.
pub const start_size = first_line.size + 2

// Says whether a file that starts with these bytes is one of the editor's reports.
pub fn is_own(start: [u8]) -> Bool {
  start == first_line
    or start.starts_with("{first_line}\n")
    or start.starts_with("{first_line}\r\n")
}

pub fn text(baseline: Baseline, map: Calibration) -> Text {
  require differences.is_comparable(baseline.map, map)

  found = flags.find(map)
  cells = differences.differing_cells(baseline.map, map)
  removed = differences.removed_cells(baseline.map, map)
  axes = axis_lines(baseline.map, map, :pedal) + axis_lines(baseline.map, map, :speed)
  heading = """
    {first_line}

    SHA-256 of the two files
      baseline  {baseline.digest}
      table     {digest_of(table_file.encode(map))}

    The table is {review_state(map)}, and the baseline is {review_state(baseline.map)}.

    """
  room = if map.excess_points() is some(excess) { "The table has {excess}.\n" } else { "" }
  heading
    + room
    + section("Flags: {flags.summary(found)}", found.map(flag => flag.describe(map)))
    + section("Axis changes: {axes.size}", axes)
    + section("Cells that differ: {cells.size}", differing_lines(baseline.map, map, cells))
    + section("Cells removed: {removed.size}", removed_lines(baseline.map, map, removed))
    + section("Response change", response_change.lines(baseline.map, map))
}

fn review_state(map: Calibration) -> Str {
  if map.is_reviewed { "reviewed" } else { "not reviewed" }
}

fn section(title: Str, lines: [Text]) -> Text {
  "\n{title}\n" + lines.map(line => "  {line}\n").join("")
}

fn axis_lines(baseline: Calibration, map: Calibration, direction: Direction) -> List<Text> {
  (name, before, after) = (direction.name, baseline.axis(direction), map.axis(direction))
  differences.axis_changes(before, after).map(change => match change {
    :inserted(point) => "Inserted the {name} point {after.scale.both(point)}"
    :removed(point) => "Removed the {name} point {before.scale.both(point)}"
    :jump_limit(was, now) =>
      "Changed the {name} jump limit from {limit_text(was, before.scale, map.pressure)}"
        + " to {limit_text(now, after.scale, map.pressure)}"
    :room(was, now) => "Changed the {name} room from {room_text(was)} to {room_text(now)}"
  })
}

fn room_text(max_points: MaxPoints?) -> Text {
  if max_points is some(most) { "{most} points" } else { "no limit" }
}

fn limit_text(limit: JumpLimit, along: Scale, pressure: Scale) -> Text {
  "{pressure.quantity(limit.rise)} per {along.quantity(limit.run)}"
}

fn differing_lines(baseline: Calibration, map: Calibration, cells: [Cell]) -> List<Text> {
  var lines = in_columns(map, cells.map(cell => {
    was = pressure_if_inside(baseline, cell_position(map, cell))
    var row = cell_row(map, cell, was, now: map.at(cell))
    if differences.baseline_value(baseline, map, cell) is none { row.push("new") }
    row
  }))

  if cells.any(cell => differences.baseline_value(baseline, map, cell) is none) {
    lines.push("A new cell is compared with the baseline's response there, if it has one.")
  }

  lines
}

fn removed_lines(baseline: Calibration, map: Calibration, cells: [Cell]) -> List<Text> {
  var lines = in_columns(map, cells.map(cell => {
    now = pressure_if_inside(map, cell_position(baseline, cell))
    cell_row(baseline, cell, was: baseline.at(cell), now: now)
  }))

  if not cells.is_empty() {
    lines.push("A removed cell is compared with the table's response there, if any.")
  }

  lines
}

fn in_columns(map: Calibration, take rows: List<List<Text>>) -> List<Text> {
  if rows.is_empty() { return [] }

  unit = map.pressure.unit
  var headed: List<List<Text>> = [
    ["pedal", "speed", "was", "now", "change", "was", "now", "change"],
    [map.pedal.scale.unit, map.speed.scale.unit, unit, unit, unit, "stored", "stored", "stored"],
  ]
  headed.append(rows)
  unicode.format_table(headed, [:right; 8]).lines().map(line => "{line}")
}

fn cell_row(owner: Calibration, cell: Cell, was: Stored?, now: Stored?) -> List<Text> {
  change: Int? = if was is some(from) and now is some(to) { to - from } else { none }
  plus = if change is some(steps) and steps > 0 { "+" } else { "" }
  [
    owner.pedal.scale.number(owner.pedal.points[cell.row]),
    owner.speed.scale.number(owner.speed.points[cell.column]),
    was.map(value => owner.pressure.number(value)) else "-",
    now.map(value => owner.pressure.number(value)) else "-",
    change.map(value => "{plus}{owner.pressure.number(value)}") else "-",
    was.map(value => "{value}") else "-",
    now.map(value => "{value}") else "-",
    change.map(value => "{plus}{value}") else "-",
  ]
}
