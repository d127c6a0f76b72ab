// What the opening screen says about the files.
import ./table_file { DroppedMark }
import ./workspace { Opened }

pub const table_is_missing = "table.json is missing, and report.txt may be the last record of it."

pub fn warnings(opened: Opened) -> List<Text> {
  var lines = List<Text>()
  if opened.baseline.dropped_mark is some(why) {
    lines.push("The baseline's review mark was dropped: {explain(why)}.")
  }

  if opened.dropped_mark is some(why) {
    lines.push("table.json's review mark was dropped: {explain(why)}.")
  }

  if opened.is_report_stale {
    lines.push("report.txt is missing or out of date. Press s to write it.")
  }

  if opened.is_report_last_record { lines.push(table_is_missing) }

  if opened.rescued.last() is some(highest) {
    count = opened.rescued.size.with_noun("file", "files")
    which = if opened.rescued.size == 1 { ":" } else { ". The highest is" }
    lines.push("The folder has {count} of rescued work{which} {highest}.")
    lines.push(rescue_advice(opened.workspace.has_table()))
  }

  lines
}

fn rescue_advice(has_table: Bool) -> Text {
  if not has_table {
    return "To carry on from it, quit and rename it to table.json."
  }

  "table.json may be newer. To carry on from the rescued work instead, quit, copy table.json"
    + " somewhere safe, and rename the rescued file to table.json."
}

table explain(why: DroppedMark) -> Str {
  :no_seal    => "its seal is missing"
  :wrong_seal => "its seal doesn't match its values"
}
