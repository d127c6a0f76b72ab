// What the opening screen says about the files.
import ./table_file { DroppedMark }
import ./workspace { Opened }

pub fn warnings(opened: Opened) -> List<Text> {
  var lines = List<Text>()
  if opened.baseline.dropped_mark is some(why) {
    lines.push("The baseline's review mark was dropped: {explain(why)}.")
  }

  if opened.dropped_mark is some(why) {
    lines.push("table.json's review mark was dropped: {explain(why)}.")
  }

  if opened.is_report_stale {
    lines.push("report.txt is missing or out of date. Press s to write it.")
  }

  if opened.rescued.last() is some(highest) {
    count = opened.rescued.size.with_noun("file", "files")
    which = if opened.rescued.size == 1 { ":" } else { ". The highest is" }
    lines.push("The folder has {count} of rescued work{which} {highest}.")
    lines.push("To carry on from it, quit and rename it to table.json.")
  }

  lines
}

table explain(why: DroppedMark) -> Str {
  :no_seal    => "its seal is missing"
  :wrong_seal => "its seal doesn't match its values"
}
