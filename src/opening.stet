// Reading the baseline and the folder at the start, and what the opening screen says about them.
import io
import ./baseline { Baseline }
import ./baseline_file { BaselineFile }
import ./calibration { Calibration }
import ./differences
import ./report
import ./rescues
import ./saved_files { find_report, read_if_there, report_in, table_in }
import ./table_file { Decoded, DroppedMark }
import ./workspace { Workspace }

// How report.txt stands to table.json.
pub type ReportState =
  | nothing_saved  // There's no table, and no report of the editor's.
  | last_record    // The table has gone, and has left one of the editor's reports.
  | up_to_date     // Both files are just what a save would write.
  | stale          // The table's report is missing, out of date or someone else's.

pub data Opened {
  workspace: Workspace,
  baseline: Baseline,
  map: Calibration,
  // This is about table.json. The baseline has its own.
  dropped_mark: DroppedMark? = none,
  report_state: ReportState,
  // The names of the files of rescued work, from the lowest number to the highest.
  rescued: List<Text>,
}

pub data CantOpen { reason: Text }

CantOpen is Shown {
  fn text(self) -> Text { @reason }
}

// Carries on from the table in the folder, or else starts from the baseline. It writes nothing.
pub fn open(baseline_path: Path, folder: Path) -> Opened {
  claim never uses files except [files.read]
  claim if succeeds { io.is_within(baseline_path, folder) returned false }
  claim if succeeds { differences.is_comparable(result.baseline.map, result.map) }

  // No way of opening the folder leaves out its rescued work.
  claim if succeeds {
    any rescues.list(listed) returned names {
      listed.bytes == folder.bytes and result.rescued == names
    }
  }

  if io.is_within(baseline_path, folder) { fail CantOpen { reason: baseline_file.keep_it_outside } }

  baseline = Baseline.decode(io.read(baseline_path)) catch table_file.Invalid(e) {
    fail CantOpen { reason: "{baseline_path.display()}: {e}" }
  }

  located = BaselineFile.locate(baseline_path)
  rescued = rescues.list(folder)
  table_path = table_in(folder)
  contents = read_if_there(table_path) else return Opened {
    workspace: Workspace.new(folder, located, known_table: none),
    baseline,
    map: baseline.map,
    report_state: state_without_table(folder),
    rescued,
  }

  Decoded { map, dropped_mark } = table_file.decode(contents) catch e {
    fail CantOpen { reason: "{table_path.display()}: {e}" }
  }

  if not differences.is_comparable(baseline.map, map) {
    fail CantOpen {
      reason: "{table_path.display()}: its units, steps or ranges aren't the baseline's",
    }
  }

  report_state = state_beside_table(folder, baseline, map, contents)
  workspace = Workspace.new(folder, located, known_table: Frozen.of(contents))
  Opened { workspace, baseline, map, dropped_mark, report_state, rescued }
}

fn state_without_table(folder: Path) -> ReportState {
  if find_report(report_in(folder)) is :own { :last_record } else { :nothing_saved }
}

fn state_beside_table(
  folder: Path,
  baseline: Baseline,
  map: Calibration,
  contents: [u8],
) -> ReportState {
  is_up_to_date = contents == table_file.encode(map).bytes
    and find_report(report_in(folder)) is :own
    and read_if_there(report_in(folder)) == report.text(baseline, map).into_bytes()
  if is_up_to_date { :up_to_date } else { :stale }
}

pub const table_is_missing = "table.json is missing, and report.txt may be the last record of it."

pub fn warnings(opened: Opened) -> List<Text> {
  var lines = List<Text>()
  if opened.baseline.dropped_mark is some(why) {
    lines.push("The baseline's review mark was dropped: {explain(why)}.")
  }

  if opened.dropped_mark is some(why) {
    lines.push("table.json's review mark was dropped: {explain(why)}.")
  }

  match opened.report_state {
    :stale => lines.push("report.txt is missing or out of date. Press s to write it.")
    :last_record => lines.push(table_is_missing)
    :nothing_saved | :up_to_date => {}
  }

  if opened.rescued.last() is some(highest) {
    count = opened.rescued.size.with_noun("file", "files")
    which = if opened.rescued.size == 1 { ":" } else { ". The highest is" }
    lines.push("The folder has {count} of rescued work{which} {highest}.")
    lines.push(rescue_advice(opened.workspace.has_table()))
  }

  lines
}

fn rescue_advice(has_table: Bool) -> Text {
  if not has_table {
    return "To carry on from it, quit and rename it to table.json."
  }

  "table.json may be newer. To carry on from the rescued work instead, quit, copy table.json"
    + " somewhere safe, and rename the rescued file to table.json."
}

table explain(why: DroppedMark) -> Str {
  :no_seal    => "its seal is missing"
  :wrong_seal => "its seal doesn't match its values"
}
