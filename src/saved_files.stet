// The two files that a save writes, and how to tell what a folder has under their names.
import io
import ./report

// How long a write waits for its turn in the folder.
pub const lock_wait = 5s

pub table SavedFile | file_name: Str {
  table_json        | "table.json"
  report_txt        | "report.txt"
}

// The compiler can only check a path against package.stet's limits if it's written out.
pub fn table_in(folder: Path) -> Path { "{folder}/table.json" }
pub fn report_in(folder: Path) -> Path { "{folder}/report.txt" }

expect table_in("work").display() == "work/{SavedFile.table_json.file_name}"
expect report_in("work").display() == "work/{SavedFile.report_txt.file_name}"

pub fn read_if_there(path: Path) -> List<u8>? {
  io.read(path) catch io.Error { reason: :missing, .. } { return none }
}

pub type FoundReport = missing | own | foreign

// Whatever has no first line that can be read is someone else's too, such as a folder or a broken
// link.
pub fn find_report(path: Path) -> FoundReport {
  file = io.open(path) catch e {
    if e.reason is not (:missing | :denied | :link | :invalid | :not_folder | :not_file) { fail e }
    return if io.exists(path) { :foreign } else { :missing }
  }

  if file.stat().kind is not :file { return :foreign }

  var start = List.filled(report.start_size, u8(0))
  size = file.read_at(0, edit start)
  if report.is_own(start[..size]) { :own } else { :foreign }
}
