// Which folders open, with which review marks, and what's said of them.
import system { FakeLog }
import ./fake_folder { disk_with_baseline, raised, reopen, save_new_session }
import ./samples

with Fs, Disk, FileInfo, FileControl = disk_with_baseline(), Log = FakeLog.new()

test "a table isn't opened if any of its three scales differs from the baseline's" {
  save_new_session(raised(1))
  (piece, replacement) = each(("mm", "cm"), ("0.5,", "0.25,"), ("511", "512"), ("4095", "4000"))
  io.save("work/table.json", io.read_text("work/table.json").replace(piece, replacement))
  expect reopen() fails CantOpen {
    reason: "work/table.json: its units, steps or ranges aren't the baseline's",
  }
}

test "it won't open what it couldn't save safely" {
  save_new_session(raised(1))
  expect open("work/table.json", "work") fails CantOpen { .. }

  io.save("work/table.json", table_file.encode(raised(1)).replace("0.05", "0.1"))
  expect reopen() fails CantOpen {
    reason: "work/table.json: its units, steps or ranges aren't the baseline's",
  }

  io.save("work/table.json", "shopping list")
  expect reopen() fails CantOpen { .. }
}

test "a report that's missing, or is about another baseline, is noticed" {
  save_new_session(raised(1))
  if each(true, false) {
    io.remove("work/report.txt")
  } else {
    io.save("base.json", table_file.encode(raised(2)))
  }

  expect reopen().report_state is :stale
}

test "a table that was edited by hand no longer has its report" {
  save_new_session(raised(1))
  (piece, replacement) = each(("1401", "1402"), ("false", "true"), ("1401", " 1401"))
  io.save("work/table.json", io.read_text("work/table.json").replace(piece, replacement))
  expect reopen().report_state is :stale
}

// Opens this file as both the baseline and the table, or returns none if it's refused.
fn open_as_both(contents: [u8]) -> Opened? {
  for file in ["base.json", "work/table.json"] { Fs.files[file] = copy contents }
  reopen() catch CantOpen(_) { return none }
}

// Makes the same edit to a table's file with and without its review mark. The two must open with
// the same values, and the mark must last just if those are the values that were reviewed.
fn expect_mark_to_follow_values(map: Calibration, edit_by_hand: fn(edit List<u8>)) {
  var reviewed = copy map
  reviewed.mark_reviewed()
  var plain_file = table_file.encode(map).into_bytes()
  var marked_file = table_file.encode(reviewed).into_bytes()
  edit_by_hand(edit plain_file)
  edit_by_hand(edit marked_file)

  edited = open_as_both(plain_file)?.map
  wanted = if edited == map { reviewed } else { edited }
  opened = open_as_both(marked_file)
  expect opened?.map == wanted and opened?.baseline.map == wanted
}

// The part of a table's file that comes before its review mark.
fn values_text(map: Calibration) -> Text { table_file.encode(map).cut_text(`"reviewed"`).0 }

test "a review mark survives no change to any unit, step, range, point, limit or cell" {
  for at in 0..values_text(samples.small()).size {
    expect_mark_to_follow_values(samples.small(), (edit file) => file[at] += 1)
  }
}

test "a review mark survives just the edits that leave every value as it was" (
  sketch: samples.Sketch,
  places: (u16, u16),
  is_swap: Bool,
) {
  map = sketch.build_rising()
  text = values_text(map)
  digits = List.filled_by(text.size, at => at).filter(at => text[at].is_digit())
  (first, second) = (digits[places.0 % digits.size], digits[places.1 % digits.size])
  expect_mark_to_follow_values(map, (edit file) => {
    if is_swap { file.swap(first, second) } else { file[first] = file[second] }
  })
}

fn sample_file(is_reviewed: Bool) -> Text {
  table_file.encode(if is_reviewed { samples.reviewed(samples.small()) } else { samples.small() })
}

// A folder's files. Each table is the baseline's, with or without a review mark.
data Folder { table: Bool?, report: ReportKind?, rescued: List<Bool> }
type ReportKind = up_to_date | out_of_date | notes

// Writes the files, and returns all that's said on opening them.
fn Folder.said(self) -> Text {
  io.make_folders("work")
  for at, is_reviewed in @rescued { io.save("work/unsaved-{at}.json", sample_file(is_reviewed)) }
  saved = sample_file(@table else false)
  if @table is not none { io.save("work/table.json", saved) }
  if @report is some(kind) {
    text = report.text(Baseline.decode(io.read("base.json")), table_file.decode(saved).map)
    io.save("work/report.txt", match kind {
      :up_to_date => text
      :out_of_date => "{text}Bench notes"
      :notes => "Bench notes"
    })
  }

  warnings(reopen()).join("\n")
}

test "following the advice on rescued work never loses a table" (folder: Folder) {
  said = folder.said()
  (before_renaming, renaming) = said.cut_text("rename")
  expect (renaming is none) == folder.rescued.is_empty()
  expect before_renaming.contains("copy table.json somewhere safe")
    == (folder.table is not none and renaming is not none)
}

test "a missing table is mentioned just if it has left one of the editor's reports" (
  folder: Folder,
) {
  expect folder.said().contains("table.json is missing")
    == (folder.table is none and folder.report is some(:up_to_date | :out_of_date))
}
