// What's said on opening each kind of folder.
import system { FakeDisk, FakeLog }
import ./samples

with Fs, Disk, FileInfo, FileControl = FakeDisk.new(), Log = FakeLog.new()

fn sample_file(is_reviewed: Bool) -> Text {
  table_file.encode(if is_reviewed { samples.reviewed(samples.small()) } else { samples.small() })
}

// A folder's files. Each table is the baseline's, with or without a review mark.
data Folder { table: Bool?, report: ReportKind?, rescued: List<Bool> }
type ReportKind = up_to_date | out_of_date | notes

// Writes the files, and returns all that's said on opening them.
fn Folder.said(self) -> Text {
  io.save("base.json", sample_file(false))
  io.make_folders("work")
  for at, is_reviewed in @rescued { io.save("work/unsaved-{at}.json", sample_file(is_reviewed)) }
  saved = sample_file(@table else false)
  if @table is not none { io.save("work/table.json", saved) }
  if @report is some(kind) {
    text = report.text(Baseline.decode(io.read("base.json")), table_file.decode(saved).map)
    io.save("work/report.txt", match kind {
      :up_to_date => text
      :out_of_date => "{text}Bench notes"
      :notes => "Bench notes"
    })
  }

  warnings(open("base.json", "work")).join("\n")
}

test "following the advice on rescued work never loses a table" (folder: Folder) {
  said = folder.said()
  (before_renaming, renaming) = said.cut_text("rename")
  expect (renaming is none) == folder.rescued.is_empty()
  expect before_renaming.contains("copy table.json somewhere safe")
    == (folder.table is not none and renaming is not none)
}

test "a missing table is mentioned just if it has left one of the editor's reports" (
  folder: Folder,
) {
  expect folder.said().contains("table.json is missing")
    == (folder.table is none and folder.report is some(:up_to_date | :out_of_date))
}
