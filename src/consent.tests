import file_details
import io
import system { FakeLog }
import ./fake_folder { disk_with_baseline, raised, reopen, save_new_session, save_session }
import ./report
import ./table_file

with Fs, Disk, FileInfo, FileControl = disk_with_baseline(), Log = FakeLog.new()

test "someone else's table is only replaced on request" {
  var session = reopen()
  save_session(edit session, raised(1))
  save_session(edit session, raised(2))
  save_new_session(raised(3))
  expect save_session(edit session, raised(4)) fails NeedsConsent { loss: :changed_table }
  expect reopen().map == raised(3) and reopen().report_state is :up_to_date

  save_session(edit session, raised(4), agreed: [:table_json])
  expect reopen().map == raised(4)
}

test "a report is replaced without a question just if its first line is the editor's" {
  (contents, is_own) = each(
    ("Brake calibration report", true),
    ("Brake calibration report\nBench notes", true),
    ("Brake calibration report\r\nBench notes", true),
    ("", false),
    ("Brake calibration repor", false),
    ("Brake calibration report \n", false),
    ("Brake calibration report for bench 3\n", false),
    ("brake calibration report\n", false),
    ("\nBrake calibration report\n", false),
  )

  // Without a table, even the editor's own report is asked about.
  if is_own or each(true, false) { save_new_session(raised(2)) }
  Fs.files["work/report.txt"] = copy contents.bytes
  before = copy Fs.files
  if is_own {
    save_new_session(raised(1))
    expect reopen().report_state is :up_to_date
  } else {
    expect save_new_session(raised(1)) fails NeedsConsent { loss: :foreign_report }
    expect Fs.files == before
  }
}

test "a report.txt that isn't text, or isn't a file, is someone else's" {
  var session = reopen()
  io.make_folders("work")
  match each("bytes", "folder", "broken link") {
    "bytes" => io.save("work/report.txt", [0xff, 0xfe, 0])
    "folder" => io.make_folders("work/report.txt")
    else => file_details.make_symlink("gone.txt", "work/report.txt")
  }

  expect save_session(edit session, raised(1)) fails NeedsConsent { loss: :foreign_report }
  save_session(edit session, raised(1), agreed: [:report_txt])
  expect reopen().report_state is :up_to_date
}

// All that can have the name report.txt, and yet no first line to read.
type Unreadable =
  | folder
  | closed_folder
  | closed_file
  | pipe
  | nothing
  | loop_of_links
  | below_a_file

fn Unreadable.make(self, at: Path) {
  match self {
    :folder | :closed_folder => io.make_folders(at)
    :closed_file => io.save(at, report.text(reopen().baseline, raised(1)))
    :pipe => file_details.make_pipe(at, 0o644)
    :nothing => file_details.make_symlink("gone.txt", at)
    :loop_of_links => file_details.make_symlink("report.txt", at)
    :below_a_file => file_details.make_symlink("../base.json/report.txt", at)
  }

  if self is :closed_folder | :closed_file { file_details.chmod(at, 0) }
}

test "whatever report.txt is, or leads to, the folder opens and a save asks about it" {
  (kind, is_linked, has_table) = (each(Unreadable.all), each(false, true), each(true, false))
  save_new_session(raised(1))
  io.remove("work/report.txt")
  if not has_table { io.remove("work/table.json") }
  kind.make(if is_linked { "work/other" } else { "work/report.txt" })
  other = io.stat_no_follow("work/other")
  if is_linked { file_details.make_symlink("other", "work/report.txt") }

  var session = reopen()
  expect session.map == raised(if has_table { 1 } else { 0 })
  expect session.report_state == if has_table { :stale } else { :nothing_saved }
  expect save_session(edit session, raised(2)) fails NeedsConsent { loss: :foreign_report }
  save_session(edit session, raised(2), agreed: [:report_txt])
  expect reopen().map == raised(2) and reopen().report_state is :up_to_date
  expect io.stat_no_follow("work/other") == other
}

test "nothing is touched until each file that's someone else's has been agreed to" {
  var session = reopen()
  if each(true, false) { save_session(edit session, raised(1)) }

  var foreign = List<SavedFile>(), agreed = List<SavedFile>()
  for file in SavedFile.all {
    if each(true, false) { foreign.push(file) }
    if each(true, false) { agreed.push(file) }
  }

  io.make_folders("work")
  if foreign.has(:table_json) { io.save("work/table.json", table_file.encode(raised(3))) }
  if foreign.has(:report_txt) { io.save("work/report.txt", "Bench notes") }

  before = copy Fs.files
  if foreign.first_where(file => not agreed.has(file)) is some(unasked) {
    wanted: Loss = if unasked is :table_json { :changed_table } else { :foreign_report }
    expect save_session(edit session, raised(2), agreed) fails NeedsConsent { loss: wanted }
    expect Fs.files == before
  } else {
    save_session(edit session, raised(2), agreed)
    expect reopen().map == raised(2) and reopen().report_state is :up_to_date
  }
}

// What can happen in a folder, between the saves of an editor that stays open.
type Event =
  | delete_table
  | break_table_link
  | delete_report
  | other_save
  | restart
  | save(List<SavedFile>)

test "a report whose table has gone lasts until there's a yes to replacing it" (
  events: List<Event>,
) {
  var session = reopen()
  save_session(edit session, raised(1))
  for event in events {
    match event {
      :delete_table => io.remove("work/table.json")
      :break_table_link => {
        for name in ["table.json", "gone.json"] { io.remove("work/{name}") }
        file_details.make_symlink("gone.json", "work/table.json")
      }
      :delete_report => io.remove("work/report.txt")
      :other_save => {
        var other = reopen()
        save_session(edit other, raised(3), agreed: SavedFile.all)
      }
      :restart => session = reopen()
      :save(agreed) => {
        before = copy Fs.files
        is_last_record = io.stat("work/table.json") is none and io.exists("work/report.txt")
        var asked: SavedFile? = none
        save_session(edit session, raised(2), agreed) catch NeedsConsent(needed) {
          asked = needed.loss.file
        }

        expect (asked == :report_txt) == (is_last_record and not agreed.has(:report_txt))
        expect if asked is none { reopen().map == raised(2) } else { Fs.files == before }
      }
    }
  }
}
