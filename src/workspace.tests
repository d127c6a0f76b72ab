import codec
import file_details
import sha256
import sim
import system { FakeLog }
import tasks
import ./consent { Loss }
import ./fake_folder {
  disk_with_baseline, files_in, raised, reopen, save_new_session, save_session,
}
import ./opening { CantOpen, Opened, open }
import ./samples

with Fs, Disk, FileInfo, FileControl = disk_with_baseline(), Log = FakeLog.new()

test "a later session carries on, and its report covers the earlier one too" {
  expect reopen().map == samples.small() and not io.exists("work")
  save_new_session(raised(1))
  expect reopen().map == raised(1) and reopen().report_state is :up_to_date
  save_new_session(raised(3))
  expect io.read_text("work/report.txt").contains("1400    1403      +3")
  expect io.read_text("base.json") == table_file.encode(samples.small())
}

test "the report has the digests of the two files as they are on the disk" {
  io.save("base.json", "  " + io.read_text("base.json"))  // The editor wouldn't write it this way.
  save_new_session(raised(1))
  for (label, file) in [
    ("baseline  ", io.read("base.json")),
    ("table     ", io.read("work/table.json")),
  ] {
    expect io.read_text("work/report.txt").contains("{label}{codec.hex(sha256.sha256(file))}\n")
  }
}

test "someone else's table is only replaced on request" {
  var session = reopen()
  save_session(edit session, raised(1))
  save_session(edit session, raised(2))
  save_new_session(raised(3))
  expect save_session(edit session, raised(4)) fails NeedsConsent { loss: :changed_table }
  expect reopen().map == raised(3) and reopen().report_state is :up_to_date

  save_session(edit session, raised(4), agreed: [:table_json])
  expect reopen().map == raised(4)
}

test "a report is replaced without a question just if its first line is the editor's" {
  (contents, is_own) = each(
    ("Brake calibration report", true),
    ("Brake calibration report\nBench notes", true),
    ("Brake calibration report\r\nBench notes", true),
    ("", false),
    ("Brake calibration repor", false),
    ("Brake calibration report \n", false),
    ("Brake calibration report for bench 3\n", false),
    ("brake calibration report\n", false),
    ("\nBrake calibration report\n", false),
  )

  // Without a table, even the editor's own report is asked about.
  if is_own or each(true, false) { save_new_session(raised(2)) }
  Fs.files["work/report.txt"] = copy contents.bytes
  before = copy Fs.files
  if is_own {
    save_new_session(raised(1))
    expect reopen().report_state is :up_to_date
  } else {
    expect save_new_session(raised(1)) fails NeedsConsent { loss: :foreign_report }
    expect Fs.files == before
  }
}

test "a report.txt that isn't text, or isn't a file, is someone else's" {
  var session = reopen()
  io.make_folders("work")
  match each("bytes", "folder", "broken link") {
    "bytes" => io.save("work/report.txt", [0xff, 0xfe, 0])
    "folder" => io.make_folders("work/report.txt")
    else => file_details.make_symlink("gone.txt", "work/report.txt")
  }

  expect save_session(edit session, raised(1)) fails NeedsConsent { loss: :foreign_report }
  save_session(edit session, raised(1), agreed: [:report_txt])
  expect reopen().report_state is :up_to_date
}

// All that can have the name report.txt, and yet no first line to read.
type Unreadable =
  | folder
  | closed_folder
  | closed_file
  | pipe
  | nothing
  | loop_of_links
  | below_a_file

fn Unreadable.make(self, at: Path) {
  match self {
    :folder | :closed_folder => io.make_folders(at)
    :closed_file => io.save(at, report.text(reopen().baseline, raised(1)))
    :pipe => file_details.make_pipe(at, 0o644)
    :nothing => file_details.make_symlink("gone.txt", at)
    :loop_of_links => file_details.make_symlink("report.txt", at)
    :below_a_file => file_details.make_symlink("../base.json/report.txt", at)
  }

  if self is :closed_folder | :closed_file { file_details.chmod(at, 0) }
}

test "whatever report.txt is, or leads to, the folder opens and a save asks about it" {
  (kind, is_linked, has_table) = (each(Unreadable.all), each(false, true), each(true, false))
  save_new_session(raised(1))
  io.remove("work/report.txt")
  if not has_table { io.remove("work/table.json") }
  kind.make(if is_linked { "work/other" } else { "work/report.txt" })
  other = io.stat_no_follow("work/other")
  if is_linked { file_details.make_symlink("other", "work/report.txt") }

  var session = reopen()
  expect session.map == raised(if has_table { 1 } else { 0 })
  expect session.report_state == if has_table { :stale } else { :nothing_saved }
  expect save_session(edit session, raised(2)) fails NeedsConsent { loss: :foreign_report }
  save_session(edit session, raised(2), agreed: [:report_txt])
  expect reopen().map == raised(2) and reopen().report_state is :up_to_date
  expect io.stat_no_follow("work/other") == other
}

test "nothing is touched until each file that's someone else's has been agreed to" {
  var session = reopen()
  if each(true, false) { save_session(edit session, raised(1)) }

  var foreign = List<SavedFile>(), agreed = List<SavedFile>()
  for file in SavedFile.all {
    if each(true, false) { foreign.push(file) }
    if each(true, false) { agreed.push(file) }
  }

  io.make_folders("work")
  if foreign.has(:table_json) { io.save("work/table.json", table_file.encode(raised(3))) }
  if foreign.has(:report_txt) { io.save("work/report.txt", "Bench notes") }

  before = copy Fs.files
  if foreign.first_where(file => not agreed.has(file)) is some(unasked) {
    wanted: Loss = if unasked is :table_json { :changed_table } else { :foreign_report }
    expect save_session(edit session, raised(2), agreed) fails NeedsConsent { loss: wanted }
    expect Fs.files == before
  } else {
    save_session(edit session, raised(2), agreed)
    expect reopen().map == raised(2) and reopen().report_state is :up_to_date
  }
}

// What can happen in a folder, between the saves of an editor that stays open.
type Event =
  | delete_table
  | break_table_link
  | delete_report
  | other_save
  | restart
  | save(List<SavedFile>)

test "a report whose table has gone lasts until there's a yes to replacing it" (
  events: List<Event>,
) {
  var session = reopen()
  save_session(edit session, raised(1))
  for event in events {
    match event {
      :delete_table => io.remove("work/table.json")
      :break_table_link => {
        for name in ["table.json", "gone.json"] { io.remove("work/{name}") }
        file_details.make_symlink("gone.json", "work/table.json")
      }
      :delete_report => io.remove("work/report.txt")
      :other_save => {
        var other = reopen()
        save_session(edit other, raised(3), agreed: SavedFile.all)
      }
      :restart => session = reopen()
      :save(agreed) => {
        before = copy Fs.files
        is_last_record = io.stat("work/table.json") is none and io.exists("work/report.txt")
        var asked: SavedFile? = none
        save_session(edit session, raised(2), agreed) catch NeedsConsent(needed) {
          asked = needed.loss.file
        }

        expect (asked == :report_txt) == (is_last_record and not agreed.has(:report_txt))
        expect if asked is none { reopen().map == raised(2) } else { Fs.files == before }
      }
    }
  }
}

test "notes that arrive partway through a save aren't replaced" {
  save_new_session(raised(1))
  (was_saved, _) = tasks.all(try_second_save, () => {
    while Fs.files.has("work/report.txt") { _ = tasks.sleep(0s) }
    Fs.files["work/report.txt"] = copy "Bench notes".bytes
  })

  expect not was_saved and io.read_text("work/report.txt") == "Bench notes"
}

test "nor is a file that arrives while the new table is being written" {
  save_new_session(raised(1))
  file = each("work/table.json", "work/report.txt")
  files_before = Fs.files.size
  (was_saved, _) = tasks.all(try_second_save, () => {
    while Fs.files.size == files_before { _ = tasks.sleep(0s) }
    Fs.files[file] = copy "Bench notes".bytes
  })

  expect not was_saved and Fs.files[file] == "Bench notes".bytes and Fs.files.size == files_before
}

fn is_saved(take session: Opened, map: Calibration) -> Bool {
  save_session(edit session, map) catch NeedsConsent { loss: :changed_table } { return false }
  true
}

test "of two editors that save at once, one succeeds and the other is told" {
  session = reopen()
  (first, second) = simulate(only: [], () => {
    tasks.all(() => is_saved(session, raised(1)), () => is_saved(session, raised(2)))
  })

  expect first != second
  expect reopen().map == raised(if first { 1 } else { 2 }) and reopen().report_state is :up_to_date
}

// Tries to replace `raised(1)`, and says whether that succeeded.
fn try_second_save() -> Bool {
  save_new_session(raised(2)) catch _ { return false }
  true
}

// Something that keeps a table from being written. A sample's file has over 500 bytes.
type Obstacle = protected_table | protected_folder | size_limit(Room) | free_space(Room)
type Room = Int where 0 <= it <= 500

test "a table that can't be written leaves every file as it was" (
  obstacle: Obstacle,
  has_foreign_report: Bool,
  is_table_linked: Bool,
) {
  save_new_session(raised(1))
  if has_foreign_report { io.save("work/report.txt", "Bench notes") }
  if obstacle is :protected_table { file_details.chmod("work/table.json", 0o444) }
  if is_table_linked {
    io.rename("work/table.json", "work/v1.json")
    file_details.make_symlink("v1.json", "work/table.json")
  }

  var session = reopen()
  before = copy Fs.files
  match obstacle {
    :protected_table => {}  // This was done before any link, since chmod doesn't follow one.
    :protected_folder => file_details.chmod("work", 0o555)
    :size_limit(bytes) => Fs.max_file_size = bytes
    :free_space(bytes) => Fs.free_bytes = bytes
  }

  expect save_session(edit session, raised(2), agreed: SavedFile.all) fails io.Error { .. }
  expect Fs.files == before
}

// The table is the old one or the new one, and any report is about it.
fn is_intact(was_confirmed: Bool) -> Bool {
  after = reopen()
  if was_confirmed {
    return after.map == raised(2) and after.report_state is :up_to_date
  }

  (after.map == raised(1) or after.map == raised(2))
    and after.report_state == if io.exists("work/report.txt") { :up_to_date } else { :stale }
}

test "a crash or a failing disk leaves the folder intact" {
  save_new_session(raised(1))
  was_confirmed = simulate(() => sim.with_crashes(try_second_save))
  Disk.restart(Sim.below(9))
  expect is_intact(was_confirmed)
}

test "a power cut at any point of a save leaves the folder intact" {
  save_new_session(raised(1))
  changes = each(0..=30)
  Fs.power_loss_after = changes
  was_confirmed = try_second_save()
  Disk.restart(each(0..4))
  expect is_intact(was_confirmed)
  expect was_confirmed or changes < 30  // The cuts reach past the end of the save.
}

// The ways that the name `current` can come to lead to the baseline's folder.
type Switch = link_repointed | folder_replaced_by_link | release_renamed | both_links_repointed

// Makes the switch, and returns where the release is then.
fn switch_folders(switch: Switch) -> Path {
  io.rename("current", "before")
  if switch is :release_renamed {
    io.rename("released", "current")
    return "current"
  }

  file_details.make_symlink("released", "current")
  if switch is :both_links_repointed {
    io.remove("latest")
    file_details.make_symlink("before", "latest")
  }

  "released"
}

test "a release is untouched, however and whenever in a save the folder's name comes to lead to it" {
  switch = each(Switch.all)
  for (folder, steps) in [("released", 1), ("trial", each(1, 3))] {
    var first = open("base.json", "./{folder}")
    save_session(edit first, raised(steps))
  }

  release = files_in("released")
  file_details.make_symlink("released", "latest")
  if switch is :folder_replaced_by_link {
    io.rename("trial", "current")
  } else {
    file_details.make_symlink("trial", "current")
  }

  session = open("latest/table.json", "current")
  agreed: List<SavedFile> = each([], copy SavedFile.all)
  step = each(1..=80)
  asked: u8 = 2
  (ending, switched) = sim.pause_at_file_operation(
    step,
    1s,
    () => sim.process(() => {
      var editor = copy session
      save_session(edit editor, raised(2), agreed) catch e {
        return if e is NeedsConsent(_) { asked } else { 1 }
      }

      0
    }),
    _ => switch_folders(switch),
  )

  expect step < 80 or switched is none  // The steps reach past the end of the save.
  expect files_in(switched else "released") == release
  expect ending != asked
}

test "a baseline that's moved into the folder is found, even if it has a new name" {
  var session = reopen()
  io.make_folders("work/old")
  places: List<(Path, Bool)> = [
    ("work/table.json", false),
    ("work/report.txt", false),
    ("work/table.json", true),
    ("work/old/base.json", true),
  ]
  (moved, is_linked_back) = places[each(0..places.size)]
  io.rename("base.json", moved)
  if is_linked_back { file_details.make_symlink(moved, "base.json") }

  before = copy Fs.files
  expect save_session(edit session, raised(1), agreed: SavedFile.all) fails BaselineInside {}
  expect Fs.files == before
}

test "a table that's a hard link to the baseline is saved, and the baseline stays as it was" {
  io.make_folders("work")
  file_details.make_hard_link("base.json", "work/table.json")
  save_new_session(raised(1))
  expect reopen().map == raised(1) and reopen().baseline.map == samples.small()
}

test "work is still saved if the baseline has gone, or is out of reach" {
  Fs.files["shelf/base.json"] = copy Fs.files["base.json"]
  var session = open("shelf/base.json", "work")
  match each("removed", "replaced by a file", "closed") {
    "removed" => io.remove_tree("shelf")
    "closed" => file_details.chmod("shelf", 0)
    else => {
      io.remove_tree("shelf")
      io.save("shelf", "")
    }
  }

  for steps in 1..=2 { save_session(edit session, raised(steps)) }
  expect reopen().map == raised(2)
}
