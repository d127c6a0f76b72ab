import codec
import file_details
import sha256
import sim
import system { FakeLog }
import tasks
import ./fake_folder { disk_with_baseline, raised, reopen, save_new_session, save_session }
import ./opening { Opened }
import ./samples

with Fs, Disk, FileInfo, FileControl = disk_with_baseline(), Log = FakeLog.new()

test "a later session carries on, and its report covers the earlier one too" {
  expect reopen().map == samples.small() and not io.exists("work")
  save_new_session(raised(1))
  expect reopen().map == raised(1) and reopen().report_state is :up_to_date
  save_new_session(raised(3))
  expect io.read_text("work/report.txt").contains("1400    1403      +3")
  expect io.read_text("base.json") == table_file.encode(samples.small())
}

test "the report has the digests of the two files as they are on the disk" {
  io.save("base.json", "  " + io.read_text("base.json"))  // The editor wouldn't write it this way.
  save_new_session(raised(1))
  for (label, file) in [
    ("baseline  ", io.read("base.json")),
    ("table     ", io.read("work/table.json")),
  ] {
    expect io.read_text("work/report.txt").contains("{label}{codec.hex(sha256.sha256(file))}\n")
  }
}

// Tries to replace `raised(1)`, and says whether that succeeded.
fn try_second_save() -> Bool {
  save_new_session(raised(2)) catch _ { return false }
  true
}

test "notes that arrive partway through a save aren't replaced" {
  save_new_session(raised(1))
  (was_saved, _) = tasks.all(try_second_save, () => {
    while Fs.files.has("work/report.txt") { _ = tasks.sleep(0s) }
    Fs.files["work/report.txt"] = copy "Bench notes".bytes
  })

  expect not was_saved and io.read_text("work/report.txt") == "Bench notes"
}

test "a file that arrives while the new table is being written isn't replaced" {
  save_new_session(raised(1))
  file = each("work/table.json", "work/report.txt")
  files_before = Fs.files.size
  (was_saved, _) = tasks.all(try_second_save, () => {
    while Fs.files.size == files_before { _ = tasks.sleep(0s) }
    Fs.files[file] = copy "Bench notes".bytes
  })

  expect not was_saved and Fs.files[file] == "Bench notes".bytes and Fs.files.size == files_before
}

fn is_saved(take session: Opened, map: Calibration) -> Bool {
  save_session(edit session, map) catch NeedsConsent { loss: :changed_table } { return false }
  true
}

test "of two editors that save at once, one succeeds and the other is told" {
  session = reopen()
  (first, second) = simulate(only: [], () => {
    tasks.all(() => is_saved(session, raised(1)), () => is_saved(session, raised(2)))
  })

  expect first != second
  expect reopen().map == raised(if first { 1 } else { 2 }) and reopen().report_state is :up_to_date
}

// Something that keeps a table from being written. A sample's file has over 500 bytes.
type Obstacle =
  | protected_table
  | protected_folder
  | size_limit(TooFewBytes)
  | free_space(TooFewBytes)

type TooFewBytes = Int where 0 <= it <= 500

test "a table that can't be written leaves every file as it was" (
  obstacle: Obstacle,
  has_foreign_report: Bool,
  is_table_linked: Bool,
) {
  save_new_session(raised(1))
  if has_foreign_report { io.save("work/report.txt", "Bench notes") }
  if obstacle is :protected_table { file_details.chmod("work/table.json", 0o444) }
  if is_table_linked {
    io.rename("work/table.json", "work/v1.json")
    file_details.make_symlink("v1.json", "work/table.json")
  }

  var session = reopen()
  before = copy Fs.files
  match obstacle {
    :protected_table => {}  // This was done before any link, since chmod doesn't follow one.
    :protected_folder => file_details.chmod("work", 0o555)
    :size_limit(bytes) => Fs.max_file_size = bytes
    :free_space(bytes) => Fs.free_bytes = bytes
  }

  expect save_session(edit session, raised(2), agreed: SavedFile.all) fails io.Error { .. }
  expect Fs.files == before
}

// The table is the old one or the new one, and any report is about it.
fn is_intact(was_confirmed: Bool) -> Bool {
  after = reopen()
  if was_confirmed {
    return after.map == raised(2) and after.report_state is :up_to_date
  }

  (after.map == raised(1) or after.map == raised(2))
    and after.report_state == if io.exists("work/report.txt") { :up_to_date } else { :stale }
}

test "a crash or a failing disk leaves the folder intact" {
  save_new_session(raised(1))
  was_confirmed = simulate(() => sim.with_crashes(try_second_save))
  Disk.restart(Sim.below(9))
  expect is_intact(was_confirmed)
}

test "a power cut at any point of a save leaves the folder intact" {
  save_new_session(raised(1))
  changes = each(0..=30)
  Fs.power_loss_after = changes
  was_confirmed = try_second_save()
  Disk.restart(each(0..4))
  expect is_intact(was_confirmed)
  expect was_confirmed or changes < 30  // The cuts reach past the end of the save.
}
