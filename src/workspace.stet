// The folder that holds the table that's being tuned, and its report.
import file_changes { Writer }
import io
import ./baseline { Baseline }
import ./baseline_file { BaselineFile, BaselineInside }
import ./calibration { Calibration }
import ./consent { NeedsConsent }
import ./report
import ./saved_files { SavedFile, find_report, lock_wait, read_if_there, report_in, table_in }
import ./table_file

pub type Workspace {
  pub readonly folder: Path,
  baseline_file: BaselineFile,
  // What table.json held when this editor last read or wrote it, or none if it was missing.
  known_table: Frozen<List<u8>>?,
}

pub fn Workspace.new(
  folder: Path,
  take baseline_file: BaselineFile,
  take known_table: Frozen<List<u8>>?,
) -> Workspace {
  Workspace { folder, baseline_file, known_table }
}

// Says whether the folder had a table.json when this editor last read or wrote it.
pub fn Workspace.has_table(self) -> Bool { @known_table is not none }

// Says that this is report.txt, in the folder that the save opened.
spec fn is_the_report(folder: io.Folder, name: Str) -> Bool {
  name == "report.txt"
    and any io.Folder.open_or_create(_) returned opened { identical(folder, opened) }
}

// `agreed` has the files that may be replaced whatever they hold.
pub fn Workspace.save(edit self, baseline: Baseline, map: Calibration, agreed: [SavedFile]) {
  spec table_path = table_in(old @folder)
  spec report_path = report_in(old @folder)
  claim never uses files except [
    files.read,
    io.Folder.open_or_create,
    io.Folder.lock,
    io.Folder.remove,
    file_changes.save_by_writer,
    Writer.add,
    Writer.sync,
    io.Folder.save_new,
  ]
  claim before io.Folder.open_or_create(path) { path.bytes == (old @folder).bytes }
  claim before io.Folder.remove(folder, name, _) {
    is_the_report(folder, name) and io.Folder.lock returned _
  }

  // Whatever has been agreed to, the baseline is looked for first, and again before a file goes.
  claim before io.Folder.open_or_create(_) { last BaselineFile.is_inside returned false }
  claim before io.Folder.remove(_, _, _) {
    after Writer.sync(_) returned _ { last BaselineFile.is_inside returned false }
  }

  claim if BaselineFile.is_inside returned true { fails BaselineInside(_) }

  // Nothing is touched until each file is either agreed to, or seen not to be someone else's.
  claim before io.Folder.remove(_, _, _) {
    agreed.has(:table_json)
      or (last read_if_there(path) returned found
        and path.bytes == table_path.bytes
        and if found is some(there) {
          there == table_file.encode(map).bytes or (old @known_table)?.value == there
        })
  }

  // Even the editor's own report needs a yes, unless its table is there.
  claim before io.Folder.remove(_, _, _) {
    agreed.has(:report_txt)
      or (last find_report(path) returned :missing and path.bytes == report_path.bytes)
      or (last find_report(path) returned :own
        and path.bytes == report_path.bytes
        and last read_if_there(beside) returned some(_)
        and beside.bytes == table_path.bytes)
  }

  claim if fails NeedsConsent(_) | BaselineInside(_) { io.Folder.remove never called }

  // The old report stays until the whole of the new table is on the disk.
  claim before io.Folder.remove(_, _, _) { Writer.sync returned _ }
  claim before Writer.sync(_) { Writer.add returned _ }
  claim before Writer.add(_, data) { data == table_file.encode(map) }
  claim before file_changes.save_by_writer(path, _, _) { path.bytes == table_path.bytes }

  // Two files can't be replaced at once. In this order, a crash can leave no report, but never one
  // about another table.
  claim before io.Folder.remove(_, _, _) { file_changes.save_by_writer never returned _ }
  claim file_changes.save_by_writer never returned _ or io.Folder.remove returned _
  claim before io.Folder.save_new(folder, name, data, _, _) {
    io.Folder.remove returned _
      and file_changes.save_by_writer returned _
      and is_the_report(folder, name)
      and data == report.text(baseline, map)
  }

  claim io.Folder.remove.calls.size <= 1
    and file_changes.save_by_writer.calls.size <= 1
    and Writer.add.calls.size <= 1
    and io.Folder.save_new.calls.size <= 1
  claim if succeeds { io.Folder.save_new returned _ }

  (contents, report_text) = (table_file.encode(map).into_bytes(), report.text(baseline, map))
  @baseline_file.check_outside(@folder)

  // The open folder and the draft stay where they began, even if the folder's name leads elsewhere
  // after the last check.
  folder = io.Folder.open_or_create(@folder)
  _lock = folder.lock(wait: lock_wait)
  @check_before_replacing(folder, contents, agreed)

  // The draft becomes table.json only if all of this succeeds.
  file_changes.save_by_writer(table_in(@folder), (edit draft) => {
    draft.add(contents)
    draft.sync()

    // That took a while, and other programs don't take the lock.
    @check_before_replacing(folder, contents, agreed)
    folder.remove(SavedFile.report_txt.file_name)
  })

  @known_table = Frozen.of(contents)

  // Another program may have put a report.txt here since.
  folder.save_new(SavedFile.report_txt.file_name, report_text)
}

fn Workspace.check_before_replacing(self, folder: io.Folder, contents: [u8], agreed: [SavedFile]) {
  // The baseline is looked for last, so that there's never a question about its files.
  loss = consent.find_loss(@folder, @known_table, contents, agreed)
  @baseline_file.check_outside(@folder)

  // Those checks went by the folder's name, so they only count if it still leads to this folder.
  (named, opened) = (io.stat(@folder), folder.stat())
  if (named?.device, named?.inode) != (opened?.device, opened?.inode) {
    fail io.error(@folder, :changed)
  }

  if loss is some(found) { fail NeedsConsent { loss: found } }
}

// A folder that can't be looked at isn't known to lack one.
pub fn Workspace.is_report_missing(self) -> Bool {
  not (io.exists(report_in(@folder)) catch _ { true })
}
