// Saving the table that's being tuned, and its report, in their folder.
part workspace_conditions

import file_changes { Writer, save_by_writer }
import io { Folder }
import ./baseline { Baseline }
import ./baseline_file { BaselineFile, BaselineInside }
import ./calibration { Calibration }
import ./consent { NeedsConsent }
import ./report
import ./saved_files { SavedFile, find_report, lock_wait, read_if_there, report_in, table_in }
import ./table_file

pub type Workspace {
  pub readonly folder: Path,
  baseline_file: BaselineFile,
  // What table.json held when this editor last read or wrote it, or none if it was missing.
  known_table: Frozen<List<u8>>?,
}

pub fn Workspace.new(
  folder: Path,
  take baseline_file: BaselineFile,
  take known_table: Frozen<List<u8>>?,
) -> Workspace {
  Workspace { folder, baseline_file, known_table }
}

// Says whether the folder had a table.json when this editor last read or wrote it.
pub fn Workspace.has_table(self) -> Bool { @known_table is not none }

// `agreed` has the files that may be replaced whatever they hold.
//
// Two files can't be replaced at once. In the order below, a crash can leave no report, but never
// one about another table.
pub fn Workspace.save(edit self, baseline: Baseline, map: Calibration, agreed: [SavedFile]) {
  // 1. Open the folder, unless the baseline is in it.
  claim before Folder.open_or_create(path) {
    path.bytes == (old @folder).bytes and was_baseline_outside()
  }

  // 2. Write the whole of the new table to the disk, as a draft.
  claim before save_by_writer(path, _, _) { path.bytes == table_in(old @folder).bytes }
  claim before Writer.add(_, data) { data == table_file.encode(map) }
  claim before Writer.sync(_) { Writer.add returned _ }

  // 3. Remove the old report, if the baseline is still outside and both files may be replaced.
  claim before Folder.remove(folder, name, _) {
    is_the_report(folder, name)
      and Folder.lock returned _
      and Writer.sync returned _
      and after Writer.sync(_) returned _ { was_baseline_outside() }
      and (agreed.has(:table_json) or (old self).was_table_replaceable(map))
      and (agreed.has(:report_txt) or (old self).was_report_replaceable())
  }

  // 4. Only then, make the draft table.json.
  claim before Folder.remove(_, _, _) { save_by_writer never returned _ }
  claim save_by_writer never returned _ or Folder.remove returned _

  // 5. Write that table's report.
  claim before Folder.save_new(folder, name, data, _, _) {
    Folder.remove returned _
      and save_by_writer returned _
      and is_the_report(folder, name)
      and data == report.text(baseline, map)
  }

  // How it ends, and that it does nothing else.
  claim if succeeds { Folder.save_new returned _ }
  claim if BaselineFile.is_inside returned true { fails BaselineInside(_) }
  claim if fails NeedsConsent(_) | BaselineInside(_) { Folder.remove never called }
  claim is_no_step_repeated()
  claim never uses files except [
    files.read,
    Folder.open_or_create,
    Folder.lock,
    save_by_writer,
    Writer.add,
    Writer.sync,
    Folder.remove,
    Folder.save_new,
  ]

  (contents, report_text) = (table_file.encode(map).into_bytes(), report.text(baseline, map))
  report_name = SavedFile.report_txt.file_name
  @baseline_file.check_outside(@folder)

  // The open folder and the draft stay where they began, even if the folder's name leads elsewhere
  // after the last check.
  folder = Folder.open_or_create(@folder)
  _lock = folder.lock(wait: lock_wait)
  @check_baseline_folder_and_consent(folder, contents, agreed)

  // The draft becomes table.json only if all of this succeeds.
  save_by_writer(table_in(@folder), (edit draft) => {
    draft.add(contents)
    draft.sync()

    // That took a while, and other programs don't take the lock.
    @check_baseline_folder_and_consent(folder, contents, agreed)
    folder.remove(report_name)
  })

  @known_table = Frozen.of(contents)

  // Another program may have put a report.txt here since.
  folder.save_new(report_name, report_text)
}

fn Workspace.check_baseline_folder_and_consent(
  self,
  folder: Folder,
  contents: [u8],
  agreed: [SavedFile],
) {
  // The files are read before the other two checks, and asked about after them. So if the folder's
  // name is pointed at the baseline meanwhile, the question is never about the baseline's files.
  loss = consent.find_loss(@folder, @known_table, contents, agreed)
  @baseline_file.check_outside(@folder)
  check_still_leads_to(@folder, folder)
  if loss is some(found) { fail NeedsConsent { loss: found } }
}

// The other checks go by the folder's name, so they only count if it still leads to the open
// folder.
fn check_still_leads_to(name: Path, folder: Folder) {
  (named, opened) = (io.stat(name), folder.stat())
  if (named?.device, named?.inode) != (opened?.device, opened?.inode) {
    fail io.error(name, :changed)
  }
}

// A folder that can't be looked at isn't known to lack one.
pub fn Workspace.is_report_missing(self) -> Bool {
  not (io.exists(report_in(@folder)) catch _ { true })
}
