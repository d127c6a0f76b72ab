// Opens and saves the folder `work` on a fake disk, with no editor, for other tests.
import io
import system { FakeDisk }
import ./block { Block }
import ./calibration { Calibration }
import ./edits
import ./opening { Opened, open }
import ./samples
import ./saved_files { SavedFile }
import ./table_file

pub fn disk_with_baseline() -> FakeDisk {
  var disk = FakeDisk.new()
  disk.files["base.json"] = table_file.encode(samples.small()).into_bytes()
  disk
}

pub fn reopen() -> Opened { open("base.json", "work") }

// The baseline, with its last cell raised.
pub fn raised(steps: Int) -> Calibration {
  edits.apply(samples.small(), Block { top: 3, left: 2, bottom: 3, right: 2 }, :add(steps))
}

pub fn save_session(edit session: Opened, map: Calibration, agreed: [SavedFile] = []) {
  session.workspace.save(session.baseline, map, agreed)
}

pub fn save_new_session(map: Calibration) {
  var session = reopen()
  save_session(edit session, map)
}

// The name and the text of each file in a folder.
pub fn files_in(folder: Path) -> List<(Text, Text)> {
  io.list_names(folder).map(name => (name, io.read_text("{folder}/{name}")))
}
