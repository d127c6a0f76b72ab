// Where the baseline is on the disk, so that a save can't replace it.
import file_details
import io
import unix { Metadata }
import ./saved_files { report_in, table_in }

pub const keep_it_outside = "keep the baseline outside FOLDER, so that saving can't replace it"

// Saving could replace the baseline, so nothing was touched.
pub data BaselineInside {}

BaselineInside is Shown {
  fn text(self) -> Text { keep_it_outside }
}

pub type BaselineFile {
  path: Path,
  // The file as it was opened, to know it by if it's moved or its name leads elsewhere.
  stat: io.Stat?,
}

pub fn BaselineFile.locate(path: Path) -> BaselineFile {
  BaselineFile { path, stat: io.stat(path) }
}

pub fn BaselineFile.check_outside(self, folder: Path) {
  if @is_inside(folder) { fail BaselineInside {} }
}

fn BaselineFile.is_inside(self, folder: Path) -> Bool {
  is_named_inside = io.is_within(@path, folder) catch e {
    // A baseline whose name can no longer be followed needn't keep work from being saved.
    if e.reason is :denied | :not_folder | :invalid { false } else { fail e }
  }

  // A save goes through a link that's named table.json, but replaces one that's named report.txt.
  is_named_inside
    or @is_same_as(file_details.metadata(table_in(folder), follow: true))
    or @is_same_as(file_details.metadata(report_in(folder), follow: false))
}

// A hard link, as `cp -al` makes, doesn't count, since replacing it leaves the baseline as it is.
fn BaselineFile.is_same_as(self, file: Metadata?) -> Bool {
  file is some(found)
    and @stat is some(was)
    and (found.device, found.inode, found.size, found.modified)
      == (was.device, was.inode, was.size, was.modified)
    and found.links == 1
}
