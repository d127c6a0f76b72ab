import sim
import system { FakeLog }
import ./consent { NeedsConsent }
import ./fake_folder {
  disk_with_baseline, files_in, raised, reopen, save_new_session, save_session,
}
import ./opening { open }
import ./samples
import ./saved_files { SavedFile }

with Fs, Disk, FileInfo, FileControl = disk_with_baseline(), Log = FakeLog.new()

// The ways that the name `current` can come to lead to the baseline's folder.
type Switch = link_repointed | folder_replaced_by_link | release_renamed | both_links_repointed

// Makes the switch, and returns where the release is then.
fn switch_folders(switch: Switch) -> Path {
  io.rename("current", "before")
  if switch is :release_renamed {
    io.rename("released", "current")
    return "current"
  }

  file_details.make_symlink("released", "current")
  if switch is :both_links_repointed {
    io.remove("latest")
    file_details.make_symlink("before", "latest")
  }

  "released"
}

test "a release is untouched, however and whenever in a save the folder's name comes to lead to it" {
  switch = each(Switch.all)
  for (folder, steps) in [("released", 1), ("trial", each(1, 3))] {
    var first = open("base.json", "./{folder}")
    save_session(edit first, raised(steps))
  }

  release = files_in("released")
  file_details.make_symlink("released", "latest")
  if switch is :folder_replaced_by_link {
    io.rename("trial", "current")
  } else {
    file_details.make_symlink("trial", "current")
  }

  session = open("latest/table.json", "current")
  agreed: List<SavedFile> = each([], copy SavedFile.all)
  step = each(1..=80)
  asked: u8 = 2
  (ending, switched) = sim.pause_at_file_operation(
    step,
    1s,
    () => sim.process(() => {
      var editor = copy session
      save_session(edit editor, raised(2), agreed) catch e {
        return if e is NeedsConsent(_) { asked } else { 1 }
      }

      0
    }),
    _ => switch_folders(switch),
  )

  expect step < 80 or switched is none  // The steps reach past the end of the save.
  expect files_in(switched else "released") == release
  expect ending != asked
}

test "a baseline that's moved into the folder is found, even if it has a new name" {
  var session = reopen()
  io.make_folders("work/old")
  places: List<(Path, Bool)> = [
    ("work/table.json", false),
    ("work/report.txt", false),
    ("work/table.json", true),
    ("work/old/base.json", true),
  ]
  (moved, is_linked_back) = places[each(0..places.size)]
  io.rename("base.json", moved)
  if is_linked_back { file_details.make_symlink(moved, "base.json") }

  before = copy Fs.files
  expect save_session(edit session, raised(1), agreed: SavedFile.all) fails BaselineInside {}
  expect Fs.files == before
}

test "a table that's a hard link to the baseline is saved, and the baseline stays as it was" {
  io.make_folders("work")
  file_details.make_hard_link("base.json", "work/table.json")
  save_new_session(raised(1))
  expect reopen().map == raised(1) and reopen().baseline.map == samples.small()
}

test "work is still saved if the baseline has gone, or is out of reach" {
  Fs.files["shelf/base.json"] = copy Fs.files["base.json"]
  var session = open("shelf/base.json", "work")
  match each("removed", "replaced by a file", "closed") {
    "removed" => io.remove_tree("shelf")
    "closed" => file_details.chmod("shelf", 0)
    else => {
      io.remove_tree("shelf")
      io.save("shelf", "")
    }
  }

  for steps in 1..=2 { save_session(edit session, raised(steps)) }
  expect reopen().map == raised(2)
}
