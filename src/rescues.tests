import system { FakeLog }
import ./fake_folder { disk_with_baseline, raised, reopen, save_new_session }

with Fs, Disk, FileInfo, FileControl = disk_with_baseline(), Log = FakeLog.new()

test "rescued work is listed by its number, however that's written" {
  wanted = ["0", "2", "009", "10", "99999999999999999999"].map(number => "unsaved-{number}.json")
  for name in wanted { Fs.files["work/{name}"] = [] }
  for other in ["", "old", "-1", "+1", "1a", "1.5", "٣"] {
    Fs.files["work/unsaved-{other}.json"] = []
  }

  for other in ["my-unsaved-1.json", "unsaved-1.json.bak", "unsaved-3.json/unsaved-4.json"] {
    Fs.files["work/{other}"] = []
  }

  expect reopen().rescued == wanted
}

test "all that's rescued is found, and neither opening nor saving changes it" {
  var names = List<Text>()
  for steps in 1..=11 {
    names.push(write(reopen().workspace.folder, raised(steps)).display().trim_prefix("work/"))
    if steps > 5 { save_new_session(raised(0)) }
    expect reopen().rescued == names and reopen().map == raised(0)
  }

  for at, name in names {
    expect io.read_text("work/{name}") == table_file.encode(raised(at + 1))
  }
}

test "a rescue takes the number after the highest, however that's written" {
  (highest, next) =
    each(("2", "3"), ("009", "10"), ("99999999999999999999", "100000000000000000000"))
  for number in ["0", highest] { Fs.files["work/unsaved-{number}.json"] = [] }
  expect write(reopen().workspace.folder, raised(1)).display() == "work/unsaved-{next}.json"
  expect reopen().rescued.last() == "unsaved-{next}.json"
}

test "a rescue passes over a folder that has the next name" {
  for name in ["unsaved-2.json", "unsaved-3.json/notes"] { Fs.files["work/{name}"] = [] }
  expect write(reopen().workspace.folder, raised(1)).display() == "work/unsaved-4.json"
}

test "work is still rescued if the next name would be too long" {
  Fs.files["work/unsaved-{"9".repeat(242)}.json"] = []  // A name can have 255 bytes.
  expect write(reopen().workspace.folder, raised(1)).display() == "work/unsaved-1.json"
}
