// The files named unsaved-N.json, which keep the work of editors that were interrupted.
import big
import io
import ./calibration { Calibration }
import ./saved_files { lock_wait }
import ./table_file

// Returns their names, from the lowest number to the highest.
pub fn list(folder: Path) -> List<Text> {
  entries = io.list(folder) catch io.Error { reason: :missing, .. } { return [] }

  // A number may be too long for an Int, so they're compared by their lengths and then their
  // digits.
  var found = List<(Size, Text, Text)>()
  for entry in entries {
    if entry.stat.kind is not :folder and number_in(entry.name) is some(number) {
      found.push((number.size, number, entry.name))
    }
  }

  found.sorted().map(((_, _, name)) => name)
}

// Returns the N of unsaved-N.json, without leading zeros.
fn number_in(name: Str) -> Str? {
  rest = try name.strip_prefix("unsaved-")
  digits = try rest.strip_suffix(".json")
  if digits.is_empty() or not digits.bytes.all(byte => byte.is_digit()) { return none }
  digits[digits.skip(0, "0")..]
}

// Keeps work that wasn't saved under the number after the highest, and returns its path.
pub fn write(folder: Path, map: Calibration) -> Path {
  // It can't replace anything.
  claim never uses files except [files.read, io.make_folders, io.save_new]

  io.make_folders(folder)
  contents = table_file.encode(map)

  // The folder may not be listable, or that name may be too long. Any number beats losing the work.
  write_after(folder, highest_number(folder), contents) catch _ {
    write_after(folder, big.Integer.from_int(0), contents)
  }
}

// Returns 0 if the folder has no rescued work.
fn highest_number(folder: Path) -> big.Integer {
  names = list(folder)
  digits = if names.last() is some(name) { number_in(name) } else { none }
  big.Integer.parse_decimal("0{digits else ""}") else panic("a rescue's number is all digits")
}

// Takes the first free number above `taken`.
fn write_after(folder: Path, take taken: big.Integer, contents: Str) -> Path {
  loop {
    taken = taken.add_int(1)
    path: Path = "{folder}/unsaved-{taken.decimal()}.json"
    io.save_new(path, contents, wait: lock_wait) catch io.Error { reason: :exists, .. } { continue }
    return path
  }
}
