// Runs the real main on a simulated machine, for the tests in this folder and in main.tests.
import file_details
import io
import extra/tui
import server/scenarios { HostProcess, becomes_true, main_host, read_file, start_command }
import ../bench { down, prose }
import ../calibration { Calibration }
import ../fake_folder
import ../main
import ../table_file

pub const example: [u8] = embed "../../examples/baseline.json"
pub const to_20_mm: Text = down.repeat(3)
pub const no_rise = "Largest rise: none"
pub const no_fall = "Largest fall: none"

// What's said of rescued work if the folder has a table.json.
pub const careful_advice =
  "table.json may be newer. To carry on from the rescued work instead, quit,"
    + " copy table.json somewhere safe, and rename the rescued file to table.json."

pub fn with_example(scene: fn()) {
  scenarios.run(main.main, autostart: false, files: [("base.json", example)], scene)
}

// Starts an editor at 80 by 24, and waits for a text, which by default is the example's last cell.
pub fn start_editor(
  arguments: Str = "base.json work",
  showing: Str = "160.00 3200",
) -> HostProcess {
  editor = start_command(arguments, has_terminal: true)
  press(editor, "", showing)
  editor
}

// Types the keys, and waits for the screen to show the text.
pub fn press(editor: HostProcess, keys: Str, expected: Str) {
  editor.type_text(keys)
  expect becomes_true(5s, () => screen(editor).contains(expected))
}

// Types the keys, and then quits, which mustn't need a question.
pub fn finish(editor: HostProcess, keys: Str = "") {
  editor.type_text("{keys}q")
  expect editor.wait_for_exit(5s) == 0
}

// Presses s, and returns the table and the report.
pub fn save(editor: HostProcess) -> (Calibration, Text) {
  press(editor, "s", "Saved table.json")
  (table_file.decode(contents_of("work/table.json")).map, contents_of("work/report.txt"))
}

// Reviews the example and saves it, and returns what's in table.json.
pub fn save_reviewed() -> Text {
  finish(start_editor(), "rs")
  contents_of("work/table.json")
}

pub fn screen(editor: HostProcess) -> Text {
  var pane = tui.Pane.new(80, 24, 0)
  _ = pane.push(editor.terminal_output().bytes)
  pane.frame(0).text()
}

// Says whether the screen has this text, wherever its lines are wrapped.
pub fn says(editor: HostProcess, text: Str) -> Bool { prose(screen(editor)).contains(text) }

// A warning would take the place of the keys.
pub fn has_no_warning(shown: Str) -> Bool { shown.contains("q quit") }

pub fn expect_all(text: Str, pieces: [Str]) {
  for piece in pieces { expect text.contains(piece) }
}

pub fn contents_of(file: Str) -> Text { read_file(file) else panic("{file} is missing") }

// The stored integer at no pedal and no speed, in a saved table.
pub fn first_cell(file: Str) -> Int? { table_file.decode(try read_file(file)).map.cells[0][0] }

pub fn host_files_in(folder: Path) -> List<(Text, Text)> {
  main_host().run_function(() => fake_folder.files_in(folder))
}

pub fn set_mode(file: Path, mode: u16) {
  main_host().run_function(() => file_details.chmod(file, mode & 0o777))
}

// Makes `name` a link to `target`, in place of whatever had that name.
pub fn link(name: Path, target: Path) {
  main_host().run_function(() => {
    io.remove(name)
    file_details.make_symlink(target, name)
  })
}
