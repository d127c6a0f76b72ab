// Opens saved work whose report.txt is a link that leads out of the folder. It's the limits in
// package.stet that keep the editor from reading it, so this needs the built program.
import file_details
import io
import ./driver { Editor }

const example: [u8] = embed "../examples/baseline.json"

fn open_and_save_over_link(target: Path, first_cell: Int) {
  io.remove("work/report.txt")
  file_details.make_symlink(target, "work/report.txt")
  var editor = Editor.start()
  editor.press("", "report.txt is missing or out of date. Press s to write it.")
  editor.press("", "(#{first_cell})")
  editor.press(">s", "Replace report.txt?")
  editor.press("y", "Saved table.json")
  editor.quit()

  if not io.read_text("work/table.json").contains("[   {first_cell + 1},    0,") {
    panic("the table wasn't saved")
  }

  if not io.read_text("work/report.txt").starts_with("Brake calibration report\n") {
    panic("the report wasn't written")
  }
}

fn main() {
  io.save("base.json", example)
  io.save("notes.txt", "Bench notes")
  var editor = Editor.start()
  editor.press(">s", "Saved table.json")
  editor.quit()

  open_and_save_over_link("../notes.txt", first_cell: 1)
  if io.read_text("notes.txt") != "Bench notes" { panic("the notes changed") }
  open_and_save_over_link("../gone.txt", first_cell: 2)
  if io.exists("gone.txt") { panic("the broken link was followed") }
}
