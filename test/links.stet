// Saves into a folder whose files have been linked to the baseline. It's the limits in package.stet
// that protect it then, so this needs the built program.
import file_details
import io
import ./driver { Editor }

const example: [u8] = embed "../examples/baseline.json"

fn main() {
  io.save("base.json", example)
  io.make_folders("work")
  var editor = Editor.start()
  file_details.make_symlink("../base.json", "work/report.txt")
  editor.press(">s", "Replace report.txt?")
  editor.press("y", "Saved table.json")

  // A yes to replacing the table doesn't let a save follow a link out of the folder.
  io.save("work/table.json", "someone else's")
  editor.press(">s", "Replace table.json?")
  io.remove("work/table.json")
  file_details.make_symlink("../base.json", "work/table.json")
  editor.press("y", "Not saved: ")

  io.remove("work/table.json")
  editor.press("s", "Replace report.txt?")
  editor.press("y", "Saved table.json")
  editor.quit()
  if io.read("base.json") != example { panic("the baseline changed") }
}
