// Edits and saves a table of 90,000 cells, which is far more than a controller holds.
import io
import ./driver { Editor }

const side = 300

fn table_json() -> Text {
  scale = `{"unit": "u", "step": 0.5, "min": 0, "max": 65535}`
  points = List.filled_by(side, at => 10 * at)
  axis = "\{\"scale\": {scale}, \"points\": {points}, \"jump_limit\": \{\"rise\": 20, \"run\": 1}}"
  cells = List.filled_by(side, row => List.filled_by(side, column => 100 * row + column))
  "\{\"pedal\": {axis}, \"speed\": {axis}, \"pressure\": {scale}, \"cells\": {cells}}"
}

fn main() {
  io.save("base.json", table_json())
  var editor = Editor.start()
  editor.press("a*1.5\r", "Scaled 90,000 cells")
  editor.press("m>", "Raised 90,000 cells")
  editor.press("i7\rI7\r", "Inserted a column")
  editor.press("0\r", "1 reversal")
  editor.press("urs", "Saved table.json")

  if not io.read_text("work/report.txt").contains("Cells that differ: 90601") {
    panic("the report is wrong")
  }

  // Each pair removes the new point, and then one of the baseline's.
  editor.press("xxXX", "Removed the speed point 10.0 u")
  editor.press("v12\rV12\r", "Moved the speed point from 15.0 u")
  editor.press("ab", "Put 89,401 cells back")
  editor.press("s", "Saved table.json")
  editor.quit()

  if not io.read_text("work/report.txt").contains("Cells removed: 1196") {
    panic("the report of the re-spaced table is wrong")
  }
}
