// Types a short session into the built program.
import io
import ./driver { Editor }

const example: [u8] = embed "../examples/baseline.json"
const down = "\x1b[B"
const right = "\x1b[C"

fn main() {
  io.save("base.json", example)
  var editor = Editor.start()
  editor.press("{down}{down}{right}", "10.0 mm, 30.0 km/h: 5.80 bar (#116)")
  editor.press("1.02\r", "1 reversal")
  editor.press("r", "Refused: pressure falls")
  editor.press("6.02\ri15\rrs", "Saved table.json")
  editor.quit()

  if not io.read_text("work/table.json")
      .contains("[ 100,  120,  128,  140,  150],\n    [ 220,  250,") {
    panic("the table wasn't saved as it was edited")
  }

  if not io.read_text("work/report.txt").contains("Cells that differ: 6") {
    panic("the report is wrong")
  }

  if io.read("base.json") != example { panic("the baseline changed") }
}
