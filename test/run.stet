// Types a short session into the built program.
import io
import ./driver { Editor }

const example: [u8] = embed "../examples/baseline.json"
const down = "\x1b[B"
const right = "\x1b[C"

fn main() {
  io.save("base.json", example)
  var editor = Editor.start()
  editor.press("{down}{down}{right}", "10.0 mm, 30.0 km/h: 5.80 bar (#116)")
  editor.quit()
}
