// These tests run the real main on a simulated machine.
import extra/tui
import server/scenarios { CommandResult, HostProcess, becomes_true, run_command, start_command }

const example: [u8] = embed "../examples/baseline.json"

fn with_example(scene: fn()) {
  scenarios.run(main, autostart: false, files: [("base.json", example)], scene)
}

fn screen(editor: HostProcess) -> Text {
  var pane = tui.Pane.new(80, 24, 0)
  _ = pane.push(editor.terminal_output().bytes)
  pane.frame(0).text()
}

// Types the keys, and waits for the screen to show the text.
fn press(editor: HostProcess, keys: Str, expected: Str) {
  editor.type_text(keys)
  expect becomes_true(5s, () => screen(editor).contains(expected))
}

fn start_editor() -> HostProcess {
  editor = start_command("base.json", has_terminal: true)
  press(editor, "", "160.00 3200")
  editor
}

test "it shows the table until q is pressed" with scenarios {
  with_example(() => {
    editor = start_editor()
    editor.type_text("q")
    expect editor.wait_for_exit(5s) == 0
  })
}

test "Ctrl-C isn't a success" with scenarios {
  with_example(() => {
    editor = start_editor()
    editor.type_text("\x03")
    expect editor.wait_for_exit(5s) == 130
  })
}

test "the terminal is put back after SIGTERM" with scenarios {
  with_example(() => {
    editor = start_editor()
    editor.signal(:term)
    expect editor.wait_for_exit(10s) == 143 and not screen(editor).contains("Pressure")
  })
}

test "it says why it can't start" with scenarios {
  with_example(() => {
    expect run_command("").exit_code == 2
    expect run_command("other.json") == CommandResult {
      exit_code: 1,
      stderr: "brakemap: \"other.json\": no such file or folder\n",
    }

    without_terminal = run_command("base.json")
    expect without_terminal.exit_code == 1
    expect without_terminal.stderr.contains("can't use the terminal")
  })
}
