// How the editor starts and ends, and what it says of a failed save. The other tests of the whole
// program are in scenes/.
import io
import system { FakeDisk, FakeLog }
import server/scenarios { CommandResult, read_file, run_command, write_file }
import ./app { SaveRequest }
import ./scenes/scene {
  example, finish, first_cell, host_files_in, press, screen, set_mode, start_editor, with_example,
}

test "it shows the table until q is pressed" with scenarios {
  with_example(() => {
    editor = start_editor()
    editor.type_text("q")
    expect editor.wait_for_exit(5s) == 0
  })
}

test "q asks before it loses changes" with scenarios {
  with_example(() => {
    editor = start_editor()
    press(editor, ">q", "Quit without saving?")
    press(editor, ">n>", "(#2)")
    editor.type_text("qy")
    expect editor.wait_for_exit(5s) == 0
    expect first_cell("work/table.json") is none and first_cell("work/unsaved-1.json") is none
  })
}

test "Ctrl-C isn't a success" with scenarios {
  with_example(() => {
    editor = start_editor()
    editor.type_text("\x03")
    expect editor.wait_for_exit(5s) == 130 and read_file("work/unsaved-1.json") is none
  })
}

test "the terminal is put back after SIGTERM" with scenarios {
  with_example(() => {
    editor = start_editor()
    editor.signal(:term)
    expect editor.wait_for_exit(10s) == 143 and not screen(editor).contains("Pressure")
  })
}

test "it says why it can't start" with scenarios {
  with_example(() => {
    expect run_command("").exit_code == 2
    expect run_command("other.json work") == CommandResult {
      exit_code: 1,
      stderr: "brakemap: \"other.json\": no such file or folder\n",
    }

    write_file("bad.json", example.replace("50, 100", "50, 50"))
    expect run_command("bad.json work") == CommandResult {
      exit_code: 1,
      stderr: "brakemap: bad.json: pedal: points must increase strictly, but 50 follows 50\n",
    }

    without_terminal = run_command("base.json work")
    expect without_terminal.exit_code == 1
    expect without_terminal.stderr.contains("can't use the terminal")
  })
}

test "a folder that can't be listed isn't opened" with scenarios {
  with_example(() => {
    finish(start_editor(), ">s")
    saved = host_files_in("work")
    set_mode("work", 0o300)
    refused = run_command("base.json work")
    expect refused.exit_code == 1 and refused.stderr.contains("access is denied")

    set_mode("work", 0o700)
    expect host_files_in("work") == saved
  })
}

// Raises the first cell and saves, with no terminal. Returns what the screen would say.
fn State.raise_and_save(edit self) -> Text {
  @app.change(:add(1))
  @app.save_request = SaveRequest {}
  @save_if_requested()
  some(:done(text) | :warning(text)) = @app.notice else panic("it said nothing")
  text
}

test "whichever step of a save fails, the screen says so just if the report is missing"
    with Fs, Disk, FileInfo, FileControl = FakeDisk.new(), Log = FakeLog.new() {
  io.save("base.json", example)
  var state = State.new(opening.open("base.json", "work"))
  _ = state.raise_and_save()
  steps = each(0..=100)
  Fs.failing_calls = [steps]
  said = state.raise_and_save()
  expect steps < 100 or not Fs.failing_calls.is_empty()  // They reach past the end of the save.
  expect said.contains("report.txt is missing.") == not Fs.files.has("work/report.txt")
}
