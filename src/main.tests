// These tests run the real main on a simulated machine.
import json
import extra/tui
import server/scenarios {
  CommandResult, HostProcess, becomes_true, read_file, run_command, start_command, write_file,
}
import ./bench { down, escape }

const example: [u8] = embed "../examples/baseline.json"

fn with_example(scene: fn()) {
  scenarios.run(main, autostart: false, files: [("base.json", example)], scene)
}

fn screen(editor: HostProcess) -> Text {
  var pane = tui.Pane.new(80, 24, 0)
  _ = pane.push(editor.terminal_output().bytes)
  pane.frame(0).text()
}

// Types the keys, and waits for the screen to show the text.
fn press(editor: HostProcess, keys: Str, expected: Str) {
  editor.type_text(keys)
  expect becomes_true(5s, () => screen(editor).contains(expected))
}

fn start_editor() -> HostProcess {
  editor = start_command("base.json work", has_terminal: true)
  press(editor, "", "160.00 3200")
  editor
}

test "it shows the table until q is pressed" with scenarios {
  with_example(() => {
    editor = start_editor()
    editor.type_text("q")
    expect editor.wait_for_exit(5s) == 0
  })
}

test "Ctrl-C isn't a success" with scenarios {
  with_example(() => {
    editor = start_editor()
    editor.type_text("\x03")
    expect editor.wait_for_exit(5s) == 130 and read_file("work/unsaved-1.json") is none
  })
}

test "the terminal is put back after SIGTERM" with scenarios {
  with_example(() => {
    editor = start_editor()
    editor.signal(:term)
    expect editor.wait_for_exit(10s) == 143 and not screen(editor).contains("Pressure")
  })
}

test "it says why it can't start" with scenarios {
  with_example(() => {
    expect run_command("").exit_code == 2
    expect run_command("other.json work") == CommandResult {
      exit_code: 1,
      stderr: "brakemap: \"other.json\": no such file or folder\n",
    }

    write_file("bad.json", example.replace("50, 100", "50, 50"))
    expect run_command("bad.json work") == CommandResult {
      exit_code: 1,
      stderr: "brakemap: bad.json: pedal: points must increase strictly, but 50 follows 50\n",
    }

    without_terminal = run_command("base.json work")
    expect without_terminal.exit_code == 1
    expect without_terminal.stderr.contains("can't use the terminal")
  })
}

// The stored integer at no pedal and no speed, in a saved table.
fn first_cell(file: Str) -> Int? { table_file.decode(try read_file(file)).map.cells[0][0] }

test "s saves the table and the report, and the next run carries on" with scenarios {
  with_example(() => {
    editor = start_editor()
    press(editor, "0.1\r", "unsaved")
    press(editor, "rs", "Saved table.json and report.txt.")
    expect not screen(editor).contains("unsaved")
    editor.type_text("q")
    expect editor.wait_for_exit(5s) == 0 and first_cell("work/table.json") == 2
    expect (read_file("work/report.txt") else "").contains("0.0    0.0  0.00  0.10   +0.10")

    again = start_editor()
    expect screen(again).contains("REVIEWED") and screen(again).contains("0.10    2*")
    again.type_text(">sq")
    expect again.wait_for_exit(5s) == 0 and first_cell("work/table.json") == 3
  })
}

test "q asks before it loses changes" with scenarios {
  with_example(() => {
    editor = start_editor()
    press(editor, ">q", "Quit without saving?")
    press(editor, ">n>", "(#2)")
    editor.type_text("qy")
    expect editor.wait_for_exit(5s) == 0
    expect first_cell("work/table.json") is none and first_cell("work/unsaved-1.json") is none
  })
}

test "a save that fails says so, and can be tried again" with scenarios {
  with_example(() => {
    editor = start_editor()
    scenarios.set_disk_fault(:full)
    press(editor, ">s", "Not saved: ")
    expect screen(editor).contains("unsaved")
    scenarios.set_disk_fault(:ok)
    press(editor, "s", "Saved table.json")
    expect first_cell("work/table.json") == 1
  })
}

test "a second editor asks before it replaces the first one's table" with scenarios {
  with_example(() => {
    (first, second) = (start_editor(), start_editor())
    press(first, ">s", "Saved table.json")
    press(second, ">>s", "Replace table.json?")
    expect first_cell("work/table.json") == 1
    press(second, "np", "Probe at")
    expect first_cell("work/table.json") == 1 and screen(second).contains("unsaved")
    press(second, "s", "Replace table.json?")
    press(second, "y", "Saved table.json")
    expect first_cell("work/table.json") == 2
  })
}

test "Ctrl-C and signals keep unsaved changes, each in a new file" with scenarios {
  with_example(() => {
    first = start_editor()
    first.type_text(">\x03")
    expect first.wait_for_exit(5s) == 130

    second = start_editor()
    press(second, ">>", "(#2)")
    second.signal(each(:term, :hup))
    expect second.wait_for_exit(10s) is not none
    expect first_cell("work/unsaved-1.json") == 1 and first_cell("work/unsaved-2.json") == 2
    expect first_cell("work/table.json") is none
  })
}

test "a lost terminal keeps unsaved changes" with scenarios {
  with_example(() => {
    editor = start_editor()
    press(editor, ">", "(#1)")
    editor.close_input()
    expect editor.wait_for_exit(10s) == 130
    expect first_cell("work/unsaved-1.json") == 1
  })
}

test "a table whose report is missing opens with a warning" with scenarios {
  with_example(() => {
    write_file("work/table.json", example)
    editor = start_editor()
    expect screen(editor).contains("report.txt is missing or out of date")
    press(editor, "q", "Quit without saving?")
    press(editor, "ns", "Saved table.json")
    expect read_file("work/report.txt") is not none
  })
}

test "undoing past a save is an unsaved change too" with scenarios {
  with_example(() => {
    editor = start_editor()
    editor.type_text(">su\x03")
    expect editor.wait_for_exit(5s) == 130
    expect first_cell("work/table.json") == 1 and first_cell("work/unsaved-1.json") == 0
  })
}

test "changes that can't be kept are printed" with scenarios {
  with_example(() => {
    editor = start_editor()
    scenarios.set_disk_fault(:full)
    editor.type_text(">\x03")
    expect editor.wait_for_exit(5s) == 130 and editor.terminal_output().contains("[   1,    0,")
    expect screen(editor).contains("[3000, 3080,")  // It didn't vanish with the editor's screen.
  })
}

fn contents_of(file: Str) -> Text { read_file(file) else panic("{file} is missing") }

// Types the keys, and then quits, which mustn't need a question.
fn finish(editor: HostProcess, keys: Str = "") {
  editor.type_text("{keys}q")
  expect editor.wait_for_exit(5s) == 0
}

// Reviews the example and saves it, and returns what's in table.json.
fn save_reviewed() -> Text {
  finish(start_editor(), "rs")
  contents_of("work/table.json")
}

test "a cell that's changed by hand needs a new review" with scenarios {
  with_example(() => {
    write_file("work/table.json", save_reviewed().replace("[3000,", "[2200,"))
    editor = start_editor()
    expect screen(editor).contains("0 reversals, 1 steep jump  not reviewed")
    expect screen(editor).contains("table.json's review mark was dropped: its seal doesn't match")

    press(editor, "s", "Saved table.json")
    saved = contents_of("work/report.txt")
    expect saved.contains("The table is not reviewed, and the baseline is not reviewed.")
    expect saved.contains("Cells that differ: 1\n") and saved.contains("110.00  -40.00")

    finish(editor, "rs")
    reopened = screen(start_editor())
    expect reopened.contains("REVIEWED") and has_no_warning(reopened)
  })
}

// A warning would take the place of the keys.
fn has_no_warning(shown: Str) -> Bool { shown.contains("q quit") }

test "a changed point or limit, or a lost seal, needs a new review too" with scenarios {
  with_example(() => {
    reviewed = save_reviewed()
    (edited, why) = each(
      (reviewed.replace(" 450,", " 460,"), "doesn't match its values"),
      (reviewed.replace(`"rise": 70`, `"rise": 700`), "doesn't match its values"),
      (reviewed.cut_text(",\n  \"review_seal\"").0 + "}", "is missing"),
    )
    write_file("work/table.json", edited)
    shown = screen(start_editor())
    expect shown.contains("not reviewed")
    expect shown.contains("table.json's review mark was dropped: its seal {why}.")
  })
}

test "a reversal that's made by hand opens, to be mended" with scenarios {
  with_example(() => {
    write_file("work/table.json", save_reviewed().replace("[3000,", "[2000,"))
    editor = start_editor()
    expect screen(editor).contains("1 reversal,") and screen(editor).contains("not reviewed")
    press(editor, "r", "Refused: pressure falls")
  })
}

test "a file that's only laid out differently is still reviewed" with scenarios {
  with_example(() => {
    rewritten = json.sort_keys(save_reviewed()) else panic("it isn't JSON")
    expect rewritten.starts_with(`{"cells":`) and rewritten.contains("0.05")
    write_file("work/table.json", rewritten.replace("0.05", "0.050"))
    shown = screen(start_editor())
    expect shown.contains("REVIEWED") and not shown.contains("dropped")
  })
}

test "a mark that's taken off by hand isn't called dropped" with scenarios {
  with_example(() => {
    write_file("work/table.json", save_reviewed().replace("true", "false"))
    shown = screen(start_editor())
    expect shown.contains("not reviewed") and not shown.contains("dropped")
  })
}

test "the baseline's mark needs its seal too" with scenarios {
  with_example(() => {
    reviewed = save_reviewed()
    write_file("base.json", reviewed)
    press(start_command("base.json empty", has_terminal: true), "", "REVIEWED")

    edited = reviewed.replace("0.05", "0.1")
    write_file("base.json", edited)
    editor = start_command("base.json empty", has_terminal: true)
    press(editor, "", "The baseline's review mark was dropped: its seal doesn't match its values.")
    expect screen(editor).contains("not reviewed") and not screen(editor).contains("table.json")
    finish(editor, "s")
    expect contents_of("empty/report.txt")
      .contains("The table is not reviewed, and the baseline is not reviewed.")
    expect contents_of("base.json") == edited
  })
}

test "s asks before it replaces someone's notes in report.txt" with scenarios {
  with_example(() => {
    editor = start_editor()
    write_file("work/report.txt", "Bench notes")
    press(editor, "{down}2\rs", "Replace report.txt?")
    press(editor, each("n", escape) + "q", "Quit without saving?")
    expect read_file("work/report.txt") == "Bench notes" and read_file("work/table.json") is none

    press(editor, "ns", "Replace report.txt?")
    press(editor, "y", "Saved table.json")
    expect table_file.decode(contents_of("work/table.json")).map.cells[1][0] == 40
    expect contents_of("work/report.txt").starts_with("Brake calibration report\n")
    finish(editor, "s")
  })
}

test "a yes covers only the file that it was asked about, for that one save" with scenarios {
  with_example(() => {
    editor = start_editor()
    press(editor, "s", "Saved table.json")
    (mine, my_report) = (contents_of("work/table.json"), contents_of("work/report.txt"))
    theirs = mine.replace("3000", "2990")
    for _ in 0..2 {
      write_file("work/table.json", theirs)
      press(editor, "s", "Replace table.json?")
      write_file("work/report.txt", "Bench notes")
      press(editor, "y", "Replace report.txt?")
      press(editor, "ns", "Replace table.json?")
      expect read_file("work/table.json") == theirs
        and read_file("work/report.txt") == "Bench notes"

      press(editor, "y", "Replace report.txt?")
      press(editor, "y", "Saved table.json")
      expect read_file("work/table.json") == mine and read_file("work/report.txt") == my_report
    }
  })
}

test "a yes to report.txt doesn't cover a table that changes meanwhile" with scenarios {
  with_example(() => {
    write_file("work/report.txt", "Bench notes")
    editor = start_editor()
    press(editor, ">s", "Replace report.txt?")
    write_file("work/table.json", example)
    press(editor, "y", "Replace table.json?")
    expect first_cell("work/table.json") == 0 and read_file("work/report.txt") == "Bench notes"
    press(editor, "y", "Saved table.json")
  })
}

test "rescued work is mentioned at each start, until it's renamed" with scenarios {
  with_example(() => {
    lost = start_editor()
    press(lost, "{down}2\r", "(#40)")
    lost.signal(:hup)
    expect lost.wait_for_exit(10s) == 129
    rescued = contents_of("work/unsaved-1.json")

    // The second time, there's a table.json too.
    for _ in 0..2 {
      editor = start_editor()
      expect screen(editor).contains("1.50   30")
      expect screen(editor).contains("The folder has 1 file of rescued work: unsaved-1.json.")
      expect screen(editor).contains("To carry on from it, quit and rename it to table.json.")
      finish(editor, "s")
      expect read_file("work/unsaved-1.json") == rescued
    }

    write_file("work/table.json", rescued)
    scenarios.remove_file("work/unsaved-1.json")
    shown = screen(start_editor())
    expect shown.contains("2.00   40*") and not shown.contains("rescued")
  })
}

test "a dropped mark, a missing report and rescued work are all told of at once" with scenarios {
  with_example(() => {
    edited = save_reviewed().replace("[3000,", "[2200,")
    write_file("work/table.json", edited)
    scenarios.remove_file("work/report.txt")
    for number in ["2", "10", "old"] { write_file("work/unsaved-{number}.json", example) }

    shown = screen(start_editor())
    expect shown.contains("table.json's review mark was dropped")
    expect shown.contains("report.txt is missing")
    expect shown.contains("2 files of rescued work. The highest is unsaved-10.json.")
    expect read_file("work/table.json") == edited and read_file("work/report.txt") is none
  })
}

// It's taller than the screen and beyond its room, and its flags and the line about its first cell
// all wrap.
fn crowded_table(first: Int) -> Text {
  scale = `{"unit": "km/h", "step": 99.0009765625, "min": 0, "max": 4000000000}`
  points = List.filled_by(30, at => 3_000_000_000 + at)
  axis = "\{\"scale\": {scale}, \"points\": {points}, \"jump_limit\": \{\"rise\": 0, \"run\": 1}, \"max_points\": 29}"
  cells = List.filled_by(30, row => List.filled(30, first - row))
  "\{\"pedal\": {axis}, \"speed\": {axis}, \"pressure\": {scale}, \"cells\": {cells}, \"reviewed\": true}"
}

test "all that's said on opening can be read at 80 by 24, however full the screen is"
    with scenarios {
  with_example(() => {
    write_file("base.json", crowded_table(4_000_000_000))
    write_file("work/table.json", crowded_table(3_000_000_000))
    name = "unsaved-{"9".repeat(each(1, 20, 242))}.json"  // A name can have 255 bytes.
    for file in [name, "unsaved-1.json"] { write_file("work/{file}", "") }

    editor = start_command("base.json work", has_terminal: true)
    press(editor, "", "not reviewed")
    shown = screen(editor).words().list().join("")
    for sentence in [
      "30 pedal points, room for 29; 30 speed points, room for 29",
      "The baseline's review mark was dropped: its seal is missing.",
      "table.json's review mark was dropped: its seal is missing.",
      "report.txt is missing or out of date. Press s to write it.",
      "The folder has 2 files of rescued work. The highest is {name}.",
      "To carry on from it, quit and rename it to table.json.",
    ] {
      expect shown.contains(sentence.replace(" ", ""))
    }
  })
}
