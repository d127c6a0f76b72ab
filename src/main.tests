// These tests run the real main on a simulated machine.
import io
import json
import system { FakeDisk, FakeLog }
import server/scenarios { CommandResult, read_file, run_command, write_file }
import ./app { SaveRequest }
import ./bench { down, end, escape, home, left, page_up, right }
import ./scale { Stored }
import ./scenes/scene {
  contents_of, example, expect_all, finish, first_cell, has_no_warning, press, save, save_reviewed,
  screen, start_editor, to_20_mm, with_example,
}

test "it shows the table until q is pressed" with scenarios {
  with_example(() => {
    editor = start_editor()
    editor.type_text("q")
    expect editor.wait_for_exit(5s) == 0
  })
}

test "Ctrl-C isn't a success" with scenarios {
  with_example(() => {
    editor = start_editor()
    editor.type_text("\x03")
    expect editor.wait_for_exit(5s) == 130 and read_file("work/unsaved-1.json") is none
  })
}

test "the terminal is put back after SIGTERM" with scenarios {
  with_example(() => {
    editor = start_editor()
    editor.signal(:term)
    expect editor.wait_for_exit(10s) == 143 and not screen(editor).contains("Pressure")
  })
}

test "it says why it can't start" with scenarios {
  with_example(() => {
    expect run_command("").exit_code == 2
    expect run_command("other.json work") == CommandResult {
      exit_code: 1,
      stderr: "brakemap: \"other.json\": no such file or folder\n",
    }

    write_file("bad.json", example.replace("50, 100", "50, 50"))
    expect run_command("bad.json work") == CommandResult {
      exit_code: 1,
      stderr: "brakemap: bad.json: pedal: points must increase strictly, but 50 follows 50\n",
    }

    without_terminal = run_command("base.json work")
    expect without_terminal.exit_code == 1
    expect without_terminal.stderr.contains("can't use the terminal")
  })
}

test "q asks before it loses changes" with scenarios {
  with_example(() => {
    editor = start_editor()
    press(editor, ">q", "Quit without saving?")
    press(editor, ">n>", "(#2)")
    editor.type_text("qy")
    expect editor.wait_for_exit(5s) == 0
    expect first_cell("work/table.json") is none and first_cell("work/unsaved-1.json") is none
  })
}

test "a cell that's changed by hand needs a new review" with scenarios {
  with_example(() => {
    write_file("work/table.json", save_reviewed().replace("[3000,", "[2200,"))
    editor = start_editor()
    expect screen(editor).contains("0 reversals, 1 steep jump  not reviewed")
    expect screen(editor).contains("table.json's review mark was dropped: its seal doesn't match")

    press(editor, "s", "Saved table.json")
    saved = contents_of("work/report.txt")
    expect saved.contains("The table is not reviewed, and the baseline is not reviewed.")
    expect saved.contains("Cells that differ: 1\n") and saved.contains("110.00  -40.00")

    finish(editor, "rs")
    reopened = screen(start_editor())
    expect reopened.contains("REVIEWED") and has_no_warning(reopened)
  })
}

test "a changed point or limit, or a lost seal, needs a new review too" with scenarios {
  with_example(() => {
    reviewed = save_reviewed()
    (edited, why) = each(
      (reviewed.replace(" 450,", " 460,"), "doesn't match its values"),
      (reviewed.replace(`"rise": 70`, `"rise": 700`), "doesn't match its values"),
      (reviewed.cut_text(",\n  \"review_seal\"").0 + "}", "is missing"),
    )
    write_file("work/table.json", edited)
    shown = screen(start_editor())
    expect shown.contains("not reviewed")
    expect shown.contains("table.json's review mark was dropped: its seal {why}.")
  })
}

test "a reversal that's made by hand opens, to be mended" with scenarios {
  with_example(() => {
    write_file("work/table.json", save_reviewed().replace("[3000,", "[2000,"))
    editor = start_editor()
    expect screen(editor).contains("1 reversal,") and screen(editor).contains("not reviewed")
    press(editor, "r", "Refused: pressure falls")
  })
}

test "a file that's only laid out differently is still reviewed" with scenarios {
  with_example(() => {
    rewritten = json.sort_keys(save_reviewed()) else panic("it isn't JSON")
    expect rewritten.starts_with(`{"cells":`) and rewritten.contains("0.05")
    write_file("work/table.json", rewritten.replace("0.05", "0.050"))
    shown = screen(start_editor())
    expect shown.contains("REVIEWED") and not shown.contains("dropped")
  })
}

test "a mark that's taken off by hand isn't called dropped" with scenarios {
  with_example(() => {
    write_file("work/table.json", save_reviewed().replace("true", "false"))
    shown = screen(start_editor())
    expect shown.contains("not reviewed") and not shown.contains("dropped")
  })
}

test "the baseline's mark needs its seal too" with scenarios {
  with_example(() => {
    reviewed = save_reviewed()
    write_file("base.json", reviewed)
    expect screen(start_editor("base.json empty")).contains("REVIEWED")

    edited = reviewed.replace("0.05", "0.1")
    write_file("base.json", edited)
    editor = start_editor(
      "base.json empty",
      showing: "The baseline's review mark was dropped: its seal doesn't match its values.",
    )
    expect screen(editor).contains("not reviewed") and not screen(editor).contains("table.json")
    finish(editor, "s")
    expect contents_of("empty/report.txt")
      .contains("The table is not reviewed, and the baseline is not reviewed.")
    expect contents_of("base.json") == edited
  })
}

// One column of a report's removed cells, from top to bottom.
fn removed_column(report: Str, column: Size) -> Text {
  section = report.cut_text("Cells removed: ").1 else panic("it lists no removed cells")
  rows = section.lines()[1..].filter(line => line.words().first()?.to_float() is not none)
  rows.map(row => "{row.words().list()[column]}").join(" ")
}

const no_rise = "Largest rise: none"
const no_fall = "Largest fall: none"

test "removing a row shows how far the response rose, and one u brings it back" with scenarios {
  with_example(() => {
    editor = start_editor()
    rise = "Largest rise: +2.50 bar (#50) at 20.0 mm, 0.0 km/h"
    press(editor, "r{to_20_mm}x", rise)
    expect_all(screen(editor), [no_fall, "30.0 mm, 0.0 km/h: ", "not reviewed"])
    expect not screen(editor).contains("20.0  200")

    press(editor, "p25 80\r", "31.85 bar (#637)")
    expect screen(editor).contains("Baseline 30.65 bar (#613), difference +1.20 bar (#24)")

    (_, report) = save(editor)
    expect_all(report, ["Axis changes: 1\n", "differ: 0\n", "Cells removed: 5\n", rise, no_fall])
    expect removed_column(report, 5) == "340 380 410 440 464"
    expect removed_column(report, 6) == "390 430 459 488 510"

    press(editor, "pu", "REVIEWED")
    expect screen(editor).contains("20.0  200")
  })
}

test "a row moves only to a place between its neighbors" with scenarios {
  with_example(() => {
    editor = start_editor()
    press(editor, "r{to_20_mm}", "20.0 mm, 0.0 km/h: ")
    for place in ["29.95", "10.04", "#50"] {
      press(editor, "v{place}\r", "Refused: the point must stay")
      press(editor, escape, "q quit")
    }

    press(editor, "v20.04\r", "nothing changed")
    expect screen(editor).contains("REVIEWED")

    press(editor, "v15.04\r", "to 15.0 mm (#150)")
    expect_all(screen(editor), ["Largest rise: +1.65 bar (#33) at 20.0 mm, 0.0 km/h", no_fall])
    (map, report) = save(editor)
    expect map.cells[3] == [220, 248, 269, 290, 307] and report.count(" new\n") == 5
    expect_all(report, ["Axis changes: 2\n", "Cells that differ: 5\n", "Cells removed: 5\n"])
    expect_all(report, ["Inserted the pedal point 15.0 mm", "Removed the pedal point 20.0 mm"])
  })
}

test "the last column moves outward with its cells, or inward with new ones" with scenarios {
  with_example(() => {
    editor = start_editor()
    press(editor, "{end}V256\r", "Refused: stored value 512 is outside 0 to 511")
    press(editor, escape, "q quit")
    press(editor, "V250\r", "The speed span was 0.0 to 200.0 km/h, and is 0.0 to 250.0 km/h.")
    expect_all(screen(editor), [no_rise, "Largest fall: -0.95 bar (#-19) at 45.0 mm, 200.0 km/h"])
    expect save(editor).0.cells.map(row => row[4]) == [0, 48, 150, 464, 870, 1610, 2440, 3200]

    press(editor, "p45 225\r", "80.00 bar (#1600)")
    expect screen(editor).contains("The baseline doesn't reach there.")

    press(editor, "puV160\r", "and is 0.0 to 160.0 km/h.")
    expect_all(screen(editor), [no_rise, no_fall])
    (map, report) = save(editor)
    expect map.cells.map(row => row[4]) == [0, 46, 145, 452, 853, 1585, 2415, 3190]
    expect report.contains("Cells removed: 8\n")
    for column in [3, 4, 6, 7] { expect removed_column(report, column) == "- - - - - - - -" }
  })
}

test "columns can be removed until two are left" with scenarios {
  with_example(() => {
    editor = start_editor()
    press(editor, "{end}XXX", "0.0 mm, 30.0 km/h: ")
    press(editor, "X", "Refused: an axis needs at least two points")
    (map, report) = save(editor)
    expect map.speed.points == [0, 60]
    expect_all(report, ["Cells removed: 24\n", no_rise, no_fall, "and is 0.0 to 30.0 km/h."])

    press(editor, "uuu", "160.00 3200")
    expect save(editor).0 == table_file.decode(example).map
  })
}

test "the largest rise can be where neither table has a cell" with scenarios {
  with_example(() => {
    editor = start_editor()
    press(editor, "{to_20_mm}xI90\r#833\r", "30.0 mm, 90.0 km/h: 41.65 bar (#833)")
    (_, report) = save(editor)
    expect_all(report, ["Cells that differ: 7\n", "Cells removed: 5\n"])
    expect_all(report, ["Largest rise: +2.95 bar (#59) at 20.0 mm, 90.0 km/h", no_fall])
  })
}

test "the report says when the table shares no position with the baseline" with scenarios {
  with_example(() => {
    beyond = List.filled_by(8, at => 900 + at)
    write_file(
      "work/table.json",
      example.replace("[0, 50, 100, 200, 300, 450, 600, 800]", "{beyond}"),
    )
    (_, report) = save(start_editor())
    expect report.contains("The tables share no position.") and not report.contains("Largest")
  })
}

test "a table may go beyond its room, and is reviewed only once it fits" with scenarios {
  with_example(() => {
    write_file("base.json", example.replace(`"run": 10}`, `"run": 10}, "max_points": 8`))
    over = "9 pedal points, room for 8"
    editor = start_editor()
    press(editor, "i15\r", over)
    press(editor, down, "20.0 mm, 0.0 km/h: ")
    expect screen(editor).contains(over)
    press(editor, "r", "Refused: {over}")
    expect save(editor).1.contains(over)
    finish(editor)

    again = start_editor()
    expect screen(again).contains(over)
    press(again, "{down.repeat(6)}x", "Largest rise: +3.50 bar (#70) at 45.0 mm, 0.0 km/h")
    expect not screen(again).contains("room for")
    finish(again, "rs")
    expect screen(start_editor()).contains("REVIEWED")

    saved = contents_of("work/table.json")
    write_file("work/table.json", saved.replace(`"max_points": 8`, `"max_points": 7`))
    cramped = start_editor()
    expect_all(screen(cramped), ["review mark was dropped", "8 pedal points, room for 7"])
    expect save(cramped).1.contains("Axis changes: 3\n")

    for wrong in ["1", "2.5", `"8"`] {
      write_file("work/table.json", saved.replace(`"max_points": 8`, "\"max_points\": {wrong}"))
      refused = run_command("base.json work")
      expect refused.exit_code == 1 and refused.stderr.contains("table.json: pedal.max_points: ")
    }
  })
}

test "a table with no max_points is saved and sealed as it always was" with scenarios {
  with_example(() => {
    seal = "4f94960b178757c9be503b7acf8a7700d91ae43282e4a6451ba61bade7426038"
    expect save_reviewed() == example.replace("false", "true,\n  \"review_seal\": \"{seal}\"")
    expect_all(contents_of("work/report.txt"), ["Cells removed: 0\n", no_rise, no_fall])

    finish(start_editor(), "a>s")
    expect contents_of("work/report.txt").contains("rise: +0.05 bar (#1) at 0.0 mm, 0.0 km/h")
  })
}

fn with_reviewed_baseline(scene: fn()) {
  with_example(() => {
    write_file("base.json", save_reviewed())
    for name in ["table.json", "report.txt"] { scenarios.remove_file("work/{name}") }
    scene()
  })
}

const select_row: Text = " {end}"

test "b puts back a block that was scaled in an earlier session" with scenarios {
  with_example(() => {
    finish(start_editor(), "a*1.05\rs")
    editor = start_editor(showing: "168.00 3360")
    press(editor, "{to_20_mm} {down}{right}b", "Put 4 cells back to the baseline.")
    expect screen(editor).contains("Block of 4 cells: 20.0 mm to 30.0 mm, 0.0 km/h to 30.0 km/h")
    expect save(editor).0.cells[3..5] == [[340, 380, 431, 462, 487], [680, 744, 830, 878, 914]]

    press(editor, "ab", "Put 31 cells back to the baseline.")
    expect screen(editor).contains("not reviewed")
    expect save(editor).1.contains("Cells that differ: 0\n")
  })
}

test "the b that brings back the whole of a reviewed baseline brings back its mark" with scenarios {
  with_reviewed_baseline(() => {
    finish(start_editor(), "{to_20_mm}{select_row}*1.05\rs")
    editor = start_editor()
    press(editor, "{to_20_mm}b", "Put 1 cell back to the baseline.")
    (partly_back, _) = save(editor)
    expect partly_back.cells[3] == [340, 399, 431, 462, 487] and not partly_back.is_reviewed

    press(editor, "ab", "Put 4 cells back to the baseline. It's reviewed, as the baseline is.")
    press(editor, "u", "not reviewed")
    expect save(editor).0 == partly_back
    press(editor, "U", "REVIEWED")
    finish(editor, "s")

    expect screen(start_editor()).contains("REVIEWED")
    expect contents_of("work/table.json")
      .contains("4f94960b178757c9be503b7acf8a7700d91ae43282e4a6451ba61bade7426038")
  })
}

test "a b that changes nothing doesn't bring the mark back, or end the redo" with scenarios {
  with_reviewed_baseline(() => {
    editor = start_editor()
    press(editor, "><", "Lowered 1 cell")
    expect screen(editor).contains("not reviewed")
    press(editor, ">uab", "No stored value changed.")
    expect screen(editor).contains("not reviewed")
    press(editor, "U", "0.05    1*")
    expect save(editor).0.cells[0][0] == 1
  })
}

test "b gives an inserted row the baseline's response, and takes the mark off" with scenarios {
  with_example(() => {
    editor = start_editor()
    press(editor, "{to_20_mm}xi15\r{select_row}r", "REVIEWED")
    (inserted, _) = save(editor)
    expect inserted.cells[3] == [245, 273, 294, 314, 330]

    press(editor, "b", "Put 5 cells back to the baseline. It needs a new review.")
    (map, _) = save(editor)
    expect map.cells[3] == [220, 248, 269, 290, 307] and not map.is_reviewed

    press(editor, "p15 60\r", "60.0 km/h (#120): 13.45 bar (#269)")
    expect screen(editor).contains("Baseline 13.45 bar (#269), difference 0.00 bar (#0)")
    press(editor, "pu", "REVIEWED")
    expect save(editor).0 == inserted
  })
}

test "b is refused if the baseline doesn't reach one of the cells" with scenarios {
  with_example(() => {
    baseline = table_file.decode(example).map
    editor = start_editor()
    press(editor, "I250\ra>b", "Refused: the baseline doesn't reach 0.0 mm, 250.0 km/h")
    expect save(editor).0.cells
      == baseline.cells.map(row => (row + [row[4]]).map(cell => Stored(cell + 1)))

    press(editor, "{left}b", "Put 40 cells back to the baseline.")
    (map, _) = save(editor)
    expect map.cells.map(row => copy row[..5]) == baseline.cells
    expect map.cells.map(row => row[5]) == [1, 49, 151, 465, 871, 1611, 2441, 3201]
  })
}

test "a reversal that b makes is flagged, and prevents a review" with scenarios {
  with_example(() => {
    editor = start_editor()
    press(editor, "a*0.5\r", "Scaled 40 cells")
    press(editor, " {page_up}{home}{to_20_mm}{select_row}b", "4 reversals, 0 steep jumps")
    expect save(editor).0.cells[3..5] == [[340, 380, 410, 440, 464], [340, 372, 395, 418, 435]]
    press(editor, "r", "Refused: pressure falls")
  })
}

// Raises the first cell and saves, with no terminal. Returns what the screen would say.
fn State.raise_and_save(edit self) -> Text {
  @app.change(:add(1))
  @app.save_request = SaveRequest {}
  @save_if_requested()
  some(:done(text) | :warning(text)) = @app.notice else panic("it said nothing")
  text
}

test "whichever step of a save fails, the screen says so just if the report is missing"
    with Fs, Disk, FileInfo, FileControl = FakeDisk.new(), Log = FakeLog.new() {
  io.save("base.json", example)
  var state = State.new(workspace.open("base.json", "work"))
  _ = state.raise_and_save()
  steps = each(0..=100)
  Fs.failing_calls = [steps]
  said = state.raise_and_save()
  expect steps < 100 or not Fs.failing_calls.is_empty()  // They reach past the end of the save.
  expect said.contains("report.txt is missing.") == not Fs.files.has("work/report.txt")
}
