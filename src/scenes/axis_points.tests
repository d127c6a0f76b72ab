// Removing and moving axis points, how far the response moves, and the controller's room.
import server/scenarios { run_command, write_file }
import ../bench { down, end, escape }
import ../table_file
import ./scene {
  contents_of, example, expect_all, finish, no_fall, no_rise, press, save, screen, start_editor,
  to_20_mm, with_example,
}

// One column of a report's removed cells, from top to bottom.
fn removed_column(report: Str, column: Size) -> Text {
  section = report.cut_text("Cells removed: ").1 else panic("it lists no removed cells")
  rows = section.lines()[1..].filter(line => line.words().first()?.to_float() is not none)
  rows.map(row => "{row.words().list()[column]}").join(" ")
}

test "removing a row shows how far the response rose, and one u brings it back" with scenarios {
  with_example(() => {
    editor = start_editor()
    rise = "Largest rise: +2.50 bar (#50) at 20.0 mm, 0.0 km/h"
    press(editor, "r{to_20_mm}x", rise)
    expect_all(screen(editor), [no_fall, "30.0 mm, 0.0 km/h: ", "not reviewed"])
    expect not screen(editor).contains("20.0  200")

    press(editor, "p25 80\r", "31.85 bar (#637)")
    expect screen(editor).contains("Baseline 30.65 bar (#613), difference +1.20 bar (#24)")

    (_, report) = save(editor)
    expect_all(report, ["Axis changes: 1\n", "differ: 0\n", "Cells removed: 5\n", rise, no_fall])
    expect removed_column(report, 5) == "340 380 410 440 464"
    expect removed_column(report, 6) == "390 430 459 488 510"

    press(editor, "pu", "REVIEWED")
    expect screen(editor).contains("20.0  200")
  })
}

test "a row moves only to a place between its neighbors" with scenarios {
  with_example(() => {
    editor = start_editor()
    press(editor, "r{to_20_mm}", "20.0 mm, 0.0 km/h: ")
    for place in ["29.95", "10.04", "#50"] {
      press(editor, "v{place}\r", "Refused: the point must stay")
      press(editor, escape, "q quit")
    }

    press(editor, "v20.04\r", "nothing changed")
    expect screen(editor).contains("REVIEWED")

    press(editor, "v15.04\r", "to 15.0 mm (#150)")
    expect_all(screen(editor), ["Largest rise: +1.65 bar (#33) at 20.0 mm, 0.0 km/h", no_fall])
    (map, report) = save(editor)
    expect map.cells[3] == [220, 248, 269, 290, 307] and report.count(" new\n") == 5
    expect_all(report, ["Axis changes: 2\n", "Cells that differ: 5\n", "Cells removed: 5\n"])
    expect_all(report, ["Inserted the pedal point 15.0 mm", "Removed the pedal point 20.0 mm"])
  })
}

test "the last column moves outward with its cells, or inward with new ones" with scenarios {
  with_example(() => {
    editor = start_editor()
    press(editor, "{end}V256\r", "Refused: stored value 512 is outside 0 to 511")
    press(editor, escape, "q quit")
    press(editor, "V250\r", "The speed span was 0.0 to 200.0 km/h, and is 0.0 to 250.0 km/h.")
    expect_all(screen(editor), [no_rise, "Largest fall: -0.95 bar (#-19) at 45.0 mm, 200.0 km/h"])
    expect save(editor).0.cells.map(row => row[4]) == [0, 48, 150, 464, 870, 1610, 2440, 3200]

    press(editor, "p45 225\r", "80.00 bar (#1600)")
    expect screen(editor).contains("The baseline doesn't reach there.")

    press(editor, "puV160\r", "and is 0.0 to 160.0 km/h.")
    expect_all(screen(editor), [no_rise, no_fall])
    (map, report) = save(editor)
    expect map.cells.map(row => row[4]) == [0, 46, 145, 452, 853, 1585, 2415, 3190]
    expect report.contains("Cells removed: 8\n")
    for column in [3, 4, 6, 7] { expect removed_column(report, column) == "- - - - - - - -" }
  })
}

test "columns can be removed until two are left" with scenarios {
  with_example(() => {
    editor = start_editor()
    press(editor, "{end}XXX", "0.0 mm, 30.0 km/h: ")
    press(editor, "X", "Refused: an axis needs at least two points")
    (map, report) = save(editor)
    expect map.speed.points == [0, 60]
    expect_all(report, ["Cells removed: 24\n", no_rise, no_fall, "and is 0.0 to 30.0 km/h."])

    press(editor, "uuu", "160.00 3200")
    expect save(editor).0 == table_file.decode(example).map
  })
}

test "the largest rise can be where neither table has a cell" with scenarios {
  with_example(() => {
    editor = start_editor()
    press(editor, "{to_20_mm}xI90\r#833\r", "30.0 mm, 90.0 km/h: 41.65 bar (#833)")
    (_, report) = save(editor)
    expect_all(report, ["Cells that differ: 7\n", "Cells removed: 5\n"])
    expect_all(report, ["Largest rise: +2.95 bar (#59) at 20.0 mm, 90.0 km/h", no_fall])
  })
}

test "the report says when the table shares no position with the baseline" with scenarios {
  with_example(() => {
    beyond = List.filled_by(8, at => 900 + at)
    write_file(
      "work/table.json",
      example.replace("[0, 50, 100, 200, 300, 450, 600, 800]", "{beyond}"),
    )
    (_, report) = save(start_editor())
    expect report.contains("The tables share no position.") and not report.contains("Largest")
  })
}

test "a table may go beyond its room, and is reviewed only once it fits" with scenarios {
  with_example(() => {
    write_file("base.json", example.replace(`"run": 10}`, `"run": 10}, "max_points": 8`))
    over = "9 pedal points, room for 8"
    editor = start_editor()
    press(editor, "i15\r", over)
    press(editor, down, "20.0 mm, 0.0 km/h: ")
    expect screen(editor).contains(over)
    press(editor, "r", "Refused: {over}")
    expect save(editor).1.contains(over)
    finish(editor)

    again = start_editor()
    expect screen(again).contains(over)
    press(again, "{down.repeat(6)}x", "Largest rise: +3.50 bar (#70) at 45.0 mm, 0.0 km/h")
    expect not screen(again).contains("room for")
    finish(again, "rs")
    expect screen(start_editor()).contains("REVIEWED")

    saved = contents_of("work/table.json")
    write_file("work/table.json", saved.replace(`"max_points": 8`, `"max_points": 7`))
    cramped = start_editor()
    expect_all(screen(cramped), ["review mark was dropped", "8 pedal points, room for 7"])
    expect save(cramped).1.contains("Axis changes: 3\n")

    for wrong in ["1", "2.5", `"8"`] {
      write_file("work/table.json", saved.replace(`"max_points": 8`, "\"max_points\": {wrong}"))
      refused = run_command("base.json work")
      expect refused.exit_code == 1 and refused.stderr.contains("table.json: pedal.max_points: ")
    }
  })
}
