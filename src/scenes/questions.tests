// What a save asks before it replaces a file, and what a yes covers.
import server/scenarios { read_file, write_file }
import ../bench { down, escape }
import ../table_file
import ./scene {
  contents_of, example, expect_all, finish, first_cell, host_files_in, press, screen, start_editor,
  with_example,
}

test "a second editor asks before it replaces the first one's table" with scenarios {
  with_example(() => {
    (first, second) = (start_editor(), start_editor())
    press(first, ">s", "Saved table.json")
    press(second, ">>s", "Replace table.json?")
    expect first_cell("work/table.json") == 1
    press(second, "np", "Probe at")
    expect first_cell("work/table.json") == 1 and screen(second).contains("unsaved")
    press(second, "s", "Replace table.json?")
    press(second, "y", "Saved table.json")
    expect first_cell("work/table.json") == 2
  })
}

test "s asks before it replaces someone's notes in report.txt" with scenarios {
  with_example(() => {
    editor = start_editor()
    write_file("work/report.txt", "Bench notes")
    press(editor, "{down}2\rs", "Replace report.txt?")
    press(editor, each("n", escape) + "q", "Quit without saving?")
    expect read_file("work/report.txt") == "Bench notes" and read_file("work/table.json") is none

    press(editor, "ns", "Replace report.txt?")
    press(editor, "y", "Saved table.json")
    expect table_file.decode(contents_of("work/table.json")).map.cells[1][0] == 40
    expect contents_of("work/report.txt").starts_with("Brake calibration report\n")
    finish(editor, "s")
  })
}

const last_record = "table.json is missing, and report.txt may be the last record of it."

test "a report whose table has gone is only replaced after a yes" with scenarios {
  with_example(() => {
    finish(start_editor(), "a*1.05\rs")
    scenarios.remove_file("work/table.json")
    left_over = host_files_in("work")
    editor = start_editor()
    expect screen(editor).contains(last_record)

    press(editor, "s", "Replace report.txt?")
    expect_all(screen(editor), ["table.json is missing, and", "the last record of it."])
    press(editor, each("n", escape), "q quit")
    expect host_files_in("work") == left_over
    expect contents_of("work/report.txt").contains("Cells that differ: 35\n")

    press(editor, "s", "Replace report.txt?")
    press(editor, "y", "Saved table.json")
    expect first_cell("work/table.json") == 0
    expect contents_of("work/report.txt").contains("Cells that differ: 0\n")
    finish(editor, ">s")
    expect first_cell("work/table.json") == 1
  })
}

test "a yes covers only the file that it was asked about, for that one save" with scenarios {
  with_example(() => {
    editor = start_editor()
    press(editor, "s", "Saved table.json")
    (mine, my_report) = (contents_of("work/table.json"), contents_of("work/report.txt"))
    theirs = mine.replace("3000", "2990")
    for _ in 0..2 {
      write_file("work/table.json", theirs)
      press(editor, "s", "Replace table.json?")
      write_file("work/report.txt", "Bench notes")
      press(editor, "y", "Replace report.txt?")
      press(editor, "ns", "Replace table.json?")
      expect read_file("work/table.json") == theirs
        and read_file("work/report.txt") == "Bench notes"

      press(editor, "y", "Replace report.txt?")
      press(editor, "y", "Saved table.json")
      expect read_file("work/table.json") == mine and read_file("work/report.txt") == my_report
    }
  })
}

test "a yes to report.txt doesn't cover a table that changes meanwhile" with scenarios {
  with_example(() => {
    write_file("work/report.txt", "Bench notes")
    editor = start_editor()
    press(editor, ">s", "Replace report.txt?")
    write_file("work/table.json", example)
    press(editor, "y", "Replace table.json?")
    expect first_cell("work/table.json") == 0 and read_file("work/report.txt") == "Bench notes"
    press(editor, "y", "Saved table.json")
  })
}

test "a yes to table.json doesn't cover its report once that table has gone" with scenarios {
  with_example(() => {
    (first, second) = (start_editor(), start_editor())
    finish(first, "a*1.05\rs")
    press(second, "s", "Replace table.json?")
    scenarios.remove_file("work/table.json")
    press(second, "y", "Replace report.txt?")
    expect contents_of("work/report.txt").contains("Cells that differ: 35\n")
    press(second, "y", "Saved table.json")
  })
}

test "a yes also covers another editor's save that came after the question" with scenarios {
  with_example(() => {
    (first, second) = (start_editor(), start_editor())
    press(first, ">s", "Saved table.json")
    press(second, "s", "Replace table.json?")
    finish(first, ">s")
    expect first_cell("work/table.json") == 2
    press(second, "y", "Saved table.json")
    expect first_cell("work/table.json") == 0
  })
}
