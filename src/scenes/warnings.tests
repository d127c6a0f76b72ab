// What the opening screen says of a report that's out of date, alone and beside its other warnings.
import codec
import io
import sha256
import server/scenarios { main_host, read_file, write_file }
import ./scene {
  careful_advice, contents_of, example, expect_all, finish, first_cell, has_no_warning, press, save,
  save_reviewed, screen, set_mode, start_editor, with_example,
}

const stale_report = "report.txt is missing or out of date. Press s to write it."

test "a table whose report is missing opens with a warning" with scenarios {
  with_example(() => {
    write_file("work/table.json", example)
    editor = start_editor()
    expect screen(editor).contains("report.txt is missing or out of date")
    press(editor, "q", "Quit without saving?")
    press(editor, "ns", "Saved table.json")
    expect read_file("work/report.txt") is not none
  })
}

test "a report without its last two sections is out of date" with scenarios {
  with_example(() => {
    _ = save_reviewed()
    write_file("work/report.txt", contents_of("work/report.txt").cut_text("\nCells removed").0)
    expect_all(screen(start_editor()), ["REVIEWED", "report.txt is missing or out of date"])
  })
}

test "saved work opens and saves, though report.txt may not be read" with scenarios {
  with_example(() => {
    finish(start_editor(), ">s")
    set_mode("work/report.txt", 0)
    editor = start_editor()
    expect_all(screen(editor), [stale_report, "0.05 bar (#1)"])
    press(editor, ">s", "Replace report.txt?")
    press(editor, "y", "Saved table.json")
    expect first_cell("work/table.json") == 2 and has_no_warning(screen(start_editor()))
  })
}

test "saved work opens though report.txt is a folder, and what's in that is kept" with scenarios {
  with_example(() => {
    finish(start_editor(), ">s")
    scenarios.remove_file("work/report.txt")
    write_file("work/report.txt/notes.txt", "Bench notes")
    editor = start_editor()
    expect_all(screen(editor), [stale_report, "0.05 bar (#1)"])
    press(editor, ">s", "Replace report.txt?")
    press(editor, "y", "Not saved: ")
    expect read_file("work/report.txt/notes.txt") == "Bench notes"
    expect first_cell("work/table.json") == 1
    expect main_host().run_function(() => io.list_names("work")) == ["report.txt", "table.json"]
  })
}

test "a baseline that's changed while the editor is open is noticed at the next start"
    with scenarios {
  with_example(() => {
    editor = start_editor()
    write_file("base.json", example.replace("3000", "2990"))
    finish(editor, "s")
    digest = codec.hex(sha256.sha256(example))
    expect_all(contents_of("work/report.txt"), ["Cells that differ: 0\n", "baseline  {digest}\n"])

    (_, report) = save(start_editor(showing: stale_report))
    expect report.contains("Cells that differ: 1\n")
    expect report.contains("Largest rise: +0.50 bar (#10) at 80.0 mm, 0.0 km/h")
  })
}

test "a dropped mark, a missing report and rescued work are all told of at once" with scenarios {
  with_example(() => {
    edited = save_reviewed().replace("[3000,", "[2200,")
    write_file("work/table.json", edited)
    scenarios.remove_file("work/report.txt")
    for number in ["2", "10", "old"] { write_file("work/unsaved-{number}.json", example) }

    shown = screen(start_editor())
    expect shown.contains("table.json's review mark was dropped")
    expect shown.contains("report.txt is missing")
    expect shown.contains("2 files of rescued work. The highest is unsaved-10.json.")
    expect read_file("work/table.json") == edited and read_file("work/report.txt") is none
  })
}

// It's taller than the screen and beyond its room, and its flags and the line about its first cell
// all wrap.
fn crowded_table(first: Int) -> Text {
  scale = `{"unit": "km/h", "step": 99.0009765625, "min": 0, "max": 4000000000}`
  points = List.filled_by(30, at => 3_000_000_000 + at)
  axis = "\{\"scale\": {scale}, \"points\": {points}, \"jump_limit\": \{\"rise\": 0, \"run\": 1}, \"max_points\": 29}"
  cells = List.filled_by(30, row => List.filled(30, first - row))
  "\{\"pedal\": {axis}, \"speed\": {axis}, \"pressure\": {scale}, \"cells\": {cells}, \"reviewed\": true}"
}

test "all that's said on opening can be read at 80 by 24, however full the screen is"
    with scenarios {
  with_example(() => {
    write_file("base.json", crowded_table(4_000_000_000))
    write_file("work/table.json", crowded_table(3_000_000_000))
    name = "unsaved-{"9".repeat(each(1, 20, 242))}.json"  // A name can have 255 bytes.
    for file in [name, "unsaved-1.json"] { write_file("work/{file}", "") }

    editor = start_editor(showing: "not reviewed")
    shown = screen(editor).words().list().join("")
    for sentence in [
      "30 pedal points, room for 29; 30 speed points, room for 29",
      "The baseline's review mark was dropped: its seal is missing.",
      "table.json's review mark was dropped: its seal is missing.",
      "report.txt is missing or out of date. Press s to write it.",
      "The folder has 2 files of rescued work. The highest is {name}.",
      careful_advice,
    ] {
      expect shown.contains(sentence.replace(" ", ""))
    }
  })
}
