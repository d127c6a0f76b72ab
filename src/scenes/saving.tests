// What a save writes, and what it leaves if it fails.
import server/scenarios { main_host, read_file }
import ./scene {
  expect_all, first_cell, has_no_warning, host_files_in, press, save, save_reviewed, screen,
  set_mode, start_editor, with_example,
}

test "s saves the table and the report, and the next run carries on" with scenarios {
  with_example(() => {
    editor = start_editor()
    press(editor, "0.1\r", "unsaved")
    press(editor, "rs", "Saved table.json and report.txt.")
    expect not screen(editor).contains("unsaved")
    editor.type_text("q")
    expect editor.wait_for_exit(5s) == 0 and first_cell("work/table.json") == 2
    expect (read_file("work/report.txt") else "").contains("0.0    0.0  0.00  0.10   +0.10")

    again = start_editor()
    expect screen(again).contains("REVIEWED") and screen(again).contains("0.10    2*")
    again.type_text(">sq")
    expect again.wait_for_exit(5s) == 0 and first_cell("work/table.json") == 3
  })
}

test "a save that fails says so, and can be tried again" with scenarios {
  with_example(() => {
    editor = start_editor()
    scenarios.set_disk_fault(:full)
    press(editor, ">s", "Not saved: ")
    expect screen(editor).contains("unsaved")
    scenarios.set_disk_fault(:ok)
    press(editor, "s", "Saved table.json")
    expect first_cell("work/table.json") == 1
  })
}

test "a save into a write-protected release changes neither file" with scenarios {
  with_example(() => {
    _ = save_reviewed()
    release = host_files_in("work")
    for name in ["table.json", "report.txt"] { set_mode("work/{name}", 0o444) }
    editor = start_editor()
    press(editor, ">s", "Not saved: ")
    expect host_files_in("work") == release and not screen(editor).contains("report.txt is missing")

    shown = screen(start_editor())
    expect shown.contains("REVIEWED") and has_no_warning(shown)
  })
}

fn limit_file_size(bytes: Int) {
  main_host().edit_disk(disk => { disk.max_file_size = bytes })
}

test "a save with no room for the table changes neither file" with scenarios {
  with_example(() => {
    _ = save_reviewed()
    release = host_files_in("work")
    editor = start_editor()
    limit_file_size(100)
    press(editor, ">s", "Not saved: ")
    expect host_files_in("work") == release and not screen(editor).contains("report.txt is missing")
  })
}

test "a save with room for only the table says that the report is missing" with scenarios {
  with_example(() => {
    _ = save_reviewed()
    editor = start_editor()
    limit_file_size(1500)

    // The second time, the report was missing already.
    for keys in ["a*1.05\r", ">"] {
      press(editor, keys, "40 cells by")
      press(editor, "s", "Not saved: ")
      expect_all(screen(editor), ["report.txt is missing.", "unsaved"])
      expect host_files_in("work").map(((name, _)) => name) == ["table.json"]
    }

    limit_file_size(100_000)
    expect save(editor).0.cells[7][0] == 3151
  })
}
