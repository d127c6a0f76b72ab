// What a save writes, and what it leaves if it fails.
import file_details
import io
import unix { Metadata }
import server/scenarios { HostProcess, main_host, read_file }
import ./scene {
  contents_of, expect_all, finish, first_cell, has_no_warning, host_files_in, link, press, save,
  save_reviewed, screen, set_mode, start_editor, with_example,
}

// Raises the first cell and saves, which mustn't need a question.
fn raise_and_save(editor: HostProcess) {
  press(editor, ">", "Raised 1 cell")
  press(editor, "s", "Saved table.json and report.txt.")
}

fn metadata_of(file: Path) -> Metadata {
  found = main_host().run_function(() => file_details.metadata(file, follow: false))
  found else panic("{file} is missing")
}

fn limit_file_size(bytes: Int) {
  main_host().edit_disk(disk => { disk.max_file_size = bytes })
}

test "s saves the table and the report, and the next run carries on" with scenarios {
  with_example(() => {
    editor = start_editor()
    press(editor, "0.1\r", "unsaved")
    press(editor, "rs", "Saved table.json and report.txt.")
    expect not screen(editor).contains("unsaved")
    editor.type_text("q")
    expect editor.wait_for_exit(5s) == 0 and first_cell("work/table.json") == 2
    expect (read_file("work/report.txt") else "").contains("0.0    0.0  0.00  0.10   +0.10")

    again = start_editor()
    expect screen(again).contains("REVIEWED") and screen(again).contains("0.10    2*")
    again.type_text(">sq")
    expect again.wait_for_exit(5s) == 0 and first_cell("work/table.json") == 3
  })
}

test "a save makes its folder, and makes it again if it has been deleted" with scenarios {
  with_example(() => {
    editor = start_editor("base.json a/b/c")
    raise_and_save(editor)
    main_host().run_function(() => io.remove_tree("a"))
    raise_and_save(editor)
    expect first_cell("a/b/c/table.json") == 2 and read_file("a/b/c/report.txt") is not none
  })
}

test "a save follows the folder's link to an empty folder, and leaves the old one" with scenarios {
  with_example(() => {
    for name in ["one", "two"] { main_host().run_function(() => io.make_folders("./{name}")) }
    link("current", "one")
    editor = start_editor("base.json current")
    raise_and_save(editor)
    earlier = host_files_in("one")

    link("current", "two")
    raise_and_save(editor)
    expect first_cell("two/table.json") == 2
    expect earlier.size == 2 and host_files_in("one") == earlier
  })
}

test "a table.json that's a link is saved through, even to a rescued file" with scenarios {
  with_example(() => {
    lost = start_editor()
    lost.type_text(">\x03")
    expect lost.wait_for_exit(5s) == 130

    link("work/table.json", "unsaved-1.json")
    raise_and_save(start_editor())
    expect metadata_of("work/table.json").kind is :link and first_cell("work/unsaved-1.json") == 2
  })
}

test "a save keeps the table's permissions, and resets the report's" with scenarios {
  with_example(() => {
    finish(start_editor(), ">s")
    usual_mode = metadata_of("work/report.txt").mode
    set_mode("work/table.json", 0o600)
    set_mode("work/report.txt", 0o444)

    raise_and_save(start_editor())
    expect metadata_of("work/table.json").mode == 0o600
    expect metadata_of("work/report.txt").mode == usual_mode
    expect contents_of("work/report.txt").contains("Largest rise: +0.10 bar (#2)")
  })
}

test "a save that fails says so, and can be tried again" with scenarios {
  with_example(() => {
    editor = start_editor()
    scenarios.set_disk_fault(:full)
    press(editor, ">s", "Not saved: ")
    expect screen(editor).contains("unsaved")
    scenarios.set_disk_fault(:ok)
    press(editor, "s", "Saved table.json")
    expect first_cell("work/table.json") == 1
  })
}

test "a save into a write-protected release changes neither file" with scenarios {
  with_example(() => {
    _ = save_reviewed()
    release = host_files_in("work")
    for name in ["table.json", "report.txt"] { set_mode("work/{name}", 0o444) }
    editor = start_editor()
    press(editor, ">s", "Not saved: ")
    expect host_files_in("work") == release and not screen(editor).contains("report.txt is missing")

    shown = screen(start_editor())
    expect shown.contains("REVIEWED") and has_no_warning(shown)
  })
}

test "a save with no room for the table changes neither file" with scenarios {
  with_example(() => {
    _ = save_reviewed()
    release = host_files_in("work")
    editor = start_editor()
    limit_file_size(100)
    press(editor, ">s", "Not saved: ")
    expect host_files_in("work") == release and not screen(editor).contains("report.txt is missing")
  })
}

test "a save with room for only the table says that the report is missing" with scenarios {
  with_example(() => {
    _ = save_reviewed()
    editor = start_editor()
    limit_file_size(1500)

    // The second time, the report was missing already.
    for keys in ["a*1.05\r", ">"] {
      press(editor, keys, "40 cells by")
      press(editor, "s", "Not saved: ")
      expect_all(screen(editor), ["report.txt is missing.", "unsaved"])
      expect host_files_in("work").map(((name, _)) => name) == ["table.json"]
    }

    limit_file_size(100_000)
    expect save(editor).0.cells[7][0] == 3151
  })
}
