// Unsaved changes are rescued if the editor is interrupted, and the next start tells of them.
import server/scenarios { HostProcess, read_file, write_file }
import ../bench { down }
import ../table_file
import ./scene {
  careful_advice, contents_of, example, finish, first_cell, host_files_in, press, says, screen,
  set_mode, start_editor, with_example,
}

test "Ctrl-C and signals keep unsaved changes, each in a new file" with scenarios {
  with_example(() => {
    first = start_editor()
    first.type_text(">\x03")
    expect first.wait_for_exit(5s) == 130

    second = start_editor()
    press(second, ">>", "(#2)")
    second.signal(each(:term, :hup))
    expect second.wait_for_exit(10s) is not none
    expect first_cell("work/unsaved-1.json") == 1 and first_cell("work/unsaved-2.json") == 2
    expect first_cell("work/table.json") is none
  })
}

test "a lost terminal keeps unsaved changes" with scenarios {
  with_example(() => {
    editor = start_editor()
    press(editor, ">", "(#1)")
    editor.close_input()
    expect editor.wait_for_exit(10s) == 130
    expect first_cell("work/unsaved-1.json") == 1
  })
}

test "undoing past a save is an unsaved change too" with scenarios {
  with_example(() => {
    editor = start_editor()
    editor.type_text(">su\x03")
    expect editor.wait_for_exit(5s) == 130
    expect first_cell("work/table.json") == 1 and first_cell("work/unsaved-1.json") == 0
  })
}

// The reasons that a table needs saving though nobody has edited it.
type Setback = stale_report | save_that_asked | failed_save

fn start_with(setback: Setback) -> HostProcess {
  finish(start_editor(), "s")
  match setback {
    :stale_report => {
      scenarios.remove_file("work/report.txt")
      start_editor(showing: "out of date")
    }
    :save_that_asked => {
      editor = start_editor()
      write_file("work/report.txt", "Bench notes")
      press(editor, "s", "Replace report.txt?")
      press(editor, "n", "q quit")
      editor
    }
    :failed_save => {
      set_mode("work/table.json", 0o444)
      editor = start_editor()
      press(editor, "s", "Not saved: ")
      editor
    }
  }
}

test "a table whose files can't be relied on is rescued just if it was ever edited" with scenarios {
  with_example(() => {
    editor = start_with(each(Setback.all))
    keys = each("", ">u")
    press(editor, "{keys}q", "Quit without saving?")
    expect screen(editor).contains("unsaved")

    editor.type_text("\x03")
    expect editor.wait_for_exit(5s) == 130
    expect (read_file("work/unsaved-1.json") is none) == keys.is_empty()
  })
}

test "changes that can't be kept are printed" with scenarios {
  with_example(() => {
    editor = start_editor()
    scenarios.set_disk_fault(:full)
    editor.type_text(">\x03")
    expect editor.wait_for_exit(5s) == 130 and editor.terminal_output().contains("[   1,    0,")
    expect screen(editor).contains("[3000, 3080,")  // It didn't vanish with the editor's screen.
  })
}

const plain_advice = "To carry on from it, quit and rename it to table.json."

test "rescued work is mentioned at each start, until it's renamed" with scenarios {
  with_example(() => {
    lost = start_editor()
    press(lost, "{down}2\r", "(#40)")
    lost.signal(:hup)
    expect lost.wait_for_exit(10s) == 129
    rescued = contents_of("work/unsaved-1.json")

    // The second time, there's a table.json too.
    for advice in [plain_advice, careful_advice] {
      editor = start_editor()
      expect screen(editor).contains("1.50   30")
      expect screen(editor).contains("The folder has 1 file of rescued work: unsaved-1.json.")
      expect says(editor, advice)
      finish(editor, "s")
      expect read_file("work/unsaved-1.json") == rescued
    }

    write_file("work/table.json", rescued)
    scenarios.remove_file("work/unsaved-1.json")
    shown = screen(start_editor())
    expect shown.contains("2.00   40*") and not shown.contains("rescued")
  })
}

test "the opening screen names the newest rescue, though a lower number is free" with scenarios {
  with_example(() => {
    write_file("work/unsaved-2.json", example)
    editor = start_editor()
    press(editor, "x", "Removed the pedal point")
    editor.signal(:hup)
    expect editor.wait_for_exit(10s) == 129
    expect table_file.decode(contents_of("work/unsaved-3.json")).map.cells.size == 7
    expect screen(start_editor()).contains("2 files of rescued work. The highest is unsaved-3.json")
  })
}

test "the advice on rescued work doesn't cost a table that was saved since" with scenarios {
  with_example(() => {
    lost = start_editor()
    lost.type_text(">\x03")
    expect lost.wait_for_exit(5s) == 130

    editor = start_editor()
    expect says(editor, "unsaved-1.json") and says(editor, plain_advice)
    finish(editor, "a*1.05\rs")

    saved = host_files_in("work")
    again = start_editor(showing: "157.50 3150")
    expect says(again, "The folder has 1 file of rescued work: unsaved-1.json.")
    expect says(again, careful_advice) and not says(again, plain_advice)
    expect host_files_in("work") == saved
  })
}
