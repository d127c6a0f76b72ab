// A save never replaces the baseline, wherever the folder comes to lead.
import server/scenarios { read_file, write_file }
import ./scene {
  first_cell, host_files_in, link, press, save_reviewed, screen, start_editor, with_example,
}

const baseline_refusal =
  "Not saved: keep the baseline outside FOLDER, so that saving can't replace it"

// Runs the scene with a release in `released`, and a copy of it in `trial`.
fn with_release(scene: fn()) {
  with_example(() => {
    _ = save_reviewed()
    for (name, text) in host_files_in("work") {
      for folder in ["released", "trial"] { write_file("{folder}/{name}", text) }
    }

    scene()
  })
}

test "a save is refused while the folder's link leads to the baseline" with scenarios {
  with_release(() => {
    release = host_files_in("released")
    link("current", "trial")
    editor = start_editor("released/table.json current")
    press(editor, ">", "(#1)")
    link("current", "released")
    press(editor, "s", baseline_refusal)
    expect host_files_in("released") == release and host_files_in("trial") == release
    expect screen(editor).contains("unsaved")

    link("current", "trial")
    press(editor, "s", "Saved table.json")
    expect first_cell("trial/table.json") == 1 and host_files_in("released") == release
  })
}

test "no yes lets a save replace the baseline" with scenarios {
  with_release(() => {
    release = host_files_in("released")
    write_file("trial/report.txt", "Bench notes")
    link("current", "trial")
    editor = start_editor("released/table.json current")
    press(editor, ">s", "Replace report.txt?")
    link("current", "released")
    press(editor, "y", baseline_refusal)
    expect host_files_in("released") == release and read_file("trial/report.txt") == "Bench notes"
  })
}

test "a save doesn't offer to replace the baseline" with scenarios {
  with_release(() => {
    release = host_files_in("released")
    editor = start_editor("released/table.json current")
    link("current", "released")
    press(editor, ">s", baseline_refusal)
    expect host_files_in("released") == release and not screen(editor).contains("Replace")
  })
}
