// A review mark lasts in a file just as long as its values do.
import json
import server/scenarios { write_file }
import ./scene {
  contents_of, example, expect_all, finish, has_no_warning, no_fall, no_rise, press, save_reviewed,
  screen, start_editor, with_example,
}

test "a table with no max_points is saved and sealed as it always was" with scenarios {
  with_example(() => {
    seal = "4f94960b178757c9be503b7acf8a7700d91ae43282e4a6451ba61bade7426038"
    expect save_reviewed() == example.replace("false", "true,\n  \"review_seal\": \"{seal}\"")
    expect_all(contents_of("work/report.txt"), ["Cells removed: 0\n", no_rise, no_fall])

    finish(start_editor(), "a>s")
    expect contents_of("work/report.txt").contains("rise: +0.05 bar (#1) at 0.0 mm, 0.0 km/h")
  })
}

test "a cell that's changed by hand needs a new review" with scenarios {
  with_example(() => {
    write_file("work/table.json", save_reviewed().replace("[3000,", "[2200,"))
    editor = start_editor()
    expect screen(editor).contains("0 reversals, 1 steep jump  not reviewed")
    expect screen(editor).contains("table.json's review mark was dropped: its seal doesn't match")

    press(editor, "s", "Saved table.json")
    saved = contents_of("work/report.txt")
    expect saved.contains("The table is not reviewed, and the baseline is not reviewed.")
    expect saved.contains("Cells that differ: 1\n") and saved.contains("110.00  -40.00")

    finish(editor, "rs")
    reopened = screen(start_editor())
    expect reopened.contains("REVIEWED") and has_no_warning(reopened)
  })
}

test "a changed point or limit, or a lost seal, needs a new review too" with scenarios {
  with_example(() => {
    reviewed = save_reviewed()
    (edited, why) = each(
      (reviewed.replace(" 450,", " 460,"), "doesn't match its values"),
      (reviewed.replace(`"rise": 70`, `"rise": 700`), "doesn't match its values"),
      (reviewed.cut_text(",\n  \"review_seal\"").0 + "}", "is missing"),
    )
    write_file("work/table.json", edited)
    shown = screen(start_editor())
    expect shown.contains("not reviewed")
    expect shown.contains("table.json's review mark was dropped: its seal {why}.")
  })
}

test "a reversal that's made by hand opens, to be mended" with scenarios {
  with_example(() => {
    write_file("work/table.json", save_reviewed().replace("[3000,", "[2000,"))
    editor = start_editor()
    expect screen(editor).contains("1 reversal,") and screen(editor).contains("not reviewed")
    press(editor, "r", "Refused: pressure falls")
  })
}

test "a file that's only laid out differently is still reviewed" with scenarios {
  with_example(() => {
    rewritten = json.sort_keys(save_reviewed()) else panic("it isn't JSON")
    expect rewritten.starts_with(`{"cells":`) and rewritten.contains("0.05")
    write_file("work/table.json", rewritten.replace("0.05", "0.050"))
    shown = screen(start_editor())
    expect shown.contains("REVIEWED") and not shown.contains("dropped")
  })
}

test "a mark that's taken off by hand isn't called dropped" with scenarios {
  with_example(() => {
    write_file("work/table.json", save_reviewed().replace("true", "false"))
    shown = screen(start_editor())
    expect shown.contains("not reviewed") and not shown.contains("dropped")
  })
}

test "the baseline's mark needs its seal too" with scenarios {
  with_example(() => {
    reviewed = save_reviewed()
    write_file("base.json", reviewed)
    expect screen(start_editor("base.json empty")).contains("REVIEWED")

    edited = reviewed.replace("0.05", "0.1")
    write_file("base.json", edited)
    editor = start_editor(
      "base.json empty",
      showing: "The baseline's review mark was dropped: its seal doesn't match its values.",
    )
    expect screen(editor).contains("not reviewed") and not screen(editor).contains("table.json")
    finish(editor, "s")
    expect contents_of("empty/report.txt")
      .contains("The table is not reviewed, and the baseline is not reviewed.")
    expect contents_of("base.json") == edited
  })
}
