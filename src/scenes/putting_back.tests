// Putting cells back to the baseline with b.
import server/scenarios { write_file }
import ../bench { down, end, home, left, page_up, right }
import ../scale { Stored }
import ../table_file
import ./scene {
  contents_of, example, finish, press, save, save_reviewed, screen, start_editor, to_20_mm,
  with_example,
}

const select_row: Text = " {end}"

fn with_reviewed_baseline(scene: fn()) {
  with_example(() => {
    write_file("base.json", save_reviewed())
    for name in ["table.json", "report.txt"] { scenarios.remove_file("work/{name}") }
    scene()
  })
}

test "b puts back a block that was scaled in an earlier session" with scenarios {
  with_example(() => {
    finish(start_editor(), "a*1.05\rs")
    editor = start_editor(showing: "168.00 3360")
    press(editor, "{to_20_mm} {down}{right}b", "Put 4 cells back to the baseline.")
    expect screen(editor).contains("Block of 4 cells: 20.0 mm to 30.0 mm, 0.0 km/h to 30.0 km/h")
    expect save(editor).0.cells[3..5] == [[340, 380, 431, 462, 487], [680, 744, 830, 878, 914]]

    press(editor, "ab", "Put 31 cells back to the baseline.")
    expect screen(editor).contains("not reviewed")
    expect save(editor).1.contains("Cells that differ: 0\n")
  })
}

test "the b that brings back the whole of a reviewed baseline brings back its mark" with scenarios {
  with_reviewed_baseline(() => {
    finish(start_editor(), "{to_20_mm}{select_row}*1.05\rs")
    editor = start_editor()
    press(editor, "{to_20_mm}b", "Put 1 cell back to the baseline.")
    (partly_back, _) = save(editor)
    expect partly_back.cells[3] == [340, 399, 431, 462, 487] and not partly_back.is_reviewed

    press(editor, "ab", "Put 4 cells back to the baseline. It's reviewed, as the baseline is.")
    press(editor, "u", "not reviewed")
    expect save(editor).0 == partly_back
    press(editor, "U", "REVIEWED")
    finish(editor, "s")

    expect screen(start_editor()).contains("REVIEWED")
    expect contents_of("work/table.json")
      .contains("4f94960b178757c9be503b7acf8a7700d91ae43282e4a6451ba61bade7426038")
  })
}

test "a b that changes nothing doesn't bring the mark back, or end the redo" with scenarios {
  with_reviewed_baseline(() => {
    editor = start_editor()
    press(editor, "><", "Lowered 1 cell")
    expect screen(editor).contains("not reviewed")
    press(editor, ">uab", "No stored value changed.")
    expect screen(editor).contains("not reviewed")
    press(editor, "U", "0.05    1*")
    expect save(editor).0.cells[0][0] == 1
  })
}

test "b gives an inserted row the baseline's response, and takes the mark off" with scenarios {
  with_example(() => {
    editor = start_editor()
    press(editor, "{to_20_mm}xi15\r{select_row}r", "REVIEWED")
    (inserted, _) = save(editor)
    expect inserted.cells[3] == [245, 273, 294, 314, 330]

    press(editor, "b", "Put 5 cells back to the baseline. It needs a new review.")
    (map, _) = save(editor)
    expect map.cells[3] == [220, 248, 269, 290, 307] and not map.is_reviewed

    press(editor, "p15 60\r", "60.0 km/h (#120): 13.45 bar (#269)")
    expect screen(editor).contains("Baseline 13.45 bar (#269), difference 0.00 bar (#0)")
    press(editor, "pu", "REVIEWED")
    expect save(editor).0 == inserted
  })
}

test "b is refused if the baseline doesn't reach one of the cells" with scenarios {
  with_example(() => {
    baseline = table_file.decode(example).map
    editor = start_editor()
    press(editor, "I250\ra>b", "Refused: the baseline doesn't reach 0.0 mm, 250.0 km/h")
    expect save(editor).0.cells
      == baseline.cells.map(row => (row + [row[4]]).map(cell => Stored(cell + 1)))

    press(editor, "{left}b", "Put 40 cells back to the baseline.")
    (map, _) = save(editor)
    expect map.cells.map(row => copy row[..5]) == baseline.cells
    expect map.cells.map(row => row[5]) == [1, 49, 151, 465, 871, 1611, 2441, 3201]
  })
}

test "a reversal that b makes is flagged, and prevents a review" with scenarios {
  with_example(() => {
    editor = start_editor()
    press(editor, "a*0.5\r", "Scaled 40 cells")
    press(editor, " {page_up}{home}{to_20_mm}{select_row}b", "4 reversals, 0 steep jumps")
    expect save(editor).0.cells[3..5] == [[340, 380, 410, 440, 464], [340, 372, 395, 418, 435]]
    press(editor, "r", "Refused: pressure falls")
  })
}
