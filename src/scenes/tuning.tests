// Changing cells, from the keys to the saved files.
import server/scenarios
import ../bench { escape, page_down }
import ./scene { expect_all, press, save, screen, start_editor, with_example }

test "an amount may have an exponent, but not too many digits" with scenarios {
  with_example(() => {
    editor = start_editor()
    press(editor, "{page_down}1.4e2\r", "Set 1 cell to 140.00 bar (#2800).")
    press(editor, "1e9\r", "Refused: expected a number")
    press(editor, escape, "q quit")
    expect save(editor).0.cells[7][0] == 2800
  })
}

test "a flag hides a cell's *, though the cell still counts as differing" with scenarios {
  with_example(() => {
    editor = start_editor()
    press(editor, "{page_down}100\r", "100.00 2000▼")
    expect_all(screen(editor), ["1 reversal, 1 steep jump", "baseline 150.00 bar (#3000)"])
    expect not screen(editor).contains("*")
    expect save(editor).1.contains("Cells that differ: 1\n")
  })
}
