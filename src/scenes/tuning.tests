// Changing cells, from the keys to the saved files.
import server/scenarios
import ../bench { down, escape, page_down, right }
import ./scene {
  contents_of, expect_all, finish, press, save, screen, start_editor, to_20_mm, with_example,
}

test "README.md's example runs as shown" with scenarios {
  with_example(() => {
    editor = start_editor()
    press(editor, "{to_20_mm} {down}{right}*1.05\r", "Scaled 4 cells by 1.05.")
    expect_all(screen(editor), [
      "│ 20.0  200 │  17.85  357*  19.95  399*  20.50  410   22.00  440   23.20  464  │",
      "│ 30.0  300 │  35.70  714*  39.05  781*  39.50  790   41.80  836   43.50  870  │",
    ])

    press(editor, "p25 15\r", "Probe at 25.0 mm (#250), 15.0 km/h (#30): 28.15 bar (#563)")
    expect screen(editor).contains("Baseline 26.80 bar (#536), difference +1.35 bar (#27)")
    press(editor, escape, "Block of 4 cells")

    press(editor, "r", "Marked as reviewed, with 0 reversals, 0 steep jumps.")
    expect screen(editor).lines()[0].ends_with("REVIEWED")
    press(editor, "s", "Saved table.json and report.txt.")
    finish(editor)
    expect contents_of("work/report.txt") == """
      Brake calibration report

      SHA-256 of the two files
        baseline  4f94960b178757c9be503b7acf8a7700d91ae43282e4a6451ba61bade7426038
        table     56da1c39132bf33aea1734c4b0fc6e8f4452ba01612b71b88bdf54137a73eade

      The table is reviewed, and the baseline is not reviewed.

      Flags: 0 reversals, 0 steep jumps

      Axis changes: 0

      Cells that differ: 4
        pedal  speed    was    now  change     was     now  change
           mm   km/h    bar    bar     bar  stored  stored  stored
         20.0    0.0  17.00  17.85   +0.85     340     357     +17
         20.0   30.0  19.00  19.95   +0.95     380     399     +19
         30.0    0.0  34.00  35.70   +1.70     680     714     +34
         30.0   30.0  37.20  39.05   +1.85     744     781     +37

      Cells removed: 0

      Response change
        Largest rise: +1.85 bar (#37) at 30.0 mm, 30.0 km/h
        Largest fall: none

      """
  })
}

test "an amount may have an exponent, but not too many digits" with scenarios {
  with_example(() => {
    editor = start_editor()
    press(editor, "{page_down}1.4e2\r", "Set 1 cell to 140.00 bar (#2800).")
    press(editor, "1e9\r", "Refused: expected a number")
    press(editor, escape, "q quit")
    expect save(editor).0.cells[7][0] == 2800
  })
}

test "a flag hides a cell's *, though the cell still counts as differing" with scenarios {
  with_example(() => {
    editor = start_editor()
    press(editor, "{page_down}100\r", "100.00 2000▼")
    expect_all(screen(editor), ["1 reversal, 1 steep jump", "baseline 150.00 bar (#3000)"])
    expect not screen(editor).contains("*")
    expect save(editor).1.contains("Cells that differ: 1\n")
  })
}
