# Notes

## Open questions about the spec
None.

## Rules that must always hold
1. Whatever I enter is stored as the nearest integer step, and every check looks at those integers.
2. A value outside the controller's range is refused, and the table stays exactly as it was.
3. Axis points always increase strictly.
4. Probing an axis point gives me its cell exactly.
5. Every place where more pedal gives less braking is flagged. A table with such a place, or with more points than its room, is never marked as reviewed.
6. A table is shown, saved or reported as reviewed only with exactly the values that it had when it was marked.
7. Moving or removing a point never puts a reversal in a table that had none.
8. After `b`, unless it's refused, the probe shows no difference from the baseline at any selected cell. `b` changes no other cell, and no axis point.
9. Wherever both tables can be probed, the response never rose or fell by more than one step beyond the largest rise or fall given, with "none" counting as zero.
10. The report shows every difference from the baseline, and never describes another table than the one saved beside it.
11. Saving never damages or replaces the baseline, even if the folder's name has come to lead elsewhere since I opened it.
12. Saving never damages the table that I saved before. If table.json is write-protected or doesn't fit, a save changes neither file.
13. A save never replaces someone else's table or report.txt, or a report whose table has gone, without my yes to that file.
14. I'm told of rescued work whenever I open its folder.

## Other rules
These are the ones that neither SPEC.md nor README.md gives.

**Editing**
- In rounding, a tie goes up. An amount is rounded before its range is checked.
- An amount may have an exponent, as in `1e2`. One that needs more than ten places, or is beyond about 922 million, is refused, though a `#` integer reaches the whole range.
- Equal pressure at two pedal points isn't a reversal. Pressure may fall as speed rises.
- Smoothing uses each cell's neighbors as they were before, even those outside the block.
- A removal, a move or a `b` is one step to undo.
- A removal or a move drops any block. After a removal, the cursor goes to the next point, or else the last. Moving a point to where it is keeps the block, and what can be redone.
- `b` counts only the cells that changed. If it's refused, it names the first cell that the baseline doesn't reach, by lowest pedal travel and then lowest speed.
- What's said on opening, and the response change after a removal or a move, stay until the next key.

**Opening**
- A file that breaks a rule isn't opened, and nor is one with an unknown field. That includes a sealed mark on a table with a reversal or beyond its room, a `review_seal` that's neither text nor null, and a stored integer that's spelled `3000.0` or `3e3`.
- A file whose mark is dropped opens even with a reversal, and the opening screen says which file it was.
- A `max_points` that's null, `8.0` or beyond a signed 64-bit integer is refused. The table's own room applies, and is an axis change if it isn't the baseline's.
- A folder that can't be listed isn't opened.

**Saving**
- The first line of the editor's own report may end in LF or CR LF. An empty file, a pipe, a broken link and a file that may not be read are all someone else's. Beside a table, someone else's report counts as out of date.
- A table.json that's a broken link counts as missing.
- `n` or Esc at a question leaves both files as they were, and the changes unsaved. So does a save that fails because report.txt is a folder with something in it.
- The baseline is inside the folder if its name leads there, or if the file that was opened as the baseline is now the folder's table.json or report.txt. A hard link to it doesn't count, and nor does a baseline that has gone or is out of reach.
- If the folder's name comes to lead to another folder during a save, that save either fails with nothing changed, or finishes in the folder where it began.
- If there's room for the table but not its report, the table is saved alone.
- A save that fails on a file says that report.txt is missing even if there was none before.
- If another program writes either file while the new table is being written, the save asks about it. If it puts a report.txt there once the old one has gone, the save fails and says so, and the next `s` asks about it.

**Quitting and rescued work**
- `q` asks before it loses changes. After Ctrl-C, SIGTERM, SIGINT, SIGHUP, SIGQUIT or a lost terminal, they're rescued, or are printed if that fails. The four signals keep them even while the terminal is frozen. Any other that ends the editor, such as SIGKILL, loses them.
- Any file named `unsaved-N.json`, where N is digits, counts as rescued work. The editor doesn't try to tell whether it's newer than table.json.
- If a rescue can't take the number after the highest, as when the folder can no longer be listed or the name would be too long, it tries the first free number before it gives up.
- The exit code is 0 after `q`, 130 after Ctrl-C, 1 if the files or the terminal can't be used, and 2 for wrong arguments.
