# Notes

## Open questions about the spec
None.

## Rules that must always hold
1. Whatever I enter is stored as the nearest integer step, and every check looks at those integers.
2. A value outside the controller's range is refused, and the table stays exactly as it was.
3. Axis points always increase strictly.
4. Probing an axis point gives me its cell exactly.
5. Every place where more pedal gives less braking is flagged, and such a table is never marked as reviewed.
6. The report shows every difference from the baseline, and never describes another table than the one saved beside it.
7. Saving never damages the baseline, or the table that I saved before.
8. A save never replaces someone else's table or report.txt without my yes to that file.
9. I'm told of rescued work whenever I open its folder.
10. A table is shown, saved or reported as reviewed only with exactly the values that it had when it was marked.
11. Wherever both tables can be probed, the response never rose or fell by more than one step beyond the largest rise or fall given, with "none" counting as zero.
12. A table with more points than its room is never marked as reviewed.
13. Moving or removing a point never puts a reversal in a table that had none.
14. After `b`, unless it's refused, the probe shows no difference from the baseline at any selected cell.
15. `b` changes no cell outside the selection, and no axis point.
16. If table.json is write-protected or doesn't fit, a save changes neither file.
17. A save never replaces the baseline, even if the folder's name has come to lead elsewhere since I opened it.
18. A report whose table has gone is never replaced without my yes.

## Other rules
- The baseline is a separate file that the engineer names, and that's only read. So a report covers all the work since that baseline, however many sessions it took.
- The steps and ranges come from the table's file, and can't be changed in the editor.
- Interpolation is bilinear on the stored integers, and is rounded once to the nearest step, with a tie going up.
- A steep jump is a slope between neighboring cells, up or down, above the limit that the file gives for that axis. It only warns, and doesn't block a review.
- An amount is rounded before its range is checked, and a tie goes up. It may have an exponent, as in `1e2`. One that needs more than ten places, or is beyond about 922 million, is refused, though a `#` integer reaches the whole range.
- Equal pressure at two pedal points isn't a reversal. Pressure may fall as speed rises.
- An edit that changes a stored integer or adds, moves or removes a point takes the review mark off, and undo puts it back. The one exception is a `b` that brings back a reviewed baseline.
- A file's mark counts only if `reviewed` is true and its `review_seal` matches, in the baseline too. A marked file whose seal is missing or doesn't match opens with all its values as not reviewed, even with a reversal. The opening screen says which file it was, and why. Opening writes nothing.
- A file that breaks a rule isn't opened, and nor is one with an unknown field. That includes a mark that counts on a table with a reversal or beyond its room, a `review_seal` that's neither text nor null, and a stored integer that's spelled `3000.0` or `3e3`.
- Smoothing moves each cell halfway to the straight line between its two neighbors, as they were before. It reads neighbors outside the block, and never moves the first or last cell along that axis.
- A new point's cells are interpolated. Beyond the end of an axis, they repeat the nearest cells.
- Removing a point removes its cells, and is refused if fewer than two points would remain. The cursor goes to the next point, or else the last.
- A point moves to a place that, once rounded, is in range and strictly between its neighbors. Its cells become the response that was there, and an end point that moves outward keeps its cells. Moving a point to where it is changes nothing, so the block, the mark and what can be redone all stay.
- A removal or a move changes no other cell, is one step to undo and drops any block. Until the next key, the screen gives the response change against the table as it just was.
- `b` makes each selected cell the baseline's response at its position, even at a point that was inserted or moved. It's one step to undo, the cursor and the block stay, and the screen counts the cells that changed. If none would, the mark, undo and redo stay as they were.
- If the baseline doesn't reach a selected cell, `b` is refused, and names the first by lowest pedal travel and then lowest speed.
- If the baseline is reviewed, and `b` changes a cell and leaves the table with exactly the baseline's values, axes included, the table is reviewed too, and the screen says so. If no cell differs but an axis does, the mark stays off, and the screen says why. Typing those values doesn't bring the mark back.
- The response change compares two tables' probe answers wherever a pedal point of either crosses a speed point of either, within what both cover. It gives the largest rise and the largest fall, with a tie going to the lowest pedal travel and then the lowest speed, or says that the tables share no position. It also gives the old and new span of an axis whose ends differ, even if they share none.
- A report ends with the baseline's cells that the table lacks, each beside the table's response there, and then the response change from the baseline.
- The probe also gives the baseline's response and the difference from it, or says that the baseline doesn't reach there.
- An axis's room is its `max_points`, a whole number of at least 2. Anything else is refused, even null, `8.0` or a number beyond a signed 64-bit integer. Without it there's no limit. The table's own applies, is saved and sealed, and is an axis change if it isn't the baseline's.
- A table may go beyond its room, and still opens and saves. The screen and the report's heading say so for as long as it does, and `r` is refused.
- An axis has at least two points. The probe refuses a position beyond them.
- A table with flags can be saved, and its report lists them.
- The table and the baseline must have the same units, steps and ranges, and the baseline must be outside the folder.
- Every save looks for the baseline in the folder again, before any question and whatever has had a `y`. If it's there, the save is refused and touches nothing, and the changes stay unsaved. That's so if the baseline's name leads into the folder, or if the file that was opened as the baseline is now its table.json or report.txt. A hard link to the baseline doesn't count, and nor does a baseline that has gone or is out of reach.
- If the folder's name comes to lead to another folder during a save, that save either fails with nothing changed, or finishes in the folder where it began.
- Apart from rule 16, a failure, a crash or a signal during a save can leave the folder without a report. The editor says so when it next opens, and `s` writes it again. If there's room for the table but not its report, the table is saved alone.
- If a save fails on a file and the folder then has no report, the message adds `report.txt is missing.`, even if there was none before.
- If table.json has changed since this editor read it, saving asks before replacing it.
- Saving also asks before replacing a report.txt that isn't the editor's own, which it is just when its first line is `Brake calibration report`. That line may end in LF or CR LF. An empty file, a folder, a pipe, a link that's broken or leads out of the folder, and a file that may not be read are all someone else's. None keeps the table from opening, and each counts as a report that's out of date. After `y`, a link is replaced and what it leads to is untouched. A folder with something in it is kept, and that save fails with nothing changed.
- If the folder has the editor's own report.txt and no table.json, the editor opens on the baseline, and says that the report may be the last record of the table. Any save that finds the folder so asks before replacing report.txt, and gives that reason. A table.json that's a broken link counts as missing.
- Neither file is touched until each question has had a `y`. A yes covers only the file that it was asked about, whatever that holds by then, and only for that one save. `n` or Esc leaves both files as they were, and the changes unsaved.
- If another program writes either file while the new table is being written, the save asks about it. If it puts a report.txt there once the old one has gone, the save fails and says so, and the next `s` asks about it.
- `q` asks before it loses changes. After Ctrl-C, SIGTERM, SIGINT, SIGHUP, SIGQUIT or a lost terminal, they go to a new `unsaved-N.json` in the folder, or are printed if that fails. The four signals keep them even while the terminal is frozen. Any other that ends the editor, such as SIGKILL, loses them.
- A rescue takes the number after the highest in the folder. If that fails, as when the folder can no longer be listed or the name would be too long, it tries the first free number before it gives up.
- If the folder has files named `unsaved-N.json`, where N is digits, the opening screen says how many, names the one with the highest number, and says to rename it to table.json to carry on from it. If the folder has a table.json, it says that this may be newer, and to copy it somewhere safe first. It doesn't try to tell which is newer. The editor never loads, changes or removes them. A folder that can't be listed isn't opened.
- What's said on opening stays until the first key.
- The exit code is 0 after `q`, 130 after Ctrl-C, 1 if the files or the terminal can't be used, and 2 for wrong arguments.
