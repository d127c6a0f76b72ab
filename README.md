# Brake calibration map editor

This is a full-screen terminal editor for engineers who tune a braking model on the bench. It edits a table of requested brake pressure against pedal travel and speed, and rounds every value to the integer steps that the controller stores. It plots the interpolated response, and flags each place where more pedal would give less braking. Saving writes the table, and a report of how it differs from the baseline that you started from.

## Tuning a table
Build the editor and start it from this project's folder, in a terminal of 80 by 24 or larger:

    stet release -o out/brakemap
    out/brakemap examples/baseline.json tmp/tuning

The first argument is the baseline, which is only read. The second is the folder for your work, which the first save makes. The table has a row for each pedal point and a column for each speed point, and shows each amount beside its stored integer.

**1. Scale a block.** Press ↓ three times to reach 20 mm, Space to start a block, and then ↓ and → to make it four cells. Press `*`, type `1.05` and press Enter. The screen says `Scaled 4 cells by 1.05.`, and marks them:

    │ 20.0  200 │  17.85  357*  19.95  399*  20.50  410   22.00  440   23.20  464  │
    │ 30.0  300 │  35.70  714*  39.05  781*  39.50  790   41.80  836   43.50  870  │

**2. Probe between the cells.** Press `p`, type `25 15` for 25 mm at 15 km/h, and press Enter. The screen says:

    Probe at 25.0 mm (#250), 15.0 km/h (#30): 28.15 bar (#563)
    Baseline 26.80 bar (#536), difference +1.35 bar (#27)

A number after `#` is a stored integer. Press Esc to go back to the cells.

**3. Review.** Press `r`. The screen says `Marked as reviewed, with 0 reversals, 0 steep jumps.`, and its top line ends with `REVIEWED`.

**4. Save.** Press `s`, and the screen says `Saved table.json and report.txt.` Press `q` to quit. Both files are in tmp/tuning, and the report says:

    Brake calibration report

    SHA-256 of the two files
      baseline  4f94960b178757c9be503b7acf8a7700d91ae43282e4a6451ba61bade7426038
      table     56da1c39132bf33aea1734c4b0fc6e8f4452ba01612b71b88bdf54137a73eade

    The table is reviewed, and the baseline is not reviewed.

    Flags: 0 reversals, 0 steep jumps

    Axis changes: 0

    Cells that differ: 4
      pedal  speed    was    now  change     was     now  change
         mm   km/h    bar    bar     bar  stored  stored  stored
       20.0    0.0  17.00  17.85   +0.85     340     357     +17
       20.0   30.0  19.00  19.95   +0.95     380     399     +19
       30.0    0.0  34.00  35.70   +1.70     680     714     +34
       30.0   30.0  37.20  39.05   +1.85     744     781     +37

    Cells removed: 0

    Response change
      Largest rise: +1.85 bar (#37) at 30.0 mm, 30.0 km/h
      Largest fall: none

Start the editor in the same way to carry on from the saved table. The report always covers all the work since the baseline, however many sessions it took.

## Marks and keys
A cell has at most one mark, which is the first of these that applies. So a flag hides a cell's `*`.

- `▼` flags a reversal, where more pedal gives less braking. A table that has one can't be marked as reviewed.
- `!` flags a steep jump, up or down, from a neighboring cell. It only warns, and doesn't prevent a review.
- `*` means that the cell differs from the baseline.

A table with flags can still be saved, and its report lists them.

| Keys | What they do |
|-|-|
| arrows, Home, End, PgUp, PgDn | Move |
| Space, `a`, Esc | Start or drop a block, select everything, drop the block |
| a number, then Enter | Set the cell or the block, as in `12.5` for bar or `#250` for a stored integer |
| `>` `<` | Raise or lower by one step |
| `*` | Scale by a factor, such as `1.05` |
| `m` `M` | Smooth along pedal travel, or along speed |
| `b` | Put the cell or the block back to the baseline |
| `i` `I` | Insert a pedal point, or a speed point |
| `x` `X` | Remove the cursor's pedal point, or its speed point |
| `v` `V` | Move that point to a place between its neighbors |
| `u` `U` | Undo, redo |
| `p` | Probe. Type a position such as `25 80`, or use the arrows, with Shift for one step. It also gives the baseline's response and the difference, or says that the baseline doesn't reach there |
| `n` | Go to the next flag |
| `d` | Show the report, which the arrows scroll |
| `r` | Mark as reviewed, or take the mark off |
| `s` `q` `?` | Save, quit, list the keys |

## The table's file
For your own controller, copy [examples/baseline.json](examples/baseline.json) and change it. Every number in it is a stored integer, apart from `step` and `max_points`. The editor can't change the units, steps or ranges, and won't open a table unless it has the same ones as its baseline.

- A scale gives the `unit`, the amount of one `step` (with up to ten places), and the `min` and `max` that can be stored (in up to 32 bits, signed or not). An amount is its integer times the step.
- An axis has at least two `points`, which increase strictly.
- `cells` has a row for each pedal point, and a column for each speed point.
- An axis's `jump_limit` lets pressure change by `rise` steps for each `run` steps along that axis. Anything steeper is flagged.
- An axis may have `max_points`, a whole number of at least 2, which is the controller's room for its points. Without it there's no limit. You may insert beyond it, since inserting before removing loses less. Such a table opens and saves, but the screen and the report say that it's over, and it can't be marked as reviewed.
- A reviewed table is saved with a `review_seal`, which is the SHA-256 of the file that the editor would write for the same values without the mark. So it covers the units, steps, ranges, axis points, jump limits, room and cells, but not spacing, the order of fields or how a number is spelled. If it's missing, as in files from before there were seals, or doesn't match, the table opens as not reviewed and the editor says why. **The seal guards against accidents, not forgery,** since anyone can work one out.

## Going back to the baseline
`b` makes each selected cell the baseline's response at its position, even at a point that you inserted or moved, and however many sessions ago you changed it. It's refused if the baseline doesn't reach one of them. Putting back only part of a table can make a reversal, which is flagged as usual.

If the baseline is reviewed, the `b` that brings back the last of its values brings back its mark too. **The axes have to be the baseline's as well.** `b` doesn't bring back a removed point, a jump limit or a room, and while one of those differs the mark stays off, even with `Cells that differ: 0`. The screen says so.

## How far the response moved
Removing or moving a point can change the response though no remaining cell changes. So afterwards the screen compares the table with the one just before:

    Largest rise: +2.50 bar (#50) at 20.0 mm, 0.0 km/h
    Largest fall: none

The two are probed wherever a pedal point of either crosses a speed point of either, within what both cover. Between those places, rounding can add one step more. If an axis's ends differ, its old and new span are given too, and **what only one table covers isn't compared.**

The report ends with the baseline's cells that were removed, each beside the table's response there, and then the same comparison with the baseline. A report from before it had those sections is out of date, and `s` writes it again.

## Saving
`s` asks before it replaces a table.json that has changed since the editor read it, or a report.txt that isn't the editor's own. It also asks if table.json has gone and left its report, which may be the last record of it, and the opening screen warns of that too. If both files need asking about, neither is touched until you've said yes to both.

A report.txt is the editor's own just when its first line is `Brake calibration report`. So **notes that you add below that line are replaced without a question.** A report.txt that can't be read, such as a folder or a link that leads outside, is someone else's, and your table still opens. A save fails rather than remove a folder with something in it.

If report.txt is a link, a save replaces the link and not what it leads to. But **a table.json that's a link within the folder is saved through,** so the file that it leads to changes, even if that's rescued work.

The baseline has to be outside the folder. A save is refused if it has come to be inside, as when the folder is a link that you've pointed at the baseline's. Your changes stay unsaved, and `s` works again once that's put right.

If table.json is write-protected, or there's no room to write it, both files stay as they were. A later failure can leave the folder without a report, and the message then adds `report.txt is missing.` A crash or a signal during a save can do that too, and the next start says so.

## Rescued work
If the editor is interrupted, as by a hangup, it keeps your changes in a new `unsaved-N.json`, numbered after the highest in the folder. The opening screen tells you of such files for as long as they're there. It names the highest, and says how to carry on from it: quit and rename it to table.json. **If there's a table.json already, it may be newer, so copy it somewhere safe first.** The editor never loads, changes or removes these files, unless you make table.json a link to one.

## Limits
- A yes to replacing a file also covers another editor's save that came after the question.
- A baseline that's changed while the editor is open is only noticed at the next start.
- **Looking for the baseline and replacing the files aren't one step.** Repointing the folder's link once during a save is safe. Pointing it at the baseline's folder and back within one save may not be, and nor may moving the baseline itself into the folder at that moment.
- If the baseline is moved, or the name that you gave for it is repointed too, the editor knows it only by the file that it opened. It can't if that file has since been changed or copied to another disk, or has a second hard link.
- A save resets report.txt's permissions.
- At 48 columns or fewer, a prompt can hide what's typed. On a crowded screen, the chart can be blank.
- If report.txt is a link that leads outside the folder, the editor prints advice about package.stet, which you can ignore.

## What's proved
`stet prove --thorough` checks the proofs, which cover every input.

**The table**
- In every table, axis points increase strictly, and every point and cell is within its range.
- A table that's marked as reviewed has no reversal, and no more points than its room. Any such table can be marked.
- Without a reversal, the interpolated response never falls with more pedal, at any speed.
- Interpolation is bilinear, is rounded once to the nearest step, and can't overflow. At axis points it gives the cell exactly.
- The list of flags has every reversal and steep jump once, and nothing else. Its summary gives the number of each.

**Editing**
- A typed amount is rounded to the nearest step, and so is each cell that's scaled. A `#` integer is taken as it is.
- A pressure, factor, nudge or smoothing is refused just when its number can't be read, or one of the selected cells would be out of range. Otherwise it's stored in those cells, and no other value changes.
- Smoothing moves each cell halfway to the line between its two neighbors, to the nearest step, and leaves the ends of the axis alone. It's never refused. Along pedal travel, it puts no reversal in a table that has none.
- A new axis point is refused just when it can't be read, is out of range or is already there. It keeps every existing cell, scale, jump limit and room. Its cells are the response that was there, or that at the nearest end. The table then has a reversal just if it had one before.
- Removing a point is refused just when fewer than two would remain. It takes out that point and its cells, and changes no other value.
- Moving a point is refused just when its new place can't be read, is out of range or isn't strictly between its neighbors. Its cells become the response that was there, or that at the nearest end, and no other value changes. Moving it to where it is leaves the table and its mark as they were.
- Removing or moving a point never puts a reversal in a table that had none.
- `b` is refused just when the baseline doesn't reach a selected cell. Otherwise the probe then gives the same answer for the table and the baseline at each selected cell. No other cell changes, nor any axis point, and the cursor and the block stay. If no cell would change, the mark, undo and redo stay too.
- After a `b` that changes a cell, the table is reviewed just if the baseline is and the two have exactly the same values.
- The probe goes to the position that's typed, to the nearest step, unless that can't be read or is beyond the axes.
- A refusal leaves the table exactly as it was, with its review mark and its undo history.
- Every change can be undone until you quit. Undo and redo bring back exactly the table that was there.
- Once a table is open, only `r`, `b`, `u` or `U` puts the review mark on, and `r` changes no value. Any other change takes the mark off.

These proofs begin at the command that a key calls, or at the text in the prompt, and end before the screen is drawn. Of the keys themselves, it's only proved that no other key does the work of `r`, `b`, `u` or `U`.

**The response change**
- The response really moved by the largest rise and fall, at the places given. It moved no further anywhere else that a pedal point of either table crosses a speed point of either. A tie goes to the lowest pedal travel and then the lowest speed.
- Between those crossings, it moved at most one step further, with "none" counting as zero.
- Two tables are said to share no position only if there's nowhere that both can be probed.

Nothing is proved about places that only one table covers. The wording, the spans, and which two tables the screen and the report compare are only tested.

**Files and the report**
- A table that's read has just the values that are in its JSON. It's reviewed just if the JSON says so and has the seal of those values. It's only tested that every change of a value changes the seal, and that the editor starts from the right file.
- Opening writes nothing, and always looks for rescued work.
- The lists behind the report have each new, changed or removed cell, inserted or removed point and changed jump limit or room once, and nothing else. If they're empty, the table differs from the baseline in its review mark at most.
- A save writes a draft of the current table to the disk, removes the old report, makes the draft table.json, and then writes that table's report. No step begins unless the last has succeeded, and the save only counts once they all have. The report that's removed and the one that's written are both report.txt in the folder that the save opened.
- A save looks for the baseline in the folder before it does anything else, and again once the draft is written. If it finds it, neither file is touched, whatever you've agreed to. Finding it is only tested.
- A save touches neither file until each is found to be missing or the editor's own, or you've agreed to replace it. The editor's own report needs your yes too, unless a table.json is found beside it. Only `y` agrees, and just for the file that was asked about. Telling whose each file is, and forgetting your yes after that save, are only tested.
- The only other write is the rescue of unsaved changes. It makes a new file, and can't replace one.

These proofs don't say what text is written for a table or its report, what goes in a rescued file, or what a crash leaves on the disk. Nor do they keep two editors from replacing each other's work. Another program that writes either file just after a save has checked it can still lose what it wrote.

## What's only tested
`stet test --thorough --scripts` tries these on examples, generated inputs and simulated faults.

- Generated sessions on generated tables are compared with a plain model after each action. Those and examples cover which command each key calls, typing into the prompt, moving the cursor and the probe, which point the cursor is on, dropping the block, and all that's drawn.
- `b` says how many cells it put back, and names the right cell when it's refused.
- A saved table's text reads back as the same table, and a sound file is opened.
- A review mark is dropped when any value in its file is changed, and kept when only the layout is, in both the table and the baseline.
- The right files count as rescued work, a rescue takes the right number, and the advice on carrying on from one loses no table.
- Generated tables can be rebuilt from the text of their reports. That test checks each column of the cells that differ or were removed, and all three counts. The report's flags, digests, review line, room and response change are tested on examples.
- At 80 by 24, all the opening warnings can be read together, and the screen's numbers can be read whole, with generated ranges and steps of up to 100.
- Simulated crashes, power cuts and failing disks leave the old table or the new one, and never a report about another. Two editors take turns to save, and ask before one replaces the other's table.
- A table that's write-protected or doesn't fit leaves both files as they were, and a failed save says that the report is missing just if it is.
- The baseline's folder is untouched, and isn't asked about, if your folder's name comes to lead to it at any step of a save.
- A table opens whatever its report.txt is, and the editor notices a stale report or one whose table has gone.
- Unsaved changes are kept after an interruption, even on a frozen terminal.

## What's checked at run time
- The runtime lets the program read only the baseline and the folder, and write only inside the folder, even through a link. The editor checks that the baseline is outside the folder when it starts, and in every save. Together, those keep a save from touching the baseline, apart from the two cases under [Limits](#limits).
- The selection and the probe are checked to be inside the table when they're used, and `b` checks that the table still has the baseline's units, steps and ranges. The proofs are about calls that return, and only a few rule out a panic. If a key did cause one, the editor would say so, and go back to its state before that key.
