# Reviews
Both bugs below have since been fixed, and so have three of the gaps: the advice on rescued work, the report that a write-protected release lost, and the report whose table.json has gone.

## 2027-01-08, of ed71235
Two bugs, both about the folder. None was found in the table's values, its flags or the report's numbers.

### Bugs, worst first
**1. A save overwrites the baseline, without a question, if the folder's link is repointed while the editor is open.**

    brakemap examples/baseline.json released    # press r, s, q
    cp -r released trial
    ln -s trial current
    brakemap released/table.json current        # leave it open
    ln -sfn released current                    # in another terminal

Then press `>` and `s`.

- Right: released/table.json is unchanged. Rule 7 says that saving never damages the baseline, and README.md says that it's only read. Started with the link already pointing there, the editor refuses: `keep the baseline outside FOLDER, so that saving can't replace it`.
- Seen: `Saved table.json and report.txt.` The reviewed baseline is replaced by the edited, unreviewed table, so its SHA-256 goes from 0223c67d… to e4585a92…. Its report is replaced too, and trial/ gets nothing.
- The same happens if `current` is a real folder that's moved aside and replaced by such a link. If it was empty or missing at the start, `s` first asks `Replace table.json?`, without saying that this is the baseline, and `y` overwrites it.

**2. Saved work can't be opened if report.txt is a folder, or a link that leads out of the folder.** Nothing is lost.

    brakemap examples/baseline.json work        # press >, s, q
    echo "Bench notes" > notes.txt
    ln -sf ../notes.txt work/report.txt
    brakemap examples/baseline.json work

- Right: the table opens, and `s` asks about report.txt. NOTES.md says that a folder, a broken link and a file that may not be read are someone else's report, which saving asks about. It gives none as a reason not to open. The editor does just that if the folder has no table.json, or if the link is made after it starts.
- Seen: exit code 1, with `brakemap: "work/report.txt": access is denied`, after five lines of advice on editing package.stet. A broken link that leads outside does the same. With a folder named report.txt, it exits with `it's a folder`.

### Gaps for the owner to decide
Each was tried, and goes against no rule as it's written.

- **Removing an end point can say `Largest fall: none`.** PgDn and `x` on the example drop its 80 mm row, so the most that it requests at 0 km/h goes from 150 to 107 bar. Only the line about the span shows it, and `r` then succeeds.
- **The advice on rescued work can lose newer work.** Press `>` and Ctrl-C, start again, tune and save. Every later start still says to rename unsaved-1.json to table.json, and doesn't say that table.json is newer.
- **Notes added to the editor's own report.txt are lost without a question.** The opening screen even calls that report out of date, and says to press `s`.
- **A yes covers saves that came after the question.** While editor B asks `Replace table.json?`, editor A saves again. B's `y` replaces that too. A's `q` then quits without a warning, though its table is no longer on the disk.
- **A baseline that's changed during a session goes unnoticed.** `s` reports against the old one, and only the report's digest shows it.

### What was tried
All of it was on the built program, in a terminal.

- 120 random sessions of up to 70 actions, on random tables with signed, 32-bit and fine steps, half from reviewed baselines. They typed, scaled, smoothed, inserted, removed, moved, put back, reviewed, undid and redid. Each saved table and its mark matched a separate model in exact fractions. So did its report's digest, counts of cells, and largest rise and fall.
- Numbers at ties and at the ends of the range, commas, exponents, pastes, Alt and control keys, and keys behind a dialog.
- Files that were cut short, empty, had a byte order mark or a repeated field, or were reached through links. Folders that were removed or replaced in use, or had names that aren't UTF-8.
- Two editors at once, Ctrl-C, Ctrl-Z and then `kill`, a closed window, and carrying on from a rescue.
- Screens from 1 by 1 to 100 by 30, and wide characters in a unit. On tables of 300 by 300, 20,000 by 3 and 3 by 20,000, a nudge, a removal, `b`, the report and a save each took under a second.
- Not tried: files that lack read permission, and a full disk.

## 2027-01-08, a second review, of 92e5ec4
The code is the same as above, and this review looked where that one didn't. It found no new bug, but one more case of bug 2.

### Bug 2 again: saved work can't be opened if report.txt may not be read
As a user who is bound by file modes:

    brakemap examples/baseline.json work        # press >, r, s, q
    chmod 000 work/report.txt
    brakemap examples/baseline.json work

- Right: the table opens, and `s` asks about report.txt. NOTES.md says that a file that may not be read is someone else's, and the editor does ask if the folder has no table.json.
- Seen: exit code 1, with `brakemap: "work/report.txt": access is denied`. Nothing is lost.

### Gaps for the owner to decide
Each was seen, and an owner could have wanted it. The first two matter most.

- **Saving into a write-protected release deletes its report.** Review and save, run `chmod a-w work/*`, start again and press `s`. It says `Not saved: "work/table.json": access is denied`, but report.txt is gone, and it doesn't say so. The next start says `Press s to write it`, which fails until table.json is made writable. A write that runs out of room, or a SIGTERM or SIGHUP during a save, also leaves the old table without its report. NOTES.md allows this of a save that fails partway.
- **A report whose table.json has gone isn't mentioned, and `s` replaces it.** Scale everything by `1.05`, save, quit and delete table.json. The editor opens on the baseline with no warning. `s` then takes the report from 35 cells that differ to 0 without a question, though it was the last record of the tuned values.
- **A flag hides a cell's `*`.** With the example's pedal `rise` set to 50, the cell at 60.0 mm, 0.0 km/h has just `!`, both before and after it's set to 120 bar. README.md says without exception that cells that differ have a `*`.
- **A save resets the report's permissions.** After `chmod 600 work/*` and `s`, table.json is still 600, but report.txt is 644, so anyone can read the changed values.
- **A table.json that's a link is saved through.** If it leads to unsaved-1.json, `s` changes that rescue, though README.md says that the editor never does so by itself.
- **A narrow screen hides what's typed.** At 48 columns, `V12.5` shows as `.5`. At 40, `v2.5` shows no number, and Enter still moves the point.
- **The chart can be blank at 80 by 24,** just when a point has been removed or moved. On a table of 16 rows with two flags, PgDn and `x` leave an empty frame while the response change is shown.

### What was tried
All of it was on the built program, in a terminal.

- What's drawn and reported, in 80 random sessions of 60 actions, on tables that start at up to 18 by 18, with signed and 32-bit ranges. A separate model in exact fractions worked from the saved table. It matched 6,445 drawn cells with their headings and marks, 320 probes with their differences, and the reports' 29,366 flags and 15,609 rows of cells.
- Files and folders that may not be read, written or listed. A limit on file size stood in for a full disk, and failed the table, the report and the rescue in turn. The saved table stayed whole, and a failed rescue was printed.
- SIGTERM, SIGHUP and SIGKILL at 90 random moments around a save, 60 pairs of signals, Ctrl-C in a prompt, the probe, the report and two dialogs, and a folder that another program has locked. No report described another table, and only SIGKILL lost changes.
- Hard links, named pipes, `..`, `--` and odd characters in paths. Steps that are too fine, too large or spelled otherwise, and empty, quoted and combining units through a review and a restart.
- Editing within the prompt, resizing while it's open, keys typed ahead of a save or a quit, and scrolling a report of 90,000 cells. 10,000 nudges of the example took 6 s and 19 MB.
- Not tried: a disk that's really full, a network drive, and files owned by another user.
