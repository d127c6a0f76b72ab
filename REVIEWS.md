# Reviews

## 2027-01-08, of ed71235
Two bugs, both about the folder. None was found in the table's values, its flags or the report's numbers.

### Bugs, worst first
**1. A save overwrites the baseline, without a question, if the folder's link is repointed while the editor is open.**

    brakemap examples/baseline.json released    # press r, s, q
    cp -r released trial
    ln -s trial current
    brakemap released/table.json current        # leave it open
    ln -sfn released current                    # in another terminal

Then press `>` and `s`.

- Right: released/table.json is unchanged. Rule 7 says that saving never damages the baseline, and README.md says that it's only read. Started with the link already pointing there, the editor refuses: `keep the baseline outside FOLDER, so that saving can't replace it`.
- Seen: `Saved table.json and report.txt.` The reviewed baseline is replaced by the edited, unreviewed table, so its SHA-256 goes from 0223c67d… to e4585a92…. Its report is replaced too, and trial/ gets nothing.
- The same happens if `current` is a real folder that's moved aside and replaced by such a link. If it was empty or missing at the start, `s` first asks `Replace table.json?`, without saying that this is the baseline, and `y` overwrites it.

**2. Saved work can't be opened if report.txt is a folder, or a link that leads out of the folder.** Nothing is lost.

    brakemap examples/baseline.json work        # press >, s, q
    echo "Bench notes" > notes.txt
    ln -sf ../notes.txt work/report.txt
    brakemap examples/baseline.json work

- Right: the table opens, and `s` asks about report.txt. NOTES.md says that a folder, a broken link and a file that may not be read are someone else's report, which saving asks about. It gives none as a reason not to open. The editor does just that if the folder has no table.json, or if the link is made after it starts.
- Seen: exit code 1, with `brakemap: "work/report.txt": access is denied`, after five lines of advice on editing package.stet. A broken link that leads outside does the same. With a folder named report.txt, it exits with `it's a folder`.

### Gaps for the owner to decide
Each was tried, and goes against no rule as it's written.

- **Removing an end point can say `Largest fall: none`.** PgDn and `x` on the example drop its 80 mm row, so the most that it requests at 0 km/h goes from 150 to 107 bar. Only the line about the span shows it, and `r` then succeeds.
- **The advice on rescued work can lose newer work.** Press `>` and Ctrl-C, start again, tune and save. Every later start still says to rename unsaved-1.json to table.json, and doesn't say that table.json is newer.
- **Notes added to the editor's own report.txt are lost without a question.** The opening screen even calls that report out of date, and says to press `s`.
- **A yes covers saves that came after the question.** While editor B asks `Replace table.json?`, editor A saves again. B's `y` replaces that too. A's `q` then quits without a warning, though its table is no longer on the disk.
- **A baseline that's changed during a session goes unnoticed.** `s` reports against the old one, and only the report's digest shows it.

### What was tried
All of it was on the built program, in a terminal.

- 120 random sessions of up to 70 actions, on random tables with signed, 32-bit and fine steps, half from reviewed baselines. They typed, scaled, smoothed, inserted, removed, moved, put back, reviewed, undid and redid. Each saved table and its mark matched a separate model in exact fractions. So did its report's digest, counts of cells, and largest rise and fall.
- Numbers at ties and at the ends of the range, commas, exponents, pastes, Alt and control keys, and keys behind a dialog.
- Files that were cut short, empty, had a byte order mark or a repeated field, or were reached through links. Folders that were removed or replaced in use, or had names that aren't UTF-8.
- Two editors at once, Ctrl-C, Ctrl-Z and then `kill`, a closed window, and carrying on from a rescue.
- Screens from 1 by 1 to 100 by 30, and wide characters in a unit. On tables of 300 by 300, 20,000 by 3 and 3 by 20,000, a nudge, a removal, `b`, the report and a save each took under a second.
- Not tried: files that lack read permission, and a full disk.
