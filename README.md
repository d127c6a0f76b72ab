# Brake calibration map editor

A full-screen terminal editor for a table of requested brake pressure against pedal travel and speed. It shows each cell's amount beside its stored integer, plots the interpolated response, and flags reversals (`▼`, less braking with more pedal) and steep jumps (`!`). Cells that differ from the baseline have a `*`.

    stet release -o out/brakemap
    out/brakemap examples/baseline.json tmp/tuning

The first argument is the baseline, which is only read. The second is a folder, where `s` saves `table.json` and `report.txt`, the report of its differences from the baseline. Run the same command again to carry on. It's best at 80 by 24 or larger.

| Keys | What they do |
|-|-|
| arrows, Home, End, PgUp, PgDn | Move |
| Space, `a`, Esc | Start or drop a block, select everything, drop the block |
| a number, then Enter | Set the cell or the block, as in `12.5` for bar or `#250` for a stored integer |
| `>` `<` | Raise or lower by one step |
| `*` | Scale by a factor, such as `1.05` |
| `m` `M` | Smooth along pedal travel, or along speed |
| `i` `I` | Insert a pedal point, or a speed point |
| `u` `U` | Undo, redo |
| `p` | Probe. Type a position such as `25 80`, or use the arrows, with Shift for one step |
| `n` | Go to the next flag |
| `d` | Show the report |
| `r` | Mark as reviewed, or take the mark off |
| `s` `q` `?` | Save, quit, list the keys |

## The table's file
For your own controller, copy [examples/baseline.json](examples/baseline.json) and change it. Every number in it is a stored integer, apart from `step`.

- A scale gives the `unit`, the amount of one `step` (with up to ten places), and the `min` and `max` that can be stored (in up to 32 bits, signed or not). An amount is its integer times the step.
- `cells` has a row for each pedal point, and a column for each speed point.
- An axis's `jump_limit` lets pressure change by `rise` steps for each `run` steps along that axis. Anything steeper is flagged.

## What's proved
- In every table, axis points increase strictly, and every point and cell is within its range.
- A table that's marked as reviewed has no reversal, and its interpolated response never falls with more pedal, at any speed. Any table without a reversal can be marked.
- Interpolation is bilinear, is rounded once to the nearest step, and can't overflow. At axis points it gives the cell exactly.
- The list of flags has every reversal and steep jump, and nothing else.
- An amount is rounded to the nearest step, and so is each cell that's scaled.
- An edit of a block is refused just when one of its cells would be out of range. Otherwise it changes no cell outside the block, and gives a table that isn't marked as reviewed.
- A new axis point is refused just when it's out of range or already there, and it keeps every existing cell.
- The list of cells that differ has just those that are new or changed since the baseline.

## What's only tested
- Reading what's typed, the keys, undo, and all that's drawn. That includes leaving the table alone after a refusal.
- The values that smoothing and insertion choose.
- The file's format and the report's text, including its list of axis changes.
- Saving, with simulated crashes, power cuts, failing disks and a second editor.

The runtime lets the program read only the baseline and the folder, and write only inside the folder.
