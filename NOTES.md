# Notes

## Open questions about the spec
- **What is the baseline?** Taken to be a file that the engineer names, and that the editor never writes. So a report covers all the work since that baseline, however many sessions it took.
- **Who chooses the steps and ranges?** The table's file gives them, and they can't be changed in the editor.
- **How does the controller interpolate and round?** Taken to be bilinear on the stored integers, rounded once to the nearest step, with a tie going up. A controller that truncates, or rounds after each axis, can differ from the probe by a step.
- **What is a steep jump?** Taken to be a slope between neighboring cells, up or down, above a limit that the file gives for each axis. It's a warning, and only a reversal blocks a review.

## Rules that must always hold
1. Whatever I enter is stored as the nearest integer step, and every check looks at those integers.
2. A value outside the controller's range is refused, and the table stays exactly as it was.
3. Axis points always increase strictly.
4. Probing an axis point gives me its cell exactly.
5. Every place where more pedal gives less braking is flagged, and such a table is never marked as reviewed.
6. The report shows every difference from the baseline, and never describes another table than the one saved beside it.
7. Saving never damages the baseline, or the table that I saved before.
