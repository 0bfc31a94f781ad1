# Notes

## Open questions about the spec
None.

## Rules that must always hold
1. My cut lengths plus the fittings' allowances come to exactly what I measured.
2. Lines that merely cross in the picture are never joined.
3. A distance that my measurements don't settle is asked for, and never taken from how long I drew it. One that they do settle isn't asked for.
4. Measurements that can't all be true are refused, and never averaged or dropped.
5. I'm never told to cut a piece that's too short to go into its fittings.
6. The fittings on the list are the ones that the run needs.
7. An edit leaves my other measurements and valves where they were.
8. A sheet is never ready to cut if two of its pieces meet. Only my measurements decide that, never how long I drew a pipe.
9. A damaged file is never read as a job, and never overwritten.
10. Clearing the printed sketch changes no pipe's direction, no joint and no number.

## Other rules
- An open end has no allowance, so its distance is measured to the end of the pipe.
- Only elbows, equal tees and straight valves are used. A cross, a three-way corner or a valve on a turn is refused.
- A job is one connected run, so erasing a step that would split it is refused.
- `j` joins only where the pen has come back to a pipe in all three directions, and only if the measurements allow it. If both points have a valve, they become one valve.
- Pieces that meet are listed in the cut list's order, after any that are too short, and the screen names the first of those problems. Nothing is said of them while any piece has no distance. They aren't refused or joined, and the cut list and the van list don't change.
- A distance between points that aren't on one straight pipe is along one axis, and its direction is asked for. A distance of 0 says that they're level.
- Typing a distance again replaces it. One that contradicts the others, or leaves a drawn pipe no length, is refused.
- A measurement stays at the points where it was taken. Pipe that's drawn on past one needs its own distance, and the old end is shown as `+`.
- The mark stays at its point through every edit. It's lifted by a distance, `x`, Tab, Esc or erasing that point. Undo puts the pen and the mark back where they were.
- Erasing an end erases the measurements to it, and says so.
- Lengths are exact to a tenth of a millimeter or a sixteenth of an inch. Anything finer is refused and not rounded, and so is anything over 4,294,967,295 of those.
- A paste, or any digit or sign that isn't a command, starts a distance. It's read whole or refused, so `.75` has to be typed as `0.75` or `3/4`.
- A piece that's too short is kept in the sketch and flagged. A sheet with a missing distance or such a piece still prints, headed NOT READY.
- Allowances belong to one job, and a new job starts from the typical ones. Choosing another pipe resets the allowances, and says so if she had changed them. Once a job has measurements, its unit can't change.
- Enter, Up or Down sets an allowance that's been typed, and Esc drops it. Until then, the pipe can't be changed.
- A sketch is clear if no fitting or end is hidden, no piece lies over another along the same line, and no letter or distance is left out. A point that was measured to, shown as `+`, counts as an end. Crossings are fine.
- A sketch that's clear, at up to three times its size, is printed as drawn. Otherwise the sheet draws some pipes longer, and none shorter, and keeps it compact. A job always prints the same way, and the drawing on the screen, the saved job and the letters don't change.
- If a sketch can't be cleared, the sheet keeps the stretches that helped. It names each fitting or end that's still hidden, and each piece that still lies over another.
- Letters follow the order in which points were drawn, so they can shift when a fitting is added or removed.
- A job is saved only if a file is named. Without one, `q` asks first if any pipe is drawn, also from the sheet and the list of keys. Enter prints and quits. A paste, or any other key but Ctrl-C, only goes back.
- Ctrl-C prints nothing and exits with 130, but a job that has a file is saved. Undo doesn't reach back past the start of a session.
- While saving fails, a warning stays at the foot of the screen, and the save is tried again.
- A file that lacks any of its parts, or has null for one, is damaged. An empty list is fine.
- A file that another program changed meanwhile is never overwritten. If the last save fails, the sheet is printed and the exit code is 1.
- If the sheet can't be printed, the exit code is 1. It then goes to standard error, unless the job is safe in its file.
