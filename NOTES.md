# Notes

## Rules that must always hold
1. Each cut plus the allowances of the very fittings at its ends comes to exactly what I measured. So do a made-up piece's lengths, with the couplings between them.
2. Lines that merely cross in the picture are never joined.
3. A distance that my measurements don't settle is asked for, and never taken from how long I drew it. One that they do settle isn't asked for.
4. Measurements that can't all be true are refused, and never averaged or dropped.
5. I'm never told to cut a piece, or a length of one, that's longer than a stock length I've set, or too short to go into its fittings by its own size's socket depth.
6. Every pipe goes into a socket of its own size, and the van list has exactly those fittings.
7. An edit leaves my other measurements, valves and couplings where they were.
8. A distance that I typed is never replaced by another unless I confirm it.
9. A piece's size changes only when I change it. Changing one alters no distance.
10. A sheet is never ready to cut if two of its pieces meet. Only my measurements decide that, never how long I drew a pipe.
11. Every distance in the sketch is true of the two points that it appears to belong to.
12. Clearing the printed sketch changes no pipe's direction, no joint and no number.
13. A damaged file is never read as a job. Neither it nor one that another program has changed is ever overwritten.
14. If I quit after changing a job that has a file, either the job is in that file or I'm told that it isn't.

## Other rules
These are the ones that neither SPEC.md nor README.md gives.

### Drawing
- Only elbows, tees, straight valves, couplings and reducers are used. A cross, a three-way corner, a valve or a coupling on a turn, or both at one point, is refused.
- A job is one connected run, so erasing a step that would split it is refused. Erasing an end says so if measurements go with it.
- `j` joins only if the measurements allow it. If both points have a valve, or both have a coupling, the two become one.
- The mark stays at its point through every edit. It's lifted by a distance, `x`, Tab, Esc or erasing that point.
- Undo puts the pen and the mark back where they were. It doesn't reach back past the start of a session.
- Letters follow the order in which points were drawn, so they can shift when a fitting is added or removed.

### Measuring
- An open end has no allowance, so its distance is measured to the end of the pipe.
- A distance between points that aren't on one straight pipe is along one axis, and its direction is asked for. A distance of 0 says that they're level.
- A distance that leaves a drawn pipe no length is refused.
- A measurement stays at the points where it was taken. Pipe that's drawn on past one needs its own distance, and the old end is shown as `+`.
- After `t`, if the typed distance lies along one piece, the picture and the list both highlight all of that piece, and `<`, `>` and `+` go by it. That lasts until the pen or the mark moves. If the distance is only part of the piece, `+` stretches that part.

### Typing and questions
- Lengths are exact to a tenth of a millimeter or a sixteenth of an inch. Anything finer is refused and not rounded, and so is anything over 4,294,967,295 of those.
- A paste, or any digit or sign that isn't a command, starts a distance. It's read whole or refused, so `.75` has to be typed as `0.75` or `3/4`.
- Once a distance or a figure has been started, a key that has no other use there, such as Tab or Left, shows in it as `?`. The entry is refused until Backspace has removed that. Ctrl-C, Ctrl-Z and Ctrl-L still quit, suspend and redraw.
- Once Backspace has emptied a distance, the Backspaces that directly follow erase nothing, and the screen says why. After any other key or a paste, Backspace erases pipe again. With a modifier, such as Ctrl, it erases a character but never pipe.
- At the questions of quitting and of replacing a distance, only Enter confirms. A paste, or any other key but Ctrl-C, only goes back, and leaves the mark. With no file, `q` asks only if some pipe is drawn, and also from the sheet and the list of keys.
- The question of replacing a distance comes after any about direction, and isn't asked of one that's refused or unchanged. The same length in the opposite direction is a different distance, unless it's 0. If the two run opposite ways, the question names both directions.

### Sizes
- `<` and `>` go by the piece that's highlighted in the screen's list, even while a mark is set, and say which that was. They're refused if there's no such size or no pipe. An edit that's refused because two sizes would meet names both.
- On blank paper, new pipe takes the size that was last chosen in `f` or erased.
- A coupling at the end of a pipe has that pipe's size, so erasing one side of a reducer leaves a coupling.
- With several sizes, the van list goes by elbows, tees, valves, couplings, reducers and pipe, each largest first. A size's pipe total says if any of its own pieces aren't ready. The screen counts fittings by kind alone.

### Figures
- Figures belong to one job, and a new job starts from the typical ones. A changed figure is kept while it's out of use.
- Choosing another pipe is refused while the job has several sizes. Otherwise it resets even the figures that are out of use, and says so if I had changed any. Once a job has measurements, its unit can't change.
- Either side of a coupling starts at 1 mm in copper, and 5 mm or 1/4 in in steel. Either side of a reducer starts at 5 mm or 1/4 in. A reducing tee's run starts at the typical tee run of its branch's size, and its branch at the typical tee branch of its run's size.
- `f` and the sheet list five figures for each size in the job, and then those of the reducing tees, couplings and reducers that it has. That includes the coupling for any piece that's longer than the stock, even one that can't be made. The stock length has no size, and the sheet lists it last, unless it's 0.
- Enter, Up or Down sets a figure that's been typed, and Esc drops it. If setting it adds or removes a coupling's row, the highlight keeps to its figure.

### The sheet
- A sheet that's NOT READY still prints. It lists the missing distances, then the pieces that are too short or can't be made, and then those that meet, each in the cut list's order. The screen names the first problem.
- A piece that's too short stays in the sketch, and is flagged. Pieces that meet aren't refused or joined, and change neither the cut list nor the van list. Nothing is said of them while any piece has no distance.
- From a made-up piece's first letter on, each length is as long as it can be while those after it still go fully into their fittings. If no lengths would, its cut is `can't make`, and it adds no pipe or couplings to the van list.
- On the screen and the sheet, a deduced number that spans a `+` is written as `A-D (2000)`, and a `?` never has letters. The pen and the mark don't count as a `+`. A number is left out if its letters don't fit, but they never cost a run its clear sketch: if nothing else makes room, the sheet doubles every pipe as often as that takes.
- With several sizes, each section has its size beside it once, as in `Ø15`, where no other section's pipe is as near. The screen shows those that fit.
- A sketch is clear if no fitting, end or `+` is hidden, no piece lies over another along the same line, and no letter, distance or section's size is left out. Crossings are fine.
- A sketch that's clear, at up to three times its size, is printed as drawn. Otherwise the sheet draws some pipes longer, and none shorter, and keeps it compact. If that doesn't clear it, the sheet keeps the stretches that helped, and names each point that's still hidden and each piece that still lies over another. A job always prints the same way, and the drawing on the screen and the saved job don't change.
- A number that's cut off by the screen's edge is marked with an ellipsis.

### Saving and quitting
- A file that lacks any of its parts, or has null for one, is damaged. An empty list is fine.
- A file from before there were sizes opens with its one size, and one from before there were stock lengths opens with 0. Either is only rewritten once the job changes.
- While saving fails, a warning stays at the foot of the screen, and the save is tried again.
- Once the job has changed, even if that was undone, quitting in any way checks its file, and writes a deleted one again. If that last save fails, or another program has changed the file, I'm told, the sheet is printed and the exit code is 1. Otherwise Ctrl-C exits with 130. The file of a job that I only looked at isn't checked.
- If the sheet can't be printed, the exit code is 1. It then goes to standard error, unless the job is safe in its file.
