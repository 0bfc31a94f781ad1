# Notes

## Rules that must always hold
1. Each cut plus the allowances of the very fittings at its ends comes to exactly what I measured. So do a made-up piece's lengths, with the couplings between them.
2. Lines that merely cross in the picture are never joined.
3. A distance that my measurements don't settle is asked for, and never taken from how long I drew it. One that they do settle isn't asked for.
4. Measurements that can't all be true are refused, and never averaged or dropped.
5. I'm never told to cut a piece, or a length of one, that's too short to go into its fittings, by its own size's socket depth.
6. Every pipe goes into a socket of its own size, and the van list has exactly those fittings.
7. An edit leaves my other measurements, valves and couplings where they were.
8. A sheet is never ready to cut if two of its pieces meet. Only my measurements decide that, never how long I drew a pipe.
9. A damaged file is never read as a job, and never overwritten.
10. Clearing the printed sketch changes no pipe's direction, no joint and no number.
11. A piece's size changes only when I change it. Changing one alters no distance.
12. With a stock length set, no length that I'm told to cut is longer than it.
13. A distance that I typed is never replaced by another unless I confirm it.
14. Every distance in the sketch is true of the two points that it appears to belong to.
15. If I quit after changing a job that has a file, either the job is in that file or I'm told that it isn't.

## Other rules
- An open end has no allowance, so its distance is measured to the end of the pipe.
- Only elbows, tees, straight valves, couplings and reducers are used. A cross, a three-way corner, a valve or a coupling on a turn, or both at one point, is refused.
- A section is all the pipe that's linked through elbows, valves and the runs of tees, and it has one size. An edit is refused if two sizes would meet anywhere but at a reducer or a tee's branch, and the message names both.
- `<` and `>` go by the piece that's highlighted in the screen's list, even while a mark is set, and say which that was. They're refused if there's no such size or no pipe.
- After `t`, if the typed distance lies along one piece, the picture and the list both highlight all of that piece, and `<`, `>` and `+` go by it. That lasts until the pen or the mark moves. If the distance is only part of the piece, `+` stretches that part.
- New pipe takes the size that it's drawn from. On blank paper, that's the size that was last chosen in `f` or erased.
- A coupling at the end of a pipe has that pipe's size, so erasing one side of a reducer leaves a coupling.
- A job is one connected run, so erasing a step that would split it is refused.
- `j` joins only where the pen has come back to a pipe in all three directions, and only if the measurements allow it. If both points have a valve, or both have a coupling, the two become one.
- Pieces that meet are listed in the cut list's order, after any that are too short, and the screen names the first of those problems. Nothing is said of them while any piece has no distance. They aren't refused or joined, and the cut list and the van list don't change.
- A distance between points that aren't on one straight pipe is along one axis, and its direction is asked for. A distance of 0 says that they're level.
- A distance that contradicts the others, or leaves a drawn pipe no length, is refused.
- Before a distance replaces a different one that I typed, I'm asked, after any question about direction. Enter replaces it. A paste, or any other key but Ctrl-C, only goes back to the sketch, and leaves the mark. One that's refused or unchanged gets no question.
- The same length in the opposite direction is a different distance, unless it's 0. If the two run opposite ways, the question names both directions.
- A measurement stays at the points where it was taken. Pipe that's drawn on past one needs its own distance, and the old end is shown as `+`.
- The mark stays at its point through every edit. It's lifted by a distance, `x`, Tab, Esc or erasing that point. Undo puts the pen and the mark back where they were.
- Erasing an end erases the measurements to it, and says so.
- Lengths are exact to a tenth of a millimeter or a sixteenth of an inch. Anything finer is refused and not rounded, and so is anything over 4,294,967,295 of those.
- A paste, or any digit or sign that isn't a command, starts a distance. It's read whole or refused, so `.75` has to be typed as `0.75` or `3/4`.
- Once a distance or a figure has been started, a key that has no other use there shows in it as `?`, and the entry is refused until Backspace has removed that. Ctrl-C, Ctrl-Z and Ctrl-L still quit, suspend and redraw. Ctrl-H is Backspace everywhere.
- Once Backspace has emptied a distance, the Backspaces that directly follow erase nothing, and the screen says why. After any other key or a paste, Backspace erases pipe again.
- A piece that's too short is kept in the sketch and flagged. A sheet with a missing distance or such a piece still prints, headed NOT READY.
- A piece whose cut is longer than the stock length is made up from as few lengths as possible, joined by couplings of its own size. From its first letter on, each length is as long as it can be while those after it still go fully into their fittings, as in `2993 + 15`.
- If no lengths of stock would all go into their fittings, the piece's cut is `can't make` and the sheet is NOT READY. It's listed among the pieces that are too short, and adds no pipe or couplings to the van list.
- Allowances belong to one job, and a new job starts from the typical ones. Choosing another pipe is refused while the job has several sizes. Otherwise it resets the stock length and all the allowances, even those that are out of use, and says so if she had changed any. Once a job has measurements, its unit can't change.
- Either side of a coupling starts at 1 mm in copper, and 5 mm or 1/4 in in steel. Either side of a reducer starts at 5 mm or 1/4 in. A reducing tee's run starts at the typical tee run of its branch's size, and its branch at the typical tee branch of its run's size.
- `f` and the sheet list five figures for each size in the job, and then those of the reducing tees, couplings and reducers that it has. That includes the coupling for any piece that's longer than the stock, even one that can't be made. The stock length comes last, with no size, and the sheet leaves it out if it's 0. A changed figure affects no other, and is kept while it's out of use.
- With several sizes, the van list goes by elbows, tees, valves, couplings, reducers and pipe, each largest first. A size's pipe total says if any of its own pieces aren't ready. The screen counts fittings by kind alone.
- With several sizes, each section has its size beside it once, as in `Ø15`, where no other section's pipe is as near. The screen shows those that fit.
- Enter, Up or Down sets an allowance that's been typed, and Esc drops it. Until then, Left and Right show as `?` and don't change the pipe. If that adds or removes a coupling's row, the highlight keeps to its figure.
- On the screen and the sheet, a number alone is the distance between the points on either side of it. One whose pipe runs through a `+` has its letters, as in `A-D 2000` or `A-D (2000)`, and is left out if they don't fit. A `?` has none. The pen, the mark and a point that the line only passes behind don't count.
- A sketch is clear if no fitting or end is hidden, no piece lies over another along the same line, and no letter, distance or section's size is left out. A point that was measured to, shown as `+`, counts as an end. Crossings are fine.
- A sketch that's clear, at up to three times its size, is printed as drawn. Otherwise the sheet draws some pipes longer, and none shorter, and keeps it compact. A job always prints the same way, and the drawing on the screen, the saved job and the letters don't change.
- The letters on its numbers never cost a run its clear sketch. If nothing else makes room for them, every pipe is drawn twice as long, as often as that takes.
- If a sketch can't be cleared, the sheet keeps the stretches that helped. It names each fitting or end that's still hidden, and each piece that still lies over another.
- Letters follow the order in which points were drawn, so they can shift when a fitting is added or removed.
- A job is saved only if a file is named. Without one, `q` asks first if any pipe is drawn, also from the sheet and the list of keys. Enter prints and quits. A paste, or any other key but Ctrl-C, only goes back.
- Ctrl-C prints nothing and exits with 130, but a job that has a file is saved. Undo doesn't reach back past the start of a session.
- While saving fails, a warning stays at the foot of the screen, and the save is tried again.
- A file that lacks any of its parts, or has null for one, is damaged. An empty list is fine. A file from before there were sizes opens with its one size, and one from before there were stock lengths opens with 0. Either is only rewritten once the job changes.
- A file that another program changed meanwhile is never overwritten. If the last save fails, the sheet is printed and the exit code is 1.
- Once the job has changed, even if that was undone, quitting in any way looks at the file again. A deleted one is written again, and one that another program changed counts as a failed save. The file of a job that I only looked at isn't checked.
- If the sheet can't be printed, the exit code is 1. It then goes to standard error, unless the job is safe in its file.
