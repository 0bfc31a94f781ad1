# Reviews

## 2027-01-09, after the stock length ticket
**I found no bug.** In the built program, I tried the following. ⏎ is Enter, and spaces aren't typed.
- 2,000 random sessions with stock lengths, in both units, on terminals from 1 by 1 to 200 by 60. A separate calculation from each saved job agreed with the sheet's allowances, cuts, couplings and pipe totals, over 7,420 made-up pieces. `--print` always gave the same sheet.
- Cuts at and just over one and two stock lengths, made-up pieces at tees and reducers, and the highlight after `t`.
- 6,600 runs of up to 20 pieces, which all printed clear, and 2,000 tangles on a grid, where loops may close, which all printed. A job of 3,000 pieces prints in 0.3 s.
- 31 odd ways to type a length. Each was read rightly or refused.
- Files that were empty, cut short, doubled, older, newer, linked or piped in, a missing folder, a full disk for the sheet, two programs on one file, signals and a terminal that's closed.

### For the owner to decide
These aren't bugs, and most are in README.md or NOTES.md, but each could hurt a user. The worst is first.
1. **A distance typed after a refused step replaces the one before.** In `e1000⏎ v u300⏎`, `u` is refused because of the valve, and the first digit clears that warning. The prompt does name A and B, but if she isn't looking, A-B becomes 300 and the sheet is ready with a cut of 280. Likewise, correcting a distance twice after `t` can change another piece: `w500⏎ c w700⏎ c w300⏎ t t 710⏎ 720⏎` leaves B-C at 710, and makes A-B 720. Should it say so when a typed distance is replaced?
2. **Near misses are ready to cut.** `e1000⏎ u100⏎ n300⏎ w500⏎ d99⏎ s600⏎` puts two 22 mm pipes 1 mm apart between centers, with no warning. With `d100`, it's NOT READY.
3. **Choosing another pipe drops the stock length.** With 3000 set, Right in `f` and then `e7400⏎` gives one cut of 7400. The ticket asks for the reset, but the message speaks only of "your allowances".
4. **Ctrl-C without a file loses the job at once,** though `q` asks first. `e100⏎` and Ctrl-C prints nothing.
5. **A file that's deleted or replaced after her last change isn't noticed.** Type `e100⏎` in a job with a file, wait a second, and remove the file or copy another job over it. `q` then exits with 0 and no warning, and the job is in no file. After the removal, Ctrl-C doesn't save it again either, and prints nothing.
6. **A last length can be all socket.** With a stock length of 3000, `e3010⏎` is `2993 + 15`, and the 15 is wholly inside its coupling, so the open end has no pipe to connect to. `u500⏎ e3025⏎ d500⏎` has `2969 + 30`, so the coupling touches the elbow. This bears on the open question in NOTES.md.
7. **A threaded loop is ready with no union.** In DN15, `e1000⏎ n500⏎ w1000⏎ s j` lists four elbows, which can't all be screwed up. README.md says so, but the sheet doesn't.
8. **A changed digit in a file is taken as measured.** Changing 74000 to 14000 prints a ready sheet with 1400 for 7400.

## 2027-01-09, a second review
**I found one bug, in the sketch. I found no wrong cut or fitting.** ⏎ is Enter, ⌫ is Backspace, and spaces aren't typed.

### Bug: the sketch writes a whole piece's distance between two points that are another distance apart
Type `eee2000⏎ w m w 300⏎`, and then `q⏎`. That's a pipe of 2000, with 300 measured between two points along it. Taking two valves out of a measured run gives the same sheet: `e v e300⏎ v e m www 2000⏎ e v e v`. The sheet is ready, and it has this sketch, as do the screen and `--print`:

    A
    ○⣄⡀
     ⠈⠙⠳⢦⣄⡀ B
         ⠈⠙⠳+⣄⡀
             ⠈⠙2000 C
                 ⠈⠙⠳+⣄⡀
                     ⠈⠙⠳⢦⣄⡀ D
                         ⠈⠙⠳○

- **What it did:** B to C is dimensioned 2000, and nothing in the sketch says that this is A to D. The cut list's A-D of 2000 is right, and so is `B to C: 300 east` under ALSO MEASURED.
- **The right answer:** B to C reads as 300, or has no number, and the 2000 plainly belongs to A-D. SPEC.md asks for a dimensioned sketch, and the key calls `+` "measured to here". Elsewhere, a number between two such points is their distance: `e700⏎ e2000⏎ e300⏎` prints the same 2000 in the same place, and there B to C really is 2000.
- **One `+` is enough.** In `ee2000⏎ u500⏎ d w m e u 500⏎ u`, a height is measured from partway along the pipe. The sketch has 2000 between A and that point, B, just as `e2000⏎ e300⏎` does. But the 2000 is A-C, and no measurement determines A to B.

### What I tried
All of this was in the built program, and is where the first review didn't look.
- About 3,000 generated runs with tees, valves, couplings, reducers, three sizes and random figures. Each fitting on the van list agreed with a separate count, by kind and size. With a stock length of 0, 2,960 of them were also printed by the program from before stock lengths, and every sheet was the same.
- 28,000 more runs of 20 to 40 pieces, drawn with up to 30 steps a piece or measured in many parts. None took a second to print.
- 600 random sessions with marks, joins and erasing. Undoing everything left blank paper, redoing it gave the same file and sheet, and so did opening the file again.
- About 35 odd key sequences and pastes, the screen in tmux, and numbers at the edge of a terminal that's being narrowed.
- A file's mode and owner, dangling links, odd names, reformatted JSON, a folder that's renamed in use, a lock that's held, and `kill -9` while typing, which lost one step in 100.

### For the owner to decide
These aren't bugs, and follow on from the eight above.

9. **Keys that are ignored in a distance join two numbers into one.** If she forgets Enter, `e800 u450⏎` is refused. But with the arrows, `→800 ↑450⏎` is one piece of 800450, and is ready. In inches, `→12 ↑6⏎` is 126. Tab, Left, Delete and Ctrl-U do the same. So does Backspace on a terminal that sends Ctrl-H for it, where `1209⌫0` is 12090. The prompt does show the digits. Should such a key get the distance refused?
10. **Holding Backspace goes on from the digits to the pipes.** Open the saved job `u800⏎ e2000⏎ d450⏎`, and type `46` and six ⌫. All three pieces are erased, and that's saved. `z` brings them back, but `q` doesn't ask, and then they're gone.
11. **A capital letter is ignored without a word.** With Caps Lock on for the second step, `e1200⏎ U300⏎` makes A-B 300, and is ready. This is point 1 without even a warning.
12. **Clearing a sketch of up to 20 pieces has no time limit.** One with 353 measurements, each of many kilometers, took 200 s to print. No likely job came near that.
