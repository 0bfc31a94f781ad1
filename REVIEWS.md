# Reviews

## 2027-01-09, after the stock length ticket
**I found no bug.** In the built program, I tried the following. ⏎ is Enter, and spaces aren't typed.
- 2,000 random sessions with stock lengths, in both units, on terminals from 1 by 1 to 200 by 60. A separate calculation from each saved job agreed with the sheet's allowances, cuts, couplings and pipe totals, over 7,420 made-up pieces. `--print` always gave the same sheet.
- Cuts at and just over one and two stock lengths, made-up pieces at tees and reducers, and the highlight after `t`.
- 6,600 runs of up to 20 pieces, which all printed clear, and 2,000 tangles on a grid, where loops may close, which all printed. A job of 3,000 pieces prints in 0.3 s.
- 31 odd ways to type a length. Each was read rightly or refused.
- Files that were empty, cut short, doubled, older, newer, linked or piped in, a missing folder, a full disk for the sheet, two programs on one file, signals and a terminal that's closed.

### For the owner to decide
These aren't bugs, and most are in README.md or NOTES.md, but each could hurt a user. The worst is first.
1. **A distance typed after a refused step replaces the one before.** In `e1000⏎ v u300⏎`, `u` is refused because of the valve, and the first digit clears that warning. The prompt does name A and B, but if she isn't looking, A-B becomes 300 and the sheet is ready with a cut of 280. Likewise, correcting a distance twice after `t` can change another piece: `w500⏎ c w700⏎ c w300⏎ t t 710⏎ 720⏎` leaves B-C at 710, and makes A-B 720. Should it say so when a typed distance is replaced?
2. **Near misses are ready to cut.** `e1000⏎ u100⏎ n300⏎ w500⏎ d99⏎ s600⏎` puts two 22 mm pipes 1 mm apart between centers, with no warning. With `d100`, it's NOT READY.
3. **Choosing another pipe drops the stock length.** With 3000 set, Right in `f` and then `e7400⏎` gives one cut of 7400. The ticket asks for the reset, but the message speaks only of "your allowances".
4. **Ctrl-C without a file loses the job at once,** though `q` asks first. `e100⏎` and Ctrl-C prints nothing.
5. **A file that's deleted or replaced after her last change isn't noticed.** Type `e100⏎` in a job with a file, wait a second, and remove the file or copy another job over it. `q` then exits with 0 and no warning, and the job is in no file. After the removal, Ctrl-C doesn't save it again either, and prints nothing.
6. **A last length can be all socket.** With a stock length of 3000, `e3010⏎` is `2993 + 15`, and the 15 is wholly inside its coupling, so the open end has no pipe to connect to. `u500⏎ e3025⏎ d500⏎` has `2969 + 30`, so the coupling touches the elbow. This bears on the open question in NOTES.md.
7. **A threaded loop is ready with no union.** In DN15, `e1000⏎ n500⏎ w1000⏎ s j` lists four elbows, which can't all be screwed up. README.md says so, but the sheet doesn't.
8. **A changed digit in a file is taken as measured.** Changing 74000 to 14000 prints a ready sheet with 1400 for 7400.
