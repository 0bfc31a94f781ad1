# Isometric Pipe Sketch
This program turns a few tape measurements into pipes that fit. You draw a pipe run on slanted grid paper in your terminal, and type the distances that you know between centers. It chooses the elbows and tees, deduces the distances that it can, asks for the rest, and subtracts the room that each fitting takes. Then it prints a sheet with a dimensioned sketch, a cut list and the fittings to fetch from the van.

## Your first job
You need a UTF-8 terminal, and 80 by 24 or more is best. Build the program, and start a new job:

    stet build
    tmp/main boiler.json

1. Press `u` to draw a riser. Type `800` and press Enter to give its length in millimeters.
2. Press `m` to mark its top, and `e` `v` `e` to draw a run to the east with a valve in it. Type `2000` and Enter for the whole run, from the mark.
3. Press `w` to go back to the valve. Type `450` and Enter for the part after it.
4. Press `q` to quit, which prints this sheet.

```
PIPE SKETCH: 22 mm copper. Lengths in millimeters. Not to scale.

 B
 ●⣄⡀
 ⣿⠈(1550)
800   ⠈⠙⠳⋈⣄⡀
 ⣿       C⠈⠙450⡀ D
 ○            ⠈⠙⠳○
 A

North is up and to the right, and east is down and to the right.
● elbow or tee   ⋈ valve   ○ open end   + measured to here   ( ) deduced

ALSO MEASURED
  B to D: 2000 east

CUT LIST
  Piece  Runs  Centers  Less      Less       CUT
  A-B    up        800  0 open    12 elbow   788
  B-C    east     1550  12 elbow  20 valve  1518
  C-D    east      450  20 valve  0 open     430

FROM THE VAN
  1 elbow
  1 valve
  2736 mm of 22 mm copper pipe, plus waste

ALLOWANCES USED (check them against your fittings)
  elbow 12, tee run 12, tee branch 12, valve 20, socket depth 15
```

The job is saved in boiler.json as you work, so the same command carries on with it, and `tmp/main --print boiler.json` prints its sheet again. Add `> sheet.txt` to either one to put the sheet in a file. If you name no file, the job isn't saved.

## Before you cut
- **The built-in allowances are only typical.** Press `f` and check them against your own fittings. Choosing another pipe there resets them all, and the stock length too.
- **Don't cut from a sheet that's headed NOT READY.** A distance is missing, a piece is too short or can't be made from stock, or two pieces would meet without being joined, as in a loop that you forgot to close with `j`.
- **Near misses aren't checked.** Two pieces meet only if your measurements put their center lines through a common point, ends included, other than a fitting that they share. Pipes whose centers are 1 mm apart get no warning.
- **Unions aren't on the list.** Add your own where a threaded loop needs one to be screwed together.
- **A made-up piece can end in a length that's all socket.** With a stock length of 3000, a piece of 3010 between open ends is `2993 + 15`, and the 15 is wholly inside its coupling.
- **Read a number in the sketch as the distance between the points on either side of it.** One that spans a `+`, which is a point that you measured to, has its letters, as in `A-D 2000`. A number stays alone where its pipe only passes behind another pipe's point, and the line is broken there.
- **A crowded sketch can hide things.** The sheet draws pipes longer where it needs to, so that any run of up to 20 pieces without a closed loop comes out clear. Other runs get a quick try, and notes under the sketch say what's still hidden. On the screen, nothing is pulled apart for you.
- **A number that was changed in a job's file is taken as measured.** A file is refused if it's damaged, but not if it still holds a whole job.

## The keys
| Key | What it does |
|-|-|
| `n` `s` `e` `w` `u` `d` | These steer the pen, as do PgUp, PgDn and the arrows. It follows pipe, or draws it if there's none. |
| Digits, Enter | These set the highlighted distance. Type `1200` or `87.5` in millimeters, and `14 3/8` or `2' 6 1/2` in inches. |
| `m` | This marks a point. Steer to any other, and type the distance between them. |
| Tab, `t`, `x` | These go to the next missing distance, go to the next typed one, and erase a typed one. |
| `v`, `c` | These add or remove a valve or a coupling. Between two sizes, a coupling is a reducer. |
| `j` | This joins the pipe that the pen has come back to in all three directions. |
| `<`, `>` | These make the highlighted piece's section one size smaller or larger. |
| Backspace, `+` | These erase a step, and stretch a pipe on the paper. Ctrl-H is Backspace too. |
| `z`, `y` | These undo and redo. |
| `f` | This chooses the pipe, and with it the unit, and changes the allowances and the stock length. |
| `p`, `?` | These show the sheet and the keys. |
| `q` | This prints the sheet and quits. If the job has no file, it asks first. |
| Ctrl-C | This quits at once, with no sheet, so a job that has no file is lost. |

Before a distance replaces a different one that you typed, you're asked, and Enter confirms. **Backspace at that question only goes back, and the next one erases pipe,** so don't hold it down there. If you do, `z` brings the pipe back.

## Several sizes, and long pieces
A job can mix the three sizes of its kind of pipe. A *section* is all the pipe that's linked through elbows, valves and the runs of tees, and it has one size. So the size changes only at a tee's branch or at a reducer, and an edit that would have two sizes meet anywhere else is refused. In a new job, `e` `600` Enter, `e` `400` Enter, `w` `d` `300` Enter, `<` gives you a 15 mm branch off a 22 mm main.

The last figure in `f` is the *stock length* that your pipe comes in, which starts at 0 for no limit. A piece whose cut is longer is made up from as few lengths as possible, joined by couplings of its own size. Those are on the van list, but aren't drawn. In a new job, `f` Up `3000` Enter Esc, `e` `7400` Enter gives you a cut of `2 × 3000 + 1396`. The lengths go from the piece's first letter, and only the last has to be cut, unless it would then be too short for its fittings.

## What's proved
These hold for every job that the program accepts. The proofs cover what it works out from your sketch. **Getting from your keys to that sketch, and from the answers to the screen and the sheet, is only tested.**

**Cuts**
- The cut list has every straight stretch between two fittings or ends, once and in its own size, and nothing else.
- Each cut plus its two allowances is exactly the distance between centers that your measurements determine.
- Each allowance is the job's own figure for that very fitting, in its sizes. Changing one figure changes no other.
- A measured piece is called too short exactly when it can't go fully into its fittings, by its own size's socket depth.

**Stock lengths**
- With a stock length set, no length to cut is longer than it. Only a piece whose cut is longer is made up, and with 0, none is.
- A made-up piece's lengths, couplings and allowances come to exactly its distance, and each length goes fully into its fittings.
- No fewer lengths would do, and a piece gets `can't make` only if no lengths would do.
- Only the last length has to be cut, unless it's already as short as its fittings allow. Which others are then shortened is only tested.

**Fittings**
- Each point gets the elbow, tee, valve or coupling that has its shape, with a socket of each pipe's own size. A shape or a mix of sizes is refused only if no fitting has it.
- On the van list, each point's item is counted once, and so is each coupling between lengths. **That each point's fitting becomes the right item, in the right sizes, is only tested.** So are the pipe totals and the screen's count.

**Measurements**
- A distance gets a number exactly when your measurements determine it, however long the pipes were drawn.
- You're asked about a piece exactly when its distance isn't determined. Which part of it you're asked for is only tested.
- Measurements that contradict each other are refused, and no others are called contradictory.
- The check that your measurements leave every pipe some length never gives a wrong answer. That it's run on the right stretches of pipe, and that a job that fails it is refused, are only tested.
- Once every piece has its distance, two pieces are found to meet exactly when your measurements put their center lines through a common point. Pieces that share a fitting aren't compared, and it's only tested that they meet nowhere else.

**Drawing and editing**
- Steering never joins pipes. Only `j` joins two points, and only if they're drawn at the same place in all three directions.
- Drawing, joining, erasing, stretching, measuring and adding a valve or a coupling leave your other valves, couplings and measurements at their points. But erasing an end also erases what was at that end, and joining two points drops a distance of 0 between them.
- Entering a distance keeps every one that you typed before, and only the question of replacing one can do otherwise. That it's asked just when it should be, and that only Enter confirms, are only tested.
- New pipe has the size of a pipe that it's drawn from. Only `<`, `>` and choosing another pipe change a size, and that alters no distance. Finding the section to resize is only tested.
- A change that's refused leaves the job as it was. Refusing one that would split the run is only tested.

Two more rules are checked each time, as the program runs. Every loop has to close on the paper. And when the sheet draws pipes longer, no piece, fitting, letter or number may change. Arithmetic and indexes are also checked then, where they aren't proved.

## What's only tested
Reading what you type, undo and redo, and all that's written on the screen and the sheet are only tested, including the NOT READY heading. So is the picture: that lines touch only where they're joined, that each number is on its own pipe, and that a run of up to 20 pieces comes out clear. For most of these, the tests type random sessions into both the program and a slow, separate model of it, and compare the two.

Saving is only tested too, with failing disks, damaged files, older files and two programs that save at once. The built-in allowances are compared with each pipe's size, and nothing checks them against real fittings.

`stet prove --thorough` runs the proofs, and `stet test --thorough --scripts` runs the tests. NOTES.md has the rest of the program's rules.
