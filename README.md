# Isometric Pipe Sketch
Draw a pipe run on slanted grid paper in your terminal, type the distances you know between centers, and get the length to cut for each piece. The program chooses elbows and tees, deduces the distances it can, asks for the rest, and subtracts the room each fitting takes.

`stet build` builds it as tmp/main. It needs a UTF-8 terminal, and is best at 80 by 24 or more.

    tmp/main                             # sketch, and print the sheet when you quit
    tmp/main boiler.json > sheet.txt     # also keep the job in a file, to carry on later
    tmp/main --print boiler.json         # print that job's sheet again

Try `u` `800` Enter, then `m` `e` `v` `e` `2000` Enter, then `w` `450` Enter, and `q` Enter. That's a riser, a valved run with its overall length, and the part after the valve. The sheet includes:

     B
     ●⣄⡀
     ⣿⠈(1550)
    800   ⠈⠙⠳⋈⣄⡀
     ⣿       C⠈⠙450⡀ D
     ○            ⠈⠙⠳○
     A

    CUT LIST
      Piece  Runs  Centers  Less      Less       CUT
      A-B    up        800  0 open    12 elbow   788
      B-C    east     1550  12 elbow  20 valve  1518
      C-D    east      450  20 valve  0 open     430

    FROM THE VAN
      1 elbow
      1 valve
      2736 mm of 22 mm copper pipe, plus waste

| Key | What it does |
|-|-|
| `n` `s` `e` `w` `u` `d` | Steers the pen, as do PgUp, PgDn and the arrows. It follows pipe, or draws it if there's none |
| Digits, Enter | Sets the highlighted distance: `1200` or `87.5` in millimeters, `14 3/8` or `2' 6 1/2` in inches. Before it replaces one that you typed, it asks, and Enter confirms |
| `m` | Marks a point. Steer to any other, and type the distance between them |
| Tab, `t`, `x` | Goes to the next missing distance, goes to the next typed one, erases a typed one |
| `v`, `j` | Adds or removes a valve, joins the pipe that the pen has come back to |
| `c` | Adds or removes a coupling. Between two sizes, it's a reducer |
| `<`, `>` | Makes the highlighted piece's section one size smaller or larger |
| Backspace, `+` | Erases a step, stretches a pipe on the paper. Once Backspace has emptied a distance, it erases nothing until you press another key, such as Esc |
| `z`, `y` | Undoes, redoes |
| `f` | Chooses the pipe, and with it the unit, and changes the allowances and the stock length. The pipe can be chosen only while the job has one size |
| `p`, `?`, `q` | Shows the sheet, shows the keys, prints the sheet and quits. With no file, `q` asks first, and Enter confirms |

While you type a distance or a figure, a key that has no use there, such as Tab, shows as `?`. The entry is refused until you remove that with Backspace. Ctrl-H is Backspace too. At the question of replacing a distance, Backspace only goes back, and the next one erases pipe.

If you quit after changing a job that has a file, the file is checked. One that was deleted is written again. One that another program changed is left alone, and then you're told, the sheet is printed and the exit code is 1.

A job can mix the three sizes of its kind of pipe. A *section* is all the pipe that's linked through elbows, valves and the runs of tees, and it has one size. So the size changes only at a tee's branch or at a reducer, and an edit that would have two sizes meet anywhere else is refused. Try `e` `600` Enter, `e` `400` Enter, `w` `d` `300` Enter, `<` `s` `200` Enter, for a 15 mm branch off a 22 mm main:

    A
    ○⣄⡀ Ø22
     ⠈⠙600⡀ B
         ⠈⠙⠳●⣄⡀
            ⣿⠈⠙400⡀ C
           300   ⠈⠙⠳○
        Ø15 ⣿
          ⣀⣤●
    E ⣀200⠉ D
    ○⠛⠉

    FROM THE VAN
      1 elbow, 15
      1 tee, 22 with 15 branch
      982 mm of 22 mm copper pipe, plus waste
      470 mm of 15 mm copper pipe, plus waste

The last figure in `f` is the *stock length*, which starts at 0 for no limit. A piece whose cut is longer is made up from as few lengths as possible, joined by couplings of its own size. Those are on the van list, but aren't drawn. Try `f` Up `3000` Enter Esc, then `u` `900` Enter, `e` `7400` Enter, `d` `500` Enter:

      Piece  Runs  Centers  Less      Less                  CUT
      A-B    up        900  0 open    12 elbow              888
      B-C    east     7400  12 elbow  12 elbow  2 × 3000 + 1372
      C-D    down      500  12 elbow  0 open                488

The lengths go from the piece's first letter, and only the last has to be cut. **If that would leave the last too short for its fittings, it takes what it needs from the one before,** so 3010 between open ends is `2993 + 15`. If no lengths of stock would go into their fittings, the sheet is NOT READY.

**The built-in allowances are only typical.** Check them against your own fittings with `f` before you cut.

Once every piece has its distance, the sheet is headed NOT READY if two pieces would meet without being joined, as in a loop that you forgot to close with `j`. They meet if your measurements put their center lines through a common point, ends included, other than a fitting that they share. **Only center lines count, so near misses aren't checked.**

In the sketch, a number alone is the distance between the two points on either side of it. One that spans a `+`, which is a point that you measured to, has its letters, as in `A-D 2000`. A number stays alone where its pipe only passes behind another pipe's point.

The sheet draws pipes longer by itself where its sketch would otherwise hide a fitting or an end, lay one piece over another, or leave out a letter, a distance or a section's size. **Any run of up to 20 pieces without a closed loop comes out clear.** Other runs get a quick try, and notes under the sketch say what's still hidden. Your own drawing doesn't change.

**Unions aren't on the list.** Add your own where a threaded loop needs one to be screwed together.

## What's proved
These hold for every job that the program accepts. The proofs cover what it works out from your sketch. **Getting from your keys to that sketch, and from the answers to the screen and the sheet, is only tested.** That includes reading what you type, undo and redo, the NOT READY heading, the numbers in messages and the order of lists.

**Cuts**
- The cut list has every straight stretch between two fittings or ends, once and in its own size, and nothing else.
- Each cut plus its two allowances is exactly the distance between centers that your measurements determine.
- Each allowance is the job's own figure for that very fitting, in its sizes. Changing one figure changes no other.
- A measured piece is called too short exactly when it can't go fully into its fittings, by its own size's socket depth.

**Stock lengths**
- With a stock length set, no length to cut is longer than it. Only a piece whose cut is longer is made up, and with 0, none is.
- A made-up piece's lengths, couplings and allowances come to exactly its distance, and each length goes fully into its fittings.
- No fewer lengths would do, and a piece gets `can't make` only if no lengths would do.
- Only the last length has to be cut, unless it's already as short as its fittings allow. Which others are then shortened is only tested, and so is writing equal ones as `2 × 3000`.

**Fittings**
- Each point gets the elbow, tee, valve or coupling that has its shape, with a socket of each pipe's own size. A shape or a mix of sizes is refused only if no fitting has it.
- On the van list, only the counting is proved: each point's item is counted once, and so is each coupling between lengths. **That each point's fitting becomes the right item, in the right sizes, is only tested.** So are the pipe totals and the screen's count.

**Measurements**
- A distance gets a number exactly when your measurements determine it, however long the pipes were drawn.
- You're asked about a piece exactly when its distance isn't determined. Which part of it you're asked for is only tested.
- Measurements that contradict each other are refused, and no others are called contradictory.
- The check that your measurements leave every pipe some length never gives a wrong answer. That it's run on the right stretches of pipe, and that a job that fails it is refused, are only tested.
- Once every piece has its distance, two pieces are reported as meeting exactly when your measurements put their center lines through a common point. Pieces that share a fitting aren't compared, and it's only tested that they meet nowhere else.

**Drawing and editing**
- Steering never joins pipes. Only `j` joins two points, and only if they're drawn at the same place in all three directions.
- Drawing, joining, erasing, stretching, measuring and adding a valve or a coupling leave your other valves, couplings and measurements at their points. But erasing an end also erases what was at that end, and joining two points drops a distance of 0 between them.
- Entering a distance keeps every one that you typed before, and only the question of replacing one can do otherwise. That it's asked just when it should be, and that only Enter confirms, are only tested.
- New pipe has the size of a pipe that it's drawn from. Only `<`, `>` and choosing another pipe change a size, and that alters no distance. Finding the section to resize is only tested.
- A change that's refused leaves the job as it was. Refusing one that would split the run is only tested.

Two more rules are checked each time, as the program runs. Every loop has to close on the paper. And when the sheet draws pipes longer, no piece, fitting, letter or number may change.

## What's only tested
- **The keys.** src/sessions.tests types random sessions into the program and into a slow model that keeps its own drawing, src/model.tests. It compares the sketch, the sizes, the pen, the mark, the highlighted piece, the cuts with and without a stock length, and what's refused after each command. Other tests type or paste random entries, and press random keys among the allowances, to see that nothing is dropped. All 34 figures of a job that uses every one are read and changed at 80 by 24. Each command's key is also tried as an answer to `q`'s question, and to that of replacing a distance. Every key is tried with every modifier in a distance, in a figure, and after Backspace has emptied a distance.
- **The sheet and the sidebar.** Those sessions' cuts, totals, fittings and warnings are read back and compared with the model's, in millimeters and in inches. A number that's cut off by the screen's edge is marked with an ellipsis.
- **The picture.** In those sessions, and in every drawing of five steps that has a crossing, lines touch only where they're joined. In the sessions, each number is also on its own pipe, and has its letters exactly if it spans a `+`. Each size is nearer to its own section than to any other. On the screen, and on a sheet that couldn't be cleared, a fitting can be hidden behind another, and pipes that are drawn along the same line can look joined. The sessions check that the sheet names just those, under the picture.
- **Clearing the printed sketch.** Random runs of up to 20 pieces, in one size and in several, spirals and runs of five steps all have to come out clear, with no pipe shorter than it was drawn. Those of five steps may gain only two. A sketch that's already clear has to print as it was drawn. Some longer runs, which the letters on their numbers would crowd, have to come out clear too.
- **The built-in allowances** are compared with each pipe's size, and between the two units. Nothing checks them against real fittings.
- **Reading and writing lengths, and saving,** including a failing disk, a sheet that can't be printed, two programs that save at once, and a file that's deleted or replaced before you quit. A file is refused if any one of its parts is taken out, or if it's cut short. Files from before there were sizes or stock lengths still open. An edit that leaves a whole job, such as another number, can't be noticed.

Arithmetic and indexes are checked at run time where they aren't proved, and a job's file is checked as it's read.
