# Isometric Pipe Sketch
Draw a pipe run on slanted grid paper in your terminal, type the distances you know between centers, and get the length to cut for each piece. The program chooses elbows and tees, deduces the distances it can, asks for the rest, and subtracts the room each fitting takes.

`stet build` builds it as tmp/main. It needs a UTF-8 terminal, and is best at 80 by 24 or more.

    tmp/main                             # sketch, and print the sheet when you quit
    tmp/main boiler.json > sheet.txt     # also keep the job in a file, to carry on later
    tmp/main --print boiler.json         # print that job's sheet again

Try `u` `800` Enter, then `m` `e` `v` `e` `2000` Enter, then `w` `450` Enter, and `q`. That's a riser, a valved run with its overall length, and the part after the valve. The sheet includes:

     B
     ●⣄⡀
     ⣿⠈(1550)
    800   ⠈⠙⠳⋈⣄⡀
     ⣿       C⠈⠙450⡀ D
     ○            ⠈⠙⠳○
     A

    CUT LIST
      Piece  Runs  Centers  Less      Less       CUT
      A-B    up        800  0 open    12 elbow   788
      B-C    east     1550  12 elbow  20 valve  1518
      C-D    east      450  20 valve  0 open     430

    FROM THE VAN
      1 elbow
      1 valve
      2736 mm of 22 mm copper pipe, plus waste

| Key | What it does |
|-|-|
| `n` `s` `e` `w` `u` `d` | Steers the pen, as do PgUp, PgDn and the arrows. It follows pipe, or draws it if there's none |
| Digits, Enter | Sets the highlighted distance: `1200` or `87.5` in millimeters, `14 3/8` or `2' 6 1/2` in inches |
| `m` | Marks a point. Steer to any other, and type the distance between them |
| Tab, `t`, `x` | Goes to the next missing distance, goes to the next typed one, erases a typed one |
| `v`, `j` | Adds or removes a valve, joins the pipe that the pen has come back to |
| Backspace, `+` | Erases a step, stretches a pipe on the paper |
| `z`, `y` | Undoes, redoes |
| `f` | Chooses the pipe, and with it the unit, and changes the allowances |
| `p`, `?`, `q` | Shows the sheet, shows the keys, prints the sheet and quits |

**The built-in allowances are only typical.** Check them against your own fittings with `f` before you cut.

## What's proved
- Each cut plus its two allowances is exactly the distance between its centers that your measurements determine. Choosing the fittings, looking up their allowances and dividing the run into pieces are only tested.
- A distance gets a number exactly when your measurements determine it, however long the pipes were drawn. Otherwise it's marked as missing.
- Measurements that contradict each other are detected, and no others are called contradictory. The further check that they leave every pipe some length is only tested.
- A piece gets a length to cut only if it's long enough to go fully into its fittings.
- Steering never joins pipes: new pipe always ends at a new point. That only `j` closes a loop is tested.

Reading and writing lengths, the picture, the keys, the printed sheet and saving are only tested. Random sessions are compared with a separate, slow model in src/model.tests. Arithmetic and indexes are checked at run time where they aren't proved, and a job's file is checked as it's read.
