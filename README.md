# The Misprinted Parrot

Four plates print a parrot in red, yellow, blue and black, and all four have slipped. You see the parrot as it should be, and the muddle that came off the press. Work out which plate went where, and put them right before your proof sheets run out.

    stet build
    tmp/main                       # a random job
    tmp/main --level apprentice    # a gentler one
    tmp/main --job 7               # the same job every time
    tmp/main --steady black        # with the black plate already lined up

The letters are tinted on a terminal with 256 colors, unless you pass `--plain` or set `NO_COLOR`.

## Playing
Each cell is a letter for the inks on it. Black hides everything, and purple hides yellow.

| Letter | Inks |
|-|-|
| `.` | none |
| `r`, `y`, `b` | red, yellow or blue alone |
| `O` | red + yellow |
| `G` | yellow + blue |
| `P` | red + blue, with or without yellow |
| `K` | black, alone or over anything |

Type one command on each line. You don't see what your moves did until you pull a proof, which costs a sheet. You win when a proof looks exactly like the parrot.

| Command | What it does |
|-|-|
| `red left 2 up` | Slides a plate `left`, `right`, `up` or `down`. Moves add up. |
| `blue cw`, `blue ccw`, `blue cw 2` | Turns a plate by quarters, on its own middle. |
| `proof` | Prints the plates as they stand. |
| `look`, `look 0` | Shows the latest proof again, or an earlier one. |
| `wrong`, `wrong 0` | Shows only the wrong cells of a proof, and counts the cells where each ink plainly differs. |
| `filter red`, `filter red 0 cw` | Shows only one ink of a proof, and can turn the parrot to compare with it. |
| `settings`, `reset`, `reset red` | Lists your moves, or takes them back. |
| `table`, `help`, `give up`, `quit` | Giving up shows the answer, and quitting doesn't. |

| Level | Farthest slip | Plates turned | Sheets |
|-|-|-|-|
| apprentice | 1 | 0 | 6 |
| journeyman (the default) | 2 | 1 | 5 |
| master | 3 | 3 | 3 |

Start with black, since nothing hides it. Then follow one ink at a time, with `filter`. If a plate is in your way, a sheet may be well spent with it slid off the page. This solves job 7:

    printf 'red right 2 down 2\nyellow down 2\nblue up\nblack left 2 up 2 cw 2\nproof\n' | tmp/main --job 7

### Practicing on fewer plates
`--steady PLATE` starts `red`, `yellow`, `blue` or `black` lined up, neither slid nor turned. Give it again to steady another, in any order. The bird, the other plates' slips and your sheets are what that job and level give without it, and you can move and reset a steady plate like any other. This leaves only black to find in job 7:

    tmp/main --job 7 --steady red --steady yellow --steady blue

You can't steady all four, since there'd be no puzzle. A job is also refused if a steady plate would hide another's slip, which happens to three of the first million journeyman jobs. That only happens with `--job`, since a random job is drawn again.

### Finding a turned plate
`filter` (or `f`) and `wrong` (or `w`) are free. A filter shows an ink's letter where the ink must be, `.` where it can't be, and `?` where black or purple could be hiding it. A cell *plainly differs* when one picture has the ink there and the other has `.`.

Start `tmp/main --job 12 --level master`, and type `filter black`. The parrot's perch lies flat, but the proof's stands on end, so black has turned. Try `cw`, `cw 2` and `ccw` until the two shapes face the same way. `filter black cw` does it, and begins like this:

       THE PARROT, TURNED cw                   PROOF 0
       8 7 6 5 4 3 2 1 0 1 2 3 4 5 6 7 8       8 7 6 5 4 3 2 1 0 1 2 3 4 5 6 7 8
    8  . . . . . . . . . . . . . . . . .    8  . . . . . . K . . . . . . K K K .
    7  . . . . . . . . . . . . . . . . .    7  . . . . . . K . . . . . . . K K .
    6  . . . . K . . . . . . K K K . . .    6  . . . . . . K . . . . . . . K K .
    5  . . . . K . . . . . . . K K . . .    5  . . . . . . K . . . . . . . . . .
    4  . . . . K . . . . . . . K K . . .    4  . . . . . . K K . . . . . . . K .

Go by the shapes and not by the count, which stays high while the plate is also slid. Black was turned `cw`, so `ccw` undoes that. The proof's shape is also 2 cells to the right of the parrot's and 2 above it, so type `black ccw left 2 down 2`. After your next `proof`, `wrong` says `black 0`.

## What's proved
The proofs cover calls that finish. That the game doesn't crash or hang is only tested.

**Prints**
- Every cell of a print is the mixing table's shade for the inks that land there, once each plate is turned and slid. Black hides the rest, and the only other look-alikes are the two purples.
- Each shade has its own letter, and wrong cells are counted exactly. Putting the letters and the count on the screen is only tested.

**Jobs**
- No job's first proof is the parrot, and putting any one slipped plate right would change that proof. You can see each slip too: some cell plainly has that plate's ink in one of the two pictures, and plainly not in the other. The generator checks this at run time for each job, and the proof shows that no job gets around the check.
- Every job has settings within the press's travel that print the parrot.
- A job's number picks the same bird at every level.
- No plate slips farther than its level allows, and a game has just its level's number of sheets. With no steady plate, all four slip, and just the level's number of them turn. That the program's table of levels matches the one above is only tested.

**Steady plates**
- A steady plate starts exactly lined up, and the answer has no move for it. The bird and the other plates' slips are just what they are without `--steady`.
- A job is refused only if no plate would be left out of line, or if a slip couldn't be seen. It's never refused when no plate is steady. A random job is checked as it's drawn, so it's never refused either.
- A game's job depends only on its number, its level and which plates are steady, and the game keeps those to the end. Writing them in the opening and in the line for trying again, and getting the same puzzle from that line, are only tested.

**Each line that you type** (src/grammar.stet and src/promises.stet have the exact words)
- It's read as the command, the plate and the moves that it names. A line that isn't a command changes nothing.
- The plate that you name is moved by the sum of your moves, or reset, and the others stay put. A slide that would end more than 20 cells out changes nothing. No other command moves a plate.
- A proof of new settings costs one sheet, nothing else costs any, and you never get more than the stock.
- The reply ends with "You win" and your score exactly when the line pulls a proof that matches the parrot, whatever settings made it.
- The reply is the last exactly when you win, miss with your last sheet, give up or quit.
- `settings`, `reset` and an accepted move list your own settings, and `proof` and `look` show the proof that you asked for. Writing those out as text is only tested.

**Studying a proof**
- `filter` and `wrong` cost no sheet, move no plate and never end the game. They use the proof that you asked for.
- A filter marks a cell as having the ink, or as not having it, exactly when the mixing table leaves no doubt. The plate did print on each cell that's marked with its ink, and didn't on each that's marked bare.
- A turned parrot is what the plates would print if they were all turned that way.
- `wrong` blanks just the cells that match, and cells that plainly differ are counted exactly.
- Putting these on the screen is only tested. That includes which picture goes on which side and is turned, the letters and tints, and the lines around them.

**The secret**
- Nowhere in the program is a job asked for its answer until you give up or lose, or for a print of settings that you haven't proofed.
- Until then, the opening and the reply to each accepted command depend on nothing about the job but its number, its level, its steady plates, its bird's name and the pictures that you've been shown. It's only tested that refusals give nothing away, and that no code gets around this by making the job again from its number.
- What `filter` and `wrong` show of a proof depends on nothing in the game but that proof's picture and number, the parrot's picture, whether color is on and, for `wrong`, how many sheets you have left.

**The main loop**
- It starts one game, with the job, level and steady plates in its options, unless that job is refused. It answers each line that it reads, prints each reply, and goes on until the last reply, until the input ends or can't be read, or until a write fails. It takes no line after a failed write. Reading the options, carrying the game from one line to the next, the exit codes, and the rest of what's printed and in what order are only tested.

## What's only tested
Besides what's named above:
- Whole games. src/model.tests is a plain second version of the game, and generated games have to print just what it does, after the instructions, which have to be the same for every job. It takes the bird and the answer from the real generator, and steadies the plates by itself.
- The wording of the opening, the help, the mixing table and the refusals.
- That each shade is tinted in the hue that it's named for, by xterm's palette, and that color changes no letter.
- That every bird can be chosen, fits its plates and shows plenty of each ink.
- That the generator finds a job, with or without steady plates, and uses all the distances and turns that its level allows.
- That no luck is needed. test/reader.py reads only the screen, and wins 300 jobs with one sheet each, and 126 more games with steady plates. About one job in 10,000 has a first proof that fits more than one place for yellow, and the reader wins four of those with two sheets at most.
