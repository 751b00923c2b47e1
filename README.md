# The Misprinted Parrot

Four plates print a parrot in red, yellow, blue and black, and all four have slipped. You see the parrot as it should be, and the muddle that came off the press. Work out which plate went where, and put them right before your proof sheets run out.

    stet build
    tmp/main                       # a random job
    tmp/main --level apprentice    # a gentler one
    tmp/main --job 7               # the same job every time
    tmp/main --steady black        # with the black plate already lined up

The letters are tinted on a terminal with 256 colors, unless you pass `--plain` or set `NO_COLOR`.

## Playing
Each cell is a letter for the inks on it. Black hides everything, and purple hides yellow.

| Letter | Inks |
|-|-|
| `.` | none |
| `r`, `y`, `b` | red, yellow or blue alone |
| `O` | red + yellow |
| `G` | yellow + blue |
| `P` | red + blue, with or without yellow |
| `K` | black, alone or over anything |

Type one command on each line. You don't see what your moves did until you pull a proof, which costs a sheet. You win when a proof looks exactly like the parrot.

| Command | What it does |
|-|-|
| `red left 2 up` | Slides a plate `left`, `right`, `up` or `down`. Moves add up. |
| `blue cw`, `blue ccw`, `blue cw 2` | Turns a plate by quarters, on its own middle. |
| `proof` | Prints the plates as they stand. |
| `look`, `look 0` | Shows the latest proof again, or an earlier one. |
| `wrong`, `wrong 0` | Shows only the wrong cells of a proof, and counts the cells where each ink plainly differs. |
| `filter red`, `filter red 0 cw` | Shows only one ink of a proof, and can turn the parrot to compare with it. |
| `settings`, `reset`, `reset red` | Lists your moves, or takes them back. |
| `table`, `help`, `give up`, `quit` | Giving up shows the answer, and quitting doesn't. |

| Level | Farthest slip | Plates turned | Sheets |
|-|-|-|-|
| apprentice | 1 | 0 | 6 |
| journeyman (the default) | 2 | 1 | 5 |
| master | 3 | 3 | 3 |

Start with black, since nothing hides it. Then follow one ink at a time, with `filter`. If a plate is in your way, a sheet may be well spent with it slid off the page. This solves job 7:

    printf 'red right 2 down 2\nyellow down 2\nblue up\nblack left 2 up 2 cw 2\nproof\n' | tmp/main --job 7

### Practicing on fewer plates
`--steady PLATE` starts `red`, `yellow`, `blue` or `black` lined up, neither slid nor turned. Give it again to steady another, in any order. The bird, the other plates' slips and your sheets are what that job and level give without it, and you can move and reset a steady plate like any other. This leaves only black to find in job 7:

    tmp/main --job 7 --steady red --steady yellow --steady blue

You can't steady all four, since there'd be no puzzle. A job is also refused if a steady plate would hide another's slip, which happens to three of the first million journeyman jobs. That only happens with `--job`, since a random job is drawn again.

### Finding a turned plate
`filter` (or `f`) and `wrong` (or `w`) are free. A filter shows an ink's letter where the ink must be, `.` where it can't be, and `?` where black or purple could be hiding it. A cell *plainly differs* when one picture has the ink there and the other has `.`.

Start `tmp/main --job 12 --level master`, and type `filter black`. The parrot's perch lies flat, but the proof's stands on end, so black has turned. Try `cw`, `cw 2` and `ccw` until the two shapes face the same way. `filter black cw` does it, and begins like this:

       THE PARROT, TURNED cw                   PROOF 0
       8 7 6 5 4 3 2 1 0 1 2 3 4 5 6 7 8       8 7 6 5 4 3 2 1 0 1 2 3 4 5 6 7 8
    8  . . . . . . . . . . . . . . . . .    8  . . . . . . K . . . . . . K K K .
    7  . . . . . . . . . . . . . . . . .    7  . . . . . . K . . . . . . . K K .
    6  . . . . K . . . . . . K K K . . .    6  . . . . . . K . . . . . . . K K .
    5  . . . . K . . . . . . . K K . . .    5  . . . . . . K . . . . . . . . . .
    4  . . . . K . . . . . . . K K . . .    4  . . . . . . K K . . . . . . . K .

Go by the shapes and not by the count, which stays high while the plate is also slid. Black was turned `cw`, so `ccw` undoes that. The proof's shape is also 2 cells to the right of the parrot's and 2 above it, so type `black ccw left 2 down 2`. After your next `proof`, `wrong` says `black 0`.

## What's proved
The proofs are about what the game works out, and not about how it's put on the screen. That's only tested, as is the rest of [the list below](#whats-only-tested).

**Prints**
- Every cell of a print is the mixing table's shade for the inks that land there, once each plate is turned and slid. Black hides the rest, and the only other look-alikes are the two purples.
- Each shade has its own letter, and wrong cells are counted exactly.

**Jobs**
- The first proof is never the parrot, and you can see each slip on it: in some cell, that plate's ink plainly differs. Putting any one slipped plate right would change that proof. The game checks each job for a trace of every slip as it makes it, and it's proved that no job gets around the check.
- Every job has an answer that prints the parrot, and that slides no plate more than 20 cells each way.
- A job's number picks the same bird at every level.
- No plate slips farther than its level allows, and you get the level's number of sheets. With no steady plate, all four slip, and exactly the level's number of them turn.

**Steady plates**
- A steady plate starts exactly lined up, and needs no move. The bird and the other plates' slips are just what they are without `--steady`.
- A job that you ask for by number is refused only if your steady plates would hide a slip, or leave nothing to line up. With up to three steady plates, a random job is never refused, since it's checked as it's drawn.
- The puzzle depends only on the job's number, the level and which plates are steady. Nothing that you type changes those.

**Each line that you type** (src/grammar.stet and src/promises.stet have the exact words)
- It's read as the command, the plate and the moves that it names. A line that isn't a command changes nothing.
- The plate that you name is moved by the sum of your moves, or reset, and the others stay put. A slide that would end more than 20 cells out changes nothing. No other command moves a plate.
- A proof of new settings costs one sheet, nothing else costs any, and you never get more than your level's sheets.
- The reply ends with "You win" and your score exactly when you pull a proof that matches the parrot, whatever settings made it.
- A line ends the game exactly when you win, miss with your last sheet, give up or quit.
- `settings`, `reset` and an accepted move list your own settings. `proof`, `look`, `filter` and `wrong` use the proof that you asked for.

**Studying a proof**
- `filter` and `wrong` cost no sheet, move no plate and never end the game.
- A filter never misleads you: the plate did print where it shows the ink, and didn't where it shows bare paper. It leaves a cell in doubt only when the mixing table does.
- A turned parrot is what the plates would print if they were all turned that way.
- `wrong` blanks just the cells that match, and cells that plainly differ are counted exactly.

**The secret**
- The game doesn't look up the answer until you give up or lose, and it never makes a print of moves that you haven't proofed.
- Until then, the opening and the replies to accepted commands use nothing about the job but its number, its level, its steady plates, its bird's name and the pictures that you've been shown.
- `filter` and `wrong` work from just two pictures: the parrot and that proof. The only other things that they use are the proof's number, whether color is on and, for `wrong`, how many sheets you have left.
- It's only tested that refusals give nothing away, and that no code finds the answer by making the job again from its number.

**From start to finish**
- The program starts one game, with the job, level and steady plates that it read from your options, unless that job is refused.
- It answers each line that it reads, and prints each reply. It goes on until the game ends, the input ends or can't be read, or the output can't be written. It takes no more lines once output is lost.

## What's only tested
- That the game doesn't crash or hang.
- How things are put on the screen: the pictures, their letters and tints, which side each goes on and which is turned, the counts, your settings and the order of the lines.
- That the moves you're shown when you give up or lose are the job's answer, and that the line for trying again gives you the same puzzle.
- Reading the options, carrying the game from one line to the next, and the exit codes.
- That the program's table of levels matches the one above.
- Whole games. src/model.tests is a plain second version of the game, and generated games have to print just what it does, after the instructions, which have to be the same for every job. It takes the bird and the answer from the real generator, and steadies the plates by itself.
- The wording of the opening, the help, the mixing table and the refusals.
- That each shade is tinted in the hue that it's named for, by xterm's palette, and that color changes no letter.
- That every bird can be chosen, fits its plates and shows plenty of each ink.
- That the generator finds a job, with or without steady plates, and uses all the distances and turns that its level allows.
- That no luck is needed. test/reader.py reads only the screen, and wins 300 jobs with one sheet each, and 126 more games with steady plates. About one job in 10,000, or one in 5,000 with blue and black steady, has a first proof that fits more than one place for yellow. The reader wins three of those with two sheets at most.
