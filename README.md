# The Misprinted Parrot

This is a puzzle that you play in a terminal. Four plates print a parrot in red, yellow, blue and black, and all four have slipped. You see the parrot as it should be, beside a *proof*, which is a trial print of the plates as they stand. Work out which plate went where, and put them right before your sheets of paper run out.

Each puzzle is called a *job*, and has a number. Build the program, and then start a job:

    stet build
    tmp/main                       # a random job
    tmp/main --level apprentice    # a gentler one
    tmp/main --job 7               # the same job every time
    tmp/main --steady black        # with the black plate already lined up

## How to play
Each cell of a picture is a letter for the inks on it. Black hides everything, and purple hides yellow. The letters are tinted on a terminal with 256 colors, unless you pass `--plain` or set `NO_COLOR`.

| Letter | Inks |
|-|-|
| `.` | none |
| `r`, `y`, `b` | red, yellow or blue alone |
| `O` | red + yellow |
| `G` | yellow + blue |
| `P` | red + blue, with or without yellow |
| `K` | black, alone or over anything |

Type one command on each line. You don't see what your moves did until you pull a proof, which costs a sheet. You win when a proof looks exactly like the parrot. If you miss with your last sheet or give up, you're shown the answer. Unless you win, the last line says how to try the same job again.

| Command | What it does |
|-|-|
| `red left 2 up` | Slides a plate `left`, `right`, `up` or `down`. Moves add up. |
| `blue cw`, `blue ccw`, `blue cw 2` | Turns a plate by quarters, on its own middle. |
| `proof` | Prints the plates as they stand. |
| `look`, `look 0` | Shows the latest proof again, or an earlier one. |
| `wrong`, `wrong 0` | Shows only the wrong cells of a proof, and counts the cells where each ink plainly differs. |
| `filter red`, `filter red 0 cw` | Shows only one ink of a proof, and can turn the parrot to compare with it. |
| `settings`, `reset`, `reset red` | Lists your moves, or takes them back. |
| `table`, `help`, `give up`, `quit` | Giving up shows the answer, and quitting doesn't. |

The level sets how many cells a plate may have slipped each way, how many plates have also turned, and how many sheets you get. A job's number picks the same bird at every level.

| Level | Farthest slip | Plates turned | Sheets |
|-|-|-|-|
| apprentice | 1 | 0 | 6 |
| journeyman (the default) | 2 | 1 | 5 |
| master | 3 | 3 | 3 |

### A first job
Start with black, since nothing hides it. Then follow one ink at a time, with `filter`. If a plate is in your way, a sheet may be well spent with it slid off the page.

Start `tmp/main --job 7`, which opens with 126 cells wrong, and type these lines:

    red right 2 down 2
    yellow down 2
    blue up
    black left 2 up 2 cw 2
    proof

The game repeats each plate's setting as you move it. Then it prints a proof that matches the parrot, and ends with:

    0 cells are wrong. You have 4 sheets left.
    "First pull! First pull!" You win, with 1 of 5 sheets used.

The first proof nearly always has all that you need to win with one sheet. In about one job in 10,000, or one in 5,000 with blue and black steady, it fits more than one place for yellow, and you may have to spend a sheet to find out which.

### Finding a turned plate
`filter` (or `f`) and `wrong` (or `w`) are free. A filter shows an ink's letter where the ink must be, `.` where it can't be, and `?` where black or purple could be hiding it. A cell *plainly differs* when one picture has the ink there and the other has `.`.

Start `tmp/main --job 12 --level master`, and type `filter black`. The parrot's perch lies flat, but the proof's stands on end, so black has turned. Try `cw`, `cw 2` and `ccw` until the two shapes face the same way. `filter black cw` does it, and begins like this:

       THE PARROT, TURNED cw                   PROOF 0
       8 7 6 5 4 3 2 1 0 1 2 3 4 5 6 7 8       8 7 6 5 4 3 2 1 0 1 2 3 4 5 6 7 8
    8  . . . . . . . . . . . . . . . . .    8  . . . . . . K . . . . . . K K K .
    7  . . . . . . . . . . . . . . . . .    7  . . . . . . K . . . . . . . K K .
    6  . . . . K . . . . . . K K K . . .    6  . . . . . . K . . . . . . . K K .
    5  . . . . K . . . . . . . K K . . .    5  . . . . . . K . . . . . . . . . .
    4  . . . . K . . . . . . . K K . . .    4  . . . . . . K K . . . . . . . K .

Go by the shapes and not by the count, which stays high while the plate is also slid. Black was turned `cw`, so `ccw` undoes that. The proof's shape is also 2 cells to the right of the parrot's and 2 above it, so type `black ccw left 2 down 2`. After your next `proof`, `wrong` says `black 0`.

### Practicing on fewer plates
`--steady PLATE` starts `red`, `yellow`, `blue` or `black` lined up, neither slid nor turned. Give it again to steady another, in any order. The bird, the other plates' slips and your sheets are what that job and level give without it, and you can move and reset a steady plate like any other. This leaves only black to find in job 7:

    tmp/main --job 7 --steady red --steady yellow --steady blue

You can't steady all four, since there'd be no puzzle. A job is also refused if a steady plate would hide another's slip. That happens to a few journeyman and master jobs in a million, such as journeyman job 209538 and master job 1404481 with red steady. You'll only meet one by asking for it with `--job`, since a random job is drawn again.

## What's proved
The compiler proves these for every job and every line that you could type, with `stet prove`. They're about what the game works out, and not how it's drawn.

- **Prints are true.** Every cell follows the mixing table, and wrong cells are counted exactly.
- **Jobs are fair.** The first proof is never the parrot, and each slipped plate's ink plainly differs somewhere on it. The game checks that as it makes a job, and no job gets around the check. Every job can be won, and keeps to its level.
- **Steady plates start lined up,** and leave the bird and the other slips alone. A job is refused only for the two reasons above.
- **Your lines are obeyed.** A plate moves only when you move or reset it, and just as you said. A line that's refused changes nothing.
- **Sheets and endings are right.** Only a new proof costs a sheet. A reply ends with "You win" and your score exactly when you pull a proof that matches the parrot. A line ends the game exactly when you win, miss with your last sheet, give up or quit.
- **Studying is honest.** A filter never misleads you, and shows `?` only where the mixing table leaves doubt. `filter` and `wrong` use the proof that you asked for, and learn nothing of the job beyond that picture and the parrot.
- **The answer stays secret.** The game doesn't look it up until you give up or lose, and never makes a print of moves that you haven't proofed. Until then, the opening and the replies to accepted commands don't depend on anything that's hidden from you.
- **Every line gets its reply,** until the game or the input ends, or reading or writing fails.

The exact statements are the `claim` lines in src/. Start with src/promises.stet, which says what each command does.

## What's only tested
`stet test --scripts` tries the rest on examples and on generated games.

- The game doesn't crash or hang, and always finds a job.
- The screen is right: its pictures, tints, counts and wording, the answer that you're shown, and the line for trying again.
- The options are read as described, the game carries over from one line to the next, and the exit codes are right.
- The levels match the table above, and use every slip that they allow. Every bird can be chosen, and shows plenty of each ink.
- A number and a level give the same job as in earlier versions.
- Refusals give nothing away, and no code finds the answer by making the job again from its number.
- Whole games print just what the owner's cases in src/replies do, and what a plain second version of the game does. That version, src/model.tests, takes only the bird and the answer from the real one.
- No luck is needed. test/reader.py reads only the screen, and wins 300 jobs, and 126 games with steady plates, with one sheet each. It also wins three jobs that leave a choice for yellow, with two sheets each.
