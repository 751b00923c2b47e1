# The Misprinted Parrot

Four plates print a parrot in red, yellow, blue and black, and all four have slipped. You see the parrot as it should be, and the muddle that came off the press. Work out which plate went where, and put them right before your proof sheets run out.

    stet build
    tmp/main                       # a random job
    tmp/main --level apprentice    # a gentler one
    tmp/main --job 7               # the same job every time

The letters are tinted on a terminal with 256 colors, unless you pass `--plain` or set `NO_COLOR`.

## Playing
Each cell is a letter for the inks on it. Black hides everything, and purple hides yellow.

| Letter | Inks |
|-|-|
| `.` | none |
| `r`, `y`, `b` | red, yellow or blue alone |
| `O` | red + yellow |
| `G` | yellow + blue |
| `P` | red + blue, with or without yellow |
| `K` | black, alone or over anything |

Type one command on each line. You don't see what your moves did until you pull a proof, which costs a sheet. You win when a proof looks exactly like the parrot.

| Command | What it does |
|-|-|
| `red left 2 up` | Slides a plate `left`, `right`, `up` or `down`. Moves add up. |
| `blue cw`, `blue ccw`, `blue cw 2` | Turns a plate by quarters, on its own middle. |
| `proof` | Prints the plates as they stand. |
| `look`, `look 0` | Shows the latest proof again, or an earlier one. |
| `settings`, `reset`, `reset red` | Lists your moves, or takes them back. |
| `table`, `help`, `give up`, `quit` | Giving up shows the answer, and quitting doesn't. |

| Level | Farthest slip | Plates turned | Sheets |
|-|-|-|-|
| apprentice | 1 | 0 | 6 |
| journeyman (the default) | 2 | 1 | 5 |
| master | 3 | 3 | 3 |

Start with black, since nothing hides it. Then follow one ink at a time: red is in every `r`, `O` and `P`. If a plate is in your way, a sheet may be well spent with it slid off the page. This solves job 7:

    printf 'red right 2 down 2\nyellow down 2\nblue up\nblack left 2 up 2 cw 2\nproof\n' | tmp/main --job 7

## What's proved
- Every cell of a print is the mixing table's shade for the inks that land there, once each plate is turned and slid. Black hides the rest, and the only other look-alikes are the two purples.
- You win exactly when your latest proof matches the parrot, whatever settings made it.
- No job's first proof is the parrot, and putting any one plate right would change that proof. The generator checks this for each job, and the proof shows that no job gets around the check.
- Every job has settings within the press's travel that print the parrot.
- A proof costs one sheet, no other command costs any, and you never get more than the stock.
- Adjusting or resetting a plate leaves the others alone, and a command that the press refuses changes nothing.

## What's only tested
- Reading commands, adding up moves, drawing the letters, counting wrong cells and the wording of replies.
- That every bird fits its plates and shows plenty of each ink.
- That the generator finds a job, with the slips that its level promises.
- That no luck is needed. test/reader.py reads only the screen, and wins 300 jobs with one sheet each.
