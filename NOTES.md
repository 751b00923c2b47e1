# Notes

## Rules that must always hold
1. Every cell of a print follows the published mixing table, in which black hides whatever is under it.
2. If my proof looks exactly like the parrot, I win, whatever my settings are. If it doesn't, I don't.
3. The first proof is never already the parrot, and each plate that slipped has left a trace of its own on it. A trace is a cell where that plate's ink plainly differs between the two pictures, so ink that the parrot's black or purple could be hiding is no trace. If `--steady` would break this rule, by naming all four plates or by hiding a slip, the game says why and doesn't start.
4. Every job can be won, with settings that the press accepts.
5. The first proof is free. Each one that I pull costs a sheet, even the winning one. Nothing else costs any, and I never get more than the stock. The game ends as soon as I win, miss with my last sheet, give up or quit, and no other line ends it.
6. A plate moves only when I move or reset it, and then just the way that I said. A line that's refused changes nothing.
7. I see the parrot beside every proof, but never a plate's hidden ink. I don't see the answer until I give up or lose, or what my moves print until I pull a proof. `filter` and `wrong` tell me only what I could read from the letters of the parrot and that proof.
8. A filter never misleads me: the plate did print where it shows the ink, and didn't where it shows `.`.
9. A steady plate starts exactly lined up. Every other plate slips, and steadying one plate never changes another's slip.
10. A number and a level always give the same job, in every version of the program. Starting with the options in the line for trying again gives me the same puzzle.

## Other rules
- The first proof is number 0. Settings that have already been proofed are refused.
- A plate slides at most 20 cells each way from where it began, which takes it clear of the sheet. A count in a move is from 1 to 40.
- Ink that misses the sheet is lost, and doesn't wrap around.
- Color may run on under the parrot's black, so it can turn up when the plates part.
- `--steady` takes a plate's whole name, and not its letter. The opening and the line for trying again list each steady plate once, in the order red, yellow, blue, black.
- With a steady plate, the opening doesn't count the turned plates. It says that the others "may have turned", even if the only one that would have is steady, or at apprentice level that none has.
- The first proof has to show each slip, but not just where the plate went. It may fit two to four places for yellow, as in master job 423080. A few, such as journeyman job 69812, show no yellow at all, and the missing yellow is the trace.
- `look`, `wrong` and `filter` refuse a proof that hasn't been pulled. Only `look` lists the proof's settings.
- A filter takes at most one turn, with a count as in a move, and a full circle is the same as no turn. It turns only the parrot, and its count of cells that plainly differ is for the pictures as drawn. `wrong` gives each ink's unturned count.
- A badly formed `filter` is told how to write one, before its proof is looked up. A badly formed `wrong` isn't a command.
- With color on, the letters in `wrong` and `filter` have their usual tints, and `?` and the cells that match have none. A tinted cell is its letter and a space, and a row of `wrong` may end with one, followed by the code that turns the tint off. No other line ends in a space.
- A line may be of any length. It takes up to about 12 times its size in memory, so input that never has a line break runs until memory is gone.
- The end of the input is the same as `quit`. A game that's won, lost or left exits with 0. A bad option, a refused start or unreadable input exits with 2.
- If its output can't be written, the game stops at once. A closed pipe exits quietly with 141, and anything else, such as a full disk, says why and exits with 101.
