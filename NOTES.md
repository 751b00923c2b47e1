# Notes

## Open questions
SPEC.md is a short brief, so these were decided here.
- **What if `--steady` would break rule 3?** The game doesn't start: it says why and exits with 2, as for a bad option. That happens in two ways. With all four plates steady, the first proof would be the parrot. And very rarely, steadying red or blue makes purple that hides the only trace of yellow's slip, as in `--job 209538 --steady red`. Other slips can't be drawn for that job, because of rule 12. With no `--job`, such a job is passed over for another.
- **May the player see the parrot?** Yes, beside every proof, since there'd be nothing to line up against otherwise. Only combined prints are shown, or what can be read from their letters, and never a plate's hidden ink.
- **Does "no visible trace" mean the whole print, or each plate?** Both. A plate whose own slip can't be seen is rejected, even if the other plates spoil the print. Only the two pictures count, so ink that shows up where the parrot's black or purple could be hiding it is no trace.
- **Do the first proof and the winning one cost a sheet?** The first is free. The winning one costs a sheet, or the player could try settings for nothing.

## Rules that must always hold
1. Every cell of a print follows the published mixing table, in which black hides whatever is under it.
2. If my proof looks exactly like the parrot, I win, whatever my settings are. If it doesn't, I don't.
3. The first proof is never already the parrot, and every plate that slipped has left a trace on it that I can see by comparing the two.
4. Every job can be won, with settings that the press accepts.
5. I only lose a sheet by pulling a proof, one at a time, and I never get more than the stock.
6. A plate moves the way that I said, and no other plate moves. A line that's refused changes nothing.
7. I don't see the answer until I give up or lose, or what my moves print until I pull a proof.
8. The game ends as soon as I win, miss with my last sheet, give up or quit, and no other line ends it.
9. `filter` and `wrong` tell me nothing that I couldn't read from the letters of the parrot and that proof. They never show hidden ink, or what moves that I haven't proofed would print.
10. A filter never misleads me: the plate did print where it shows the ink, and didn't where it shows `.`.
11. Studying a proof costs no sheet, moves no plate and never ends the game.
12. A steady plate starts exactly lined up, and steadying one plate never changes another's slip.
13. Starting with the options in the line for trying again gives me the same puzzle.
14. Without `--steady`, all four plates slip, and a job's number and level give the job that they always have.

## Other rules
- The first proof is number 0. Settings that have already been proofed are refused, and cost no sheet.
- A plate slides at most 20 cells each way from where it began, which takes it clear of the sheet. A count in a move is from 1 to 40.
- Ink that misses the sheet is lost, and doesn't wrap around.
- Color may run on under the parrot's black, so it can turn up when the plates part.
- A job's number picks the same bird at every level.
- `--steady` takes a plate's whole name, and not its letter. The opening and the line for trying again list each steady plate once, in the order red, yellow, blue, black.
- With a steady plate, the opening doesn't count the turned plates. It says that the others "may have turned", even if the only one that would have is steady, or at apprentice level that none has.
- The first proof has to show each slip, but not just where the plate went. In about one job in 10,000 it fits two to four places for yellow, as in master job 423080, and a sheet may have to be spent to find out. A few, such as journeyman job 69812, show no yellow at all, and the missing yellow is the trace.
- `wrong` and `filter` read a proof's number, and refuse one that hasn't been pulled, as `look` does. Neither lists settings.
- A filter takes at most one turn, with a count as in a move, and a full circle is the same as no turn. It turns only the parrot, and its count of cells that plainly differ is for the pictures as drawn. `wrong` gives each ink's unturned count.
- A badly formed `filter` is told how to write one, before its proof is looked up. A badly formed `wrong` isn't a command.
- With color on, the letters in `wrong` and `filter` have their usual tints, and `?` and the cells that match have none. A tinted cell is its letter and a space, and a row of `wrong` may end with one, followed by the code that turns the tint off. No other line ends in a space.
- A line may be of any length. It takes up to about 12 times its size in memory, so input that never has a line break runs until memory is gone.
- The end of the input is the same as `quit`. A game that's won, lost or left exits with 0, and a bad option or unreadable input exits with 2.
- If its output can't be written, the game stops at once. A closed pipe exits quietly with 141, and anything else, such as a full disk, says why and exits with 101.
