# Notes

## Open questions
SPEC.md is a short brief, so these were decided here.
- **May the player see the parrot?** Yes, beside every proof, since there'd be nothing to line up against otherwise. Only combined prints are shown, or what can be read from their letters, and never a plate's hidden ink.
- **Does "no visible trace" mean the whole print, or each plate?** Both. A plate whose own slip can't be seen is rejected, even if the other plates spoil the print. Only the two pictures count, so ink that shows up where the parrot's black or purple could be hiding it is no trace.
- **Do the first proof and the winning one cost a sheet?** The first is free. The winning one costs a sheet, or the player could try settings for nothing.
- **Does "no line ends in a space" cover a tinted cell?** No. With color on, a cell is its letter and a space in the same tint, in `wrong` as in every picture, and a row that ends with one ends with the code that turns the tint off. Cells that match and `?` have no tint, and leave no space at the end of a line.

## Rules that must always hold
1. Every cell of a print follows the published mixing table, in which black hides whatever is under it.
2. If my proof looks exactly like the parrot, I win, whatever my settings are. If it doesn't, I don't.
3. The first proof is never already the parrot, and every plate that slipped has left a trace on it that I can see by comparing the two.
4. Every job can be won, with settings that the press accepts.
5. I only lose a sheet by pulling a proof, one at a time, and I never get more than the stock.
6. A plate moves the way that I said, and no other plate moves. A line that's refused changes nothing.
7. I don't see the answer until I give up or lose, or what my moves print until I pull a proof.
8. The game ends as soon as I win, miss with my last sheet, give up or quit, and no other line ends it.
9. `filter` and `wrong` tell me nothing that I couldn't read from the letters of the parrot and that proof. They never show hidden ink, or what moves that I haven't proofed would print.
10. A filter never misleads me: the plate did print where it shows the ink, and didn't where it shows `.`.
11. Studying a proof costs no sheet, moves no plate and never ends the game.

## Other rules
- The first proof is number 0. Settings that have already been proofed are refused, and cost no sheet.
- A plate slides at most 20 cells each way from where it began, which takes it clear of the sheet. A count in a move is from 1 to 40.
- Ink that misses the sheet is lost, and doesn't wrap around.
- Color may run on under the parrot's black, so it can turn up when the plates part.
- A job's number picks the same bird at every level.
- The first proof has to show that each plate slipped, but not just where it went. In about one job in 10,000 it fits two to four places for yellow, as in master job 423080, and a sheet may have to be spent to find out. A few, such as journeyman job 69812, show no yellow at all, and the missing yellow is the trace.
- `wrong` and `filter` read a proof's number, and refuse one that hasn't been pulled, as `look` does. Neither lists settings.
- A filter takes at most one turn, with a count as in a move, and a full circle is the same as no turn. It turns only the parrot, and its count of cells that plainly differ is for the pictures as drawn. `wrong` gives each ink's unturned count.
- A badly formed `filter` is told how to write one, before its proof is looked up. A badly formed `wrong` isn't a command.
- With color on, the letters in `wrong` and `filter` have their usual tints, and `?` has none.
- A line may be of any length. It takes up to about 12 times its size in memory, so input that never has a line break runs until memory is gone.
- The end of the input is the same as `quit`. A game that's won, lost or left exits with 0, and a bad option or unreadable input exits with 2.
- If its output can't be written, the game stops at once. A closed pipe exits quietly with 141, and anything else, such as a full disk, says why and exits with 101.
