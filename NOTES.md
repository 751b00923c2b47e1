# Notes

## Open questions
SPEC.md is a short brief, so these were decided here.
- **May the player see the parrot?** Yes, beside every proof, since there'd be nothing to line up against otherwise. Only combined prints are shown, and never a plate on its own.
- **Does "no visible trace" mean the whole print, or each plate?** Both. A plate whose own slip can't be seen is rejected, even if the other plates spoil the print. Only the two pictures count, so ink that shows up where the parrot's black or purple could be hiding it is no trace.
- **Must the first proof show just where each plate went?** No, only that it slipped. In about one job in 10,000 it fits two to four places for yellow, as in master job 423080, and a sheet may have to be spent to find out. A few, such as journeyman job 69812, show no yellow at all, and the missing yellow is the trace. The alternative is to reject those jobs too.
- **Do the first proof and the winning one cost a sheet?** The first is free. The winning one costs a sheet, or the player could try settings for nothing.
- **How long may a line be?** There's no limit. A line takes up to about 12 times its size in memory, so input that never has a line break runs until memory is gone. The alternative is to refuse lines over some length.

## Rules that must always hold
1. Every cell that I'm shown follows the published mixing table, in which black hides whatever is under it.
2. If my proof looks exactly like the parrot, I win, whatever my settings are. If it doesn't, I don't.
3. The first proof is never already the parrot, and every plate that slipped has left a trace on it that I can see by comparing the two.
4. Every job can be won, with settings that the press accepts.
5. I only lose a sheet by pulling a proof, one at a time, and I never get more than the stock.
6. A plate moves the way that I said, and no other plate moves. A line that's refused changes nothing.
7. I don't see the answer until I give up or lose, or what my moves print until I pull a proof.
8. The game ends as soon as I win, miss with my last sheet, give up or quit, and no other line ends it.

## Other rules
- The first proof is number 0. Settings that have already been proofed are refused, and cost no sheet.
- A plate slides at most 20 cells each way from where it began, which takes it clear of the sheet. A count in a move is from 1 to 40.
- Ink that misses the sheet is lost, and doesn't wrap around.
- Color may run on under the parrot's black, so it can turn up when the plates part.
- A job's number picks the same bird at every level.
- The end of the input is the same as `quit`. A game that's won, lost or left exits with 0, and a bad option or unreadable input exits with 2.
- If its output can't be written, the game stops at once. A closed pipe exits quietly with 141, and anything else, such as a full disk, says why and exits with 101.
