# Reviews

## 2027-01-07, at 2ceef26
**No bug found.**

### What was tried
- 6,000 random games against a separate model, at every level, with up to three steady plates and with 64-bit job numbers. Every picture, count of cells that plainly differ, win, loss and answer matched, and the line for trying again gave the same game.
- The first proof of each job below a million, at every level and with every choice of steady plates, by a separate solver. A slip is hidden only in the three starts that are refused. The 2,384 other games whose first proof leaves a choice were each won from the screen with two sheets at most.
- The 12 given cases, and README.md's way to find a turned plate.
- The edges of slides, counts, proof numbers and job numbers, and bad or repeated options.
- Capitals, CR LF, a byte-order mark, control characters, bytes that aren't text, lines of 100 MB, ten million blank lines, and the game's output as its input.
- A terminal with and without color, slow non-blocking pipes, closed input and output, and a full disk.

### For the owner to decide
NOTES.md names each of these gaps.
1. **A few jobs can't be practiced with `--steady`.** `--job 209538 --steady red`, `--job 470871 --steady red` and `--job 531242 --steady blue` say why and exit with 2, though the ticket makes no exception. So does steadying all four plates. Playing them would break SPEC.md's rule that a slip leaves a trace.
2. **Perfect play can still need a second sheet,** when the first proof fits more than one place for yellow. That's so for one game in 11,000 with no steady plate, and for one in 4,800 with blue and black steady. It can happen when yellow is the only plate left to find, as in `--job 525 --steady red --steady blue --steady black`. It never happened at apprentice level.
3. **A line has no limit on its length.** A 50 MB line took 5 to 13 times its size in memory, so endless input with no line break would use it all. Nobody could type such a line.

## 2027-01-07, at 01dd003
**No bug found.** This review looked where the one above didn't.

### What was tried
- 10,000 random games against older builds, a fifth of them in color. Without `--steady`, every byte is as it was before that option (5304aae). Apart from the help's two new lines, it's also as it was before `filter` and `wrong` (35428bf).
- Jobs 0 to 9,999 at each level have the first proof and the answer that the first version gave (8022f8d). Master job 100973 doesn't, on purpose, since its slips were drawn again by the fix for hidden slips (eb5a932).
- All 432 birds, in a separate model whose parrots match the program's. Only the answer prints the parrot, so there's no other win to refuse. A plate that's alone on the sheet fits just one slip, so a player who slides the others off can always find it.
- Every layout that apprentice level can have, on every bird and with any steady plates, in that model. The first proof always shows just where each plate went.
- Jobs 1,000,000 to 2,999,999 at each level, for starts that `--steady` refuses.
- A game in a shell: suspending it and coming back, running it in the background, Ctrl-C, Ctrl-D in the middle of a line, pausing its output, resizing and hanging up. Also 15 settings of `TERM`, `COLORTERM` and `NO_COLOR`, and 2,000 random starts, 20 at a time.
- Near misses in options and commands, such as `--steady red,blue`, `--job 0x10`, `look -0`, `r l 2u`, two plates on a line, a no-break space and direction marks. Each was read rightly or refused.

### For the owner to decide
- **The first gap above reaches master level too.** `--job 1404481 --level master --steady red` says why and exits with 2. Of those two million jobs, five can be refused at journeyman level and three at master. README.md mentions only journeyman jobs. No apprentice job can be refused for a hidden slip.
- The other two gaps above need no new decision. The ticket on studying a proof (0082b82) kept jobs that leave a choice for yellow, and lines of any length.
