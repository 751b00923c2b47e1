# Reviews

## 2027-01-07, at 2ceef26
**No bug found.**

### What was tried
- 6,000 random games against a separate model, at every level, with up to three steady plates and with 64-bit job numbers. Every picture, count of cells that plainly differ, win, loss and answer matched, and the line for trying again gave the same game.
- The first proof of each job below a million, at every level and with every choice of steady plates, by a separate solver. A slip is hidden only in the three starts that are refused. The 2,384 other games whose first proof leaves a choice were each won from the screen with two sheets at most.
- The 12 given cases, and README.md's way to find a turned plate.
- The edges of slides, counts, proof numbers and job numbers, and bad or repeated options.
- Capitals, CR LF, a byte-order mark, control characters, bytes that aren't text, lines of 100 MB, ten million blank lines, and the game's output as its input.
- A terminal with and without color, slow non-blocking pipes, closed input and output, and a full disk.

### For the owner to decide
NOTES.md names each of these gaps.
1. **A few jobs can't be practiced with `--steady`.** `--job 209538 --steady red`, `--job 470871 --steady red` and `--job 531242 --steady blue` say why and exit with 2, though the ticket makes no exception. So does steadying all four plates. Playing them would break SPEC.md's rule that a slip leaves a trace.
2. **Perfect play can still need a second sheet,** when the first proof fits more than one place for yellow. That's so for one game in 11,000 with no steady plate, and for one in 4,800 with blue and black steady. It can happen when yellow is the only plate left to find, as in `--job 525 --steady red --steady blue --steady black`. It never happened at apprentice level.
3. **A line has no limit on its length.** A 50 MB line took 5 to 13 times its size in memory, so endless input with no line break would use it all. Nobody could type such a line.
