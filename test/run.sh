#!/bin/sh
# Plays the built program, $PROGRAM. It runs in an empty folder.
set -e

# The answer that's shown after giving up wins when it's typed back.
for level in apprentice journeyman master; do
  for job in 0 1 2 3 18446744073709551615; do
    echo 'give up' | "$PROGRAM" --job $job --level $level > out
    { tail -n 5 out | head -n 4; echo proof; } > answer
    "$PROGRAM" --job $job --level $level < answer > out
    grep -q 'You win, with 1 of' out
  done
done

# A plate can be named any number of times, and the line for trying again gives the same puzzle.
echo 'give up' | "$PROGRAM" $(yes -- '--steady black --steady red' | head -n 10000) > out
options=$(sed -n 's/^To try this job again, start with //p' out)
test "${options#--job * }" = '--level journeyman --steady red --steady black'
echo 'give up' | "$PROGRAM" $options | cmp - out

# A very long line, and very many lines.
{ printf red; yes ' left right' | head -n 500000 | tr -d '\n'; echo ' up'; } > long
"$PROGRAM" < long > out
grep -q '^  red    up 1$' out
yes 'blue cw' | head -n 200000 | "$PROGRAM" > out
test "$(grep -c '^  blue   untouched$' out)" = 50000
{ printf 'filter red'; yes ' cw' | head -n 1000000 | tr -d '\n'; echo; } > long
"$PROGRAM" < long > out
grep -q '^Say an ink' out
yes 'wrong
filter red cw' | head -n 2000 | "$PROGRAM" --job 7 > out
test "$(grep -c '^126 cells are wrong. You have 5 sheets left.$' out)" = 1001
test "$(grep -c '^If the shapes match' out)" = 1000

# Input that can't be read, such as a folder, exits with 2 and says so.
code=0
"$PROGRAM" < . > out 2> errors || code=$?
test $code = 2
grep -q '^parrot: .*standard input' errors

# Once its output is lost, the game says so and stops, and doesn't wait for the player's next line.
mkfifo keyboard
code=0
timeout 20 "$PROGRAM" <> keyboard > /dev/full 2> errors || code=$?
test $code = 101
grep -q 'standard output' errors

# A closed pipe ends it quietly.
yes help | { timeout 20 "$PROGRAM" 2> errors || echo $? > code; } | head -n 1 > out
test "$(cat code)" = 141
test ! -s errors
