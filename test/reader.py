#!/usr/bin/env python3
"""Plays the built program, $PROGRAM, knowing only what it prints.

This shows that the puzzle can be worked out and needs no luck. It takes the mixing table from the
screen, and shares no code with the program. An argument sets how many jobs to play at each level.
"""
import itertools
import math
import os
import re
import subprocess
import sys

PLATES = ["red", "yellow", "blue", "black"]


def read_through(game, pattern):
    lines = []
    while not lines or not re.search(pattern, lines[-1]):
        lines.append(game.stdout.readline())
        assert lines[-1], "the game ended early:\n" + "".join(lines)
    return "".join(lines)


def read_table(screen):
    """Maps a letter and a plate to whether its ink is there. A pair that's in doubt is left out."""
    recipes = {}
    for letter, recipe in re.findall(r"^  (\S)  \w+ +(.*)$", screen, re.M):
        recipes.setdefault(letter, []).append(recipe)
    known = {}
    for letter, ways in recipes.items():
        for plate in PLATES:
            answers = {plate in way for way in ways}
            if answers == {True} or (answers == {False} and "any other" not in ways[0]):
                known[letter, plate] = answers.pop()
    return known


def read_pictures(screen):
    """Returns the parrot and the proof, with cells counted from the middle."""
    rows = [line.split() for line in screen.splitlines() if line[:1].isdigit() and line[1] == " "]
    rows = [row for row in rows if len(row) == 36]
    assert len(rows) == 17
    return [
        {(x - 8, y - 8): rows[y][start + x] for y in range(17) for x in range(17)}
        for start in (1, 19)
    ]


def fits(known, plate, parrot, proof, slip):
    right, down, turns = slip
    for (x, y), letter in parrot.items():
        for _ in range(turns):
            x, y = -y, x
        on_plate = known.get((letter, plate))
        on_proof = known.get((proof.get((x + right, y + down)), plate))
        if None not in (on_plate, on_proof) and on_plate != on_proof:
            return False
    return True


def moving(change):
    right, down, turns = change
    return " right" * right + " left" * -right + " down" * down + " up" * -down + " cw" * turns


def opposite(slip):
    return -slip[0], -slip[1], -slip[2] % 4


def plus(slip, change):
    return slip[0] + change[0], slip[1] + change[1], (slip[2] + change[2]) % 4


def play(job, level, steady=()):
    """Wins the game, and returns how many layouts fitted the first proof and the sheets spent."""
    command = [os.environ["PROGRAM"], "--job", str(job), "--level", level]
    command += [f"--steady={plate}" for plate in steady]
    with subprocess.Popen(command, stdin=subprocess.PIPE, stdout=subprocess.PIPE, text=True) as game:
        screen = read_through(game, r"sheets left")
        known = read_table(screen)
        parrot, proof = read_pictures(screen)
        wrong = sum(parrot[cell] != proof[cell] for cell in parrot)
        assert wrong > 0 and f"\n{wrong} cells are wrong" in screen

        farthest = int(re.search(r"slipped up to (\d)", screen)[1])
        span = range(-farthest, farthest + 1)
        slips = [(right, down, turns) for right in span for down in span for turns in range(4)]
        suspects = {}
        for plate in PLATES:
            suspects[plate] = [slip for slip in slips if fits(known, plate, parrot, proof, slip)]
            looks_lined_up = (0, 0, 0) in suspects[plate]
            assert looks_lined_up == (plate in steady), f"{command}: {plate} fits {suspects[plate]}"
            if looks_lined_up:
                suspects[plate] = [(0, 0, 0)]

        # If the first proof leaves a choice, a wrong guess has to make it clear which is right.
        choices = math.prod(len(found) for found in suspects.values())
        sheets = 0
        while True:
            changes = {plate: opposite(suspects[plate][0]) for plate in PLATES}
            moves = "".join(f"{plate}{moving(changes[plate])}\n" for plate in PLATES)
            game.stdin.write(f"reset\n{moves}proof\n")
            game.stdin.flush()
            sheets += 1
            shown, proof = read_pictures(read_through(game, r"sheets? left"))
            assert shown == parrot
            if proof == parrot:
                break

            for plate in PLATES:
                found = [
                    slip
                    for slip in suspects[plate]
                    if fits(known, plate, parrot, proof, plus(slip, changes[plate]))
                ]
                assert len(found) == 1, f"{level} job {job}: the {plate} plate could be at {found}"
                suspects[plate] = found

        assert f"You win, with {sheets} of" in game.stdout.read()
        assert game.wait(timeout=60) == 0
        return choices, sheets


for level in ["apprentice", "journeyman", "master"]:
    for job in range(int(sys.argv[1]) if sys.argv[1:] else 100):
        result = play(job, level)
        assert result == (1, 1) or (job >= 100 and result[1] <= 2), f"{level} job {job}: {result}"

# Every choice of one, two or three steady plates.
for level in ["apprentice", "journeyman", "master"]:
    for size in range(1, 4):
        for steady in itertools.combinations(PLATES, size):
            for job in range(3):
                assert play(job, level, steady) == (1, 1), f"{level} job {job} with {steady}"

# About one job in 10,000 hides so much yellow that its first proof leaves a choice.
assert play(150379, "journeyman") == (3, 2)
assert play(22547, "master") == (2, 2)
assert play(423080, "master") == (4, 2)

# This job leaves a player no choice. Yellow's second fit is a half turn, which an apprentice's
# opening rules out. The reader only counts it because it tries turns at every level.
assert play(14460, "apprentice") == (2, 1)

# The first shows no yellow at all, and the second's first draw of slips looks lined up.
assert play(69812, "journeyman") == (1, 1)
assert play(100973, "master") == (1, 1)
