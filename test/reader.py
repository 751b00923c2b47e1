#!/usr/bin/env python3
"""Plays the built program, $PROGRAM, knowing only what it prints.

This shows that the puzzle can be worked out and needs no luck. It takes the mixing table from the
screen, and shares no code with the program. An argument sets how many jobs to play at each level.
"""
import os
import re
import subprocess
import sys

PLATES = ["red", "yellow", "blue", "black"]


def read_through(game, pattern):
    lines = []
    while not lines or not re.search(pattern, lines[-1]):
        lines.append(game.stdout.readline())
        assert lines[-1], "the game ended early:\n" + "".join(lines)
    return "".join(lines)


def read_table(screen):
    """Maps a letter and a plate to whether its ink is there. A pair that's in doubt is left out."""
    recipes = {}
    for letter, recipe in re.findall(r"^  (\S)  \w+ +(.*)$", screen, re.M):
        recipes.setdefault(letter, []).append(recipe)
    known = {}
    for letter, ways in recipes.items():
        for plate in PLATES:
            answers = {plate in way for way in ways}
            if answers == {True} or (answers == {False} and "any other" not in ways[0]):
                known[letter, plate] = answers.pop()
    return known


def read_pictures(screen):
    """Returns the parrot and the proof, with cells counted from the middle."""
    rows = [line.split() for line in screen.splitlines() if line[:1].isdigit() and line[1] == " "]
    rows = [row for row in rows if len(row) == 36]
    assert len(rows) == 17
    return [
        {(x - 8, y - 8): rows[y][start + x] for y in range(17) for x in range(17)}
        for start in (1, 19)
    ]


def fits(known, plate, parrot, proof, slip):
    right, down, turns = slip
    for (x, y), letter in parrot.items():
        for _ in range(turns):
            x, y = -y, x
        on_plate = known.get((letter, plate))
        on_proof = known.get((proof.get((x + right, y + down)), plate))
        if None not in (on_plate, on_proof) and on_plate != on_proof:
            return False
    return True


def undoing(slip):
    right, down, turns = slip
    return " left" * right + " right" * -right + " up" * down + " down" * -down + " ccw" * turns


def play(job, level):
    command = [os.environ["PROGRAM"], "--job", str(job), "--level", level]
    with subprocess.Popen(command, stdin=subprocess.PIPE, stdout=subprocess.PIPE, text=True) as game:
        screen = read_through(game, r"sheets left")
        known = read_table(screen)
        parrot, proof = read_pictures(screen)
        wrong = sum(parrot[cell] != proof[cell] for cell in parrot)
        assert wrong > 0 and f"\n{wrong} cells are wrong" in screen

        farthest = int(re.search(r"slipped up to (\d)", screen)[1])
        span = range(-farthest, farthest + 1)
        slips = [(right, down, turns) for right in span for down in span for turns in range(4)]
        for plate in PLATES:
            found = [slip for slip in slips if fits(known, plate, parrot, proof, slip)]
            assert len(found) == 1, f"{level} job {job}: the {plate} plate could be at {found}"
            game.stdin.write(plate + undoing(found[0]) + "\n")

        ending = game.communicate("proof\n", timeout=60)[0]
        assert read_pictures(ending) == [parrot, parrot] and "You win" in ending, ending
        assert game.returncode == 0


for level in ["apprentice", "journeyman", "master"]:
    for job in range(int(sys.argv[1]) if sys.argv[1:] else 100):
        play(job, level)
