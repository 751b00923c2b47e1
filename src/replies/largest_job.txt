Job 18446744073709551615 (apprentice): the red-lored amazon.
Each plate has slipped up to 1 cell each way, and none has turned.

   THE PARROT                              PROOF 0
   8 7 6 5 4 3 2 1 0 1 2 3 4 5 6 7 8       8 7 6 5 4 3 2 1 0 1 2 3 4 5 6 7 8
8  . . . . . . . . r . r . r . . . .    8  . . . . . . . b . P . P . r . . .
7  . . . . . . . G r G r G r . . . .    7  . . . . . . . b G r y r G r . . .
6  . . . . . . . G G y y y G . . . .    6  . b b . . . b b G y y y y y . . .
5  . b b . . . G G G y K y K K K . .    5  . b b . . . b G G K y K K K . . .
4  . b b O . . G G G y y y K K K . .    4  . b b . O . . y y y y K K K . . .
3  . b b O O . r r r r r r r . K . .    3  . . b . O O . r r P P P P K . . .
2  . . b O O r r r r G G G G . . . .    2  . . b b O O r r r r G G G y . . .
1  . . b b O O r r r r G G G . . . .    1  . . . b b O O r r P P G G y . . .
0  . . . b b O O r r G G G G . . . .    0  . . . . . b P P P P G G y y . . .
1  . . . . . b b G G G G G . . . . .    1  . . . . . . b b G G G y y . . . .
2  . . . . . . G G G G G . . . . . .    2  . . . . . . . y y y y y . . . . .
3  . . . . . r r r K . K . . . . . .    3  . . . . . . r K r K . . . . . . .
4  . . K K K K K K K K K K K K K . .    4  . K K K K K K K K K K K K K . . .
5  . . . . r r r r . . . . . . . . .    5  . . . . . r r r r . . . . . . . .
6  . . . r r . r r . . . . . . . . .    6  . . b . r r . r r . . . . . . . .
7  . . b r . . r r . . . . . . . . .    7  . . b . r . b r r . . . . . . . .
8  . . b . . . b . . . . . . . . . .    8  . . . . . . . . . . . . . . . . .
   O = r+y   P = r+b   G = y+b   P = r+y+b   K = black over anything
91 cells are wrong. You have 6 sheets left.
From the first proof, these moves would have lined it up:
  red    left 1
  yellow left 1
  blue   down 1
  black  right 1
To try this job again, start with --job 18446744073709551615 --level apprentice
