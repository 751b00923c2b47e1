Job 7 (journeyman): the eclectus.
Each plate has slipped up to 2 cells each way, and one has also turned.

   THE PARROT                              PROOF 0
   8 7 6 5 4 3 2 1 0 1 2 3 4 5 6 7 8       8 7 6 5 4 3 2 1 0 1 2 3 4 5 6 7 8
8  . . . . . . . . . . . . . . . . .    8  . . . . . r r . . . r . . . . . .
7  . . . . . . . . r r r r . . . . .    7  . . . . . r r . . . . . . . . . .
6  . . . . . . . r r . . . r . . . .    6  . . . . . r r . . . . . . . . . .
5  . . . . . . . r r . K . K K K . .    5  . . . . r r r r r r . . . . . . .
4  . . . . . . . r r . . . K K K K .    4  . . . r r r r r r r r . . . . . .
3  . . . . . . r r r r r r K . K K .    3  . . r r O O r r r r r . . . . . .
2  . . . . . r r r r P P P P . . K .    2  . . . r K K K K K K K K K K K K K
1  . . b b P P r r r r P P P . . . .    1  . . . . r r O O K P K b b . . . .
0  . b b b b P P r r r P P P . . . .    0  . . b b b P r r r . b b b . . . .
1  . . . . b b P P r P P P . . . . .    1  . b b b b G G y . . b b b . . . .
2  . . . b b b b P P P P . . . . . .    2  . . . . b G G G . b b b . . . . .
3  . . . . . y y y K . K . . . . . .    3  . . . b G G G G b b b . . . . . .
4  . . K K K K K K K K K K K K K . .    4  . . . K y . y y . . . . . . . . .
5  . . . . y y y y . . . . . . . . .    5  . . . K K . K y . . . . . . . . .
6  . . . y y . y y . . . . . . . . .    6  . . . K K K K . . . . . . . . . .
7  . . b y . . y y . . . . . . . . .    7  . . . . K K K . K . . . . . . . .
8  . . b . . . b . . . . . . . . . .    8  . . b . . . . . . . . . . . . . .
   O = r+y   P = r+b   G = y+b   P = r+y+b   K = black over anything
126 cells are wrong. You have 5 sheets left.
  red    left 20
The red plate can't go more than 20 cells from where it began.
  red    right 20
The red plate can't go more than 20 cells from where it began.
"41" isn't a count from 1 to 40.
"back" isn't a move. Use left, right, up, down, cw or ccw.
Say how the plate should move, as in: red left 2
That isn't a command. Type help to see them.
  red    right 20
  yellow untouched
  blue   untouched
  black  untouched
THE MIXING TABLE
  .  paper   no ink
  r  red     red
  y  yellow  yellow
  b  blue    blue
  O  orange  red + yellow
  P  purple  red + blue
  G  green   yellow + blue
  P  purple  red + yellow + blue
  K  black   black, alone or over any other inks
To try this job again, start with --job 7 --level journeyman
