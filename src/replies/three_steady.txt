Job 7 (journeyman): the eclectus.
Already lined up: red, yellow, blue.
Each other plate has slipped up to 2 cells each way, and may have turned.

   THE PARROT                              PROOF 0
   8 7 6 5 4 3 2 1 0 1 2 3 4 5 6 7 8       8 7 6 5 4 3 2 1 0 1 2 3 4 5 6 7 8
8  . . . . . . . . . . . . . . . . .    8  . . . . . . . . . . . . . . . . .
7  . . . . . . . . r r r r . . . . .    7  . . . . . . . . r r r r . . . . .
6  . . . . . . . r r . . . r . . . .    6  . . . . . . . r r . . . r . . . .
5  . . . . . . . r r . K . K K K . .    5  . . . . . . . r r . . . . . . . .
4  . . . . . . . r r . . . K K K K .    4  . . . . . . . r r . . . . . . . .
3  . . . . . . r r r r r r K . K K .    3  . . . . . . r r r r r r . . . . .
2  . . . . . r r r r P P P P . . K .    2  . . . . K K K K K K K K K K K K K
1  . . b b P P r r r r P P P . . . .    1  . . b b P P r r K r K P P . . . .
0  . b b b b P P r r r P P P . . . .    0  . b b b b P P r r r P P P . . . .
1  . . . . b b P P r P P P . . . . .    1  . . . . b b P P r P P P . . . . .
2  . . . b b b b P P P P . . . . . .    2  . . . b b b b P P P P . . . . . .
3  . . . . . y y y K . K . . . . . .    3  . . . . . y y y . . . . . . . . .
4  . . K K K K K K K K K K K K K . .    4  . . . K . y y y . . . . . . . . .
5  . . . . y y y y . . . . . . . . .    5  . . . K K y K y . . . . . . . . .
6  . . . y y . y y . . . . . . . . .    6  . . . K K K K y . . . . . . . . .
7  . . b y . . y y . . . . . . . . .    7  . . b y K K K y K . . . . . . . .
8  . . b . . . b . . . . . . . . . .    8  . . b . . . b . . . . . . . . . .
   O = r+y   P = r+b   G = y+b   P = r+y+b   K = black over anything
50 cells are wrong. You have 5 sheets left.
  black  left 2 up 2 cw 2
   THE PARROT                              PROOF 1
   8 7 6 5 4 3 2 1 0 1 2 3 4 5 6 7 8       8 7 6 5 4 3 2 1 0 1 2 3 4 5 6 7 8
8  . . . . . . . . . . . . . . . . .    8  . . . . . . . . . . . . . . . . .
7  . . . . . . . . r r r r . . . . .    7  . . . . . . . . r r r r . . . . .
6  . . . . . . . r r . . . r . . . .    6  . . . . . . . r r . . . r . . . .
5  . . . . . . . r r . K . K K K . .    5  . . . . . . . r r . K . K K K . .
4  . . . . . . . r r . . . K K K K .    4  . . . . . . . r r . . . K K K K .
3  . . . . . . r r r r r r K . K K .    3  . . . . . . r r r r r r K . K K .
2  . . . . . r r r r P P P P . . K .    2  . . . . . r r r r P P P P . . K .
1  . . b b P P r r r r P P P . . . .    1  . . b b P P r r r r P P P . . . .
0  . b b b b P P r r r P P P . . . .    0  . b b b b P P r r r P P P . . . .
1  . . . . b b P P r P P P . . . . .    1  . . . . b b P P r P P P . . . . .
2  . . . b b b b P P P P . . . . . .    2  . . . b b b b P P P P . . . . . .
3  . . . . . y y y K . K . . . . . .    3  . . . . . y y y K . K . . . . . .
4  . . K K K K K K K K K K K K K . .    4  . . K K K K K K K K K K K K K . .
5  . . . . y y y y . . . . . . . . .    5  . . . . y y y y . . . . . . . . .
6  . . . y y . y y . . . . . . . . .    6  . . . y y . y y . . . . . . . . .
7  . . b y . . y y . . . . . . . . .    7  . . b y . . y y . . . . . . . . .
8  . . b . . . b . . . . . . . . . .    8  . . b . . . b . . . . . . . . . .
   O = r+y   P = r+b   G = y+b   P = r+y+b   K = black over anything
0 cells are wrong. You have 4 sheets left.
"First pull! First pull!" You win, with 1 of 5 sheets used.
