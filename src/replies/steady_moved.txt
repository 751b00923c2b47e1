Job 7 (apprentice): the eclectus.
Already lined up: blue, black.
Each other plate has slipped up to 1 cell each way, and none has turned.

   THE PARROT                              PROOF 0
   8 7 6 5 4 3 2 1 0 1 2 3 4 5 6 7 8       8 7 6 5 4 3 2 1 0 1 2 3 4 5 6 7 8
8  . . . . . . . . . . . . . . . . .    8  . . . . . . . . . r r r r . . . .
7  . . . . . . . . r r r r . . . . .    7  . . . . . . . . r r . . . r . . .
6  . . . . . . . r r . . . r . . . .    6  . . . . . . . . r r . . . . . . .
5  . . . . . . . r r . K . K K K . .    5  . . . . . . . . r r K . K K K . .
4  . . . . . . . r r . . . K K K K .    4  . . . . . . . r r r r r K K K K .
3  . . . . . . r r r r r r K . K K .    3  . . . . . . r r r r r r K r K K .
2  . . . . . r r r r P P P P . . K .    2  . . . . . r r r r P P P P r . K .
1  . . b b P P r r r r P P P . . . .    1  . . b G G b r r r r P P P r . . .
0  . b b b b P P r r r P P P . . . .    0  . b b b G G b r r r P P P . . . .
1  . . . . b b P P r P P P . . . . .    1  . . . . b G G b r P P P . . . . .
2  . . . b b b b P P P P . . . . . .    2  . . . b b b b b b b b . . . . . .
3  . . . . . y y y K . K . . . . . .    3  . . . . y y y . K . K . . . . . .
4  . . K K K K K K K K K K K K K . .    4  . . K K K K K K K K K K K K K . .
5  . . . . y y y y . . . . . . . . .    5  . . . y y y y . . . . . . . . . .
6  . . . y y . y y . . . . . . . . .    6  . . y y . y y . . . . . . . . . .
7  . . b y . . y y . . . . . . . . .    7  . . G . . y y . . . . . . . . . .
8  . . b . . . b . . . . . . . . . .    8  . . b . . . b . . . . . . . . . .
   O = r+y   P = r+b   G = y+b   P = r+y+b   K = black over anything
43 cells are wrong. You have 6 sheets left.
  black  left 20
   THE PARROT                              PROOF 1
   8 7 6 5 4 3 2 1 0 1 2 3 4 5 6 7 8       8 7 6 5 4 3 2 1 0 1 2 3 4 5 6 7 8
8  . . . . . . . . . . . . . . . . .    8  . . . . . . . . . r r r r . . . .
7  . . . . . . . . r r r r . . . . .    7  . . . . . . . . r r . . . r . . .
6  . . . . . . . r r . . . r . . . .    6  . . . . . . . . r r . . . . . . .
5  . . . . . . . r r . K . K K K . .    5  . . . . . . . . r r . . . . . . .
4  . . . . . . . r r . . . K K K K .    4  . . . . . . . r r r r r r . . . .
3  . . . . . . r r r r r r K . K K .    3  . . . . . . r r r r r r r r . . .
2  . . . . . r r r r P P P P . . K .    2  . . . . . r r r r P P P P r . . .
1  . . b b P P r r r r P P P . . . .    1  . . b G G b r r r r P P P r . . .
0  . b b b b P P r r r P P P . . . .    0  . b b b G G b r r r P P P . . . .
1  . . . . b b P P r P P P . . . . .    1  . . . . b G G b r P P P . . . . .
2  . . . b b b b P P P P . . . . . .    2  . . . b b b b b b b b . . . . . .
3  . . . . . y y y K . K . . . . . .    3  . . . . y y y . . . . . . . . . .
4  . . K K K K K K K K K K K K K . .    4  . . . . y y y . . . . . . . . . .
5  . . . . y y y y . . . . . . . . .    5  . . . y y y y . . . . . . . . . .
6  . . . y y . y y . . . . . . . . .    6  . . y y . y y . . . . . . . . . .
7  . . b y . . y y . . . . . . . . .    7  . . G . . y y . . . . . . . . . .
8  . . b . . . b . . . . . . . . . .    8  . . b . . . b . . . . . . . . . .
   O = r+y   P = r+b   G = y+b   P = r+y+b   K = black over anything
70 cells are wrong. You have 5 sheets left.
  red    untouched
  yellow untouched
  blue   untouched
  black  untouched
Proof 0 had these settings, so keep the sheet. Type: look 0
  red    left 1 down 1
  yellow right 1
   THE PARROT                              PROOF 2
   8 7 6 5 4 3 2 1 0 1 2 3 4 5 6 7 8       8 7 6 5 4 3 2 1 0 1 2 3 4 5 6 7 8
8  . . . . . . . . . . . . . . . . .    8  . . . . . . . . . . . . . . . . .
7  . . . . . . . . r r r r . . . . .    7  . . . . . . . . r r r r . . . . .
6  . . . . . . . r r . . . r . . . .    6  . . . . . . . r r . . . r . . . .
5  . . . . . . . r r . K . K K K . .    5  . . . . . . . r r . K . K K K . .
4  . . . . . . . r r . . . K K K K .    4  . . . . . . . r r . . . K K K K .
3  . . . . . . r r r r r r K . K K .    3  . . . . . . r r r r r r K . K K .
2  . . . . . r r r r P P P P . . K .    2  . . . . . r r r r P P P P . . K .
1  . . b b P P r r r r P P P . . . .    1  . . b b P P r r r r P P P . . . .
0  . b b b b P P r r r P P P . . . .    0  . b b b b P P r r r P P P . . . .
1  . . . . b b P P r P P P . . . . .    1  . . . . b b P P r P P P . . . . .
2  . . . b b b b P P P P . . . . . .    2  . . . b b b b P P P P . . . . . .
3  . . . . . y y y K . K . . . . . .    3  . . . . . y y y K . K . . . . . .
4  . . K K K K K K K K K K K K K . .    4  . . K K K K K K K K K K K K K . .
5  . . . . y y y y . . . . . . . . .    5  . . . . y y y y . . . . . . . . .
6  . . . y y . y y . . . . . . . . .    6  . . . y y . y y . . . . . . . . .
7  . . b y . . y y . . . . . . . . .    7  . . b y . . y y . . . . . . . . .
8  . . b . . . b . . . . . . . . . .    8  . . b . . . b . . . . . . . . . .
   O = r+y   P = r+b   G = y+b   P = r+y+b   K = black over anything
0 cells are wrong. You have 4 sheets left.
"Pretty Polly! Pretty Polly!" You win, with 2 of 6 sheets used.
