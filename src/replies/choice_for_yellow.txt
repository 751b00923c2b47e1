Job 525 (journeyman): the eclectus.
Already lined up: red, blue, black.
Each other plate has slipped up to 2 cells each way, and may have turned.

   THE PARROT                              PROOF 0
   8 7 6 5 4 3 2 1 0 1 2 3 4 5 6 7 8       8 7 6 5 4 3 2 1 0 1 2 3 4 5 6 7 8
8  . . . . . . . . . . . . . . . . .    8  . . . . . . . . . . . . . . . . .
7  . . . . . . . . r r r r . . . . .    7  . . . . . . . . r r r r . . . . .
6  . . . . . . . r r . . . r . . . .    6  . . . . . . . r r . . . r . . . .
5  . . . . . . . r r . K . K K K . .    5  . . . . . . . r r . K . K K K . .
4  . . . . . . . r r . . . K K K K .    4  . . . . . . . r r . . . K K K K .
3  . . . . . . r r r r r r K . K K .    3  . . . . . . r r r r r r K . K K .
2  . . . . . r r r r P P P P . . K .    2  . . . . . r r r r P P P P . . K .
1  . . b b P P r r r r P P P . . . .    1  . . b b P P r r r r P P P . . . .
0  . b b b b P P r r r P P P . . . .    0  . b b b b P P r r r P P P . . . .
1  . . . . b b P P r P P P . . . . .    1  . . . . b b P P r P P P . . . . .
2  . . . b b b b P P P P . . . . . .    2  . . . b b b b P P P P . . . . . .
3  . . . . . y y y K . K . . . . . .    3  . . . . . . . . K . K . . . . . .
4  . . K K K K K K K K K K K K K . .    4  . . K K K K K K K K K K K K K . .
5  . . . . y y y . . . . . . . . . .    5  . . . . . y y y . . . . . . . . .
6  . . . y y y . . . . . . . . . . .    6  . . . . . y y y . . . . . . . . .
7  . . y y y . . . . . . . . . . . .    7  . . . . y y y . . . . . . . . . .
8  . y y . . . . . . . . . . . . . .    8  . . . y y y . . . . . . . . . . .
   O = r+y   P = r+b   G = y+b   P = r+y+b   K = black over anything
18 cells are wrong. You have 5 sheets left.
  yellow up 2
   THE PARROT                              PROOF 1
   8 7 6 5 4 3 2 1 0 1 2 3 4 5 6 7 8       8 7 6 5 4 3 2 1 0 1 2 3 4 5 6 7 8
8  . . . . . . . . . . . . . . . . .    8  . . . . . . . . . . . . . . . . .
7  . . . . . . . . r r r r . . . . .    7  . . . . . . . . r r r r . . . . .
6  . . . . . . . r r . . . r . . . .    6  . . . . . . . r r . . . r . . . .
5  . . . . . . . r r . K . K K K . .    5  . . . . . . . r r . K . K K K . .
4  . . . . . . . r r . . . K K K K .    4  . . . . . . . r r . . . K K K K .
3  . . . . . . r r r r r r K . K K .    3  . . . . . . r r r r r r K . K K .
2  . . . . . r r r r P P P P . . K .    2  . . . . . O O r r P P P P . . K .
1  . . b b P P r r r r P P P . . . .    1  . . b b P P O O r r P P P . . . .
0  . b b b b P P r r r P P P . . . .    0  . b b b b P P O O r P P P . . . .
1  . . . . b b P P r P P P . . . . .    1  . . . . b b P P r P P P . . . . .
2  . . . b b b b P P P P . . . . . .    2  . . . b b b G P P P P . . . . . .
3  . . . . . y y y K . K . . . . . .    3  . . . . . y y y K . K . . . . . .
4  . . K K K K K K K K K K K K K . .    4  . . K K K K K K K K K K K K K . .
5  . . . . y y y . . . . . . . . . .    5  . . . . y y y . . . . . . . . . .
6  . . . y y y . . . . . . . . . . .    6  . . . y y y . . . . . . . . . . .
7  . . y y y . . . . . . . . . . . .    7  . . y y . . . . . . . . . . . . .
8  . y y . . . . . . . . . . . . . .    8  . . . . . . . . . . . . . . . . .
   O = r+y   P = r+b   G = y+b   P = r+y+b   K = black over anything
10 cells are wrong. You have 4 sheets left.
  red    untouched
  yellow untouched
  blue   untouched
  black  untouched
  yellow left 1 up 1
   THE PARROT                              PROOF 2
   8 7 6 5 4 3 2 1 0 1 2 3 4 5 6 7 8       8 7 6 5 4 3 2 1 0 1 2 3 4 5 6 7 8
8  . . . . . . . . . . . . . . . . .    8  . . . . . . . . . . . . . . . . .
7  . . . . . . . . r r r r . . . . .    7  . . . . . . . . r r r r . . . . .
6  . . . . . . . r r . . . r . . . .    6  . . . . . . . r r . . . r . . . .
5  . . . . . . . r r . K . K K K . .    5  . . . . . . . r r . K . K K K . .
4  . . . . . . . r r . . . K K K K .    4  . . . . . . . r r . . . K K K K .
3  . . . . . . r r r r r r K . K K .    3  . . . . . . r r r r r r K . K K .
2  . . . . . r r r r P P P P . . K .    2  . . . . . r r r r P P P P . . K .
1  . . b b P P r r r r P P P . . . .    1  . . b b P P r r r r P P P . . . .
0  . b b b b P P r r r P P P . . . .    0  . b b b b P P r r r P P P . . . .
1  . . . . b b P P r P P P . . . . .    1  . . . . b b P P r P P P . . . . .
2  . . . b b b b P P P P . . . . . .    2  . . . b b b b P P P P . . . . . .
3  . . . . . y y y K . K . . . . . .    3  . . . . . y y y K . K . . . . . .
4  . . K K K K K K K K K K K K K . .    4  . . K K K K K K K K K K K K K . .
5  . . . . y y y . . . . . . . . . .    5  . . . . y y y . . . . . . . . . .
6  . . . y y y . . . . . . . . . . .    6  . . . y y y . . . . . . . . . . .
7  . . y y y . . . . . . . . . . . .    7  . . y y y . . . . . . . . . . . .
8  . y y . . . . . . . . . . . . . .    8  . y y . . . . . . . . . . . . . .
   O = r+y   P = r+b   G = y+b   P = r+y+b   K = black over anything
0 cells are wrong. You have 3 sheets left.
"Pretty Polly! Pretty Polly!" You win, with 2 of 5 sheets used.
