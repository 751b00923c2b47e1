Job 7 (journeyman): the eclectus.
Each plate has slipped up to 2 cells each way, and one has also turned.

   THE PARROT                              PROOF 0
   8 7 6 5 4 3 2 1 0 1 2 3 4 5 6 7 8       8 7 6 5 4 3 2 1 0 1 2 3 4 5 6 7 8
8  . . . . . . . . . . . . . . . . .    8  . . . . . r r . . . r . . . . . .
7  . . . . . . . . r r r r . . . . .    7  . . . . . r r . . . . . . . . . .
6  . . . . . . . r r . . . r . . . .    6  . . . . . r r . . . . . . . . . .
5  . . . . . . . r r . K . K K K . .    5  . . . . r r r r r r . . . . . . .
4  . . . . . . . r r . . . K K K K .    4  . . . r r r r r r r r . . . . . .
3  . . . . . . r r r r r r K . K K .    3  . . r r O O r r r r r . . . . . .
2  . . . . . r r r r P P P P . . K .    2  . . . r K K K K K K K K K K K K K
1  . . b b P P r r r r P P P . . . .    1  . . . . r r O O K P K b b . . . .
0  . b b b b P P r r r P P P . . . .    0  . . b b b P r r r . b b b . . . .
1  . . . . b b P P r P P P . . . . .    1  . b b b b G G y . . b b b . . . .
2  . . . b b b b P P P P . . . . . .    2  . . . . b G G G . b b b . . . . .
3  . . . . . y y y K . K . . . . . .    3  . . . b G G G G b b b . . . . . .
4  . . K K K K K K K K K K K K K . .    4  . . . K y . y y . . . . . . . . .
5  . . . . y y y y . . . . . . . . .    5  . . . K K . K y . . . . . . . . .
6  . . . y y . y y . . . . . . . . .    6  . . . K K K K . . . . . . . . . .
7  . . b y . . y y . . . . . . . . .    7  . . . . K K K . K . . . . . . . .
8  . . b . . . b . . . . . . . . . .    8  . . b . . . . . . . . . . . . . .
   O = r+y   P = r+b   G = y+b   P = r+y+b   K = black over anything
126 cells are wrong. You have 5 sheets left.
Proof 0 had these settings, so keep the sheet. Type: look 0
  red    right 2 down 2
   THE PARROT                              PROOF 1
   8 7 6 5 4 3 2 1 0 1 2 3 4 5 6 7 8       8 7 6 5 4 3 2 1 0 1 2 3 4 5 6 7 8
8  . . . . . . . . . . . . . . . . .    8  . . . . . . . . . . . . . . . . .
7  . . . . . . . . r r r r . . . . .    7  . . . . . . . . r r r r . . . . .
6  . . . . . . . r r . . . r . . . .    6  . . . . . . . r r . . . r . . . .
5  . . . . . . . r r . K . K K K . .    5  . . . . . . . r r . . . . . . . .
4  . . . . . . . r r . . . K K K K .    4  . . . . . . . r r . . . . . . . .
3  . . . . . . r r r r r r K . K K .    3  . . . . y y r r r r r r . . . . .
2  . . . . . r r r r P P P P . . K .    2  . . . . K K K K K K K K K K K K K
1  . . b b P P r r r r P P P . . . .    1  . . . . r r O O K P K P P . . . .
0  . b b b b P P r r r P P P . . . .    0  . . b b b P r r r r P P P . . . .
1  . . . . b b P P r P P P . . . . .    1  . b b b b G P O r r P P b . . . .
2  . . . b b b b P P P P . . . . . .    2  . . . . b G G P r P P b . . . . .
3  . . . . . y y y K . K . . . . . .    3  . . . b G G G G b b b . . . . . .
4  . . K K K K K K K K K K K K K . .    4  . . . K y . y y . . . . . . . . .
5  . . . . y y y y . . . . . . . . .    5  . . . K K . K y . . . . . . . . .
6  . . . y y . y y . . . . . . . . .    6  . . . K K K K . . . . . . . . . .
7  . . b y . . y y . . . . . . . . .    7  . . . . K K K . K . . . . . . . .
8  . . b . . . b . . . . . . . . . .    8  . . b . . . . . . . . . . . . . .
   O = r+y   P = r+b   G = y+b   P = r+y+b   K = black over anything
85 cells are wrong. You have 4 sheets left.
  blue   up 1
   THE PARROT                              PROOF 1
   8 7 6 5 4 3 2 1 0 1 2 3 4 5 6 7 8       8 7 6 5 4 3 2 1 0 1 2 3 4 5 6 7 8
8  . . . . . . . . . . . . . . . . .    8  . . . . . . . . . . . . . . . . .
7  . . . . . . . . r r r r . . . . .    7  . . . . . . . . r r r r . . . . .
6  . . . . . . . r r . . . r . . . .    6  . . . . . . . r r . . . r . . . .
5  . . . . . . . r r . K . K K K . .    5  . . . . . . . r r . . . . . . . .
4  . . . . . . . r r . . . K K K K .    4  . . . . . . . r r . . . . . . . .
3  . . . . . . r r r r r r K . K K .    3  . . . . y y r r r r r r . . . . .
2  . . . . . r r r r P P P P . . K .    2  . . . . K K K K K K K K K K K K K
1  . . b b P P r r r r P P P . . . .    1  . . . . r r O O K P K P P . . . .
0  . b b b b P P r r r P P P . . . .    0  . . b b b P r r r r P P P . . . .
1  . . . . b b P P r P P P . . . . .    1  . b b b b G P O r r P P b . . . .
2  . . . b b b b P P P P . . . . . .    2  . . . . b G G P r P P b . . . . .
3  . . . . . y y y K . K . . . . . .    3  . . . b G G G G b b b . . . . . .
4  . . K K K K K K K K K K K K K . .    4  . . . K y . y y . . . . . . . . .
5  . . . . y y y y . . . . . . . . .    5  . . . K K . K y . . . . . . . . .
6  . . . y y . y y . . . . . . . . .    6  . . . K K K K . . . . . . . . . .
7  . . b y . . y y . . . . . . . . .    7  . . . . K K K . K . . . . . . . .
8  . . b . . . b . . . . . . . . . .    8  . . b . . . . . . . . . . . . . .
   O = r+y   P = r+b   G = y+b   P = r+y+b   K = black over anything
85 cells are wrong. You have 4 sheets left.
It was pulled with:
  red    right 2 down 2
  yellow untouched
  blue   untouched
  black  untouched
   THE PARROT                              PROOF 0
   8 7 6 5 4 3 2 1 0 1 2 3 4 5 6 7 8       8 7 6 5 4 3 2 1 0 1 2 3 4 5 6 7 8
8  . . . . . . . . . . . . . . . . .    8  . . . . . r r . . . r . . . . . .
7  . . . . . . . . r r r r . . . . .    7  . . . . . r r . . . . . . . . . .
6  . . . . . . . r r . . . r . . . .    6  . . . . . r r . . . . . . . . . .
5  . . . . . . . r r . K . K K K . .    5  . . . . r r r r r r . . . . . . .
4  . . . . . . . r r . . . K K K K .    4  . . . r r r r r r r r . . . . . .
3  . . . . . . r r r r r r K . K K .    3  . . r r O O r r r r r . . . . . .
2  . . . . . r r r r P P P P . . K .    2  . . . r K K K K K K K K K K K K K
1  . . b b P P r r r r P P P . . . .    1  . . . . r r O O K P K b b . . . .
0  . b b b b P P r r r P P P . . . .    0  . . b b b P r r r . b b b . . . .
1  . . . . b b P P r P P P . . . . .    1  . b b b b G G y . . b b b . . . .
2  . . . b b b b P P P P . . . . . .    2  . . . . b G G G . b b b . . . . .
3  . . . . . y y y K . K . . . . . .    3  . . . b G G G G b b b . . . . . .
4  . . K K K K K K K K K K K K K . .    4  . . . K y . y y . . . . . . . . .
5  . . . . y y y y . . . . . . . . .    5  . . . K K . K y . . . . . . . . .
6  . . . y y . y y . . . . . . . . .    6  . . . K K K K . . . . . . . . . .
7  . . b y . . y y . . . . . . . . .    7  . . . . K K K . K . . . . . . . .
8  . . b . . . b . . . . . . . . . .    8  . . b . . . . . . . . . . . . . .
   O = r+y   P = r+b   G = y+b   P = r+y+b   K = black over anything
126 cells are wrong. You have 4 sheets left.
It was pulled with:
  red    untouched
  yellow untouched
  blue   untouched
  black  untouched
There's no proof 2. The first is 0, and the latest is 1.
  red    right 2 down 2
  yellow untouched
  blue   untouched
  black  untouched
Proof 1 had these settings, so keep the sheet. Type: look 1
  red    right 2 down 2
  yellow untouched
  blue   untouched
  black  untouched
To try this job again, start with --job 7 --level journeyman
