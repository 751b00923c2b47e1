Job 7 (journeyman): the eclectus.
Already lined up: red, black.
Each other plate has slipped up to 2 cells each way, and may have turned.

   THE PARROT                              PROOF 0
   8 7 6 5 4 3 2 1 0 1 2 3 4 5 6 7 8       8 7 6 5 4 3 2 1 0 1 2 3 4 5 6 7 8
8  . . . . . . . . . . . . . . . . .    8  . . . . . . . . . . . . . . . . .
7  . . . . . . . . r r r r . . . . .    7  . . . . . . . . r r r r . . . . .
6  . . . . . . . r r . . . r . . . .    6  . . . . . . . r r . . . r . . . .
5  . . . . . . . r r . K . K K K . .    5  . . . . . . . r r . K . K K K . .
4  . . . . . . . r r . . . K K K K .    4  . . . . . . . r r . . . K K K K .
3  . . . . . . r r r r r r K . K K .    3  . . . . y y r r r r r r K . K K .
2  . . . . . r r r r P P P P . . K .    2  . . . . . O O r r r r r r . . K .
1  . . b b P P r r r r P P P . . . .    1  . . . . r r O O r P P P P . . . .
0  . b b b b P P r r r P P P . . . .    0  . . b b b P r r r r P P P . . . .
1  . . . . b b P P r P P P . . . . .    1  . b b b b G P O r r P P b . . . .
2  . . . b b b b P P P P . . . . . .    2  . . . . b G G P r P P b . . . . .
3  . . . . . y y y K . K . . . . . .    3  . . . b G G G G K b K . . . . . .
4  . . K K K K K K K K K K K K K . .    4  . . K K K K K K K K K K K K K . .
5  . . . . y y y y . . . . . . . . .    5  . . . y . . y y . . . . . . . . .
6  . . . y y . y y . . . . . . . . .    6  . . . . . . . . . . . . . . . . .
7  . . b y . . y y . . . . . . . . .    7  . . . . . . . . . . . . . . . . .
8  . . b . . . b . . . . . . . . . .    8  . . b . . . . . . . . . . . . . .
   O = r+y   P = r+b   G = y+b   P = r+y+b   K = black over anything
47 cells are wrong. You have 5 sheets left.
   THE PARROT                              PROOF 0
   8 7 6 5 4 3 2 1 0 1 2 3 4 5 6 7 8       8 7 6 5 4 3 2 1 0 1 2 3 4 5 6 7 8
8                                       8
7                                       7
6                                       6
5                                       5
4                                       4
3          . .                          3          y y
2            r r     P P P P            2            O O     r r r r
1      b b P P r r   r                  1      . . r r O O   P
0    b         P                        0    .         r
1    . . .   b   P   P     .            1    b b b   G   O   r     b
2        b   b b   P     .              2        .   G G   r     b
3        . . y y y   .                  3        b G G G G   b
4                                       4
5        . y y                          5        y . .
6        y y   y y                      6        . .   . .
7      b y     y y                      7      . .     . .
8              b                        8              .
   O = r+y   P = r+b   G = y+b   P = r+y+b   K = black over anything
47 cells are wrong. You have 5 sheets left.
Cells that plainly differ: red 0, yellow 20, blue 28, black 0.
To try this job again, start with --job 7 --level journeyman --steady red --steady black
