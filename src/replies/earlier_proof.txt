Job 7 (journeyman): the eclectus.
Each plate has slipped up to 2 cells each way, and one has also turned.

   THE PARROT                              PROOF 0
   8 7 6 5 4 3 2 1 0 1 2 3 4 5 6 7 8       8 7 6 5 4 3 2 1 0 1 2 3 4 5 6 7 8
8  . . . . . . . . . . . . . . . . .    8  . . . . . r r . . . r . . . . . .
7  . . . . . . . . r r r r . . . . .    7  . . . . . r r . . . . . . . . . .
6  . . . . . . . r r . . . r . . . .    6  . . . . . r r . . . . . . . . . .
5  . . . . . . . r r . K . K K K . .    5  . . . . r r r r r r . . . . . . .
4  . . . . . . . r r . . . K K K K .    4  . . . r r r r r r r r . . . . . .
3  . . . . . . r r r r r r K . K K .    3  . . r r O O r r r r r . . . . . .
2  . . . . . r r r r P P P P . . K .    2  . . . r K K K K K K K K K K K K K
1  . . b b P P r r r r P P P . . . .    1  . . . . r r O O K P K b b . . . .
0  . b b b b P P r r r P P P . . . .    0  . . b b b P r r r . b b b . . . .
1  . . . . b b P P r P P P . . . . .    1  . b b b b G G y . . b b b . . . .
2  . . . b b b b P P P P . . . . . .    2  . . . . b G G G . b b b . . . . .
3  . . . . . y y y K . K . . . . . .    3  . . . b G G G G b b b . . . . . .
4  . . K K K K K K K K K K K K K . .    4  . . . K y . y y . . . . . . . . .
5  . . . . y y y y . . . . . . . . .    5  . . . K K . K y . . . . . . . . .
6  . . . y y . y y . . . . . . . . .    6  . . . K K K K . . . . . . . . . .
7  . . b y . . y y . . . . . . . . .    7  . . . . K K K . K . . . . . . . .
8  . . b . . . b . . . . . . . . . .    8  . . b . . . . . . . . . . . . . .
   O = r+y   P = r+b   G = y+b   P = r+y+b   K = black over anything
126 cells are wrong. You have 5 sheets left.
  red    right 2 down 2
  yellow down 2
  black  left 2 up 2 cw 2
   THE PARROT                              PROOF 1
   8 7 6 5 4 3 2 1 0 1 2 3 4 5 6 7 8       8 7 6 5 4 3 2 1 0 1 2 3 4 5 6 7 8
8  . . . . . . . . . . . . . . . . .    8  . . . . . . . . . . . . . . . . .
7  . . . . . . . . r r r r . . . . .    7  . . . . . . . . r r r r . . . . .
6  . . . . . . . r r . . . r . . . .    6  . . . . . . . r r . . . r . . . .
5  . . . . . . . r r . K . K K K . .    5  . . . . . . . r r . K . K K K . .
4  . . . . . . . r r . . . K K K K .    4  . . . . . . . r r . . . K K K K .
3  . . . . . . r r r r r r K . K K .    3  . . . . . . r r r r r r K . K K .
2  . . . . . r r r r P P P P . . K .    2  . . . . . r r r r r r r r . . K .
1  . . b b P P r r r r P P P . . . .    1  . . . . O O r r r P P P P . . . .
0  . b b b b P P r r r P P P . . . .    0  . . b b b P O r r r P P P . . . .
1  . . . . b b P P r P P P . . . . .    1  . b b b b b P O r r P P b . . . .
2  . . . b b b b P P P P . . . . . .    2  . . . . b b b P r P P b . . . . .
3  . . . . . y y y K . K . . . . . .    3  . . . b b G G G K b K . . . . . .
4  . . K K K K K K K K K K K K K . .    4  . . K K K K K K K K K K K K K . .
5  . . . . y y y y . . . . . . . . .    5  . . . . y y y y . . . . . . . . .
6  . . . y y . y y . . . . . . . . .    6  . . . y y . y y . . . . . . . . .
7  . . b y . . y y . . . . . . . . .    7  . . . y . . y y . . . . . . . . .
8  . . b . . . b . . . . . . . . . .    8  . . b . . . . . . . . . . . . . .
   O = r+y   P = r+b   G = y+b   P = r+y+b   K = black over anything
28 cells are wrong. You have 4 sheets left.
   THE PARROT                              PROOF 1
   8 7 6 5 4 3 2 1 0 1 2 3 4 5 6 7 8       8 7 6 5 4 3 2 1 0 1 2 3 4 5 6 7 8
8                                       8
7                                       7
6                                       6
5                                       5
4                                       4
3                                       3
2                    P P P P            2                    r r r r
1      b b P P       r                  1      . . O O       P
0    b         P                        0    .         O
1    . . .       P   P     .            1    b b b       O   r     b
2        b         P     .              2        .         r     b
3        . . y y y   .                  3        b b G G G   b
4                                       4
5                                       5
6                                       6
7      b                                7      .
8              b                        8              .
   O = r+y   P = r+b   G = y+b   P = r+y+b   K = black over anything
28 cells are wrong. You have 4 sheets left.
Cells that plainly differ: red 0, yellow 0, blue 28, black 0.
   THE PARROT                              PROOF 1
   8 7 6 5 4 3 2 1 0 1 2 3 4 5 6 7 8       8 7 6 5 4 3 2 1 0 1 2 3 4 5 6 7 8
8  . . . . . . . . . . . . . . . . .    8  . . . . . . . . . . . . . . . . .
7  . . . . . . . . r r r r . . . . .    7  . . . . . . . . r r r r . . . . .
6  . . . . . . . r r . . . r . . . .    6  . . . . . . . r r . . . r . . . .
5  . . . . . . . r r . ? . ? ? ? . .    5  . . . . . . . r r . ? . ? ? ? . .
4  . . . . . . . r r . . . ? ? ? ? .    4  . . . . . . . r r . . . ? ? ? ? .
3  . . . . . . r r r r r r ? . ? ? .    3  . . . . . . r r r r r r ? . ? ? .
2  . . . . . r r r r r r r r . . ? .    2  . . . . . r r r r r r r r . . ? .
1  . . . . r r r r r r r r r . . . .    1  . . . . r r r r r r r r r . . . .
0  . . . . . r r r r r r r r . . . .    0  . . . . . r r r r r r r r . . . .
1  . . . . . . r r r r r r . . . . .    1  . . . . . . r r r r r r . . . . .
2  . . . . . . . r r r r . . . . . .    2  . . . . . . . r r r r . . . . . .
3  . . . . . . . . ? . ? . . . . . .    3  . . . . . . . . ? . ? . . . . . .
4  . . ? ? ? ? ? ? ? ? ? ? ? ? ? . .    4  . . ? ? ? ? ? ? ? ? ? ? ? ? ? . .
5  . . . . . . . . . . . . . . . . .    5  . . . . . . . . . . . . . . . . .
6  . . . . . . . . . . . . . . . . .    6  . . . . . . . . . . . . . . . . .
7  . . . . . . . . . . . . . . . . .    7  . . . . . . . . . . . . . . . . .
8  . . . . . . . . . . . . . . . . .    8  . . . . . . . . . . . . . . . . .
   r = red   . = no red   ? = can't tell
Cells that plainly differ: red 0.
   THE PARROT                              PROOF 0
   8 7 6 5 4 3 2 1 0 1 2 3 4 5 6 7 8       8 7 6 5 4 3 2 1 0 1 2 3 4 5 6 7 8
8  . . . . . . . . . . . . . . . . .    8  . . . . . r r . . . r . . . . . .
7  . . . . . . . . r r r r . . . . .    7  . . . . . r r . . . . . . . . . .
6  . . . . . . . r r . . . r . . . .    6  . . . . . r r . . . . . . . . . .
5  . . . . . . . r r . ? . ? ? ? . .    5  . . . . r r r r r r . . . . . . .
4  . . . . . . . r r . . . ? ? ? ? .    4  . . . r r r r r r r r . . . . . .
3  . . . . . . r r r r r r ? . ? ? .    3  . . r r r r r r r r r . . . . . .
2  . . . . . r r r r r r r r . . ? .    2  . . . r ? ? ? ? ? ? ? ? ? ? ? ? ?
1  . . . . r r r r r r r r r . . . .    1  . . . . r r r r ? r ? . . . . . .
0  . . . . . r r r r r r r r . . . .    0  . . . . . r r r r . . . . . . . .
1  . . . . . . r r r r r r . . . . .    1  . . . . . . . . . . . . . . . . .
2  . . . . . . . r r r r . . . . . .    2  . . . . . . . . . . . . . . . . .
3  . . . . . . . . ? . ? . . . . . .    3  . . . . . . . . . . . . . . . . .
4  . . ? ? ? ? ? ? ? ? ? ? ? ? ? . .    4  . . . ? . . . . . . . . . . . . .
5  . . . . . . . . . . . . . . . . .    5  . . . ? ? . ? . . . . . . . . . .
6  . . . . . . . . . . . . . . . . .    6  . . . ? ? ? ? . . . . . . . . . .
7  . . . . . . . . . . . . . . . . .    7  . . . . ? ? ? . ? . . . . . . . .
8  . . . . . . . . . . . . . . . . .    8  . . . . . . . . . . . . . . . . .
   r = red   . = no red   ? = can't tell
Cells that plainly differ: red 46.
   THE PARROT                              PROOF 0
   8 7 6 5 4 3 2 1 0 1 2 3 4 5 6 7 8       8 7 6 5 4 3 2 1 0 1 2 3 4 5 6 7 8
8            . .       .                8            r r       r
7            . .   r r r r              7            r r   . . . .
6            . . r r       r            6            r r . .       .
5          . . .     . K   K K K        5          r r r     r .   . . .
4        . . . .     . .   K K K K      4        r r r r     r r   . . . .
3      . . . .           r K   K K      3      r r O O           . .   . .
2        . . r r r r P P P P . .   .    2        r K K K K K K K K K K K   K
1      b b P P r r r r P P P            1      . . r r O O K P K b b
0    b         P     r P P P            0    .         r     . b b b
1    . . .   b P P r P P P .            1    b b b   G G y . . b b b
2        b   b b P P P P .              2        .   G G G . b b b
3        . . y y y K . K                3        b G G G G b b b
4      K   K K K K K K K K K K K        4      .   y . y y . . . . . . .
5        . y y y                        5        K K . K
6        y y . y y                      6        K K K K .
7      b y . . y y .                    7      . . K K K . K
8              b                        8              .
   O = r+y   P = r+b   G = y+b   P = r+y+b   K = black over anything
126 cells are wrong. You have 4 sheets left.
Cells that plainly differ: red 46, yellow 12, blue 24, black 50.
To try this job again, start with --job 7 --level journeyman
