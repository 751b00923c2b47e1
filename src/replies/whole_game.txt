Job 12 (master): the rainbow lorikeet.
Each plate has slipped up to 3 cells each way, and 3 have also turned.

   THE PARROT                              PROOF 0
   8 7 6 5 4 3 2 1 0 1 2 3 4 5 6 7 8       8 7 6 5 4 3 2 1 0 1 2 3 4 5 6 7 8
8  . . . . P . P . P . . . . . . . .    8  . . . . . b K b b b b . . K K K .
7  . . . . P b P b P b . . . . . . .    7  . . . . . b K b b b b . . . K K .
6  . . . . b b b b b b . . . . . . .    6  . . . . . . K b b b b b . . K K .
5  . . K K K b K b b b b . . . . . .    5  . . . . . . K b b b b b . . . . .
4  . . K K K b b b b b b . . . . . .    4  . . . . . b K K b b b b . . r K .
3  . . K . P P P P P P P . . . . . .    3  . . . . . . K . . b b b b r r . .
2  . . . . O O O O G G G G . . . . .    2  . . . . . . K K G b b P r r b b .
1  . . . . O O O G G G G y y G G . .    1  . . . . . O K y G b b r r P P P b
0  . . . . O O O G G G y y G G G G .    0  . . . . y O K y y b r r P P r r .
1  . . . . . O O O G y y G G . . . .    1  r r . . y O K y y . r b b b b . .
2  . . . . . . O O O O G G G G . . .    2  . . . . y O K y y r r . . . . . .
3  . . . . . . K . K r r r . . . . .    3  r r . . y O K O O r r . . . . . .
4  . . K K K K K K K K K K K K K . .    4  . . . . y O K O O r . . . . . . .
5  . . . . . . . . . r r r r . . . .    5  r r . . y O O O O . . . . . . . .
6  . . . . . . . . . r r . r r . . .    6  . . . . y y y y . . . . . . . b .
7  . . . . . . . . . r r . . r G . .    7  . . . . y . y y . . . b . . . b .
8  . . . . . . . . . . G . . . G . .    8  . . . . . . y y . . . . . . . . .
   O = r+y   P = r+b   G = y+b   P = r+y+b   K = black over anything
155 cells are wrong. You have 3 sheets left.
  black  left 20
   THE PARROT                              PROOF 1
   8 7 6 5 4 3 2 1 0 1 2 3 4 5 6 7 8       8 7 6 5 4 3 2 1 0 1 2 3 4 5 6 7 8
8  . . . . P . P . P . . . . . . . .    8  . . . . . b b b b b b . . . . . .
7  . . . . P b P b P b . . . . . . .    7  . . . . . b b b b b b . . . . . .
6  . . . . b b b b b b . . . . . . .    6  . . . . . . b b b b b b . . . . .
5  . . K K K b K b b b b . . . . . .    5  . . . . . . b b b b b b . . . . .
4  . . K K K b b b b b b . . . . . .    4  . . . . . b b b b b b b . . r r .
3  . . K . P P P P P P P . . . . . .    3  . . . . . . . . . b b b b r r . .
2  . . . . O O O O G G G G . . . . .    2  . . . . . . y y G b b P r r b b .
1  . . . . O O O G G G G y y G G . .    1  . . . . . O y y G b b r r P P P b
0  . . . . O O O G G G y y G G G G .    0  . . . . y O y y y b r r P P r r .
1  . . . . . O O O G y y G G . . . .    1  r r . . y O y y y . r b b b b . .
2  . . . . . . O O O O G G G G . . .    2  . . . . y O O y y r r . . . . . .
3  . . . . . . K . K r r r . . . . .    3  r r . . y O O O O r r . . . . . .
4  . . K K K K K K K K K K K K K . .    4  . . . . y O O O O r . . . . . . .
5  . . . . . . . . . r r r r . . . .    5  r r . . y O O O O . . . . . . . .
6  . . . . . . . . . r r . r r . . .    6  . . . . y y y y . . . . . . . b .
7  . . . . . . . . . r r . . r G . .    7  . . . . y . y y . . . b . . . b .
8  . . . . . . . . . . G . . . G . .    8  . . . . . . y y . . . . . . . . .
   O = r+y   P = r+b   G = y+b   P = r+y+b   K = black over anything
147 cells are wrong. You have 2 sheets left.
   THE PARROT                              PROOF 1
   8 7 6 5 4 3 2 1 0 1 2 3 4 5 6 7 8       8 7 6 5 4 3 2 1 0 1 2 3 4 5 6 7 8
8  . . . . ? . ? . ? . . . . . . . .    8  . . . . . . . . . . . . . . . . .
7  . . . . ? . ? . ? . . . . . . . .    7  . . . . . . . . . . . . . . . . .
6  . . . . . . . . . . . . . . . . .    6  . . . . . . . . . . . . . . . . .
5  . . ? ? ? . ? . . . . . . . . . .    5  . . . . . . . . . . . . . . . . .
4  . . ? ? ? . . . . . . . . . . . .    4  . . . . . . . . . . . . . . . . .
3  . . ? . ? ? ? ? ? ? ? . . . . . .    3  . . . . . . . . . . . . . . . . .
2  . . . . y y y y y y y y . . . . .    2  . . . . . . y y y . . ? . . . . .
1  . . . . y y y y y y y y y y y . .    1  . . . . . y y y y . . . . ? ? ? .
0  . . . . y y y y y y y y y y y y .    0  . . . . y y y y y . . . ? ? . . .
1  . . . . . y y y y y y y y . . . .    1  . . . . y y y y y . . . . . . . .
2  . . . . . . y y y y y y y y . . .    2  . . . . y y y y y . . . . . . . .
3  . . . . . . ? . ? . . . . . . . .    3  . . . . y y y y y . . . . . . . .
4  . . ? ? ? ? ? ? ? ? ? ? ? ? ? . .    4  . . . . y y y y y . . . . . . . .
5  . . . . . . . . . . . . . . . . .    5  . . . . y y y y y . . . . . . . .
6  . . . . . . . . . . . . . . . . .    6  . . . . y y y y . . . . . . . . .
7  . . . . . . . . . . . . . . y . .    7  . . . . y . y y . . . . . . . . .
8  . . . . . . . . . . y . . . y . .    8  . . . . . . y y . . . . . . . . .
   y = yellow   . = no yellow   ? = can't tell
Cells that plainly differ: yellow 46.
  red    untouched
  yellow untouched
  blue   untouched
  black  untouched
  red    up 1 cw
  yellow right 2 up 2 ccw
  blue   left 1 down 1
  black  left 2 down 2 ccw
  blue   left 1
   THE PARROT                              PROOF 2
   8 7 6 5 4 3 2 1 0 1 2 3 4 5 6 7 8       8 7 6 5 4 3 2 1 0 1 2 3 4 5 6 7 8
8  . . . . P . P . P . . . . . . . .    8  . . . . P b P b P b . . . . . . .
7  . . . . P b P b P b . . . . . . .    7  . . . . P b P b P b . . . . . . .
6  . . . . b b b b b b . . . . . . .    6  . . . . . b b b b b b . . . . . .
5  . . K K K b K b b b b . . . . . .    5  . . K K K b K b b b b . . . . . .
4  . . K K K b b b b b b . . . . . .    4  . . K K K b b b b b b . . . . . .
3  . . K . P P P P P P P . . . . . .    3  . . K . r r r r P P P b . . . . .
2  . . . . O O O O G G G G . . . . .    2  . . . . O O O P G G G y . b b . .
1  . . . . O O O G G G G y y G G . .    1  . . . . O O O G G G y y G G G b .
0  . . . . O O O G G G y y G G G G .    0  . . . . O O O y G y y G G y y y .
1  . . . . . O O O G y y G G . . . .    1  . . . . . O O O y y G G G b . . .
2  . . . . . . O O O O G G G G . . .    2  . . . . . . O O O O y y y y . . .
3  . . . . . . K . K r r r . . . . .    3  . . . . . . K . K r r r . . . . .
4  . . K K K K K K K K K K K K K . .    4  . . K K K K K K K K K K K K K . .
5  . . . . . . . . . r r r r . . . .    5  . . . . . . . . . r r r r . . . .
6  . . . . . . . . . r r . r r . . .    6  . . . . . . . . . r r . r r b . .
7  . . . . . . . . . r r . . r G . .    7  . . . . . . . . . r P . . r G . .
8  . . . . . . . . . . G . . . G . .    8  . . . . . . . . . . y . . . y . .
   O = r+y   P = r+b   G = y+b   P = r+y+b   K = black over anything
34 cells are wrong. You have 1 sheet left.
   THE PARROT                              PROOF 2
   8 7 6 5 4 3 2 1 0 1 2 3 4 5 6 7 8       8 7 6 5 4 3 2 1 0 1 2 3 4 5 6 7 8
8            .   .   .                  8            b   b   b
7                                       7
6          b           .                6          .           b
5                                       5
4                                       4
3          P P P P       .              3          r r r r       b
2                O       G   . .        2                P       y   b b
1                      G   y     .      1                      y   G     b
0                G   G   y   G G G      0                y   y   G   y y y
1                  G   y     .          1                  y   G     b
2                      G G G G          2                      y y y y
3                                       3
4                                       4
5                                       5
6                              .        6                              b
7                      r                7                      P
8                      G       G        8                      y       y
   O = r+y   P = r+b   G = y+b   P = r+y+b   K = black over anything
34 cells are wrong. You have 1 sheet left.
Cells that plainly differ: red 0, yellow 0, blue 34, black 0.
   THE PARROT                              PROOF 2
   8 7 6 5 4 3 2 1 0 1 2 3 4 5 6 7 8       8 7 6 5 4 3 2 1 0 1 2 3 4 5 6 7 8
8  . . . . b . b . b . . . . . . . .    8  . . . . b b b b b b . . . . . . .
7  . . . . b b b b b b . . . . . . .    7  . . . . b b b b b b . . . . . . .
6  . . . . b b b b b b . . . . . . .    6  . . . . . b b b b b b . . . . . .
5  . . ? ? ? b ? b b b b . . . . . .    5  . . ? ? ? b ? b b b b . . . . . .
4  . . ? ? ? b b b b b b . . . . . .    4  . . ? ? ? b b b b b b . . . . . .
3  . . ? . b b b b b b b . . . . . .    3  . . ? . . . . . b b b b . . . . .
2  . . . . . . . . b b b b . . . . .    2  . . . . . . . b b b b . . b b . .
1  . . . . . . . b b b b . . b b . .    1  . . . . . . . b b b . . b b b b .
0  . . . . . . . b b b . . b b b b .    0  . . . . . . . . b . . b b . . . .
1  . . . . . . . . b . . b b . . . .    1  . . . . . . . . . . b b b b . . .
2  . . . . . . . . . . b b b b . . .    2  . . . . . . . . . . . . . . . . .
3  . . . . . . ? . ? . . . . . . . .    3  . . . . . . ? . ? . . . . . . . .
4  . . ? ? ? ? ? ? ? ? ? ? ? ? ? . .    4  . . ? ? ? ? ? ? ? ? ? ? ? ? ? . .
5  . . . . . . . . . . . . . . . . .    5  . . . . . . . . . . . . . . . . .
6  . . . . . . . . . . . . . . . . .    6  . . . . . . . . . . . . . . b . .
7  . . . . . . . . . . . . . . b . .    7  . . . . . . . . . . b . . . b . .
8  . . . . . . . . . . b . . . b . .    8  . . . . . . . . . . . . . . . . .
   b = blue   . = no blue   ? = can't tell
Cells that plainly differ: blue 34.
  blue   left 1 down 1
   THE PARROT                              PROOF 3
   8 7 6 5 4 3 2 1 0 1 2 3 4 5 6 7 8       8 7 6 5 4 3 2 1 0 1 2 3 4 5 6 7 8
8  . . . . P . P . P . . . . . . . .    8  . . . . P . P . P . . . . . . . .
7  . . . . P b P b P b . . . . . . .    7  . . . . P b P b P b . . . . . . .
6  . . . . b b b b b b . . . . . . .    6  . . . . b b b b b b . . . . . . .
5  . . K K K b K b b b b . . . . . .    5  . . K K K b K b b b b . . . . . .
4  . . K K K b b b b b b . . . . . .    4  . . K K K b b b b b b . . . . . .
3  . . K . P P P P P P P . . . . . .    3  . . K . P P P P P P P . . . . . .
2  . . . . O O O O G G G G . . . . .    2  . . . . O O O O G G G G . . . . .
1  . . . . O O O G G G G y y G G . .    1  . . . . O O O G G G G y y G G . .
0  . . . . O O O G G G y y G G G G .    0  . . . . O O O G G G y y G G G G .
1  . . . . . O O O G y y G G . . . .    1  . . . . . O O O G y y G G . . . .
2  . . . . . . O O O O G G G G . . .    2  . . . . . . O O O O G G G G . . .
3  . . . . . . K . K r r r . . . . .    3  . . . . . . K . K r r r . . . . .
4  . . K K K K K K K K K K K K K . .    4  . . K K K K K K K K K K K K K . .
5  . . . . . . . . . r r r r . . . .    5  . . . . . . . . . r r r r . . . .
6  . . . . . . . . . r r . r r . . .    6  . . . . . . . . . r r . r r . . .
7  . . . . . . . . . r r . . r G . .    7  . . . . . . . . . r r . . r G . .
8  . . . . . . . . . . G . . . G . .    8  . . . . . . . . . . G . . . G . .
   O = r+y   P = r+b   G = y+b   P = r+y+b   K = black over anything
0 cells are wrong. You have 0 sheets left.
"Close one! Close one!" You win, with 3 of 3 sheets used.
