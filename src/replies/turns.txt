Job 12 (master): the rainbow lorikeet.
Each plate has slipped up to 3 cells each way, and 3 have also turned.

   THE PARROT                              PROOF 0
   8 7 6 5 4 3 2 1 0 1 2 3 4 5 6 7 8       8 7 6 5 4 3 2 1 0 1 2 3 4 5 6 7 8
8  . . . . P . P . P . . . . . . . .    8  . . . . . b K b b b b . . K K K .
7  . . . . P b P b P b . . . . . . .    7  . . . . . b K b b b b . . . K K .
6  . . . . b b b b b b . . . . . . .    6  . . . . . . K b b b b b . . K K .
5  . . K K K b K b b b b . . . . . .    5  . . . . . . K b b b b b . . . . .
4  . . K K K b b b b b b . . . . . .    4  . . . . . b K K b b b b . . r K .
3  . . K . P P P P P P P . . . . . .    3  . . . . . . K . . b b b b r r . .
2  . . . . O O O O G G G G . . . . .    2  . . . . . . K K G b b P r r b b .
1  . . . . O O O G G G G y y G G . .    1  . . . . . O K y G b b r r P P P b
0  . . . . O O O G G G y y G G G G .    0  . . . . y O K y y b r r P P r r .
1  . . . . . O O O G y y G G . . . .    1  r r . . y O K y y . r b b b b . .
2  . . . . . . O O O O G G G G . . .    2  . . . . y O K y y r r . . . . . .
3  . . . . . . K . K r r r . . . . .    3  r r . . y O K O O r r . . . . . .
4  . . K K K K K K K K K K K K K . .    4  . . . . y O K O O r . . . . . . .
5  . . . . . . . . . r r r r . . . .    5  r r . . y O O O O . . . . . . . .
6  . . . . . . . . . r r . r r . . .    6  . . . . y y y y . . . . . . . b .
7  . . . . . . . . . r r . . r G . .    7  . . . . y . y y . . . b . . . b .
8  . . . . . . . . . . G . . . G . .    8  . . . . . . y y . . . . . . . . .
   O = r+y   P = r+b   G = y+b   P = r+y+b   K = black over anything
155 cells are wrong. You have 3 sheets left.
   THE PARROT, TURNED cw                   PROOF 0
   8 7 6 5 4 3 2 1 0 1 2 3 4 5 6 7 8       8 7 6 5 4 3 2 1 0 1 2 3 4 5 6 7 8
8  . . . . . . . . . . . . . . . . .    8  . . . . . . K . . . . . . K K K .
7  . . . . . . . . . . . . . . . . .    7  . . . . . . K . . . . . . . K K .
6  . . . . K . . . . . . K K K . . .    6  . . . . . . K . . . . . . . K K .
5  . . . . K . . . . . . . K K . . .    5  . . . . . . K . . . . . . . . . .
4  . . . . K . . . . . . . K K . . .    4  . . . . . . K K . . . . . . . K .
3  . . . . K . . . . . . . . . . . .    3  . . . . . . K . . . . . . . . . .
2  . . . . K K . . . . . . . K . . .    2  . . . . . . K K . . . . . . . . .
1  . . . . K . . . . . . . . . . . .    1  . . . . . . K . . . . . . . . . .
0  . . . . K K . . . . . . . . . . .    0  . . . . . . K . . . . . . . . . .
1  . . . . K . . . . . . . . . . . .    1  . . . . . . K . . . . . . . . . .
2  . . . . K . . . . . . . . . . . .    2  . . . . . . K . . . . . . . . . .
3  . . . . K . . . . . . . . . . . .    3  . . . . . . K . . . . . . . . . .
4  . . . . K . . . . . . . . . . . .    4  . . . . . . K . . . . . . . . . .
5  . . . . K . . . . . . . . . . . .    5  . . . . . . . . . . . . . . . . .
6  . . . . K . . . . . . . . . . . .    6  . . . . . . . . . . . . . . . . .
7  . . . . . . . . . . . . . . . . .    7  . . . . . . . . . . . . . . . . .
8  . . . . . . . . . . . . . . . . .    8  . . . . . . . . . . . . . . . . .
   K = black   . = no black   ? = can't tell
Cells that plainly differ: black 46.
If the shapes match, black was turned cw here, and ccw undoes that.
   THE PARROT, TURNED cw 2                 PROOF 0
   8 7 6 5 4 3 2 1 0 1 2 3 4 5 6 7 8       8 7 6 5 4 3 2 1 0 1 2 3 4 5 6 7 8
8  . . b . . . b . . . . . . . . . .    8  . . . . . b ? b b b b . . ? ? ? .
7  . . b . . . . . . . . . . . . . .    7  . . . . . b ? b b b b . . . ? ? .
6  . . . . . . . . . . . . . . . . .    6  . . . . . . ? b b b b b . . ? ? .
5  . . . . . . . . . . . . . . . . .    5  . . . . . . ? b b b b b . . . . .
4  . . ? ? ? ? ? ? ? ? ? ? ? ? ? . .    4  . . . . . b ? ? b b b b . . . ? .
3  . . . . . . . . ? . ? . . . . . .    3  . . . . . . ? . . b b b b . . . .
2  . . . b b b b . . . . . . . . . .    2  . . . . . . ? ? b b b b . . b b .
1  . . . . b b . . b . . . . . . . .    1  . . . . . . ? . b b b . . b b b b
0  . b b b b . . b b b . . . . . . .    0  . . . . . . ? . . b . . b b . . .
1  . . b b . . b b b b . . . . . . .    1  . . . . . . ? . . . . b b b b . .
2  . . . . . b b b b . . . . . . . .    2  . . . . . . ? . . . . . . . . . .
3  . . . . . . b b b b b b b . ? . .    3  . . . . . . ? . . . . . . . . . .
4  . . . . . . b b b b b b ? ? ? . .    4  . . . . . . ? . . . . . . . . . .
5  . . . . . . b b b b ? b ? ? ? . .    5  . . . . . . . . . . . . . . . . .
6  . . . . . . . b b b b b b . . . .    6  . . . . . . . . . . . . . . . b .
7  . . . . . . . b b b b b b . . . .    7  . . . . . . . . . . . b . . . b .
8  . . . . . . . . b . b . b . . . .    8  . . . . . . . . . . . . . . . . .
   b = blue   . = no blue   ? = can't tell
Cells that plainly differ: blue 94.
If the shapes match, blue was turned cw 2 here, and cw 2 undoes that.
   THE PARROT, TURNED ccw                  PROOF 0
   8 7 6 5 4 3 2 1 0 1 2 3 4 5 6 7 8       8 7 6 5 4 3 2 1 0 1 2 3 4 5 6 7 8
8  . . . . . . . . . . . . . . . . .    8  . . . . . . ? . . . . . . ? ? ? .
7  . . . . . . . . y . . . . . . . .    7  . . . . . . ? . . . . . . . ? ? .
6  . . . . . . . y y . . . ? . . y y    6  . . . . . . ? . . . . . . . ? ? .
5  . . . . . . . y y . y . ? . . . .    5  . . . . . . ? . . . . . . . . . .
4  . . . . . . . y y y y . ? . . . .    4  . . . . . . ? ? . . . . . . . ? .
3  . . . . . . y y y y y . ? . . . .    3  . . . . . . ? . . . . . . . . . .
2  . . . . . ? y y y y y . ? . . . y    2  . . . . . . ? ? y . . ? . . . . .
1  . . . . . ? y y y y y . ? . . . .    1  . . . . . y ? y y . . . . ? ? ? .
0  ? ? . . . ? y y y y y ? ? . . . .    0  . . . . y y ? y y . . . ? ? . . .
1  . . . . . ? y y y y y . ? . . . .    1  . . . . y y ? y y . . . . . . . .
2  ? ? . ? . ? y y y y y ? ? . . . .    2  . . . . y y ? y y . . . . . . . .
3  . . . . . ? y y y y . . ? . . . .    3  . . . . y y ? y y . . . . . . . .
4  ? ? . ? ? ? y y y . . . ? . . . .    4  . . . . y y ? y y . . . . . . . .
5  . . . ? ? . . . . . . . ? . . . .    5  . . . . y y y y y . . . . . . . .
6  . . . ? ? ? . . . . . . ? . . . .    6  . . . . y y y y . . . . . . . . .
7  . . . . . . . . . . . . . . . . .    7  . . . . y . y y . . . . . . . . .
8  . . . . . . . . . . . . . . . . .    8  . . . . . . y y . . . . . . . . .
   y = yellow   . = no yellow   ? = can't tell
Cells that plainly differ: yellow 41.
If the shapes match, yellow was turned ccw here, and cw undoes that.
   THE PARROT                              PROOF 0
   8 7 6 5 4 3 2 1 0 1 2 3 4 5 6 7 8       8 7 6 5 4 3 2 1 0 1 2 3 4 5 6 7 8
8  . . . . r . r . r . . . . . . . .    8  . . . . . . ? . . . . . . ? ? ? .
7  . . . . r . r . r . . . . . . . .    7  . . . . . . ? . . . . . . . ? ? .
6  . . . . . . . . . . . . . . . . .    6  . . . . . . ? . . . . . . . ? ? .
5  . . ? ? ? . ? . . . . . . . . . .    5  . . . . . . ? . . . . . . . . . .
4  . . ? ? ? . . . . . . . . . . . .    4  . . . . . . ? ? . . . . . . r ? .
3  . . ? . r r r r r r r . . . . . .    3  . . . . . . ? . . . . . . r r . .
2  . . . . r r r r . . . . . . . . .    2  . . . . . . ? ? . . . r r r . . .
1  . . . . r r r . . . . . . . . . .    1  . . . . . r ? . . . . r r r r r .
0  . . . . r r r . . . . . . . . . .    0  . . . . . r ? . . . r r r r r r .
1  . . . . . r r r . . . . . . . . .    1  r r . . . r ? . . . r . . . . . .
2  . . . . . . r r r r . . . . . . .    2  . . . . . r ? . . r r . . . . . .
3  . . . . . . ? . ? r r r . . . . .    3  r r . . . r ? r r r r . . . . . .
4  . . ? ? ? ? ? ? ? ? ? ? ? ? ? . .    4  . . . . . r ? r r r . . . . . . .
5  . . . . . . . . . r r r r . . . .    5  r r . . . r r r r . . . . . . . .
6  . . . . . . . . . r r . r r . . .    6  . . . . . . . . . . . . . . . . .
7  . . . . . . . . . r r . . r . . .    7  . . . . . . . . . . . . . . . . .
8  . . . . . . . . . . . . . . . . .    8  . . . . . . . . . . . . . . . . .
   r = red   . = no red   ? = can't tell
Cells that plainly differ: red 61.
  red    untouched
  yellow untouched
  blue   untouched
  black  untouched
To try this job again, start with --job 12 --level master
