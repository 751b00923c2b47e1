Job 12 (master): the rainbow lorikeet.
Each plate has slipped up to 3 cells each way, and 3 have also turned.

   THE PARROT                              PROOF 0
   8 7 6 5 4 3 2 1 0 1 2 3 4 5 6 7 8       8 7 6 5 4 3 2 1 0 1 2 3 4 5 6 7 8
8  . . . . P . P . P . . . . . . . .    8  . . . . . b K b b b b . . K K K .
7  . . . . P b P b P b . . . . . . .    7  . . . . . b K b b b b . . . K K .
6  . . . . b b b b b b . . . . . . .    6  . . . . . . K b b b b b . . K K .
5  . . K K K b K b b b b . . . . . .    5  . . . . . . K b b b b b . . . . .
4  . . K K K b b b b b b . . . . . .    4  . . . . . b K K b b b b . . r K .
3  . . K . P P P P P P P . . . . . .    3  . . . . . . K . . b b b b r r . .
2  . . . . O O O O G G G G . . . . .    2  . . . . . . K K G b b P r r b b .
1  . . . . O O O G G G G y y G G . .    1  . . . . . O K y G b b r r P P P b
0  . . . . O O O G G G y y G G G G .    0  . . . . y O K y y b r r P P r r .
1  . . . . . O O O G y y G G . . . .    1  r r . . y O K y y . r b b b b . .
2  . . . . . . O O O O G G G G . . .    2  . . . . y O K y y r r . . . . . .
3  . . . . . . K . K r r r . . . . .    3  r r . . y O K O O r r . . . . . .
4  . . K K K K K K K K K K K K K . .    4  . . . . y O K O O r . . . . . . .
5  . . . . . . . . . r r r r . . . .    5  r r . . y O O O O . . . . . . . .
6  . . . . . . . . . r r . r r . . .    6  . . . . y y y y . . . . . . . b .
7  . . . . . . . . . r r . . r G . .    7  . . . . y . y y . . . b . . . b .
8  . . . . . . . . . . G . . . G . .    8  . . . . . . y y . . . . . . . . .
   O = r+y   P = r+b   G = y+b   P = r+y+b   K = black over anything
155 cells are wrong. You have 3 sheets left.
  black  left 2 down 2 ccw
   THE PARROT                              PROOF 1
   8 7 6 5 4 3 2 1 0 1 2 3 4 5 6 7 8       8 7 6 5 4 3 2 1 0 1 2 3 4 5 6 7 8
8  . . . . P . P . P . . . . . . . .    8  . . . . . b b b b b b . . . . . .
7  . . . . P b P b P b . . . . . . .    7  . . . . . b b b b b b . . . . . .
6  . . . . b b b b b b . . . . . . .    6  . . . . . . b b b b b b . . . . .
5  . . K K K b K b b b b . . . . . .    5  . . K K K . K b b b b b . . . . .
4  . . K K K b b b b b b . . . . . .    4  . . K K K b b b b b b b . . r r .
3  . . K . P P P P P P P . . . . . .    3  . . K . . . . . . b b b b r r . .
2  . . . . O O O O G G G G . . . . .    2  . . . . . . y y G b b P r r b b .
1  . . . . O O O G G G G y y G G . .    1  . . . . . O y y G b b r r P P P b
0  . . . . O O O G G G y y G G G G .    0  . . . . y O y y y b r r P P r r .
1  . . . . . O O O G y y G G . . . .    1  r r . . y O y y y . r b b b b . .
2  . . . . . . O O O O G G G G . . .    2  . . . . y O O y y r r . . . . . .
3  . . . . . . K . K r r r . . . . .    3  r r . . y O K O K r r . . . . . .
4  . . K K K K K K K K K K K K K . .    4  . . K K K K K K K K K K K K K . .
5  . . . . . . . . . r r r r . . . .    5  r r . . y O O O O . . . . . . . .
6  . . . . . . . . . r r . r r . . .    6  . . . . y y y y . . . . . . . b .
7  . . . . . . . . . r r . . r G . .    7  . . . . y . y y . . . b . . . b .
8  . . . . . . . . . . G . . . G . .    8  . . . . . . y y . . . . . . . . .
   O = r+y   P = r+b   G = y+b   P = r+y+b   K = black over anything
124 cells are wrong. You have 2 sheets left.
  red    up 1 cw
   THE PARROT                              PROOF 2
   8 7 6 5 4 3 2 1 0 1 2 3 4 5 6 7 8       8 7 6 5 4 3 2 1 0 1 2 3 4 5 6 7 8
8  . . . . P . P . P . . . . . . . .    8  . . . . r b P b P b b . . . . . .
7  . . . . P b P b P b . . . . . . .    7  . . . . r b P b P b b . . . . . .
6  . . . . b b b b b b . . . . . . .    6  . . . . . . b b b b b b . . . . .
5  . . K K K b K b b b b . . . . . .    5  . . K K K . K b b b b b . . . . .
4  . . K K K b b b b b b . . . . . .    4  . . K K K b b b b b b b . . . . .
3  . . K . P P P P P P P . . . . . .    3  . . K . r r r r r P P b b . . . .
2  . . . . O O O O G G G G . . . . .    2  . . . . r r O O G b b b . . b b .
1  . . . . O O O G G G G y y G G . .    1  . . . . r O O y G b b . . b b b b
0  . . . . O O O G G G y y G G G G .    0  . . . . O O O y y b . . b b . . .
1  . . . . . O O O G y y G G . . . .    1  . . . . y O O O y . . b b b b . .
2  . . . . . . O O O O G G G G . . .    2  . . . . y y O O O r . . . . . . .
3  . . . . . . K . K r r r . . . . .    3  . . . . y y K y K r r r . . . . .
4  . . K K K K K K K K K K K K K . .    4  . . K K K K K K K K K K K K K . .
5  . . . . . . . . . r r r r . . . .    5  . . . . y y y y y r r r r . . . .
6  . . . . . . . . . r r . r r . . .    6  . . . . y y y y . r r . r r . b .
7  . . . . . . . . . r r . . r G . .    7  . . . . y . y y . r r b . r . b .
8  . . . . . . . . . . G . . . G . .    8  . . . . . . y y . . . . . . . . .
   O = r+y   P = r+b   G = y+b   P = r+y+b   K = black over anything
85 cells are wrong. You have 1 sheet left.
  blue   left 1 down 1
   THE PARROT                              PROOF 3
   8 7 6 5 4 3 2 1 0 1 2 3 4 5 6 7 8       8 7 6 5 4 3 2 1 0 1 2 3 4 5 6 7 8
8  . . . . P . P . P . . . . . . . .    8  . . . . P . P . P . . . . . . . .
7  . . . . P b P b P b . . . . . . .    7  . . . . P b P b P b . . . . . . .
6  . . . . b b b b b b . . . . . . .    6  . . . . b b b b b b . . . . . . .
5  . . K K K b K b b b b . . . . . .    5  . . K K K b K b b b b . . . . . .
4  . . K K K b b b b b b . . . . . .    4  . . K K K b b b b b b . . . . . .
3  . . K . P P P P P P P . . . . . .    3  . . K . P P P P P P P . . . . . .
2  . . . . O O O O G G G G . . . . .    2  . . . . r r O O G b b b . . . . .
1  . . . . O O O G G G G y y G G . .    1  . . . . r O O G G b b . . b b . .
0  . . . . O O O G G G y y G G G G .    0  . . . . O O O G G b . . b b b b .
1  . . . . . O O O G y y G G . . . .    1  . . . . y O O O G . . b b . . . .
2  . . . . . . O O O O G G G G . . .    2  . . . . y y O O O r b b b b . . .
3  . . . . . . K . K r r r . . . . .    3  . . . . y y K y K r r r . . . . .
4  . . K K K K K K K K K K K K K . .    4  . . K K K K K K K K K K K K K . .
5  . . . . . . . . . r r r r . . . .    5  . . . . y y y y y r r r r . . . .
6  . . . . . . . . . r r . r r . . .    6  . . . . y y y y . r r . r r . . .
7  . . . . . . . . . r r . . r G . .    7  . . . . y . y y . r r . . r b . .
8  . . . . . . . . . . G . . . G . .    8  . . . . . . y y . . b . . . b . .
   O = r+y   P = r+b   G = y+b   P = r+y+b   K = black over anything
51 cells are wrong. You have 0 sheets left.
That was the last sheet. The parrot looks at you, more or less.
From the first proof, these moves would have lined it up:
  red    up 1 cw
  yellow right 2 up 2 ccw
  blue   left 1 down 1
  black  left 2 down 2 ccw
To try this job again, start with --job 12 --level master
