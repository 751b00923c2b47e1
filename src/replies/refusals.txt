Job 7 (journeyman): the eclectus.
Each plate has slipped up to 2 cells each way, and one has also turned.

   THE PARROT                              PROOF 0
   8 7 6 5 4 3 2 1 0 1 2 3 4 5 6 7 8       8 7 6 5 4 3 2 1 0 1 2 3 4 5 6 7 8
8  . . . . . . . . . . . . . . . . .    8  . . . . . r r . . . r . . . . . .
7  . . . . . . . . r r r r . . . . .    7  . . . . . r r . . . . . . . . . .
6  . . . . . . . r r . . . r . . . .    6  . . . . . r r . . . . . . . . . .
5  . . . . . . . r r . K . K K K . .    5  . . . . r r r r r r . . . . . . .
4  . . . . . . . r r . . . K K K K .    4  . . . r r r r r r r r . . . . . .
3  . . . . . . r r r r r r K . K K .    3  . . r r O O r r r r r . . . . . .
2  . . . . . r r r r P P P P . . K .    2  . . . r K K K K K K K K K K K K K
1  . . b b P P r r r r P P P . . . .    1  . . . . r r O O K P K b b . . . .
0  . b b b b P P r r r P P P . . . .    0  . . b b b P r r r . b b b . . . .
1  . . . . b b P P r P P P . . . . .    1  . b b b b G G y . . b b b . . . .
2  . . . b b b b P P P P . . . . . .    2  . . . . b G G G . b b b . . . . .
3  . . . . . y y y K . K . . . . . .    3  . . . b G G G G b b b . . . . . .
4  . . K K K K K K K K K K K K K . .    4  . . . K y . y y . . . . . . . . .
5  . . . . y y y y . . . . . . . . .    5  . . . K K . K y . . . . . . . . .
6  . . . y y . y y . . . . . . . . .    6  . . . K K K K . . . . . . . . . .
7  . . b y . . y y . . . . . . . . .    7  . . . . K K K . K . . . . . . . .
8  . . b . . . b . . . . . . . . . .    8  . . b . . . . . . . . . . . . . .
   O = r+y   P = r+b   G = y+b   P = r+y+b   K = black over anything
126 cells are wrong. You have 5 sheets left.
Say an ink, then a proof or a turn if you like, as in: filter red 0 cw
Say an ink, then a proof or a turn if you like, as in: filter red 0 cw
Say an ink, then a proof or a turn if you like, as in: filter red 0 cw
Say an ink, then a proof or a turn if you like, as in: filter red 0 cw
Say an ink, then a proof or a turn if you like, as in: filter red 0 cw
Say an ink, then a proof or a turn if you like, as in: filter red 0 cw
Say an ink, then a proof or a turn if you like, as in: filter red 0 cw
Say an ink, then a proof or a turn if you like, as in: filter red 0 cw
Say an ink, then a proof or a turn if you like, as in: filter red 0 cw
There's no proof 1. The first is 0, and the latest is 0.
There's no proof 2. The first is 0, and the latest is 0.
There's no proof -1. The first is 0, and the latest is 0.
That isn't a command. Type help to see them.
That isn't a command. Type help to see them.
Make your proof look exactly like the parrot. Only `proof` costs a sheet.
  red left 2 up   slide a plate left, right, up or down (or: r l 2 u)
  blue cw         turn a plate a quarter clockwise; also ccw, and cw 2
  proof           print the plates as they now stand (p)
  look [N]        see the latest proof again, or proof N
  wrong [N]       see only its wrong cells (w)
  filter red [N]  see only one ink; end with cw or ccw to turn the parrot (f)
  settings        list your moves so far (s)
  reset [PLATE]   take back your moves for one plate, or for all four
  table           show the mixing table (t)
  give up         see the answer; quit (q) leaves without it
The plates are red, yellow, blue and black (r, y, b, k). Each turns on its own
middle, which is cell 0, 0 when it's lined up. Ink off the sheet is lost.
To try this job again, start with --job 7 --level journeyman
