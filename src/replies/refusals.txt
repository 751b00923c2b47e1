Say an ink, then a proof or a turn if you like, as in: filter red 0 cw
Say an ink, then a proof or a turn if you like, as in: filter red 0 cw
Say an ink, then a proof or a turn if you like, as in: filter red 0 cw
Say an ink, then a proof or a turn if you like, as in: filter red 0 cw
Say an ink, then a proof or a turn if you like, as in: filter red 0 cw
Say an ink, then a proof or a turn if you like, as in: filter red 0 cw
Say an ink, then a proof or a turn if you like, as in: filter red 0 cw
Say an ink, then a proof or a turn if you like, as in: filter red 0 cw
Say an ink, then a proof or a turn if you like, as in: filter red 0 cw
There's no proof 1. The first is 0, and the latest is 0.
There's no proof 2. The first is 0, and the latest is 0.
There's no proof -1. The first is 0, and the latest is 0.
That isn't a command. Type help to see them.
That isn't a command. Type help to see them.
Make your proof look exactly like the parrot. Only `proof` costs a sheet.
  red left 2 up   slide a plate left, right, up or down (or: r l 2 u)
  blue cw         turn a plate a quarter clockwise; also ccw, and cw 2
  proof           print the plates as they now stand (p)
  look [N]        see the latest proof again, or proof N
  wrong [N]       see only its wrong cells (w)
  filter red [N]  see only one ink; end with cw or ccw to turn the parrot (f)
  settings        list your moves so far (s)
  reset [PLATE]   take back your moves for one plate, or for all four
  table           show the mixing table (t)
  give up         see the answer; quit (q) leaves without it
The plates are red, yellow, blue and black (r, y, b, k). Each turns on its own
middle, which is cell 0, 0 when it's lined up. Ink off the sheet is lost.
To try this job again, start with --job 7 --level journeyman
