THE MISPRINTED PARROT

THE MIXING TABLE
  .  paper   no ink
  r  red     red
  y  yellow  yellow
  b  blue    blue
  O  orange  red + yellow
  P  purple  red + blue
  G  green   yellow + blue
  P  purple  red + yellow + blue
  K  black   black, alone or over any other inks

Make your proof look exactly like the parrot. Only `proof` costs a sheet.
  red left 2 up   slide a plate left, right, up or down (or: r l 2 u)
  blue cw         turn a plate a quarter clockwise; also ccw, and cw 2
  proof           print the plates as they now stand (p)
  look [N]        see the latest proof again, or proof N
  wrong [N]       see only its wrong cells (w)
  filter red [N]  see only one ink; end with cw or ccw to turn the parrot (f)
  settings        list your moves so far (s)
  reset [PLATE]   take back your moves for one plate, or for all four
  table           show the mixing table (t)
  give up         see the answer; quit (q) leaves without it
The plates are red, yellow, blue and black (r, y, b, k). Each turns on its own
middle, which is cell 0, 0 when it's lined up. Ink off the sheet is lost.

