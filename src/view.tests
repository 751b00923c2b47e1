import ./samples { four_dots }

test "the published mixing table" {
  expect mixing_table(:plain) == """
    THE MIXING TABLE
      .  paper   no ink
      r  red     red
      y  yellow  yellow
      b  blue    blue
      O  orange  red + yellow
      P  purple  red + blue
      G  green   yellow + blue
      P  purple  red + yellow + blue
      K  black   black, alone or over any other inks
    """
}

expect legend() == "O = r+y   P = r+b   G = y+b   P = r+y+b   K = black over anything"

test "a proof is drawn beside the parrot" {
  slips = press.Layout { yellow: press.Position { right: 4, down: 4 } }
  drawing =
    side_by_side(press.artwork(four_dots()), press.print(four_dots(), slips), "PROOF 1", :plain)
  lines = drawing.lines()
  expect lines.size == 19
  expect lines[0] == "   THE PARROT                              PROOF 1"
  expect lines[1] == "   8 7 6 5 4 3 2 1 0 1 2 3 4 5 6 7 8       8 7 6 5 4 3 2 1 0 1 2 3 4 5 6 7 8"
  expect lines[6] == "4  . . . . y . . . . . . . b . . . .    4  . . . . . . . . . . . . b . . . ."
  expect lines[10] == "0  . . . . . . . . r . . . . . . . .    0  . . . . . . . . O . . . . . . . ."
  expect lines[14] == "4  . . . . K . . . . . . . . . . . .    4  . . . . K . . . . . . . . . . . ."
}
