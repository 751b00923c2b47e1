test "the published mixing table" {
  expect mixing_table() == """
    THE MIXING TABLE
      . paper   no ink
      r red     red
      y yellow  yellow
      b blue    blue
      O orange  red + yellow
      P purple  red + blue
      G green   yellow + blue
      P purple  red + yellow + blue
      K black   black, alone or over any other inks
    """
}
