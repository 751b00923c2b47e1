// Plates for tests, with so little ink that their prints can be worked out by hand.
import ./inks { Inks }
import ./press { Plates, area, side }

// Each mark is a column, a row and the inks there.
pub fn plates_with(marks: [(Int, Int, Inks)]) -> Plates {
  var cells = List.filled(area, Inks {})
  for (column, row, inks) in marks { cells[row * side + column] = inks }
  cells
}

// One dot for each plate. The red one is in the very middle, so it looks the same at any turn.
pub fn four_dots() -> Plates {
  plates_with([
    (8, 8, Inks { red: true }),
    (4, 4, Inks { yellow: true }),
    (12, 4, Inks { blue: true }),
    (4, 12, Inks { black: true }),
  ])
}
