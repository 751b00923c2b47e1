// Ways to study a proof. They're given pictures and never a job, so they can't tell its secrets.
import ./inks { Ink, Shade, must_differ, plainly_differ }
import ./press { Picture, area }

// What's drawn in one cell.
pub type Mark = letter(Shade) | blank

pub type Drawing = List<Mark> where it.size == area

pub fn whole(picture: Picture) -> Drawing {
  claim every cell in 0..area { result[cell] == :letter(picture[cell]) }

  picture.map(shade => Mark.letter(shade))
}

// Keeps the cells of `picture` that don't match `other`.
pub fn wrong_cells(picture: Picture, other: Picture) -> Drawing {
  claim every cell in 0..area {
    result[cell] == if picture[cell] == other[cell] { :blank } else { :letter(picture[cell]) }
  }

  List.filled_by(area, cell => {
    if picture[cell] == other[cell] { Mark.blank } else { Mark.letter(picture[cell]) }
  })
}

pub fn count_plain_differences(ink: Ink, a: Picture, b: Picture) -> Int {
  claim result == range_list(0, area).count(cell => must_differ(ink, a[cell], b[cell]))

  var count = 0
  for cell in 0..area {
    if plainly_differ(ink, a[cell], b[cell]) { count += 1 }
  }

  count
}
