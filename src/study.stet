// Ways to study a proof. They're given pictures and never a job, so they can't tell its secrets.
import ./inks { Ink, Shade, alone, must_be, must_differ, plainly_differ, reveals }
import ./press { Layout, Picture, Plates, area, lays_ink, print }

// What's drawn in one cell.
pub type Mark = letter(Shade) | unknown | blank

pub type Drawing = List<Mark> where it.size == area

pub fn whole(picture: Picture) -> Drawing {
  claim every cell in 0..area { result[cell] == :letter(picture[cell]) }

  picture.map(shade => Mark.letter(shade))
}

// Keeps the cells of `picture` that don't match `other`.
pub fn wrong_cells(picture: Picture, other: Picture) -> Drawing {
  claim every cell in 0..area {
    result[cell] == if picture[cell] == other[cell] { :blank } else { :letter(picture[cell]) }
  }

  List.filled_by(area, cell => {
    if picture[cell] == other[cell] { Mark.blank } else { Mark.letter(picture[cell]) }
  })
}

// Shows a picture as if only this ink had been printed, as far as its shades can tell.
pub fn one_ink(picture: Picture, ink: Ink) -> Drawing {
  claim every cell in 0..area { result[cell] == mark_for(picture[cell], ink) }

  picture.map(shade => mark_for(shade, ink))
}

fn mark_for(shade: Shade, ink: Ink) -> Mark {
  claim (result == :letter(alone(ink))) == must_be(shade, ink, true)
  claim (result == :letter(:paper)) == must_be(shade, ink, false)
  claim (result == :unknown) == not (must_be(shade, ink, true) or must_be(shade, ink, false))

  proof inks.reveals_all_that_is_certain(shade, ink)
  is_there = reveals(shade, ink) else return :unknown
  :letter(if is_there { alone(ink) } else { :paper })
}

// The plate did print where a filter shows its ink, and didn't where it shows bare paper.
pub proof fn a_filter_never_misleads(plates: Plates, layout: Layout, ink: Ink, cell: Int) {
  require 0 <= cell < area

  spec mark = one_ink(print(plates, layout), ink)[cell]
  claim mark == :unknown
    or mark == :letter(if lays_ink(plates, layout, ink, cell) { alone(ink) } else { :paper })
}

// One filter has the ink here, and the other has bare paper.
spec fn are_opposite(ink: Ink, one: Mark, other: Mark) -> Bool {
  (one == :letter(alone(ink)) and other == :letter(:paper))
    or (one == :letter(:paper) and other == :letter(alone(ink)))
}

pub fn count_plain_differences(ink: Ink, a: Picture, b: Picture) -> Int {
  claim result == range_list(0, area).count(cell => must_differ(ink, a[cell], b[cell]))

  // The player would get the same count from the two filters.
  claim result == range_list(0, area).count(cell => {
    are_opposite(ink, mark_for(a[cell], ink), mark_for(b[cell], ink))
  })

  var count = 0
  for cell in 0..area {
    if plainly_differ(ink, a[cell], b[cell]) { count += 1 }
  }

  count
}
