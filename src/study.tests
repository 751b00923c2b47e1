// Each string has a mark for each shade, in the order . r y b O G P K.
table marks_by_hand(ink: Ink) -> Str {
  :red    => ".r..r.r?"
  :yellow => "..y.yy??"
  :blue   => "...b.bb?"
  :black  => ".......K"
}

test "a filter reads each shade as the mixing table says" {
  ink = each(Ink.all)
  marks = Shade.all.map(shade => match mark_for(shade, ink) {
    :letter(shown) => shown.letter
    :unknown => "?"
    :blank => " "
  })

  expect marks.join("") == marks_by_hand(ink)
}
