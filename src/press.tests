import ./samples { four_dots, plates_with }

// Lists the cells that aren't bare, as column, row and shade.
fn marks(picture: Picture) -> List<(Int, Int, Shade)> {
  List
    .filled_by(area, cell => (cell % side, cell / side, picture[cell]))
    .filter(mark => mark.2 != :paper)
}

fn red_dot_at(position: Position) -> List<(Int, Int, Shade)> {
  marks(print(plates_with([(7, 1, Inks { red: true })]), Layout { red: position }))
}

test "a plate slides along the sheet" {
  expect red_dot_at(Position {}) == [(7, 1, :red)]
  expect red_dot_at(Position { right: -2, down: 3 }) == [(5, 4, :red)]
}

test "a plate turns clockwise, from the top to the right, the bottom and the left" {
  expect red_dot_at(Position { turns: 1 }) == [(15, 7, :red)]
  expect red_dot_at(Position { turns: 2 }) == [(9, 15, :red)]
  expect red_dot_at(Position { turns: 3 }) == [(1, 9, :red)]
}

test "right is still the sheet's right after a turn" {
  expect red_dot_at(Position { right: 1, turns: 1 }) == [(16, 7, :red)]
}

test "ink that misses the sheet doesn't come back on the other side" {
  expect red_dot_at(each(Position { down: -2 }, Position { right: 10 }, Position { right: -8 }))
    == []
}

test "moving a plate uncovers what the others laid" {
  plates = plates_with([(8, 8, Inks { red: true, yellow: true, blue: true, black: true })])
  aside = Position { right: 1 }
  expect marks(artwork(plates)) == [(8, 8, :black)]
  expect marks(print(plates, Layout { black: aside })) == [(8, 8, :purple), (9, 8, :black)]
  expect marks(print(plates, Layout { black: aside, blue: aside, yellow: Position { down: 1 } }))
    == [(8, 8, :red), (9, 8, :black), (8, 9, :yellow)]
}

test "differences are counted by the cell" {
  plates = plates_with([(8, 8, Inks { red: true })])
  expect count_differences(artwork(plates), artwork(plates)) == 0
  expect count_differences(artwork(plates), print(plates, Layout { red: Position { down: 1 } }))
    == 2
}

test "a turned picture is what the plates print when they're all turned" {
  turn = Position { turns: each(0..4) }
  layout = Layout { red: turn, yellow: turn, blue: turn, black: turn }
  expect turned(artwork(four_dots()), turn.turns) == print(four_dots(), layout)
}
