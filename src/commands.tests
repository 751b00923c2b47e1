test "each move goes the way that it says" {
  expect parse("red left") == :adjust(:red, Position { right: -1 })
  expect parse("yellow right 2") == :adjust(:yellow, Position { right: 2 })
  expect parse("blue up 3") == :adjust(:blue, Position { down: -3 })
  expect parse("black down 40") == :adjust(:black, Position { down: 40 })
  expect parse("red cw") == :adjust(:red, Position { turns: 1 })
  expect parse("red ccw") == :adjust(:red, Position { turns: 3 })
  expect parse("red ccw 6") == :adjust(:red, Position { turns: 2 })
}

test "moves add up, and can be short or in capitals" {
  expect parse("  K l 2\tU cw R ") == :adjust(:black, Position { right: -1, down: -1, turns: 1 })
  expect parse("r r") == :adjust(:red, Position { right: 1 })
  expect parse("b d") == :adjust(:blue, Position { down: 1 })
}

test "the other commands" {
  expect parse(each("", " \t")) == :blank
  expect parse("reset") == :reset(none)
  expect parse("reset y") == :reset(:yellow)
  expect parse("settings") == :settings
  expect parse("p") == :proof
  expect parse("look") == :look(none)
  expect parse("look 2") == :look(2)
  expect parse(each("wrong", "w")) == :wrong(none)
  expect parse(each("wrong 2", "W +2")) == :wrong(2)
  expect parse("table") == :mixing_table
  expect parse("?") == :help
  expect parse("Give Up") == :give_up
  expect parse("quit") == :quit
}

test "a line with a mistake anywhere in it is refused" {
  expect parse(each("green left", "proof now", "reset green", "look here")) fails :unknown_command
  expect parse(each("wrong red", "w 0 0", "wrong 99999999999999999999")) fails :unknown_command
  expect parse("red") fails :no_move
  expect parse("red left 2 sideways") fails :unknown_move("sideways")
  expect parse("red left 2 3") fails :unknown_move("3")
}

test "a filter names an ink, and perhaps a proof" {
  expect parse(each("filter black", "F K")) == :filter(:black, none, 0)
  expect parse(each("filter red 2", "f r +2")) == :filter(:red, 2, 0)
  expect parse("filter blue -1") == :filter(:blue, -1, 0)
}

test "a filter can end with one turn" {
  expect parse(each("f y cw", "f y ccw 3", "f y CW 05")) == :filter(:yellow, none, 1)
  expect parse("f y 1 cw 2") == :filter(:yellow, 1, 2)
  expect parse("f y 2 ccw") == :filter(:yellow, 2, 3)
  expect parse(each("f y cw 4", "f y ccw 40")) == :filter(:yellow, none, 0)
  turn = each("cw 0", "cw 41", "cw +1", "cw cw", "cw 1 1", "cw left", "9 up", "0 ccw 2 cw")
  expect parse("filter red {turn}") fails :bad_filter
}

test "any other filter is refused" {
  rest = each("", "green", "0 red", "red 0 1", "red left 2", "r r", "red 99999999999999999999")
  expect parse("{each("filter", "f")} {rest}") fails :bad_filter
}

test "a count is a whole number in range" {
  count = each("0", "-1", "41", "1.5", "2x", "99999999999999999999999")
  expect parse("red left {count}") fails :bad_count(count)
}

type Slide = Int where -travel <= it <= travel

test "written moves can be typed back" (right: Slide, down: Slide, turns: press.QuarterTurns) {
  position = Position { right, down, turns }
  if position == Position {} {
    expect moves_for(position) == "untouched"
  } else {
    expect parse("blue {moves_for(position)}") == :adjust(:blue, position)
  }
}

test "no line makes the parser panic" (line: Text) {
  _ = parse(
    each("", "red ", "red left ", "look ", "wrong ", "f ", "f red ", "f r cw ") + line
  ) catch _ {}
}
