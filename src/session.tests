fn Session.says(edit self, line: Str) -> Text { @answer(line).text else panic("no reply") }

test "moves are reported as they add up, and can be taken back" {
  var session = Session(7, :journeyman)
  expect session.says("red left 2") == "  red    left 2"
  expect session.says("r r u ccw") == "  red    left 1 up 1 ccw"
  expect session.says("k d 3") == "  black  down 3"
  expect session.says("reset red")
    == "  red    untouched\n  yellow untouched\n  blue   untouched\n  black  down 3"
  expect session.says("reset").count("untouched") == 4
}

test "an earlier proof can be seen again, with its settings" {
  var session = Session(7, :journeyman)
  _ = session.says("red left 2")
  pulled = session.says("proof")
  _ = session.says("red up")
  again = session.says(each("look", "look 1"))
  expect again.starts_with(pulled) and again.contains("red    left 2\n")
  expect session.says("look 0").contains("126 cells are wrong. You have 4 sheets left.")
}

table Refused | line: Str          | reply: Str {
  unknown     | "squawk"           | "That isn't a command. Type help to see them."
  no_move     | "red"              | "Say how the plate should move, as in: red left 2"
  bad_move    | "red up back"      | "\"back\" isn't a move. Use left, right, up, down, cw or ccw."
  escape      | "red up \u{1b}[2j" | "\"\u{fffd}[2j\" isn't a count from 1 to 40."
  too_far     | "red up left 21"   | "The red plate can't go more than 20 cells from where it began."
  repeated    | "proof"            | "Proof 0 had these settings, so keep the sheet. Type: look 0"
  unpulled    | "look 1"           | "There's no proof 1. The first is 0, and the latest is 0."
  no_wrong    | "wrong 1"          | "There's no proof 1. The first is 0, and the latest is 0."
  no_filter   | "filter red 1"     | "There's no proof 1. The first is 0, and the latest is 0."
  negative    | "look -1"          | "There's no proof -1. The first is 0, and the latest is 0."
}

test "a line that's refused says why, and changes nothing" {
  refused = each(Refused.all)
  var session = Session(7, :journeyman)
  expect session.answer(refused.line) == Reply { text: refused.reply }
  expect session.game == Session(7, :journeyman).game
}

test "looking around costs nothing, and shows nothing of moves that haven't been proofed" {
  line = each("look", "look 0", "wrong", "wrong 0", "filter red", "f r 0 cw", "table", "help", "")
  var moved = Session(7, :journeyman), unmoved = Session(7, :journeyman)
  _ = moved.says("red right 2 down 2")
  before = moved.game
  expect moved.answer(line) == unmoved.answer(line)
  expect moved.game == before
}

test "the opening fits in 80 columns" {
  steady = each(Inks {}, Inks { yellow: true, blue: true, black: true })
  session = Session(u64.max_value(), each(Level.all), steady: steady)
  expect session.opening().lines().all(line => line.size <= 80)
}

test "settings lists the player's own moves, whether or not they've been proofed" {
  var session = Session(7, :journeyman)
  expect session.says("settings")
    == "  red    untouched\n  yellow untouched\n  blue   untouched\n  black  untouched"
  for line in ["red left 2", "yellow cw", "proof", "blue down 3"] { _ = session.says(line) }
  expect session.says(each("settings", "s"))
    == "  red    left 2\n  yellow cw\n  blue   down 3\n  black  untouched"
}

test "help and table repeat their parts of the opening" {
  var session = Session(7, :journeyman, each(Coloring.all))
  mixtures = session.says("table")
  instructions = session.says("help")
  expect mixtures == view.mixing_table(session.coloring)
  expect session.opening().contains("\n\n{mixtures}\n\n{instructions}\n\nJob 7")
  for command in ["red left", "blue cw", "proof", "look", "settings", "reset", "table", "give up"] {
    expect instructions.contains("\n  {command} ")
  }
}
