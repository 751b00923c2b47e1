// What each line means, as README.md and the help put it. The parser is proved to follow this, so
// the words and limits are written out here, and mustn't come from the parser's own tables.
part of commands

pub spec fn asks_for(line: Str, command: Command) -> Bool {
  spell(line.bytes.lower_ascii().word_list(), command)
}

spec fn spell(words: [[u8]], command: Command) -> Bool {
  first = words.first() else return command == :blank
  rest = words[1..]
  match command {
    :adjust(plate, change) =>
      plate_meant(first) == plate and are_moves(rest) and add_up_to(rest, rest.size, change)
    :reset(some(plate)) => first == "reset" and rest.size == 1 and plate_meant(rest[0]) == plate
    :reset(none) => first == "reset" and rest.size == 0
    :look(some(number)) => first == "look" and rest.size == 1 and parsed_int(rest[0]) == number
    :look(none) => first == "look" and rest.size == 0
    :wrong(some(number)) =>
      (first == "wrong" or first == "w") and rest.size == 1 and parsed_int(rest[0]) == number
    :wrong(none) => (first == "wrong" or first == "w") and rest.size == 0
    :filter(ink, number, turns) =>
      (first == "filter" or first == "f") and spell_filter(rest, ink, number, turns)
    :settings => (first == "settings" or first == "s") and rest.size == 0
    :proof => (first == "proof" or first == "p") and rest.size == 0
    :mixing_table => (first == "table" or first == "t") and rest.size == 0
    :help => (first == "help" or first == "h" or first == "?") and rest.size == 0
    :give_up => first == "give" and rest.size == 1 and rest[0] == "up"
    :quit => (first == "quit" or first == "q") and rest.size == 0
    :blank => false
  }
}

spec fn spell_filter(words: [[u8]], ink: Ink, number: Int?, turns: Int) -> Bool {
  if not (words.size > 0 and plate_meant(words[0]) == ink) { return false }
  if number is none { return spell_turn(words[1..], turns) }

  words.size > 1 and parsed_int(words[1]) == number and spell_turn(words[2..], turns)
}

// No words are no turn. Otherwise there's one `cw` or `ccw`, with or without a count.
spec fn spell_turn(words: [[u8]], turns: Int) -> Bool {
  first = words.first() else return turns == 0
  count = if words.size > 1 { words[1].parse_digits(10) else 1 } else { 1 }
  (first == "cw" or first == "ccw")
    and (words.size == 1 or (words.size == 2 and is_count(words[1])))
    and turns == (count * step(first).2).floor_mod(4)
}

spec fn plate_meant(word: [u8]) -> Ink? {
  if word == "red" or word == "r" { return :red }
  if word == "yellow" or word == "y" { return :yellow }
  if word == "blue" or word == "b" { return :blue }
  if word == "black" or word == "k" { return :black }
  none
}

// What one move does: cells to the right, cells down, and quarter turns clockwise.
spec fn step(word: [u8]) -> (Int, Int, Int) {
  if word == "left" or word == "l" { return (-1, 0, 0) }
  if word == "right" or word == "r" { return (1, 0, 0) }
  if word == "up" or word == "u" { return (0, -1, 0) }
  if word == "down" or word == "d" { return (0, 1, 0) }
  if word == "cw" { return (0, 0, 1) }
  if word == "ccw" { return (0, 0, -1) }
  (0, 0, 0)
}

spec fn is_move(word: [u8]) -> Bool { step(word) != (0, 0, 0) }

spec fn is_count(word: [u8]) -> Bool { word.parse_digits(10) is some(count) and 1 <= count <= 40 }

// A count has to follow a move.
spec fn is_in_place(words: [[u8]], at: Int) -> Bool {
  require 0 <= at < words.size

  is_move(words[at]) or (at > 0 and is_move(words[at - 1]) and is_count(words[at]))
}

spec fn are_moves(words: [[u8]]) -> Bool {
  words.size > 0 and every at in 0..words.size { is_in_place(words, at) }
}

// Adds up the moves before `end`. Each is made as often as the count after it says, or else once.
spec fn sum_of_steps(words: [[u8]], end: Int) -> (Int, Int, Int) {
  if not (0 < end <= words.size) { return (0, 0, 0) }

  count = if end < words.size { words[end].parse_digits(10) else 1 } else { 1 }
  before = sum_of_steps(words, end - 1)
  last = step(words[end - 1])
  (before.0 + count * last.0, before.1 + count * last.1, before.2 + count * last.2)
}

spec fn add_up_to(words: [[u8]], end: Int, change: Position) -> Bool {
  (right, down, turns) = sum_of_steps(words, end)
  change.right == right and change.down == down and change.turns == turns.floor_mod(4)
}
