// Reads what the player types. A line is understood whole, or not at all.
part grammar

import ./inks { Ink }
import ./jobs { travel }
import ./press { Position, QuarterTurns }

pub type Command =
  | adjust(Ink, Position)
  | reset(Ink?)  // none stands for all four plates
  | settings
  | proof
  | look(Int?)  // none stands for the latest proof, here and below
  | wrong(Int?)
  | filter(Ink, Int?, QuarterTurns)
  | mixing_table
  | help
  | give_up
  | quit
  | blank

pub type Mistake = unknown_command | no_move | unknown_move(Text) | bad_count(Text) | bad_filter

// No longer slide could leave a plate within its travel.
pub const max_count = 2 * travel

table Move | key: Str | columns: Int | rows: Int | turns: Int {
  left     | "l"      | -1           | 0         | 0
  right    | "r"      | 1            | 0         | 0
  up       | "u"      | 0            | -1        | 0
  down     | "d"      | 0            | 1         | 0
  cw       | "cw"     | 0            | 0         | 1
  ccw      | "ccw"    | 0            | 0         | 3
}

pub fn parse(line: Str) -> Command {
  // A line has at most one meaning, and is refused only if it has none.
  claim every command: Command { asks_for(line, command) == (succeeds and result == command) }

  lowered = line.lower_ascii()
  words = lowered.words().list()
  first = words.first() else return :blank
  if plate_named(first) is some(plate) { return :adjust(plate, parse_moves(words[1..])) }

  match words {
    ["reset"] => :reset(none)
    ["reset", name] => :reset(plate_named(name) else fail Mistake.unknown_command)
    ["settings" | "s"] => :settings
    ["proof" | "p"] => :proof
    ["look"] => :look(none)
    ["look", number] => :look(number.to_int() else fail Mistake.unknown_command)
    ["wrong" | "w"] => :wrong(none)
    ["wrong" | "w", number] => :wrong(number.to_int() else fail Mistake.unknown_command)
    ["filter" | "f", ..] => parse_filter(words[1..]) else fail Mistake.bad_filter
    ["table" | "t"] => :mixing_table
    ["help" | "h" | "?"] => :help
    ["give", "up"] => :give_up
    ["quit" | "q"] => :quit
    else => fail Mistake.unknown_command
  }
}

fn plate_named(word: Str) -> Ink? {
  claim result == plate_meant(word)

  Ink.all.first_where(ink => word == ink.name or word == ink.key)
}

// Reads what follows the word `filter`: an ink, perhaps a proof's number, and perhaps a turn.
fn parse_filter(words: [Str]) -> Command? {
  ink = try plate_named(try words.first())
  number = words.get(1)?.to_int()
  turn_start = if number is none { 1 } else { 2 }
  :filter(ink, number, try parse_turn(words[turn_start..]))
}

// Reads at most one move, which has to be a turn.
fn parse_turn(words: [Str]) -> QuarterTurns? {
  name = words.first() else return 0
  move = try move_named(name)
  if move.turns == 0 or words.size > 2 { return none }

  count = if words.size == 2 { try count_in(words[1]) } else { 1 }
  move.turns * count % 4
}

// Adds up moves such as `left 2 up cw`, where a move with no count is made once.
fn parse_moves(words: [Str]) -> Position {
  spec typed = words.map(word => word.bytes)
  claim succeeds == are_moves(typed)
  claim if succeeds { add_up_to(typed, typed.size, result) }

  if words.is_empty() { fail Mistake.no_move }

  var total = Position {}, at = 0
  while at < words.size {
    invariant 0 <= at <= words.size and add_up_to(typed, at, total)
    invariant every index in 0..at { is_in_place(typed, index) }
    invariant if 0 < at < words.size { not (is_move(typed[at - 1]) and is_count(typed[at])) }

    word = words[at]
    move = move_named(word) else fail Mistake.unknown_move(word)
    at += 1

    var count = 1
    if words.get(at) is some(next) and not next[0].is_letter() {
      count = count_in(next) else fail Mistake.bad_count(next)
      at += 1
    }

    total = total.plus(Position {
      right: move.columns * count,
      down: move.rows * count,
      turns: move.turns * count % 4,
    })
  }

  total
}

fn move_named(word: Str) -> Move? {
  Move.all.first_where(move => word == move.name or word == move.key)
}

fn count_in(word: Str) -> Int? {
  if word.parse_digits(10) is some(count) and 1 <= count <= max_count { return Int(count) }
  none
}

// Writes a position as the moves that would reach it, so that the player can type them back.
pub fn moves_for(position: Position) -> Text {
  var moves = List<Text>()
  if position.right < 0 { moves.push("left {-position.right}") }
  if position.right > 0 { moves.push("right {position.right}") }
  if position.down < 0 { moves.push("up {-position.down}") }
  if position.down > 0 { moves.push("down {position.down}") }
  match position.turns {
    0 => {}
    1 => moves.push("cw")
    2 => moves.push("cw 2")
    else => moves.push("ccw")
  }

  if moves.is_empty() { "untouched" } else { moves.join(" ") }
}
