// The owner's cases. Each game's file in replies/ has its output from the line that names the job.
// The owner gave those lines, so they mustn't be remade from the program's output.
import server/scenarios
import ./main { after_instructions, played, with_game }

const replies = embed "replies/"

fn check_case(file: Str, arguments: Str, lines: [Str]) {
  (_, expected) = replies.first_where(((name, _)) => name == file) else panic("no such file")
  input = lines.map(line => "{line}\n").join("")
  with_game(() => {
    expect played(arguments, input) == after_instructions(expected)
  })
}

test "giving up shows the answer" with scenarios {
  check_case("given_up.txt", "--job 12 --level master", ["give up"])
}

test "missing with the last sheet shows the answer, and no more lines are taken" with scenarios {
  lines = [
    "black left 2 down 2 ccw",
    "proof",
    "red up cw",
    "proof",
    "blue left down",
    "proof",
    "yellow right 2 up 2 ccw",
    "proof",
  ]

  check_case("last_sheet.txt", "--job 12 --level master", lines)
}

test "a proof can be looked at again, and isn't pulled twice" with scenarios {
  lines = [
    "proof", "red right 2 down 2", "proof", "blue up", "look", "look 0", "look 2", "reset blue",
    "proof", "settings",
  ]

  check_case("looking_back.txt", "--job 7", lines)
}

test "a move that's too far or badly formed changes nothing" with scenarios {
  lines = [
    "red left 20", "red cw left", "red right 40", "red right", "red left 41", "red up back", "red",
    "squawk", "", "settings", "table", "quit", "give up",
  ]

  check_case("limits.txt", "--job 7", lines)
}

test "the largest job can be played, and asked for by short options" with scenarios {
  check_case("largest_job.txt", "-j 18446744073709551615 -l apprentice --plain", ["give up"])
}

test "a filter shows one ink" with scenarios {
  check_case("filters.txt", "--job 7", ["filter red", "filter yellow 0", "F K"])
}

test "a filter turns the parrot, and no plate" with scenarios {
  lines = ["filter black cw", "f b 0 ccw 2", "filter yellow cw 3", "filter red cw 4", "settings"]
  check_case("turns.txt", "--job 12 --level master", lines)
}

test "studying shows nothing of moves that haven't been proofed" with scenarios {
  lines = ["red right 2 down 2", "filter red", "wrong", "settings"]
  check_case("unproofed_moves.txt", "--job 7", lines)
}

test "the latest proof is studied, unless another is named" with scenarios {
  lines = [
    "red right 2 down 2",
    "yellow down 2",
    "black left 2 up 2 cw 2",
    "proof",
    "w",
    "filter red",
    "filter red 0",
    "wrong 0",
  ]

  check_case("earlier_proof.txt", "--job 7", lines)
}

test "a bad filter or wrong is refused, and the help says how to write them" with scenarios {
  lines = [
    "filter", "filter green", "filter red left 2", "filter red cw 0", "filter red cw 41",
    "filter red cw cw", "filter red 0 1", "filter 0 red", "f red 9 up", "filter red 1",
    "filter red 2 cw", "wrong -1", "wrong red", "w 0 0", "help",
  ]

  check_case("refusals.txt", "--job 7", lines)
}

test "a game that's studied along the way can be won on its last sheet" with scenarios {
  lines = [
    "black left 20",
    "proof",
    "filter yellow",
    "reset",
    "red up 1 cw",
    "yellow right 2 up 2 ccw",
    "blue left 1 down 1",
    "black left 2 down 2 ccw",
    "blue up",
    "proof",
    "wrong",
    "filter blue",
    "blue down",
    "proof",
  ]

  check_case("whole_game.txt", "--job 12 --level master", lines)
}

test "steady plates are listed once each, in the usual order" with scenarios {
  arguments = "--job 7 --steady black --steady red --steady black"
  check_case("steady_twice.txt", arguments, ["wrong", "quit"])
}

test "the answer leaves a steady plate untouched, and is otherwise the same" with scenarios {
  arguments = "--steady yellow --job 12 --level master"
  check_case("steady_answer.txt", arguments, ["settings", "give up"])
}

test "with three plates steady, lining up the fourth wins" with scenarios {
  arguments = "--job 7 --steady red --steady yellow --steady blue"
  check_case("three_steady.txt", arguments, ["black left 2 up 2 cw 2", "proof"])
}

test "a steady plate can be slid out of the way and put back" with scenarios {
  arguments = "--job 7 --level apprentice --steady blue --steady black"
  lines = [
    "black left 20", "proof", "reset black", "proof", "red left down", "yellow right", "proof",
  ]
  check_case("steady_moved.txt", arguments, lines)
}

test "a first proof that fits more than one place for yellow can cost a second sheet"
    with scenarios {
  arguments = "--job 525 --steady red --steady blue --steady black"
  lines = ["yellow up 2", "proof", "reset yellow", "yellow left up", "proof"]
  check_case("choice_for_yellow.txt", arguments, lines)
}
