// Helpers that run the real main on a simulated machine, and tests of main's own work. The tests in
// agreement, cases, color, options and whole_games use these helpers too.
import server/scenarios { becomes_true, run_command, start_command }

pub fn with_game(scene: fn()) { scenarios.run(main, autostart: false, scene) }

// Returns the output of a game that has to end normally.
pub fn played(arguments: Str, input: [u8]) -> Text {
  result = run_command(arguments, input: input)
  expect result.exit_code == 0 and result.stderr == ""
  result.stdout
}

// Returns the message of a start that has to be refused.
pub fn refusal(arguments: Str) -> Text {
  result = run_command(arguments, input: "give up\n")
  expect result.exit_code == 2 and result.stdout == ""
  result.stderr
}

// Every game opens with the same instructions, which are taken from the owner's cases.
const instructions: [u8] = embed "replies/instructions.txt"

// Returns a game's whole output, given all of it from the line that names the job.
pub fn after_instructions(rest: [u8]) -> Text { instructions.utf8_lossy() + rest.utf8_lossy() }

// The plates come in any order, and some of them twice.
pub type Named = List<Ink> where 1 <= it.size <= 5

pub fn steady_options(plates: [Ink]) -> Text {
  plates.map(plate => " --steady {plate.name}").join("")
}

test "each line is answered before the next is typed" with scenarios {
  with_game(() => {
    process = start_command("--job 7")
    expect becomes_true(1s, () => process.stdout().ends_with("5 sheets left.\n"))
    process.type_text("red left\r\n")
    expect becomes_true(1s, () => process.stdout().ends_with("red    left 1\n"))
    process.type_text("quit\n")
    expect process.wait_for_exit(1s) == 0
  })
}

test "bytes that aren't text are only a mistake" with scenarios {
  with_game(() => {
    expect played("", [0xff, 0, '\n']).contains("That isn't a command.")
  })
}

test "a random job that would hide a slip is passed over" {
  for number in [209538, 470871, 7, 209538] { Random.below.answer_next(number) }
  expect fresh_number(:journeyman, Inks { red: true }) == 7
  expect fresh_number(:journeyman, Inks {}) == 209538
}
