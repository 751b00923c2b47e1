// These tests run the real main on a simulated machine.
import server/scenarios { becomes_true, run_command, start_command }
import ./model { Ending, Step }

const job_7_answer = "red right 2 down 2\nyellow down 2\nblue up\nblack left 2 up 2 cw 2\n"
const job_7_again = "To try this job again, start with --job 7 --level journeyman\n"

pub fn with_game(scene: fn()) { scenarios.run(main, autostart: false, scene) }

pub fn played(arguments: Str, input: [u8]) -> Text {
  result = run_command(arguments, input: input)
  expect result.exit_code == 0 and result.stderr == ""
  result.stdout
}

// Every game opens with the same instructions, which are taken from the owner's cases.
const instructions: [u8] = embed "replies/instructions.txt"

// Returns a game's whole output, given all of it from the line that names the job.
pub fn after_instructions(rest: [u8]) -> Text { instructions.utf8_lossy() + rest.utf8_lossy() }

test "a game opens with the mixing table and a free proof" with scenarios {
  with_game(() => {
    output = played("--job 7", "")
    expect output.contains("G  green   yellow + blue")
    expect output.contains("Job 7 (journeyman): the eclectus.")
    expect output.ends_with("126 cells are wrong. You have 5 sheets left.\n{job_7_again}")
    expect played("--job 7", "quit\nproof\n") == output
  })
}

test "a game that's won" with scenarios {
  with_game(() => {
    expect played("--job 7", "{job_7_answer}proof\nhelp\n").ends_with("""
      0 cells are wrong. You have 4 sheets left.
      "First pull! First pull!" You win, with 1 of 5 sheets used.

      """)
    expect played("--job 7", "b cw\np\n".repeat(3) + "b l\np\nreset\n{job_7_answer}p")
      .ends_with("\"Close one! Close one!\" You win, with 5 of 5 sheets used.\n")
  })
}

test "a game that's lost or given up ends with the answer" with scenarios {
  with_game(() => {
    answer = """
        red    right 2 down 2
        yellow down 2
        blue   up 1
        black  left 2 up 2 cw 2
      {job_7_again}
      """

    lost = played("--job 7", "red left\nproof\n".repeat(6))
    expect lost.contains("PROOF 5") and not lost.contains("PROOF 6")
    expect lost.contains("That was the last sheet.") and lost.ends_with(answer)
    expect played("--job 7", "red left\ngive up\n").ends_with(answer)
  })
}

fn steady_options(plates: [Ink]) -> Text { plates.map(plate => " --steady {plate.name}").join("") }

fn check_against_model(
  number: u64,
  level: Level,
  steps: [Step],
  ending: Ending,
  steady: [Ink] = [],
) {
  arguments = "--job {number} --level {level.name}{steady_options(steady)}"
  game = model.play(number, level, steady, steps, ending)
  with_game(() => {
    expected = game else {
      refused = run_command(arguments)
      expect not steady.is_empty() and refused.exit_code == 2 and refused.stdout == ""
      return
    }

    expect played(arguments, expected.input) == after_instructions(expected.output)
  })
}

type Steps = List<Step> where it.size <= 30

test "any game prints what a plain model does" (
  number: u64,
  level: Level,
  steps: Steps,
  ending: Ending,
) with scenarios {
  check_against_model(number, level, steps, ending)
}

// The plates come in any order, and some of them twice.
type Named = List<Ink> where 1 <= it.size <= 5

test "any game with steady plates prints what a plain model does" (
  number: u64,
  level: Level,
  steady: Named,
  steps: Steps,
  ending: Ending,
) with scenarios {
  check_against_model(number, level, steps, ending, steady)
}

test "a steady plate can be moved and reset, and the game is still won" with scenarios {
  plate = each(Ink.all)
  steps: List<Step> = [:move_and_proof(plate, :cw), :reset(plate), :proof, :line_up, :proof]
  check_against_model(12, each(Level.all), steps, :give_up, [plate])
}

test "a game can be won on each of its sheets, and not after the last" with scenarios {
  misses = List.filled(each(0..=6), Step.move_and_proof(:black, :left))
  steps = misses + [:line_up, :settings, :look(none), :look(1), :wrong(none), :proof, :settings]
  check_against_model(7, each(Level.all), steps, :give_up)
}

test "each ink can be studied at each turn, on any proof" with scenarios {
  var steps: List<Step> = [:move(:black, :right, 9), :proof, :move(:red, :cw, 1)]
  for ink in Ink.all {
    for count in 1..=4 {
      steps.extend([:filter(ink, 0, :cw(count)), :filter(ink, none, :ccw(count))])
    }
  }

  check_against_model(12, :master, steps + [:wrong(0), :wrong(1), :wrong(2)], :quit)
}

test "README.md's way to find a turned plate works" with scenarios {
  with_game(() => {
    output = played("--job 12 --level master", "black ccw left 2 down 2\nproof\nwrong\n")
    expect output.contains(", black 0.\n")
  })
}

// These are README.md's numbers, written out so that they don't come from the code.
table Promise | slips: Str                                  | sheets: Int {
  apprentice  | "1 cell each way, and none has turned"      | 6
  journeyman  | "2 cells each way, and one has also turned" | 5
  master      | "3 cells each way, and 3 have also turned"  | 3
}

test "each level has the slips and the sheets that are published" with scenarios {
  with_game(() => {
    level = each(Promise.all)
    output = played("--job 7 --level {level.name}", "red left\nproof\n".repeat(10))
    expect output.contains("Job 7 ({level.name}): the eclectus.\n")
    expect output.contains("Each plate has slipped up to {level.slips}.\n")
    expect output.contains("You have {level.sheets} sheets left.")
    expect output.count("PROOF ") == 1 + level.sheets
    expect output.ends_with("--job 7 --level {level.name}\n")
  })
}

test "a random job can be played again by its number" with scenarios {
  with_game(() => {
    first = played("--level master", "")
    arguments = first.cut_text("start with ").1 else panic("no way to replay")
    expect played(arguments.trim(), "") == first
  })
}

test "a random job with steady plates can be played again by its options" (
  level: Level,
  named: Named,
  loose: Ink,
) with scenarios {
  steady = named.filter(plate => plate != loose)
  with_game(() => {
    first = played("--level {level.name}{steady_options(steady)}", "give up\n")
    arguments = first.cut_text("start with ").1 else panic("no way to replay")
    expect played(arguments.trim(), "give up\n") == first
  })
}

test "a random job that would hide a slip is passed over" {
  for number in [209538, 470871, 7, 209538] { Random.below.answer_next(number) }
  expect fresh_number(:journeyman, Inks { red: true }) == 7
  expect fresh_number(:journeyman, Inks {}) == 209538
}

test "a game with no job number gets a fresh one" with scenarios {
  with_game(() => {
    expect Set.of(List.filled_by(3, _ => played("", ""))).size > 1
  })
}

test "each line is answered before the next is typed" with scenarios {
  with_game(() => {
    process = start_command("--job 7")
    expect becomes_true(1s, () => process.stdout().ends_with("5 sheets left.\n"))
    process.type_text("red left\r\n")
    expect becomes_true(1s, () => process.stdout().ends_with("red    left 1\n"))
    process.type_text("quit\n")
    expect process.wait_for_exit(1s) == 0
  })
}

test "bytes that aren't text are only a mistake" with scenarios {
  with_game(() => {
    expect played("", [0xff, 0, '\n']).contains("That isn't a command.")
  })
}

test "a bad option exits with 2" with scenarios {
  with_game(() => {
    expect run_command(each("--level wizard", "--job -1", "--job x")).exit_code == 2
  })
}

fn refusal(arguments: Str) -> Text {
  result = run_command(arguments, input: "give up\n")
  expect result.exit_code == 2 and result.stdout == ""
  result.stderr
}

test "--steady takes only a plate's whole name" with scenarios {
  with_game(() => {
    expect refusal("--job 7 --steady {each("green", "r", "Red", "red,blue")}")
      == "parrot: --steady has to be one of red, yellow, blue, black (see --help)\n"
  })
}

test "a game that would open on the parrot is refused" with scenarios {
  with_game(() => {
    expect refusal(each("--job 7", "--level master") + steady_options(Ink.all))
      == "parrot: --steady has to leave a plate to line up (see --help)\n"
  })
}

test "a game that would hide a slip is refused, without naming the plate" with scenarios {
  with_game(() => {
    expect refusal("--job 209538 --steady red")
      == "parrot: --steady would hide another plate's slip in job 209538. Try another job.\n"
  })
}

test "such a job is refused only with the plates that hide the slip" with scenarios {
  check_against_model(each(209538, 531242), :journeyman, [], :give_up, [each(Ink.all)])
}

test "--help describes --steady" with scenarios {
  with_game(() => {
    expect played("--help", "").contains("--steady PLATE    a plate that starts lined up")
  })
}

fn shown_on_terminal(arguments: Str) -> Text {
  process = start_command("TERM=xterm-256color {arguments}", has_terminal: true)
  process.type_text("wrong\rfilter yellow cw\rquit\r")
  expect process.wait_for_exit(1s) == 0
  process.stdout()
}

fn without_colors(text: Str) -> Text {
  var kept = "", in_escape = false
  for char in text.chars {
    if char == '\u{1b}' { in_escape = true }
    if not in_escape { kept.push_char(char) }
    if char == 'm' { in_escape = false }
  }

  kept
}

test "color is for a terminal that wants it, and changes none of the letters" with scenarios {
  with_game(() => {
    plain = shown_on_terminal("--job 7 --plain")
    colored = shown_on_terminal("--job 7")
    expect not plain.contains("\u{1b}")
    expect colored.contains("\u{1b}[38;5;224;48;5;160mr \u{1b}[0m")
    expect without_colors(colored).words().list() == plain.words().list()
    expect shown_on_terminal("NO_COLOR=1 --job 7") == plain
    expect not played("TERM=xterm-256color --job 7", "").contains("\u{1b}")
  })
}
