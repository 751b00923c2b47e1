// The command line: which job it starts, and which starts are refused.
import server/scenarios
import ./inks { Ink }
import ./jobs { Level }
import ./main { Named, played, refusal, steady_options, with_game }

test "a game with no job number gets a fresh one" with scenarios {
  with_game(() => {
    expect Set.of(List.filled_by(3, _ => played("", ""))).size > 1
  })
}

test "a random job can be played again by its number" with scenarios {
  with_game(() => {
    first = played("--level master", "")
    arguments = first.cut_text("start with ").1 else panic("no way to replay")
    expect played(arguments.trim(), "") == first
  })
}

test "a random job with steady plates can be played again by its options" (
  level: Level,
  named: Named,
  loose: Ink,
) with scenarios {
  steady = named.filter(plate => plate != loose)
  with_game(() => {
    first = played("--level {level.name}{steady_options(steady)}", "give up\n")
    arguments = first.cut_text("start with ").1 else panic("no way to replay")
    expect played(arguments.trim(), "give up\n") == first
  })
}

test "a bad option exits with 2" with scenarios {
  with_game(() => {
    (option, value) = each(("--level", "wizard"), ("--job", "-1"), ("--job", "x"))
    expect refusal("{option} {value}").contains(option)
  })
}

test "--steady takes only a plate's whole name" with scenarios {
  with_game(() => {
    expect refusal("--job 7 --steady {each("green", "r", "Red", "red,blue")}")
      == "parrot: --steady has to be one of red, yellow, blue, black (see --help)\n"
  })
}

test "a game that would open on the parrot is refused" with scenarios {
  with_game(() => {
    expect refusal(each("", "--job 7", "--level master") + steady_options(Ink.all))
      == "parrot: --steady has to leave a plate to line up (see --help)\n"
  })
}

test "a game that would hide a slip is refused, without naming the plate" with scenarios {
  with_game(() => {
    (job, level) = each((209538, ""), (1404481, " --level master"))
    expect refusal("--job {job}{level} --steady red")
      == "parrot: --steady would hide another plate's slip in job {job}. Try another job.\n"
  })
}

test "--help describes --steady" with scenarios {
  with_game(() => {
    expect played("--help", "").contains("--steady PLATE    a plate that starts lined up")
  })
}
