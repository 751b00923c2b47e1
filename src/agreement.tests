// Compares the program's whole output with what model.tests says that it should be.
import server/scenarios
import ./inks { Ink }
import ./jobs { Level }
import ./main { Named, after_instructions, played, refusal, steady_options, with_game }
import ./model { Ending, Step }

fn check_against_model(
  number: u64,
  level: Level,
  steps: [Step],
  ending: Ending,
  steady: [Ink] = [],
) {
  arguments = "--job {number} --level {level.name}{steady_options(steady)}"
  game = model.play(number, level, steady, steps, ending)
  with_game(() => {
    expected = game else {
      expect not steady.is_empty() and refusal(arguments).contains("--steady")
      return
    }

    expect played(arguments, expected.input) == after_instructions(expected.output)
  })
}

type Steps = List<Step> where it.size <= 30

test "any game prints what a plain model does" (
  number: u64,
  level: Level,
  steps: Steps,
  ending: Ending,
) with scenarios {
  check_against_model(number, level, steps, ending)
}

test "any game with steady plates prints what a plain model does" (
  number: u64,
  level: Level,
  steady: Named,
  steps: Steps,
  ending: Ending,
) with scenarios {
  check_against_model(number, level, steps, ending, steady)
}

test "a steady plate can be moved and reset, and the game is still won" with scenarios {
  plate = each(Ink.all)
  steps: List<Step> = [:move_and_proof(plate, :cw), :reset(plate), :proof, :line_up, :proof]
  check_against_model(12, each(Level.all), steps, :give_up, [plate])
}

test "a game can be won on each of its sheets, and not after the last" with scenarios {
  misses = List.filled(each(0..=6), Step.move_and_proof(:black, :left))
  steps = misses + [:line_up, :settings, :look(none), :look(1), :wrong(none), :proof, :settings]
  check_against_model(7, each(Level.all), steps, :give_up)
}

test "each ink can be studied at each turn, on any proof" with scenarios {
  var steps: List<Step> = [:move(:black, :right, 9), :proof, :move(:red, :cw, 1)]
  for ink in Ink.all {
    for count in 1..=4 {
      steps.extend([:filter(ink, 0, :cw(count)), :filter(ink, none, :ccw(count))])
    }
  }

  check_against_model(12, :master, steps + [:wrong(0), :wrong(1), :wrong(2)], :quit)
}

test "a job is refused only with the steady plates that hide a slip" with scenarios {
  check_against_model(each(209538, 531242), :journeyman, [], :give_up, [each(Ink.all)])
}
