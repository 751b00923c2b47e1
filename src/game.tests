import ./samples { four_dots }

const left = Position { right: -1 }
const right = Position { right: 1 }

// Every plate has slipped one cell to the right.
fn dots_game(stock: Size) -> Game {
  slips = Layout { red: right, yellow: right, blue: right, black: right }
  Game(Job.of("dots", four_dots(), slips) else panic("these slips show"), stock)
}

test "lining up the plates wins, but only once it's on a proof, even the last" {
  var game = dots_game(1)
  for plate in Ink.all { game.adjust(plate, left) }
  expect game.outcome() == :playing
  game.pull_proof()
  expect game.outcome() == :won
}

test "settings other than the remedy win if they print the parrot" {
  var game = dots_game(3)
  for plate in Ink.all { game.adjust(plate, left) }

  // Turning the yellow dot takes it eight cells to the right, and sliding brings it back.
  game.adjust(:yellow, Position { right: -8, turns: 1 })
  game.adjust(:red, Position { turns: 2 })
  expect game.settings != game.job.remedy()
  game.pull_proof()
  expect game.outcome() == :won

  game.adjust(:red, left)
  expect game.pull_proof() fails :game_over
}

test "the game is lost when the sheets run out" {
  var game = dots_game(2)
  for plate in [Ink.red, Ink.blue] {
    game.adjust(plate, left)
    game.pull_proof()
  }

  expect game.outcome() == :out_of_sheets
  game.adjust(:black, left)
  expect game.pull_proof() fails :game_over
}

test "no sheet is spent on settings that have been tried" {
  var game = dots_game(3)
  expect game.pull_proof() fails :already_pulled(0)
  game.adjust(:red, left)
  game.pull_proof()
  expect game.pull_proof() fails :already_pulled(1)
  game.reset(:red)
  expect game.pull_proof() fails :already_pulled(0)
  expect game.sheets_left() == 2
}

test "a plate slides clear of the sheet, and no farther" {
  var game = dots_game(3)
  game.adjust(:red, Position { right: -travel })
  expect game.adjust(:red, left) fails :too_far(:red)
  game.pull_proof()
  expect not game.picture(1).has(:red)
}

test "the remedy wins any job" (number: u64, level: jobs.Level) {
  var game = Game(jobs.generate(number, level), level.sheets)
  remedy = game.job.remedy()
  for plate in Ink.all { game.adjust(plate, remedy.of(plate)) }
  game.pull_proof()
  expect game.outcome() == :won
}
