import ./samples { four_dots, plates_with }

const up = Position { down: -1 }
const down = Position { down: 1 }
const right = Position { right: 1 }
const all_right = Layout { red: right, yellow: right, blue: right, black: right }

fn is_accepted(plates: Plates, slips: Layout) -> Bool { Job.of("dots", plates, slips) is not none }

test "slips that show are accepted, as far as the limit" {
  expect is_accepted(four_dots(), all_right)
  expect is_accepted(four_dots(), Layout { ..all_right, red: Position { right: 3, down: -3 } })
  expect not is_accepted(four_dots(), Layout { ..all_right, red: Position { right: 4 } })
}

test "a plate that hasn't moved is rejected" {
  expect not is_accepted(four_dots(), all_right.replacing(each(Ink.all), Position {}))
  expect not is_accepted(four_dots(), Layout {})
}

test "a turn that leaves a plate looking the same is rejected" {
  expect not is_accepted(four_dots(), Layout { ..all_right, red: Position { turns: each(1..4) } })
}

test "a slip that stays under black is rejected" {
  plates = plates_with([
    (8, 8, Inks { red: true, black: true }),
    (7, 8, Inks { black: true }),
    (4, 4, Inks { yellow: true }),
    (12, 4, Inks { blue: true }),
  ])

  expect not is_accepted(plates, all_right)
  expect is_accepted(plates, Layout { ..all_right, red: down })
}

test "yellow that slips from purple to purple is rejected" {
  plates = plates_with([
    (8, 8, Inks { red: true, yellow: true, blue: true }),
    (7, 8, Inks { red: true, blue: true }),
    (4, 12, Inks { black: true }),
  ])

  expect not is_accepted(plates, all_right)
  expect is_accepted(plates, Layout { ..all_right, yellow: up })
}

// The proof has yellow where the parrot is purple or black, so it may always have been there.
test "a slip is rejected if it only shows where the parrot could be hiding that ink" {
  plates = plates_with([
    (7, 8, Inks { red: true, yellow: true, blue: true }),
    (8, 8, each(Inks { red: true, blue: true }, Inks { black: true })),
    (4, 12, Inks { black: true }),
  ])

  slips = Layout { red: up, yellow: right, blue: down, black: up }
  expect is_accepted(plates, Layout { ..slips, yellow: Position { right: 2 } })
  expect not is_accepted(plates, slips)
}

// These were the first slips drawn for master job 100973.
test "a real bird's yellow isn't slid and turned to where it looks lined up" {
  slips = Layout {
    red: Position { right: -3, down: -2, turns: 1 },
    yellow: Position { right: -1, down: -1, turns: 3 },
    blue: Position { right: 1, down: -2 },
    black: Position { right: -3, down: 2, turns: 3 },
  }

  expect generate(100973, :master).slips != slips
}

test "a job has the slips that its level promises" (number: u64, level: Level) {
  job = generate(number, level)
  expect is_within(job.slips, level.farthest_slip)
  expect Ink.all.all(plate => job.slips.of(plate) != Position {})
  expect Ink.all.count(plate => job.slips.of(plate).turns != 0) == level.turned_plates
  expect job == generate(number, level)
}

test "different numbers give different jobs" {
  first_proofs = List.filled_by(50, n => generate(u64(n), :master).proof_with(Layout {}))
  expect Set.of(first_proofs).size == 50
}

test "a number picks the same bird at every level" (number: u64, level: Level) {
  job = generate(number, level)
  usual = generate(number, :journeyman)
  expect job.name() == usual.name() and job.parrot() == usual.parrot()
}

// The claims only put a limit on the slips, which a generator of easier jobs would keep too.
test "each plate slips in every way that its level allows" {
  (level, farthest, turns) =
    each((Level.apprentice, 1, 1), (Level.journeyman, 2, 4), (Level.master, 3, 4))
  layouts = List.filled_by(100, number => generate(u64(number), level).slips)
  for plate in Ink.all {
    slips = layouts.map(layout => layout.of(plate))
    for distance in -farthest..=farthest {
      expect slips.any(slip => slip.right == distance) and slips.any(slip => slip.down == distance)
    }

    expect Set.of(slips.map(slip => slip.turns)).size == turns
  }
}

test "steady plates are lined up, and the rest of the job is left alone" (
  number: u64,
  level: Level,
) {
  job = generate(number, level)
  expect job.steadied(Inks {}) == job

  // Black hides nothing new once it's lined up, so this is never refused.
  steadied = job.steadied(Inks { black: true }) else panic("refused")
  expect steadied.slips == Layout { ..job.slips, black: Position {} }
  expect steadied.name() == job.name() and steadied.parrot() == job.parrot()
}

test "any three plates can be steady, but not all four" {
  job = generate(7, each(Level.all))
  all_four = Inks { red: true, yellow: true, blue: true, black: true }
  (steady, loose) = each(
    (Inks { ..all_four, red: false }, Ink.red),
    (Inks { ..all_four, yellow: false }, Ink.yellow),
    (Inks { ..all_four, blue: false }, Ink.blue),
    (Inks { ..all_four, black: false }, Ink.black),
  )

  expect job.steadied(steady)?.slips == Layout {}.replacing(loose, job.slips.of(loose))
  expect job.steadied(all_four) is none
}

// These are the only such jobs below a million, at any level.
test "a steady plate mustn't hide yellow's slip" {
  (number, steady) = each(
    (u64(209538), Inks { red: true }),
    (u64(470871), Inks { red: true }),
    (u64(531242), Inks { blue: true }),
  )

  job = generate(number, :journeyman)
  expect job.steadied(steady) is none
  expect job.steadied(Inks { ..steady, yellow: true }) is not none
  expect job.steadied(Inks { red: true, blue: true }) is not none
}
