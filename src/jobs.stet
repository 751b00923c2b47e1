// A job is a parrot whose plates have slipped in secret. This module generates them.
import random
import ./birds
import ./inks { Ink, Inks, must_differ, plainly_differ }
import ./press { Layout, Picture, Plates, Position, area, artwork, print, side }

// The farthest that a plate slips along each edge of the sheet, at any level.
pub const max_slip = 3

// The farthest that the player can slide a plate. That takes it clear of the sheet however it
// slipped, so going farther would show nothing new.
pub const travel = side + max_slip

pub table Level | farthest_slip: Int | turned_plates: Size | sheets: Size {
  apprentice    | 1                  | 0                   | 6
  journeyman    | 2                  | 1                   | 5
  master        | 3                  | 3                   | 3
}

pub type Job { title: Text, plates: Plates, slips: Layout }
  claim is_within(@slips, max_slip)
  claim print(@plates, @slips) != artwork(@plates)

  // Putting any one slipped plate right would change the first proof.
  claim every plate: Ink {
    if has_slipped(@slips, plate) {
      print(@plates, @slips) != print(@plates, @slips.replacing(plate, Position {}))
    }
  }

  // The player can see just which plates have slipped, from the parrot and the first proof alone.
  claim every plate: Ink {
    is_seen_to_slip(plate, artwork(@plates), print(@plates, @slips)) == has_slipped(@slips, plate)
  }

spec fn has_slipped(slips: Layout, plate: Ink) -> Bool { slips.of(plate) != Position {} }

// Whether the plate has left a trace: a cell that plainly has its ink in one picture, and plainly
// not in the other.
spec fn is_seen_to_slip(plate: Ink, parrot: Picture, proof: Picture) -> Bool {
  any cell in 0..area { must_differ(plate, parrot[cell], proof[cell]) }
}

spec fn shows_every_slip(plates: Plates, slips: Layout) -> Bool {
  slips != Layout {} and every plate: Ink {
    if has_slipped(slips, plate) {
      is_seen_to_slip(plate, artwork(plates), print(plates, slips))
    }
  }
}

// Fairness is all that it takes to meet the claims on Job.
proof fn fair_slips_make_a_job(plates: Plates, slips: Layout) {
  require is_within(slips, max_slip) and shows_every_slip(plates, slips)

  claim print(plates, slips) != artwork(plates)
  claim every plate: Ink {
    if is_seen_to_slip(plate, artwork(plates), print(plates, slips)) {
      has_slipped(slips, plate)
        and print(plates, slips) != print(plates, slips.replacing(plate, Position {}))
    }
  } by {
    a_trace_comes_from_a_slip(plates, slips, plate)
  }

  prove Ink.all.any(plate => has_slipped(slips, plate))
}

proof fn a_trace_comes_from_a_slip(plates: Plates, slips: Layout, plate: Ink) {
  require is_within(slips, max_slip)

  claim if is_seen_to_slip(plate, artwork(plates), print(plates, slips)) {
    has_slipped(slips, plate)
      and print(plates, slips) != print(plates, slips.replacing(plate, Position {}))
  }
}

pub fn is_within(layout: Layout, limit: Size) -> Bool {
  claim result == every plate: Ink {
    -limit <= layout.of(plate).right <= limit and -limit <= layout.of(plate).down <= limit
  }

  Ink.all.all(plate => {
    position = layout.of(plate)
    -limit <= position.right <= limit and -limit <= position.down <= limit
  })
}

// A job is fair if there's a plate to put right, and each one leaves a trace on the first proof.
fn is_fair(plates: Plates, slips: Layout, to_put_right: [Ink]) -> Bool {
  parrot = artwork(plates)
  first_proof = print(plates, slips)
  not to_put_right.is_empty() and to_put_right.all(plate => has_trace(plate, parrot, first_proof))
}

// The plates aren't consulted, since they have ink that the player can't see.
fn has_trace(plate: Ink, parrot: Picture, proof: Picture) -> Bool {
  claim result == is_seen_to_slip(plate, parrot, proof)

  for cell in 0..area {
    if plainly_differ(plate, parrot[cell], proof[cell]) { return true }
  }

  false
}

// Returns none unless each of the four plates has left a trace, and none has slipped too far.
pub fn Job.of(title: Str, plates: Plates, slips: Layout) -> Job? {
  // Nothing else is rejected.
  claim if result is none {
    not is_within(slips, max_slip) or any plate: Ink {
      not is_seen_to_slip(plate, artwork(plates), print(plates, slips))
    }
  }

  claim if result is some(job) {
    job.title == title and job.plates == plates and job.slips == slips
  }

  claim if result is not none {
    every plate: Ink { has_slipped(slips, plate) }
  }

  if not is_within(slips, max_slip) or not is_fair(plates, slips, Ink.all) { return none }

  proof fair_slips_make_a_job(plates, slips)
  Job { title, plates, slips }
}

// Lines up the steady plates, and leaves the others as they slipped. Returns none if that would
// leave nothing to put right, or hide a slip: red or blue can cover yellow's only trace in purple.
pub fn Job.steadied(self, steady: Inks) -> Job? {
  spec wanted = with_steady(@slips, steady)
  claim if result is some(job) {
    job.title == @title and job.plates == @plates and job.slips == wanted
  }

  claim if steady == Inks {} { result == self }

  // Nothing else is rejected.
  claim if result is none { not shows_every_slip(@plates, wanted) }

  slips = line_up(@slips, steady)
  slipped = Ink.all.filter(plate => slips.of(plate) != Position {})
  if not is_fair(@plates, slips, slipped) { return none }

  proof fair_slips_make_a_job(@plates, slips)
  Job { ..self, slips }
}

fn line_up(slips: Layout, steady: Inks) -> Layout {
  claim result == with_steady(slips, steady)

  var remaining = slips
  for plate in Ink.all {
    if steady.has(plate) { remaining = remaining.replacing(plate, Position {}) }
  }

  remaining
}

spec fn with_steady(slips: Layout, steady: Inks) -> Layout {
  Layout {
    red: if steady.red { Position {} } else { slips.red },
    yellow: if steady.yellow { Position {} } else { slips.yellow },
    blue: if steady.blue { Position {} } else { slips.blue },
    black: if steady.black { Position {} } else { slips.black },
  }
}

// A steady plate needs no move and never looks as if it did. The others need the moves they did.
pub proof fn only_the_other_plates_need_moving(job: Job, steady: Inks, plate: Ink) {
  claim if job.steadied(steady) is some(easier) {
    if steady.has(plate) {
      easier.remedy().of(plate) == Position {}
        and not is_seen_to_slip(plate, easier.parrot(), easier.proof_with(Layout {}))
    } else {
      easier.remedy().of(plate) == job.remedy().of(plate)
    }
  }
}

pub fn Job.name(self) -> Str { @title }

pub fn Job.parrot(self) -> Picture { artwork(@plates) }

// The player's settings count from wherever the plates slipped to.
pub fn Job.proof_with(self, settings: Layout) -> Picture {
  // The claims about winning all call this, so they wouldn't notice if it printed something else.
  claim result == print(@plates, @slips.plus(settings))

  print(@plates, @slips.plus(settings))
}

pub proof fn first_proof_is_a_misprint(job: Job) { claim job.proof_with(Layout {}) != job.parrot() }

pub proof fn fixing_any_slip_changes_the_proof(job: Job, plate: Ink) {
  require has_slipped(job.slips, plate)
  claim job.proof_with(Layout {}.replacing(plate, job.remedy().of(plate)))
    != job.proof_with(Layout {})
}

// Returns the settings that undo the slips. Others may print the parrot too.
pub fn Job.remedy(self) -> Layout {
  claim @proof_with(result) == @parrot()
  claim is_within(result, travel)

  Layout {
    red: @slips.red.opposite(),
    yellow: @slips.yellow.opposite(),
    blue: @slips.blue.opposite(),
    black: @slips.black.opposite(),
  }
}

// The same number and level always give the same job.
pub fn generate(number: u64, level: Level) -> Job {
  claim suits(result.slips, level)
  claim every plate: Ink { has_slipped(result.slips, plate) }

  // The level has no say in the bird.
  claim result.plates == bird_for(number).plates()
  claim result.title == bird_for(number).plumage.title

  var rng = random.new(number)
  bird = birds.choose(edit rng)
  plates = bird.plates()
  loop {
    if Job.of(bird.plumage.title, plates, propose_slips(edit rng, level)) is some(job) {
      return job
    }
  }
}

// This is only for claims. It can't be a spec function, since choosing a bird edits the generator.
fn bird_for(number: u64) -> birds.Bird {
  var rng = random.new(number)
  birds.choose(edit rng)
}

spec fn suits(slips: Layout, level: Level) -> Bool {
  is_within(slips, level.farthest_slip)
    and Ink.all.count(plate => slips.of(plate).turns != 0) == level.turned_plates
}

fn propose_slips(edit rng: random.Rng, level: Level) -> Layout {
  claim suits(result, level)

  turned = rng.sample(Ink.all, level.turned_plates)
  prove Ink.all.count(plate => turned.has(plate)) == level.turned_plates
  var slips = Layout {}
  for done, plate in Ink.all {
    invariant every ink in Ink.all[..done] { (slips.of(ink).turns != 0) == turned.has(ink) }

    slips = slips.replacing(plate, Position {
      right: rng.between(-level.farthest_slip, level.farthest_slip),
      down: rng.between(-level.farthest_slip, level.farthest_slip),
      turns: if turned.has(plate) { rng.between(1, 3) } else { 0 },
    })
  }

  slips
}
