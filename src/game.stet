// A game in progress: the player's settings, and the proofs that they've pulled.
import ./inks { Ink }
import ./jobs { Job, is_within, travel }
import ./press { Layout, Picture, Position }

// `pulled` has the settings of each proof. Proof 0 comes with the job, and costs no sheet.
pub type Game {
  pub readonly job: Job,
  pub readonly stock: Size,
  pub readonly settings: Layout,
  pub readonly pulled: List<Layout>,
}
  claim 1 <= @pulled.size <= @stock + 1
  claim is_within(@settings, travel)

pub type Outcome = playing | won | out_of_sheets

pub type Refusal = too_far(Ink) | already_pulled(Int) | game_over

pub fn Game.new(take job: Job, stock: Size) -> Game {
  claim result.job == old job and result.sheets_left() == stock
  claim result.settings == Layout {} and result.pulled == [Layout {}]
  claim if stock > 0 { result.outcome() == :playing }

  Game { job, stock, settings: Layout {}, pulled: [Layout {}] }
}

// The latest proof's number, which is also how many sheets have been spent.
pub fn Game.latest(self) -> Int { @pulled.size - 1 }

pub fn Game.has_proof(self, number: Int) -> Bool { 0 <= number <= @latest() }

pub fn Game.sheets_left(self) -> Int {
  claim 0 <= result <= @stock

  @stock - @latest()
}

pub fn Game.picture(self, number: Int) -> Picture {
  require 0 <= number < @pulled.size

  @job.proof_with(@pulled[number])
}

// Only the print is judged, and never the settings that made it.
pub fn Game.outcome(self) -> Outcome {
  claim (result == :won) == (@picture(@latest()) == @job.parrot())
  claim if result != :won { (result == :playing) == (@sheets_left() > 0) }

  if @picture(@latest()) == @job.parrot() { return :won }
  if @sheets_left() == 0 { :out_of_sheets } else { :playing }
}

pub fn Game.adjust(edit self, plate: Ink, change: Position) {
  spec wanted = (old @settings).of(plate).plus(change)
  claim succeeds == (-travel <= wanted.right <= travel and -travel <= wanted.down <= travel)
  claim if succeeds {
    every ink: Ink {
      @settings.of(ink) == if ink == plate { wanted } else { (old @settings).of(ink) }
    }
  }

  claim identical(self, Game { ..old self, settings: @settings })
  claim if fails { identical(self, old self) }

  moved = @settings.replacing(plate, @settings.of(plate).plus(change))
  if not is_within(moved, travel) { fail Refusal.too_far(plate) }
  @settings = moved
}

// Puts a plate back where it was on the first proof.
pub fn Game.reset(edit self, plate: Ink) {
  claim identical(self, Game {
    ..old self,
    settings: (old @settings).replacing(plate, Position {}),
  })

  @settings = @settings.replacing(plate, Position {})
}

// Settings that have been tried are refused, since their proof can be looked at again for free.
pub fn Game.pull_proof(edit self) {
  claim succeeds == ((old self).outcome() == :playing and not (old @pulled).has(old @settings))
  claim if succeeds {
    identical(self, Game { ..old self, pulled: old @pulled + [old @settings] })
      and @sheets_left() == (old self).sheets_left() - 1
      and (@outcome() == :won) == (@job.proof_with(@settings) == @job.parrot())
  }

  claim if fails { identical(self, old self) }

  if @outcome() != :playing { fail Refusal.game_over }
  if @pulled.find(@settings) is some(number) { fail Refusal.already_pulled(number) }
  @pulled.push(@settings)
}
