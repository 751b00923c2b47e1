// The wording of the help, the endings and the refusals. Nothing here is given a job or a game.
// Only a win's message may end as it does, for the reason that winning.stet gives.
import printf
import ./commands { Mistake, max_count, moves_for }
import ./game { Refusal }
import ./inks { Ink, Inks }
import ./jobs { Level, travel }
import ./press { Layout }

pub const help = """
  Make your proof look exactly like the parrot. Only `proof` costs a sheet.
    red left 2 up   slide a plate left, right, up or down (or: r l 2 u)
    blue cw         turn a plate a quarter clockwise; also ccw, and cw 2
    proof           print the plates as they now stand (p)
    look [N]        see the latest proof again, or proof N
    wrong [N]       see only its wrong cells (w)
    filter red [N]  see only one ink; end with cw or ccw to turn the parrot (f)
    settings        list your moves so far (s)
    reset [PLATE]   take back your moves for one plate, or for all four
    table           show the mixing table (t)
    give up         see the answer; quit (q) leaves without it
  The plates are red, yellow, blue and black (r, y, b, k). Each turns on its own
  middle, which is cell 0, 0 when it's lined up. Ink off the sheet is lost.
  """

pub const lament = "That was the last sheet. The parrot looks at you, more or less."

pub fn introduce_job(number: u64, level: Level, steady: Inks, bird: Str) -> Text {
  "Job {number} ({level.name}): the {bird}.\n{describe_slips(level, steady)}"
}

fn describe_slips(level: Level, steady: Inks) -> Text {
  // The steady plates may be among those that would have turned, so a count would give that away.
  turned = match level.turned_plates {
    0 => "none has"
    _ if steady != Inks {} => "may have"
    1 => "one has also"
    else => "{level.turned_plates} have also"
  }

  distance = level.farthest_slip.with_noun("cell", "cells")
  slips = "has slipped up to {distance} each way, and {turned} turned."
  if steady == Inks {} { return "Each plate {slips}" }

  "Already lined up: {steady.list().map(plate => plate.name).join(", ")}.\nEach other plate {slips}"
}

pub fn praise(used: Int, stock: Int) -> Text {
  squawk = if used == 1 {
    "First pull! First pull!"
  } else if used == stock {
    "Close one! Close one!"
  } else {
    "Pretty Polly! Pretty Polly!"
  }

  "\"{squawk}\" You win, with {used} of {stock} sheets used."
}

pub fn reveal_answer(remedy: Layout) -> Text {
  "From the first proof, these moves would have lined it up:\n{list_settings(remedy)}"
}

pub fn farewell(number: u64, level: Level, steady: Inks) -> Text {
  var text = "To try this job again, start with --job {number} --level {level.name}"
  for plate in steady.list() { text.add(" --steady {plate.name}") }
  text
}

pub fn list_settings(settings: Layout) -> Text {
  Ink.all.map(plate => setting_line(settings, plate)).join("\n")
}

pub fn setting_line(settings: Layout, plate: Ink) -> Text {
  "  {plate.name.pad_end(6)} {moves_for(settings.of(plate))}"
}

pub fn explain_mistake(mistake: Mistake) -> Text {
  match mistake {
    :unknown_command => "That isn't a command. Type help to see them."
    :no_move => "Say how the plate should move, as in: red left 2"
    :unknown_move(word) => "{quoted(word)} isn't a move. Use left, right, up, down, cw or ccw."
    :bad_count(word) => "{quoted(word)} isn't a count from 1 to {max_count}."
    :bad_filter => "Say an ink, then a proof or a turn if you like, as in: filter red 0 cw"
  }
}

fn quoted(word: Str) -> Text { "\"{printf.replace_control_chars(word)}\"" }

pub fn explain_refusal(refusal: Refusal) -> Text {
  match refusal {
    :too_far(plate) =>
      "The {plate.name} plate can't go more than {travel} cells from where it began."
    :already_pulled(number) =>
      "Proof {number} had these settings, so keep the sheet. Type: look {number}"
    :game_over => "This job is finished."
  }
}

pub fn explain_missing(number: Int, latest: Int) -> Text {
  "There's no proof {number}. The first is 0, and the latest is {latest}."
}
