// A plain version of the game, written from README.md and NOTES.md, which agreement.tests compares
// with the real one. It takes the bird and the answer from the real generator, and shares no other
// code with the game.
import random
import ./birds
import ./inks { Ink, Inks }
import ./jobs { Level }

pub type Direction = left | right | up | down | cw | ccw
pub type Count = Int where 1 <= it <= 40
pub type ProofNumber = Int where -1 <= it <= 7

pub type Turn = cw(Count) | ccw(Count)

pub type Step =
  | move(Ink, Direction, Count)
  | move_and_proof(Ink, Direction)
  | line_up  // Random moves would never win without this.
  | reset(Ink?)
  | proof
  | look(ProofNumber?)
  | wrong(ProofNumber?)
  | filter(Ink, ProofNumber?, Turn?)
  | settings
  | mistake(Ink)
  | blank

pub type Ending = end_of_input | quit | give_up

data Spot { right: Int = 0, down: Int = 0, turns: Int = 0 }

// A spot for each plate, in the order of Ink.
type Spots = [Spot; 4]

const untouched: Spots = [Spot {}; 4]

// What the opening says of each level, and how many sheets it gives.
table Terms  | farthest: Str | turned: Str    | turned_if_steady: Str | sheets: Int {
  apprentice | "1 cell"      | "none has"     | "none has"            | 6
  journeyman | "2 cells"     | "one has also" | "may have"            | 5
  master     | "3 cells"     | "3 have also"  | "may have"            | 3
}

pub type Model {
  pub readonly input: Text = "",
  pub readonly output: Text = "",  // This starts at the line that names the job.
  number: u64,
  terms: Terms,
  steady: List<Ink>,  // Each is here once, in the order of Ink.
  bird: Text,
  plates: List<Inks>,
  answer: Spots,
  moves: Spots = untouched,
  proofs: List<Spots> = [untouched],
  is_over: Bool = false,
}

// Returns none if the game isn't allowed to start.
pub fn play(number: u64, level: Level, steady: [Ink], steps: [Step], ending: Ending) -> Model? {
  var model = Model(number, level, steady)
  if not model.shows_every_slip() { return none }

  model.open()
  for step in steps { model.take_step(step) }
  model.end(ending)
  model
}

fn Model.new(number: u64, level: Level, steady: [Ink]) -> Model {
  var rng = random.new(number), answer = untouched
  bird = birds.choose(edit rng)
  remedy = jobs.generate(number, level).remedy()
  for at, fix in [remedy.red, remedy.yellow, remedy.blue, remedy.black] {
    if not steady.has(Ink.all[at]) {
      answer[at] = Spot { right: fix.right, down: fix.down, turns: fix.turns }
    }
  }

  Model {
    number,
    terms: Terms.from_name(level.name) else panic("the model lacks this level"),
    steady: [Ink.red, Ink.yellow, Ink.blue, Ink.black].filter(plate => steady.has(plate)),
    bird: bird.plumage.title,
    plates: bird.plates(),
    answer,
  }
}

fn Model.open(edit self) {
  @say("Job {@number} ({@terms.name}): the {@bird}.")
  slipped = "has slipped up to {@terms.farthest} each way"
  if @steady.is_empty() {
    @say("Each plate {slipped}, and {@terms.turned} turned.\n")
  } else {
    @say("Already lined up: {@steady.map(plate => plate.name).join(", ")}.")
    @say("Each other plate {slipped}, and {@terms.turned_if_steady} turned.\n")
  }

  @say(@sheet(0))
}

fn Model.end(edit self, ending: Ending) {
  match ending {
    :end_of_input => {}
    :quit => @input.add("quit\nhelp\n")
    :give_up => {
      @input.add("give up\nhelp\n")
      @tell_answer()
    }
  }

  @say_farewell()
}

fn Model.say_farewell(edit self) {
  options = @steady.map(plate => " --steady {plate.name}").join("")
  @say("To try this job again, start with --job {@number} --level {@terms.name}{options}")
}

// This is rule 3 of NOTES.md.
fn Model.shows_every_slip(self) -> Bool {
  parrot = @parrot()
  proof = @letters(untouched)
  proof != parrot and Ink.all.all(ink => {
    @answer[Int(ink)] == Spot {} or differing(only(ink, parrot), only(ink, proof)) > 0
  })
}

// Lines are still typed once the game is over, and get no reply.
fn Model.say(edit self, text: Str) {
  if not @is_over { @output.add("{text}\n") }
}

fn Model.take_step(edit self, step: Step) {
  match step {
    :move(plate, direction, count) => @move(plate, direction, count)
    :move_and_proof(plate, direction) => {
      @move(plate, direction, 1)
      @pull_proof()
    }
    :line_up => for at, plate in Ink.all {
      right = @answer[at].right - @moves[at].right
      down = @answer[at].down - @moves[at].down
      if right != 0 {
        @move(plate, if right > 0 { :right } else { :left }, right.abs())
      }

      if down != 0 {
        @move(plate, if down > 0 { :down } else { :up }, down.abs())
      }

      @move(plate, :cw, 4 + @answer[at].turns - @moves[at].turns)
    }
    :reset(some(plate)) => {
      @input.add("reset {plate.name}\n")
      @moves[Int(plate)] = Spot {}
      @say(listing(@moves))
    }
    :reset(none) => {
      @input.add("reset\n")
      @moves = untouched
      @say(listing(@moves))
    }
    :proof => @pull_proof()
    :look(number) => @look(number)
    :wrong(number) => @wrong(number)
    :filter(ink, number, turn) => @filter(ink, number, turn)
    :settings => {
      @input.add("settings\n")
      @say(listing(@moves))
    }
    :mistake(plate) => {
      @input.add("{plate.name} left cw 41\n")
      @say("\"41\" isn't a count from 1 to 40.")
    }
    :blank => @input.add("\n")
  }
}

fn Model.move(edit self, plate: Ink, direction: Direction, count: Int) {
  @input.add("{plate.name} {direction.name} {count}\n")
  var spot = @moves[Int(plate)]
  match direction {
    :left => spot.right -= count
    :right => spot.right += count
    :up => spot.down -= count
    :down => spot.down += count
    :cw => spot.turns = (spot.turns + count).floor_mod(4)
    :ccw => spot.turns = (spot.turns - count).floor_mod(4)
  }

  if spot.right.abs() > 20 or spot.down.abs() > 20 {
    @say("The {plate.name} plate can't go more than 20 cells from where it began.")
  } else {
    @moves[Int(plate)] = spot
    @say(described(plate, spot))
  }
}

fn Model.pull_proof(edit self) {
  @input.add("proof\n")
  if @proofs.find(@moves) is some(number) {
    @say("Proof {number} had these settings, so keep the sheet. Type: look {number}")
    return
  }

  used = @proofs.size
  @proofs.push(@moves)
  @say(@sheet(used))
  if @letters(@moves) == @parrot() {
    squawk = if used == 1 {
      "First pull!"
    } else if used == @terms.sheets {
      "Close one!"
    } else {
      "Pretty Polly!"
    }

    @say("\"{squawk} {squawk}\" You win, with {used} of {@terms.sheets} sheets used.")
    @is_over = true
  } else if used == @terms.sheets {
    @say("That was the last sheet. The parrot looks at you, more or less.")
    @tell_answer()
    @say_farewell()
    @is_over = true
  }
}

fn Model.look(edit self, asked: ProofNumber?) {
  @input.add("look{typed(asked)}\n")
  number = @find_proof(asked) else return
  @say("{@sheet(number)}\nIt was pulled with:\n{listing(@proofs[number])}")
}

fn Model.wrong(edit self, asked: ProofNumber?) {
  @input.add("wrong{typed(asked)}\n")
  number = @find_proof(asked) else return
  parrot = @parrot()
  proof = @letters(@proofs[number])
  var left = copy parrot, right = copy proof
  for cell in 0..17 * 17 {
    if parrot[cell] == proof[cell] { (left[cell], right[cell]) = (" ", " ") }
  }

  counts = Ink.all.map(ink => "{ink.name} {differing(only(ink, parrot), only(ink, proof))}")
  @say(framed("THE PARROT", left, number, right) + @caption(number))
  @say("Cells that plainly differ: {counts.join(", ")}.")
}

fn Model.filter(edit self, ink: Ink, asked: ProofNumber?, turn: Turn?) {
  (words, quarters) = match turn {
    none => ("", 0)
    some(:cw(count)) => (" cw {count}", count % 4)
    some(:ccw(count)) => (" ccw {count}", (-count).floor_mod(4))
  }

  @input.add("filter {ink.name}{typed(asked)}{words}\n")
  number = @find_proof(asked) else return
  var left = only(ink, @parrot())
  for _ in 0..quarters { left = turned_clockwise(left) }
  right = only(ink, @letters(@proofs[number]))
  legend = "   {ink_letters[Int(ink)]} = {ink.name}   . = no {ink.name}   ? = can't tell"
  (name, undo) = [("", ""), ("cw", "ccw"), ("cw 2", "cw 2"), ("ccw", "cw")][quarters]
  heading = if quarters == 0 { "THE PARROT" } else { "THE PARROT, TURNED {name}" }
  @say(framed(heading, left, number, right) + legend)
  @say("Cells that plainly differ: {ink.name} {differing(left, right)}.")
  if quarters != 0 {
    @say("If the shapes match, {ink.name} was turned {name} here, and {undo} undoes that.")
  }
}

// Each column, read from the bottom up, becomes a row.
fn turned_clockwise(picture: [Text]) -> List<Text> {
  var cells = List<Text>()
  for column in 0..17 {
    for row in reverse 0..17 { cells.push(picture[17 * row + column]) }
  }

  cells
}

fn typed(asked: ProofNumber?) -> Text {
  if asked is some(number) { " {number}" } else { "" }
}

// Returns the number of the proof that's meant, or says that there's no such proof.
fn Model.find_proof(edit self, asked: ProofNumber?) -> Int? {
  latest = @proofs.size - 1
  number = asked else latest
  if 0 <= number <= latest { return number }

  @say("There's no proof {number}. The first is 0, and the latest is {latest}.")
  none
}

const ink_letters: List<Text> = ["r", "y", "b", "K"]

// Picks one ink out of a picture's letters.
fn only(ink: Ink, picture: [Text]) -> List<Text> {
  mark = ink_letters[Int(ink)]
  (has_it, hides_it) = match ink {
    :red => ("rOP", "K")
    :yellow => ("yOG", "KP")
    :blue => ("bGP", "K")
    :black => ("K", "")
  }

  picture.map(cell => {
    if has_it.contains(cell) { "{mark}" } else if hides_it.contains(cell) { "?" } else { "." }
  })
}

fn differing(left: [Text], right: [Text]) -> Int {
  var count = 0
  for at, mark in left {
    if mark != right[at] and mark != "?" and right[at] != "?" { count += 1 }
  }

  count
}

fn Model.tell_answer(edit self) {
  @say("From the first proof, these moves would have lined it up:\n{listing(@answer)}")
}

fn Model.sheet(self, number: Int) -> Text {
  framed("THE PARROT", @parrot(), number, @letters(@proofs[number])) + @caption(number)
}

fn framed(heading: Str, parrot: [Text], number: Int, proof: [Text]) -> Text {
  ruler = "8 7 6 5 4 3 2 1 0 1 2 3 4 5 6 7 8"
  var text = "   {heading.pad_end(40)}PROOF {number}\n   {ruler}       {ruler}\n"
  for row in 0..17 {
    (start, end, label) = (17 * row, 17 * row + 17, (row - 8).abs())
    line = "{label}  {parrot[start..end].join(" ")}    {label}  {proof[start..end].join(" ")}"
    text.add("{line.trim_end()}\n")
  }

  text
}

fn Model.caption(self, number: Int) -> Text {
  parrot = @parrot()
  proof = @letters(@proofs[number])
  var wrong = 0
  for cell in 0..17 * 17 {
    if parrot[cell] != proof[cell] { wrong += 1 }
  }

  sheets = (@terms.sheets + 1 - @proofs.size).with_noun("sheet", "sheets")
  "   O = r+y   P = r+b   G = y+b   P = r+y+b   K = black over anything\n"
    + "{wrong.with_noun("cell is", "cells are")} wrong. You have {sheets} left."
}

fn Model.parrot(self) -> List<Text> { @plates.map(letter) }

// Carries each dot of ink from its plate to the sheet, with cells counted from the middle.
fn Model.letters(self, moves: Spots) -> List<Text> {
  var sheet = List.filled(17 * 17, [false; 4])
  for cell, inks in @plates {
    for at, is_inked in [inks.red, inks.yellow, inks.blue, inks.black] {
      if not is_inked { continue }

      var x = cell % 17 - 8, y = cell / 17 - 8
      for _ in 0..4 + moves[at].turns - @answer[at].turns { (x, y) = (-y, x) }
      x += moves[at].right - @answer[at].right
      y += moves[at].down - @answer[at].down
      if x.abs() <= 8 and y.abs() <= 8 { sheet[(y + 8) * 17 + x + 8][at] = true }
    }
  }

  sheet.map(dots => letter(Inks { red: dots[0], yellow: dots[1], blue: dots[2], black: dots[3] }))
}

fn letter(inks: Inks) -> Text {
  if inks.black { return "K" }
  if inks.red and inks.blue { return "P" }
  if inks.red {
    return if inks.yellow { "O" } else { "r" }
  }

  if inks.blue {
    return if inks.yellow { "G" } else { "b" }
  }

  if inks.yellow { "y" } else { "." }
}

fn listing(spots: Spots) -> Text {
  Ink.all.map(plate => described(plate, spots[Int(plate)])).join("\n")
}

fn described(plate: Ink, spot: Spot) -> Text {
  var text = "  {plate.name.pad_end(6)}"
  if spot == Spot {} { text.add(" untouched") }
  if spot.right != 0 {
    text.add(" {if spot.right < 0 { "left" } else { "right" }} {spot.right.abs()}")
  }

  if spot.down != 0 {
    text.add(" {if spot.down < 0 { "up" } else { "down" }} {spot.down.abs()}")
  }

  text + ["", " cw", " cw 2", " ccw"][spot.turns]
}
