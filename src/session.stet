// The conversation with the player: a line comes in, and whole lines go out. This module obeys the
// line and chooses the reply, which messages.stet words and view.stet lays out.
part promises, winning

import ./commands { Command, asks_for }
import ./game { Game }
import ./inks { Ink, Inks }
import ./jobs { Level }
import ./messages { explain_mistake, explain_refusal, list_settings, setting_line }
import ./press { Layout, Picture, Position, QuarterTurns }
import ./view { Comparison, Coloring }

pub type Session { game: Game, number: u64, level: Level, steady: Inks, coloring: Coloring }

// The job can't be played with these plates steady, since it would show no slip or would hide one.
pub type UnfairJob { pub readonly number: u64 }

// `text` is none if there's nothing to say.
pub data Reply { text: Text?, is_last: Bool = false }

// The ways to see a proof that has already been pulled.
type Lens = look | wrong | filter(Ink, QuarterTurns)

pub fn Session.new(
  number: u64,
  level: Level,
  coloring: Coloring = :plain,
  steady: Inks = Inks {},
) -> Session {
  claim succeeds == (jobs.generate(number, level).steadied(steady) is not none)
  claim if succeeds {
    jobs.generate(number, level).steadied(steady) == result.game.job
      and result.number == number
      and result.level == level
      and result.steady == steady
      and result.game.stock == level.sheets
      and result.game.sheets_left() == level.sheets
      and result.game.settings == Layout {}
      and result.game.pulled == [Layout {}]
      and result.game.outcome() == :playing
  }

  job = jobs.generate(number, level).steadied(steady) else fail UnfairJob { number }
  Session { game: Game(job, level.sheets), number, level, steady, coloring }
}

pub fn Session.opening(self) -> Text {
  claim result.ends_with(@show_proof(0))
  claim jobs.Job.remedy never called
  claim before jobs.Job.proof_with(_, settings) { settings == @game.pulled[0] }

  introduction = messages.introduce_job(@number, @level, @steady, @game.job.name())
  view.opening(introduction, @show_proof(0), @coloring)
}

pub fn Session.answer(edit self, line: Str) -> Reply {
  claim every command: Command {
    if asks_for(line, command) {
      moves_as_told(command, (old @game).settings, @game.settings)
        and spends_as_told(command, old @game, @game)
        and result.is_last == ends_game(command, old @game)
        and announces_win(result) == wins(command, old @game)
        and shows_as_told(command, old @game, self, result)
    }
  }

  // Studying a proof is free, whether or not there is such a proof.
  claim every command: Command {
    if asks_for(line, command) and command is :wrong(_) | :filter(_, _, _) {
      identical(self, old self) and not result.is_last
    }
  }

  // A line that isn't a command changes nothing, and no line changes the job or the stock.
  claim if is_mistake(line) {
    identical(self, old self) and not result.is_last and not announces_win(result)
  }

  claim is_same_job(old self, self)

  // The answer isn't asked for too soon, and no print is made without spending a sheet on it. Any
  // other way to a job's slips is left to `screens_keep_the_secret` and to the tests.
  claim before jobs.Job.remedy(_) {
    asks_for(line, :give_up) or (asks_for(line, :proof) and loses(:proof, old @game))
  }

  claim before jobs.Job.proof_with(_, settings) {
    (old @game).pulled.has(settings)
      or (asks_for(line, :proof)
        and pulls_proof(:proof, old @game)
        and settings == (old @game).settings)
  }

  command = commands.parse(line) catch mistake { return Reply { text: explain_mistake(mistake) } }
  @obey(command) catch refusal { Reply { text: explain_refusal(refusal) } }
}

fn Session.obey(edit self, command: Command) -> Reply {
  // Only `proof` costs a sheet, and a command that's refused changes nothing.
  claim @game.sheets_left()
    == (old @game).sheets_left() - if succeeds and command == :proof { 1 } else { 0 }
  claim if fails or command is :wrong(_) | :filter(_, _, _) { identical(self, old self) }

  claim moves_as_told(command, (old @game).settings, @game.settings)
  claim spends_as_told(command, old @game, @game)
  claim (succeeds and result.is_last) == ends_game(command, old @game)
  claim (succeeds and announces_win(result)) == wins(command, old @game) by {
    other_replies_are_unlike_a_win(self, command)
  }

  claim if succeeds { shows_as_told(command, old @game, self, result) }
  claim fails == is_refused(command, old @game)
  claim is_same_job(old self, self)

  match command {
    :adjust(plate, change) => {
      @game.adjust(plate, change)
      Reply { text: setting_line(@game.settings, plate) }
    }
    :reset(chosen) => {
      for plate in Ink.all {
        if chosen is none or chosen == plate { @game.reset(plate) }
      }

      Reply { text: list_settings(@game.settings) }
    }
    :proof => {
      @game.pull_proof()
      @judge_proof()
    }
    :look(number) => Reply { text: @inspect(number, :look) }
    :wrong(number) => Reply { text: @inspect(number, :wrong) }
    :filter(ink, number, turns) => Reply { text: @inspect(number, :filter(ink, turns)) }
    :settings => Reply { text: list_settings(@game.settings) }
    :mixing_table => Reply { text: view.mixing_table(@coloring) }
    :help => Reply { text: messages.help }
    :give_up => Reply { text: @concede(), is_last: true }
    :quit => Reply { text: @farewell(), is_last: true }
    :blank => Reply { text: none }
  }
}

// Shows the proof that was asked for, or the latest if none was.
fn Session.inspect(self, asked: Int?, lens: Lens) -> Text {
  claim shows_through(lens, self, asked else @game.latest(), result)

  number = asked else @game.latest()
  if not @game.has_proof(number) { return messages.explain_missing(number, @game.latest()) }

  pictures = @comparison(number)
  match lens {
    :look => view.look(pictures, @game.pulled[number], @game.sheets_left(), @coloring)
    :wrong => view.wrong(pictures, @game.sheets_left(), @coloring)
    :filter(ink, turns) => view.filter(pictures, ink, turns, @coloring)
  }
}

fn Session.judge_proof(self) -> Reply {
  claim announces_win(result) == (@game.outcome() == :won) by { a_miss_is_unlike_a_win(self) }
  claim if announces_win(result) { gives_score(result, @game) }

  sheet = @show_proof(@game.latest())
  match @game.outcome() {
    :playing => Reply { text: sheet }
    :won => Reply { text: "{sheet}\n{messages.praise(@game.latest(), @game.stock)}", is_last: true }
    :out_of_sheets => Reply { text: "{sheet}\n{messages.lament}\n{@concede()}", is_last: true }
  }
}

fn Session.show_proof(self, number: Int) -> Text {
  claim result.starts_with(view.side_by_side(@comparison(number), @coloring))

  view.whole_proof(@comparison(number), @game.sheets_left(), @coloring)
}

fn Session.comparison(self, number: Int) -> Comparison {
  // The claims about which proof is shown all call this, so they wouldn't notice a wrong one.
  claim result.number == number
    and result.parrot == @game.job.parrot()
    and result.proof == @game.job.proof_with(@game.pulled[number])

  Comparison { number, parrot: @game.job.parrot(), proof: @game.picture(number) }
}

fn Session.concede(self) -> Text {
  "{messages.reveal_answer(@game.job.remedy())}\n{@farewell()}"
}

pub fn Session.farewell(self) -> Text { messages.farewell(@number, @level, @steady) }
