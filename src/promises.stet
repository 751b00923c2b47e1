// What the player can expect of each command. `Session.answer` is proved to keep all of this.
part of session

spec fn is_mistake(line: Str) -> Bool {
  every command: Command { not asks_for(line, command) }
}

// The plate that's named is the one that's moved or reset, and no other command moves any.
spec fn moves_as_told(command: Command, earlier: Layout, later: Layout) -> Bool {
  every plate: Ink {
    match command {
      :adjust(named, change) if named == plate =>
        is_moved(earlier.of(plate), change, later.of(plate))
      :reset(named) if named is none or named == plate => later.of(plate) == Position {}
      else => later.of(plate) == earlier.of(plate)
    }
  }
}

// A slide that would end too far away is refused whole, along with any turn on the same line.
spec fn is_moved(earlier: Position, change: Position, later: Position) -> Bool {
  if not stays_in_reach(earlier, change) { return later == earlier }

  later.right == earlier.right + change.right
    and later.down == earlier.down + change.down
    and later.turns == (earlier.turns + change.turns) % 4
}

// The limit is the one in NOTES.md, written out so that it doesn't come from the code.
spec fn stays_in_reach(position: Position, change: Position) -> Bool {
  -20 <= position.right + change.right <= 20 and -20 <= position.down + change.down <= 20
}

spec fn pulls_proof(command: Command, game: Game) -> Bool {
  command == :proof and game.outcome() == :playing and not game.pulled.has(game.settings)
}

spec fn spends_as_told(command: Command, earlier: Game, later: Game) -> Bool {
  if pulls_proof(command, earlier) {
    later.pulled == earlier.pulled + [earlier.settings]
      and later.sheets_left() == earlier.sheets_left() - 1
  } else {
    later.pulled == earlier.pulled and later.sheets_left() == earlier.sheets_left()
  }
}

spec fn wins(command: Command, game: Game) -> Bool {
  pulls_proof(command, game) and game.job.proof_with(game.settings) == game.job.parrot()
}

spec fn loses(command: Command, game: Game) -> Bool {
  pulls_proof(command, game) and game.sheets_left() == 1 and not wins(command, game)
}

spec fn ends_game(command: Command, game: Game) -> Bool {
  wins(command, game) or loses(command, game) or command == :give_up or command == :quit
}

spec fn is_refused(command: Command, game: Game) -> Bool {
  match command {
    :adjust(plate, change) => not stays_in_reach(game.settings.of(plate), change)
    :proof => not pulls_proof(command, game)
    else => false
  }
}

// This says which moves and which proof a reply shows, and that nothing is added that could give a
// secret away. How they're written out is only tested.
spec fn shows_as_told(command: Command, earlier: Game, later: Session, reply: Reply) -> Bool {
  if is_refused(command, earlier) { return true }

  match command {
    :adjust(plate, _) => reply.text == setting_line(later.game.settings, plate)
    :settings | :reset(_) => reply.text == list_settings(later.game.settings)
    :proof => reply == later.judge_proof()
      and shows_proof(later, later.game.latest(), reply)
      and (if wins(command, earlier) { gives_score(reply, later.game) })
    :look(number) => reply.text == later.inspect(number, :look)
      and shows_proof(later, number else later.game.latest(), reply)
    :wrong(number) => reply.text == later.inspect(number, :wrong)
    :filter(ink, number, turns) => reply.text == later.inspect(number, :filter(ink, turns))
    :mixing_table => reply.text == view.mixing_table(later.coloring)
    :help => reply.text == messages.help
    :quit => reply.text == later.farewell()
    :blank => reply.text is none
    :give_up => true
  }
}

spec fn shows_proof(session: Session, number: Int, reply: Reply) -> Bool {
  if 0 <= number < session.game.pulled.size {
    reply.text is some(text) and text.bytes.starts_with(session.show_proof(number))
  } else {
    true
  }
}

spec fn shows_through(lens: Lens, session: Session, number: Int, text: Str) -> Bool {
  if not (0 <= number < session.game.pulled.size) { return true }

  pictures = session.comparison(number)
  match lens {
    :look => text.starts_with(session.show_proof(number))
    :wrong => text.starts_with(view.wrong_side_by_side(pictures, session.coloring))
    :filter(ink, turns) => text == view.filter(pictures, ink, turns, session.coloring)
  }
}

spec fn is_same_job(earlier: Session, later: Session) -> Bool {
  later.game.job == earlier.game.job
    and later.game.stock == earlier.game.stock
    and identical(later, Session { ..earlier, game: later.game })
}

// Two games that differ only in their secrets: the slips, and any ink that no picture has shown.
spec fn look_alike(a: Session, b: Session) -> Bool {
  a.number == b.number
    and a.level == b.level
    and a.steady == b.steady
    and a.coloring == b.coloring
    and a.game.stock == b.game.stock
    and a.game.settings == b.game.settings
    and a.game.pulled == b.game.pulled
    and a.game.job.name() == b.game.job.name()
    and a.game.job.parrot() == b.game.job.parrot()
    and every number in 0..a.game.pulled.size { a.game.picture(number) == b.game.picture(number) }
}

// Nothing that's written about a job depends on its secrets, until the game is lost or given up.
pub proof fn screens_keep_the_secret(a: Session, b: Session, asked: Int?, lens: Lens) {
  require look_alike(a, b)

  claim a.opening() == b.opening()
  claim a.inspect(asked, lens) == b.inspect(asked, lens)
  claim if a.game.outcome() != :out_of_sheets { a.judge_proof() == b.judge_proof() }
  claim a.farewell() == b.farewell()
}

// Studying a proof tells only what the parrot and that proof do. The two games may differ in their
// jobs, their hidden ink, their other proofs and all of their moves.
pub proof fn studies_use_only_two_pictures(
  a: Session,
  b: Session,
  number: Int,
  ink: Ink,
  turns: QuarterTurns,
) {
  require 0 <= number < a.game.pulled.size and number < b.game.pulled.size
  require a.game.job.parrot() == b.game.job.parrot()
  require a.game.picture(number) == b.game.picture(number)
  require a.coloring == b.coloring

  claim a.inspect(number, :filter(ink, turns)) == b.inspect(number, :filter(ink, turns))
  claim if a.game.sheets_left() == b.game.sheets_left() {
    a.inspect(number, :wrong) == b.inspect(number, :wrong)
  }
}
