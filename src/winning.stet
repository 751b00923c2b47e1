// How the proofs recognize a win in the printed text.
//
// A reply announces a win by ending with the score, as in "You win, with 2 of 5 sheets used."
// `Session.answer` claims that it does so exactly when the player has won, so no other reply may
// end that way. If you reword a message and a proof about wins breaks, look at the message's last
// word. It mustn't be "used.", or anything that could be, such as a word that the player typed.
part of session

spec fn announces_win(reply: Reply) -> Bool {
  reply.text is some(text) and text.bytes.ends_with(" sheets used.")
}

spec fn gives_score(reply: Reply, game: Game) -> Bool {
  reply.text is some(text)
    and text.bytes.ends_with("You win, with {game.latest()} of {game.stock} sheets used.")
}

// A reply that ends with this text doesn't announce a win, whatever comes before it.
spec fn is_unlike_a_win(text: [u8]) -> Bool {
  text.size >= "used.".size and not text.ends_with("used.")
}

// The prover sees for itself how the other replies end, but needs help where that's with a list.
proof fn other_replies_are_unlike_a_win(session: Session, command: Command) {
  spec game = session.game
  spec latest = game.latest()
  claim match command {
    :adjust(plate, _) => is_unlike_a_win(setting_line(game.settings, plate))
    :settings | :reset(_) => is_unlike_a_win(list_settings(game.settings))
    :look(number) => is_unlike_a_win(session.inspect(number, :look))
    :wrong(number) => is_unlike_a_win(session.inspect(number, :wrong))
    :filter(ink, number, turns) => is_unlike_a_win(session.inspect(number, :filter(ink, turns)))
    :mixing_table => is_unlike_a_win(view.mixing_table(session.coloring))
    else => true
  }

  match command {
    :adjust(plate, _) => a_setting_is_unlike_a_win(game.settings, plate)
    :settings | :reset(_) => the_settings_are_unlike_a_win(game.settings)
    :look(number) if game.has_proof(number else latest) =>
      the_settings_are_unlike_a_win(game.pulled[number else latest])
    :wrong(number) if game.has_proof(number else latest) =>
      the_counts_are_unlike_a_win(Ink.all, game.job.parrot(), game.picture(number else latest))
    :filter(ink, number, turns) if game.has_proof(number else latest) => {
      spec turned = press.turned(game.job.parrot(), turns)
      the_counts_are_unlike_a_win([ink], turned, game.picture(number else latest))
    }
    :mixing_table => the_table_is_unlike_a_win(session.coloring)
    else => {}
  }
}

// The reply to a miss ends with the proof itself or, after the last sheet, with the farewell.
proof fn a_miss_is_unlike_a_win(session: Session) {
  claim if session.show_proof(session.game.latest()) returns text { is_unlike_a_win(text) }
  claim is_unlike_a_win(session.farewell())
}

proof fn a_setting_is_unlike_a_win(settings: Layout, plate: Ink) {
  claim is_unlike_a_win(setting_line(settings, plate))
}

proof fn the_settings_are_unlike_a_win(settings: Layout) {
  claim is_unlike_a_win(list_settings(settings))

  a_setting_is_unlike_a_win(settings, :black)
}

proof fn the_counts_are_unlike_a_win(inks: [Ink], parrot: Picture, proof: Picture) {
  require inks.size > 0
  claim is_unlike_a_win(view.plain_differences(inks, parrot, proof))
}

proof fn the_table_is_unlike_a_win(coloring: Coloring) {
  claim is_unlike_a_win(view.mixing_table(coloring))
}
