// The proofs that the game can always be won, and that anyone can still be caught out. The game
// itself never calls these.
import ./casebook { Answer }
import ./family { Relative }
import ./game { Game, Remark }
import ./papers { Paper }
import ./piano
import ./topics { Topic }

// Plays a dull way to win from any state at all: apologize to whoever is lowest until the piano is
// up, and then apologize to each witness and show them their paper.
pub fn can_be_won(take game: Game) -> Bool {
  claim result
  claim terminates
  claim never panics

  haul_up(edit game)
  for at, paper in Paper.all {
    invariant game.piano.is_up()
    invariant every shown in Paper.all[..at] {
      if shown.witness is some(who) { game.has_confessed(who) }
    }

    who = paper.witness else continue
    _ = game.play(Remark { listener: who, act: :apologize })
    if not game.lid.fallen.has(paper) { return false }
    _ = game.play(Remark { listener: who, act: :show(paper) })
  }

  game.piano.is_up() and Relative.all.all(who => game.has_confessed(who))
}

fn haul_up(edit game: Game) {
  claim game.piano.is_up()
  claim terminates

  while not game.piano.is_up() {
    decreases notches_left(game.piano)

    _ = game.play(Remark { listener: game.piano.lowest(), act: :apologize })
  }
}

spec fn notches_left(hauled: piano.Piano) -> Int { 6 * piano.top - hauled.heights.sum() }

// Plays a way to catch somebody out from any state at all: question them and another witness, and
// then press them, with an apology before each in case of a sulk.
pub fn can_be_caught_out(take game: Game, suspect: Relative) -> Bool {
  claim result or (old game).has_confessed(suspect)
  claim terminates
  claim never panics

  (topic, other) = weak_point(suspect)
  apologize_and_ask(edit game, suspect, topic)
  apologize_and_ask(edit game, other, topic)
  _ = game.play(Remark { listener: suspect, act: :apologize })
  _ = game.play(Remark { listener: suspect, act: :press })
  game.has_confessed(suspect) and game.caught_out.has(suspect)
}

table weak_point(suspect: Relative) -> (Topic, Relative) {
  :ida   => (:orsini, :felix)
  :bruno => (:green_shoes, :felix)
  :felix => (:straw, :ida)
  :greta => (:flood, :zelda)
  :zelda => (:inch, :otto)
  :otto  => (:handcart, :greta)
}

fn apologize_and_ask(edit game: Game, who: Relative, topic: Topic) {
  proved require topics.is_witness(who, topic)
  claim game.confessed == old game.confessed
  claim every answer in old game.casebook.answers { game.casebook.answers.has(answer) }
  claim game.casebook.answers.has(Answer {
    witness: who,
    topic,
    has_confessed: game.has_confessed(who),
  })

  claim if topic.suspect is some(suspect)
      and casebook.can_compare(game.casebook.answers, topic, suspect) {
    game.casebook.has_clue_against(suspect) or game.has_confessed(suspect)
  }

  _ = game.play(Remark { listener: who, act: :apologize })
  _ = game.play(Remark { listener: who, act: :ask_topic(topic, :nothing) })
}
