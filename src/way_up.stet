// The proof that the game can always be won. The game itself never calls this.
import ./family { Relative }
import ./game { Game, Remark }
import ./papers { Paper }
import ./piano

// Plays a dull way to win from any state at all: apologize to whoever is lowest until the piano is
// up, and then apologize to each witness and show them their paper.
pub fn can_be_won(take game: Game) -> Bool {
  claim result
  claim terminates
  claim never panics

  haul_up(edit game)
  for at, paper in Paper.all {
    invariant game.piano.is_up()
    invariant every shown in Paper.all[..at] {
      if shown.witness is some(who) { game.has_confessed(who) }
    }

    who = paper.witness else continue
    _ = game.play(Remark { listener: who, act: :apologize })
    if not game.lid.fallen.has(paper) { return false }
    _ = game.play(Remark { listener: who, act: :show(paper) })
  }

  game.piano.is_up() and Relative.all.all(who => game.has_confessed(who))
}

fn haul_up(edit game: Game) {
  claim game.piano.is_up()
  claim terminates

  while not game.piano.is_up() {
    decreases notches_left(game.piano)

    _ = game.play(Remark { listener: game.piano.lowest(), act: :apologize })
  }
}

spec fn notches_left(hauled: piano.Piano) -> Int { 6 * piano.top - hauled.heights.sum() }
