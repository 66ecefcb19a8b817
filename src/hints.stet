// Suggests a line to type. Following the hints always finishes the game with the whole history.
import ./family { Relative }
import ./game { Game }
import ./history

pub data Hint { reason: Text, line: Text }

pub fn hint(game: Game) -> Hint {
  if Relative.all.first_where(who => game.state(who) is :sulking(_)) is some(who) {
    return Hint { reason: "{who.called} is sulking.", line: "sorry, {who.called}" }
  }

  if toward_the_truth(game) is some(lead) { return lead }
  if game.lid.fallen.is_empty() and game.grapevine.first_heard(:ida, :version(:bruno)) is none {
    return Hint {
      reason: "A good jolt would shake something out of that lid.",
      line: "tell Ida that her brother says it was won at cards",
    }
  }

  lowest = game.piano.lowest().called
  Hint { reason: "{lowest}'s corner is the lowest.", line: "{lowest}, go on" }
}

fn toward_the_truth(game: Game) -> Hint? {
  for paper in game.lid.fallen {
    if paper.witness is some(who) and not game.has_confessed(who) {
      return Hint {
        reason: "{who.called} keeps glancing at what's in your hand.",
        line: "show {who.called} the {paper.title}",
      }
    }
  }

  who = try Relative.all.first_where(who => {
    not game.has_confessed(who) and game.has_confessed(history.jogged_by(who))
  })

  Hint {
    reason: "What {history.jogged_by(who).called} admitted might jog {who.called}'s memory.",
    line: "tell {who.called} that {history.gist(history.jogged_by(who))}",
  }
}
