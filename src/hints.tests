import ./game { Remark }
import ./gossip { Rumor }
import ./moves { Move }
import ./session { Playthrough, played }
import ./topics { Topic }

// Expects the hints to win the game, without telling a fib or catching anybody out.
fn Playthrough.follow_hints(edit self) {
  before = copy @game()
  for _ in 0..150 {
    if @is_over() { break }
    (_, line) = @say("hint").cut_text("Try: ")
    _ = @respond(line else panic("a hint has a line to try"))
  }

  expect @is_over() and @game().piano.is_up()
  expect Relative.all.all(who => @game().has_confessed(who))
  expect @game().fibs == before.fibs and @game().caught_out == before.caught_out
}

test "whatever has been said, the hints lead to the top and the whole history" (
  seed: u64,
  moves: List<Move>,
) {
  set_time_limit(120s)
  var session = played(seed, moves)
  session.follow_hints()
}

test "the hints win from any state, even one that few games would reach" (
  game: Game,
  told: List<(Relative, Rumor)>,
  asked: List<Topic>,
) {
  set_time_limit(120s)
  var start = copy game

  // A generated grapevine hardly ever has gossip waiting, since that has so many claims to meet.
  for (listener, rumor) in told { _ = start.play(Remark { listener, act: :tell(rumor) }) }

  // Nor does a generated casebook have clues.
  for topic in asked {
    for listener in Relative.all.filter(who => topics.is_witness(who, topic)) {
      _ = start.play(Remark { listener, act: :ask_topic(topic, :nothing) })
    }
  }

  var session = Playthrough.resuming(start)
  session.follow_hints()
}

test "the game can be finished after the worst start" {
  var moves = Relative.all.map(who => Move.quote_abuse(who, who.neighbor()))
  moves += Relative.all.map(who => Move.insult(who)) + List.filled(50, Move.wait)
  var session = played(1, moves)
  session.follow_hints()
}

test "the history can be pieced together after the piano has arrived" (seed: u64) {
  var session = Playthrough.new(seed)
  session.haul_up()
  expect session.game().confessed.is_empty()
  session.follow_hints()
}
