fn Game.say(edit self, listener: Relative, act: Act) -> Reply {
  (_, reply) = @play(Remark { listener, act }).reply else panic("a remark is always answered")
  reply
}

fn Game.wait(edit self, turns: Int) {
  for _ in 0..turns { _ = @play(none) }
}

test "when the talk dies away, the piano stops and everyone ends up sulking" {
  var game = Game.new(each(1, 2, 3))
  game.wait(7)
  stopped = game.piano
  game.wait(9)
  expect game.piano == stopped
  expect game.states.all(state => state == :sulking(:ignored))
  expect game.say(:ida, :ask_story) == :still_sulking(:ignored)
  expect game.piano == stopped
}

test "asking whoever is lowest takes the piano up" {
  var game = Game.new(1)
  for _ in 0..60 {
    silent = Relative.all.first_where(who => game.state(who) is :silent(_))
    expect game.say(silent else game.piano.lowest(), :ask_story) == :story
  }

  expect game.piano.is_up()
}

test "a mumble gets two turns of talk out of a silent relative" {
  var game = Game.new(1)
  game.wait(7)
  before = game.piano.height(:otto)
  expect game.say(:otto, :mumble("soup")) == :misheard("soup")
  game.wait(4)
  expect game.piano.height(:otto) == before + 4
}

test "an insult ties a rope off, and an apology or a new compliment unties it" {
  var game = Game.new(1)
  who = each(Relative.all)
  expect game.say(who, :flatter("wise")) == :flattered
  expect game.say(who, :insult) == :offended
  expect game.say(who, :flatter("wise")) == :heard_that_compliment
  expect game.say(who, :ask_story) == :still_sulking(:insulted)
  expect game.piano.height(who) == 3
  expect game.say(who, each(Act.apologize, Act.flatter("strong"))) == :mended
  expect game.piano.height(who) > 3
}

test "the old days slow a rope, and hushing stops it" {
  var game = Game.new(1)
  expect game.say(:ida, :recall_old_days) == :reminisces and game.piano.height(:ida) == 1
  expect game.say(:ida, :hush) == :hushed and game.piano.height(:ida) == 1
  expect game.say(:ida, :order_to_pull) == :ordered and game.piano.height(:ida) == 1
}

const cards = Rumor { source: :relative(:bruno), matter: :version(:bruno) }

test "a rival version makes a corner shoot up, but only the first time" {
  var game = Game.new(1)
  expect game.say(:ida, :tell(cards)) == :reacts(:version(:bruno))
  expect game.piano.height(:ida) == 7 and game.piano.lean() == :tilted
  expect game.say(:ida, :tell(cards)) is :old_news(_)
  expect game.piano.height(:ida) == 9
}

test "a relative knows of a rival version only after being told it" {
  var game = Game.new(1)
  expect game.say(:ida, :ask_about(:version(:bruno))) == :recalls([])
  _ = game.say(:ida, :tell(cards))
  expect game.say(:ida, :ask_about(:version(:bruno)))
    == :recalls([Telling { teller: :player, listener: :ida, rumor: cards }])
  expect game.say(:zelda, :ask_what_they_heard) == :recalls([])
}

test "an opinion can be quoted once it's been given" {
  var game = Game.new(1)
  expect not game.has_said(:ida, :abuse(:bruno))
  expect game.say(:ida, :ask_opinion(:bruno)) == :opinion(:bruno)
  expect game.has_said(:ida, :abuse(:bruno)) and not game.has_said(:ida, :praise(:bruno))
  expect not game.has_said(:bruno, :praise(:ida))
}

test "true gossip gets its source talking too" {
  var game = Game.new(1)
  _ = game.say(:ida, :tell(cards))
  expect game.play(none).relay?.outcome == :acknowledged
  expect game.state(:bruno) is :talking(:proud, _)
  expect game.say(:bruno, :ask_what_they_heard)
    == :recalls([Telling { teller: :relative(:ida), listener: :bruno, rumor: cards }])
}

test "a fib is denied, and whoever believed it sulks until they get an apology" {
  var game = Game.new(1)
  _ = game.say(:otto, :tell(Rumor { source: :relative(:bruno), matter: :version(:greta) }))
  expect game.play(none).relay?.outcome == :whispered(:reacts(:version(:greta)))
  relay = game.play(none).relay else panic("Ida is blunt")
  expect relay.outcome == :denied and relay.heard.teller == :relative(:otto)
  expect game.say(:ida, :flatter("wise")) == :still_sulking(:duped)
  expect game.say(:ida, :apologize) == :mended
}

test "a kind fib is never denied" {
  var game = Game.new(1)
  _ = game.say(:ida, :tell(Rumor { source: :relative(:greta), matter: :praise(:ida) }))
  expect game.play(none).relay?.outcome == :took_credit
}

fn secret_of(witness: Relative) -> Act {
  :tell(Rumor { source: :nobody, matter: :secret(witness) })
}

test "any one chapter leads to all six" {
  var game = Game.new(1), at = each(0..6)
  expect game.say(history.chapters[at], :ask_about(:secret(history.chapters[at]))) == :confesses
  for _ in 0..5 {
    (witness, next) = (history.chapters[at], history.chapters[(at + 1) % 6])
    if game.state(next) is :sulking(_) { _ = game.say(next, :apologize) }
    expect game.say(next, secret_of(witness)) == :confesses
    at = (at + 1) % 6
  }

  expect Relative.all.all(who => game.has_confessed(who))
}

test "pressing, or the wrong chapter, gets no confession" {
  var game = Game.new(1)
  expect game.say(:ida, :press) == :evades
  expect game.say(:ida, secret_of(:otto)) == :reacts(:secret(:otto))
  expect game.confessed.is_empty()
}

test "a tilt shakes out evidence, which only its witness owns up to" (seed: u64) {
  var game = Game.new(seed)
  turn = game.play(Remark { listener: :ida, act: :tell(cards) })
  paper = turn.shaken_out else panic("her corner shot up")
  witness = paper.witness else panic("evidence falls first")
  expect game.say(witness.neighbor(), :show(paper)) == :examines(paper)
  expect game.say(witness, :show(paper)) == :confesses
  expect game.confessed == [witness]
}

test "a whisper is old news to somebody who has heard it" {
  var game = Game.new(1)
  for who in [Relative.felix, :greta] { _ = game.say(who, :tell(cards)) }
  expect game.play(none).relay?.outcome
    == :whispered(:old_news(Telling { teller: :player, listener: :greta, rumor: cards }))
  expect game.play(none).relay?.outcome == :whispered(:reacts(cards.matter))
}

test "asking about a topic gets anyone talking steadily, starts no gossip and is no fib" {
  var game = Game.new(1)
  (who, topic) = (each(Relative.all), each(Topic.all))
  _ = game.say(who, :hush)
  expect game.say(who, :ask_topic(topic, :everything)) == :testifies(Testimony { topic })
  expect game.piano.height(who) == Mood.steady.pull
  expect game.grapevine.tellings.is_empty() and game.fibs.is_empty()

  _ = game.say(who, :insult)
  expect game.say(who, :ask_topic(topic, :everything)) == :still_sulking(:insulted)
}
