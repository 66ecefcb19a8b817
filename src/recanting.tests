// Nobody who has owned up defends their old version.
import ./game { Game, Relay, Reply }
import ./gossip { Rumor, Telling }
import ./helpers { after_confessions, all_but }
import ./leaks { all_replies }
import ./moods { Mood }
import ./page { Page, Speech }
import ./relays
import ./remarks { Context }
import ./replies
import ./session { after }
import ./words { Vocabulary }

// What only makes sense if their old version is true.
table overturned(who: Relative) -> Vocabulary {
  :ida   => "like a gentleman, never been wrong"
  :bruno => "won, undefeated, skill, sport, greatest night"
  :felix => "gift, hearts, love is, glad to lose, coarse, violets"
  :greta => "stole, theft, thief, with a crowbar, owns a crowbar, fever, door off, believe a child"
  :zelda => "fished, from a river, finders keepers, what shop"
  :otto  => "a bishop, consignment, carrier, good railway, by mistake"
}

// `Game.play` is proved not to give these replies for somebody who has owned up.
fn is_defense(who: Relative, reply: Reply) -> Bool {
  [Reply.evades, :reacts(:version(who)), :reacts(:denial(who))].has(reply)
}

// All that someone can say of their own in this state of the game, short of confessing.
fn repertoire(who: Relative, game: Game) -> List<Speech> {
  var page = Page.new()
  for reply in all_replies(who) {
    if reply is :confesses or (game.has_confessed(who) and is_defense(who, reply)) { continue }
    for _ in 0..12 { replies.write(edit page, game, who, reply) }
  }

  for snatch in stories.snatches(who, game.has_confessed(who)) { page.overhear(who, snatch) }
  page.speeches
}

// Each way in which they answer a challenge over a fair quotation.
fn answers(who: Relative, matter: Matter, game: Game) -> List<Text> {
  rumor = Rumor { source: :relative(who), matter }
  heard = Telling { teller: :player, listener: who.neighbor(), rumor }
  var page = Page.new()
  for _ in 0..4 {
    relays.write(edit page, game, Relay { heard, to: who, outcome: :acknowledged })
  }

  page.speeches.map(speech => speech.text)
}

fn says(text: Str, phrases: Vocabulary) -> Bool { words.has(words.split(text), phrases) }

// That Felix sold violets is true either way.
fn rests_on_old_version(speech: Speech) -> Bool {
  words.has(words.blank_out(words.split(speech.text), "sold violets"), overturned(speech.speaker))
}

test "nothing that a relative says after owning up rests on their old version" {
  who = each(Relative.all)
  (before, after) = (after_confessions([]), after_confessions([who]))
  expect repertoire(who, before).any(speech => rests_on_old_version(speech))
  expect repertoire(who, after).filter(speech => rests_on_old_version(speech)) == []
}

test "one relative's confession changes none of another's lines" {
  who = each(Relative.all)
  (before, after) = (after_confessions([]), after_confessions(all_but(who)))
  expect repertoire(who, after) == repertoire(who, before)
  expect answers(who, :version(who), after) == answers(who, :version(who), before)
  expect not answers(who, :version(who), before).any(answer => says(answer, "used to"))
}

test "challenged over a line, a relative admits that they used to say it just if they've stopped" {
  who = each(Relative.all)
  game = after_confessions([who])
  current = repertoire(who, game)
  speeches = repertoire(who, after_confessions([])) + current
  context = Context { facing: who.neighbor(), confessed: [who], speeches }
  var misfits = Set<Text>()
  for speech in speeches {
    :remark(remark) =
      remarks.read("tell her that {who.called} says {speech.text}", context) else continue
    :tell(Rumor { matter, .. }) = remark.act else continue
    is_version = matter == :version(who)
    if not is_version and matter is not :aside(_, _) { continue }

    is_dropped = is_version or not current.has(speech)
    if answers(who, matter, game).any(answer => says(answer, "used to say") != is_dropped) {
      misfits.add(speech.text)
    }
  }

  expect misfits.keys() == []
}

test "a relative stands by what their franker answer says again" {
  book = Casebook.new()
  expect not takes_back(:otto, :aside(:otto, "there was something like writing on it"), [], book)
  expect takes_back(:otto, :aside(:otto, "the route is from the station"), [], book)
}

test "a relative stands by a passing remark that shares words with a replaced answer" {
  var book = Casebook.new()
  _ = book.record(:zelda, :inch, [])
  quotation = Matter.aside(:zelda, "she nearly missed a bit")
  remark = Speech { speaker: :zelda, text: reactions.to_tidbit(:zelda) }
  expect not takes_back(:zelda, quotation, [remark], book)
  expect takes_back(:zelda, quotation, [], book)
}

test "a relative stands by denying their old version, and doesn't claim that they always did" {
  who = each(Relative.all)
  for answer in answers(who, :denial(who), after_confessions([who])) {
    expect not says(answer, "used to, for years")
  }
}

test "a retort, or an opinion of Grandfather, changes once its speaker has owned up" {
  (who, line, before, mood) = each(
    (
      Relative.otto,
      "tell Otto that Ida says he saved up and bought it",
      "bishop's",
      Mood.indignant,
    ),
    (Relative.bruno, "ask Bruno about Grandfather", "undefeated", Mood.steady),
    (
      Relative.felix,
      "tell Felix that Zelda says he fished it out of the river",
      "tenderest gift",
      Mood.indignant,
    ),
  )

  var fresh = after([]), session = after(["{who.called}, {history.gist(who)}"])
  expect fresh.say(line).contains(before)
  expect not session.say(line).contains(before)
  expect session.game().piano.height(who) == Mood.wistful.pull + mood.pull
}

test "challenged over his old version, Otto admits that he used to say it" {
  var session = after([
    "Otto, he had a railway label forged",
    "tell Ida that Otto says the railway delivered it by mistake",
  ])

  expect session.say("wait")
    .contains("the railway delivered it by mistake? OTTO: I used to say so.")
  expect session.game().state(:ida) is :talking(_, _)
  expect session.game().state(:otto) is :talking(:proud, _)
  expect session.toast().contains("you never told one")
}
