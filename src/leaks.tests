// No line that a relative speaks gives away what they can't know.
import ./answers
import ./chart
import ./family { Relative }
import ./game { Game, Outcome, Relay, Remark, Reply, Testimony }
import ./gossip { Matter, Rumor, Telling }
import ./helpers { after_confessions, all_but }
import ./history
import ./moods { Grievance }
import ./page { Page }
import ./paper_texts
import ./papers { Paper }
import ./relays
import ./replies
import ./topics { Topic }
import ./vocabulary
import ./words { Vocabulary }

// What only this witness saw. Gossip carries just the gist of a story, and none of these.
table details(witness: Relative) -> Vocabulary {
  :ida   => "tea tin, tin, banisters, straw, envelope*, jam"
  :bruno => "blue goose, sevens, queens, green shoes, mayor, under the table, luggage ticket"
  :felix => "violets, sugar lump, orsini, dressing room, act two, front half"
  :greta => "crowbar, midnight, fever ward, stage door, hinges, receipt"
  :zelda => "eel, tanner street, hatpin, six weeks, steering, poling"
  :otto  => "bishop*, handcart, label, currant, ninth of june"
}

// Where one witness's path crossed another's, so that they saw the same thing.
table also_saw(who: Relative) -> Str {
  :ida   => "Madame Orsini"
  :felix => "the stage door"
  :greta => "a handcart"
  else   => ""
}

// These only happen to use a word from somebody's story.
const harmless: Vocabulary = """
  you have a gift for it, whatever was rosa doing, bought my last bunch, she was glad to lose it,
  my getwell card
  """

// The words in a speech that its speaker has no right to. `heard` is the gossip that they're
// answering, and `seen` is anything else that's in front of them.
fn leaks(speech: Str, who: Relative, game: Game, heard: Matter?, seen: Str = "") -> List<Str> {
  var unknown = List<Vocabulary>()
  for other in Relative.all {
    is_told = heard is some(:version(whose) | :denial(whose)) and whose == other
    is_owned_up = other == who and game.has_confessed(who)
    if other != who { unknown.push(details(other)) }
    if other != who and not is_told { unknown.push(vocabulary.version(other)) }
    if not is_owned_up and heard != :secret(other) { unknown.push(vocabulary.secret(other)) }
  }

  gist = if heard is some(:secret(witness)) { history.gist(witness) } else { "" }
  known = words.split("{also_saw(who)}. {gist}. {seen}")
  spoken = words.blank_out(words.split(speech), harmless)
  unknown
    .flat_map(phrases => phrases.split(',').map(phrase => phrase.trim()))
    .filter(phrase => words.has(spoken, phrase) and not words.has(known, phrase))
}

// All that one relative says on a page.
fn speech_of(who: Relative, lines: [Text]) -> Text {
  lines
    .split_where(line => line.is_empty())
    .filter(rows => rows.first() is some(row) and row.starts_with("{who.called.upper_ascii()}: "))
    .map(rows => rows.join(" "))
    .join(" ")
}

// A game in which nobody, the speaker, the others or everyone has owned up. What the others have
// admitted to the player hasn't reached the speaker.
fn each_game_for(speaker: Relative) -> Game {
  choices: List<List<Relative>> = [[], [speaker], all_but(speaker), Relative.all]
  after_confessions(each(choices))
}

fn all_matters() -> List<Matter> {
  var matters: List<Matter> = [:yarn("bees"), :aside(:otto, "wasps")]
  for who in Relative.all {
    matters.extend([Matter.version(who), :denial(who), :secret(who), :praise(who), :abuse(who)])
  }

  matters
}

fn told(listener: Relative, matter: Matter) -> Telling {
  Telling { teller: :player, listener, rumor: Rumor { source: :nobody, matter } }
}

pub fn all_replies(who: Relative) -> List<Reply> {
  plain: List<Reply> = [
    :story,
    :misheard("wibble"),
    :flattered,
    :heard_that_compliment,
    :offended,
    :mended,
    :nothing_to_forgive,
    :reminisces,
    :hushed,
    :ordered,
    :recalls([]),
    :opinion_of_grandfather,
    :evades,
    :confesses,
  ]

  plain
    + Grievance.all.map(grievance => Reply.still_sulking(grievance))
    + Relative.all.map(whom => Reply.opinion(whom))
    + Topic.all.map(topic => Reply.testifies(Testimony { topic }))
    + Paper.all.filter(paper => paper.witness != who).map(paper => Reply.examines(paper))
    + all_matters().map(matter => Reply.reacts(matter))
    + all_matters().map(matter => Reply.old_news(told(who, matter)))
    + all_matters().map(matter => Reply.recalls([told(who, matter)]))
}

// A new kind of reply has to be named here, and belongs in `all_replies` too.
fn gossip_in(reply: Reply) -> Matter? {
  match reply {
    :reacts(matter) => matter
    :old_news(telling) => telling.rumor.matter
    :recalls(tellings) => tellings.first()?.rumor.matter
    :testifies(testimony) => testimony.recalled.first()?.rumor.matter
    :story | :misheard(_) | :still_sulking(_) | :flattered | :heard_that_compliment => none
    :offended | :mended | :nothing_to_forgive | :reminisces | :hushed | :ordered => none
    :opinion(_) | :opinion_of_grandfather | :evades | :confesses | :examines(_) => none
  }
}

// The paper that they're shown, or the topic that they're asked about, if they witnessed it.
fn seen_in(reply: Reply, who: Relative) -> Text {
  if reply is :testifies(Testimony { topic, .. }) and topics.is_witness(who, topic) {
    return topic.names
  }

  var page = Page.new()
  if reply is :examines(paper) { paper_texts.write(edit page, paper) }
  page.turn_over().join(" ")
}

// Repeats some writing until each of its choices has had a turn.
pub fn every_wording(write: fn(edit Page)) -> List<Text> {
  var page = Page.new()
  for _ in 0..12 { write(edit page) }
  page.turn_over()
}

test "no reply gives away what its speaker can't know" {
  who = each(Relative.all)
  game = each_game_for(who)
  var found = List<Text>()
  for reply in all_replies(who) {
    if reply is :confesses and not game.has_confessed(who) { continue }
    speech =
      speech_of(who, every_wording((edit page) => replies.write(edit page, game, who, reply)))
    expect not speech.is_empty()
    for leak in leaks(speech, who, game, gossip_in(reply), seen_in(reply, who)) {
      found.push("{reply}: {leak}")
    }
  }

  expect found == []
}

test "no exchange of gossip gives away what its speakers can't know" {
  from = each(Relative.all)
  to = from.neighbor()
  game = each_game_for(to)
  for matter in all_matters() {
    heard = Telling {
      teller: :player,
      listener: from,
      rumor: Rumor { source: :relative(to), matter },
    }

    for outcome in [Outcome.whispered(:reacts(matter)), :acknowledged, :took_credit, :denied] {
      relay = Relay { heard, to, outcome }
      lines = every_wording((edit page) => relays.write(edit page, game, relay))
      expect not speech_of(to, lines).is_empty()
      expect leaks(speech_of(from, lines), from, game, matter) == []
      expect leaks(speech_of(to, lines), to, game, matter) == []
    }
  }
}

test "no snatch of patter gives away what its speaker can't know" {
  who = each(Relative.all)
  var game = each_game_for(who)
  turn = game.play(Remark { listener: who, act: :apologize })
  rows = every_wording((edit page) => chart.draw_turn(edit page, game, turn))
  speech = rows.filter(row => row.starts_with(who.called)).join(" ")
  expect speech.contains("\"") and leaks(speech, who, game, none) == []
}

// The parts of a chapter that would tell it without any of its keywords.
pub table giveaways(witness: Relative) -> Vocabulary {
  :ida   => "back from, went to madame, for madame"
  :bruno => "lost, queens, winnings, cried"
  :felix => "front half, buttoned, unbuttoned, tail, hooves, stuffed"
  :greta => "knock*, receipt, waved, rising, climbing"
  :zelda => "rosa, her name, hatpin, aged six"
  :otto  => "bun, invented, out empty, to collect"
}

test "neither an answer nor its gist tells a chapter, apart from one that its speaker has told" {
  who = each(Relative.all)
  game = each_game_for(who)
  for topic in Topic.all {
    answer = answers.of(who, topic, game.has_confessed(who)) else continue
    expect leaks(answer.gist, who, game, none) == []

    said = words.split("{answer.speech} {answer.gist}")
    for witness in Relative.all.filter(witness => words.has(said, giveaways(witness))) {
      expect (topic, witness) == (topic, who) and game.has_confessed(who)
    }
  }
}

test "a leak would be noticed" {
  game = after_confessions([])
  expect leaks("Cards? He was a horse!", :ida, game, none) == ["cards", "horse"]
  expect leaks("Cards? With two sevens?", :ida, game, :version(:bruno)) == ["sevens"]
  expect leaks("He was buying it back.", :ida, game, none) == ["buy* it back"]
}
