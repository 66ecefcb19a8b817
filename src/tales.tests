import ./game { Remark }
import ./helpers { act, matter, phrases_in, unsourced }
import ./history
import ./moods { Mood }
import ./opinions
import ./papers { Paper }
import ./remarks { Context }
import ./session { after }
import ./words { Vocabulary }

// --- Tales about a relative ---

// None is in anybody's story, but nearly all have a word that means something else to the game.
pub const deeds: List<Str> = [
  "is married",
  "is having an affair",
  "is having a wonderful affair",
  "stole her hat",
  "bought a wig",
  "won a cup",
  "fell in the river",
  "sleeps on a train",
  "has lost it",
  "is seeing a doctor",
  "writes secret letters",
  "gave the postman a hug",
  "can't stop sneezing",
  "is about to emigrate",
  "pulled a face",
  "bought him a cake",
  "is having an affair and he regrets that",
  "won't tell me anything",
]

test "whatever another relative is said to be or to have done is told in those words" {
  (whom, deed) = (each(Relative.all), each(deeds))
  (listener, told) = (whom.neighbor().called, "{whom.called} {deed}")
  for telling in ["tell {listener} that", "please tell {listener}"] {
    expect act("{telling} {told}") == unsourced(:yarn(told))
  }
}

test "a keyword of a version or a chapter makes the same tall tale, with or without \"tell\"" {
  (whose, whom) = (each(Relative.all), each("Otto", "your brother", "Aunt Zelda"))
  keywords = each(vocabulary.version(whose), vocabulary.secret(whose))
  for phrase in phrases_in("{keywords}, no way") {
    for said in ["{whom} {phrase} my hat", "{whom} never {phrase}", "{whom} {phrase} it"] {
      (told, direct) = (act("tell Ida that {said}"), act("Ida, {said}"))
      if told == unsourced(:yarn(said)) and direct is :tell(_) { expect direct == told }
      if direct == unsourced(:yarn(said)) { expect told == direct }
    }
  }
}

test "with no \"tell\", a tale has to be a statement that begins with both names" {
  line = each(
    "Ida, Otto stole my hat?",
    "Otto stole my hat, Ida",
    "Ida, I think Otto stole my hat",
    "Ida, Grandfather stole my hat",
    "Ida's brother stole my hat",
    "your brother stole my hat",
  )

  expect matter(line) == :version(:greta)
}

expect act("hey Aunt Ida, Otto stole my hat") == unsourced(:yarn("Otto stole my hat"))

test "the subject of a tale can be named in any way" {
  told = each(
    "her brother sleepwalks",
    "Great Aunt Zelda sleepwalks",
    "Otto's having an affair",
    "Felix's married",
  )
  expect act("{each("tell Aunt Ida that", "tell her that")} {told}") == unsourced(:yarn(told))
}

test "somebody else's chapter isn't told by one of its words" {
  told =
    each("Bruno rescued a cat", "Otto has a pony", "Greta forged a will", "Otto lost the piano")
  expect act("tell Ida that {told}") == unsourced(:yarn(told))
}

test matter {
  "tell Ida that Bruno is a fool", []                     => :abuse(:bruno)
  "tell Ida that Greta is lovely", []                     => :praise(:greta)
  "tell Ida that Otto took a bribe", []                   => :secret(:otto)
  "tell Ida that Bruno knows he was a horse", []          => :secret(:felix)
  "tell Ida that Otto is convinced he stole it", []       => :version(:greta)
  "tell Ida that Bruno's father won it playing poker", [] => :version(:bruno)
  "tell Ida that Bruno never won it", []                  => :denial(:bruno)
  "tell Ida that Otto is wrong, he won it", []            => :version(:bruno)
  "tell Ida that Bruno watched the card game", []         => :version(:bruno)
  "tell Ida that Otto worked on the railway", []          => :version(:otto)
  "tell Ida that Bruno lost a shoe", []                   => :version(:bruno)
  "tell Ida that Felix sold violets", []                  => :version(:felix)
  "tell Ida that Greta had mumps", []                     => :version(:greta)
  "tell Ida that Zelda found an eel", []                  => :version(:zelda)
  "tell Ida that Otto was the parcel boy", []             => :version(:otto)
  "tell Otto that Ida taught arithmetic", []              => :version(:ida)
  "tell Ida that Otto got a bun", [:otto]                 => :secret(:otto)
  "tell Ida that Greta never had mumps", []               => :yarn("Greta never had mumps")
  "Ida, tell Bruno to pull", []                           => none
  "tell Ida about Bruno", []                              => none
}

test "gossip about a relative is a tall tale, in the player's words" {
  tale = each("Otto is having an affair", "Bruno is secretly married", "Bruno stole her hat")
  var session = after(["tell Ida that {tale}"])
  expect session.game().piano.height(:ida) == Mood.indignant.pull
  expect session.say("what have you heard?").starts_with("IDA: You told me that \"{tale}\". Ida |")
  expect session.say("wait").contains("whispers that \"{tale}\".")
  expect session.toast().contains("\"{tale}\" You knew better")
}

test "gossip from a relative's own story or chapter is no fib" {
  var session = after(["tell Ida that Bruno was under the table"])
  expect session.say("what have you heard?").contains("Bruno says it was won at cards.")
  expect session.say("tell Zelda that Otto forged the label").contains("done with a hatpin")
  expect session.toast().contains("you never told one")
}

test "gossip about a relative is a tall tale even without \"tell\"" {
  (who, tale) = each(
    ("Ida", "Otto stole my hat"),
    ("Ida", "Otto is having an affair"),
    ("Felix", "Otto has a horse"),
  )

  var session = after(["{who}, {tale}"])
  expect session.say("{who}, what have you heard?").contains("You told me that \"{tale}\".")
  expect session.game().confessed.is_empty()
  expect session.toast().contains("\"{who}, {tale}\" You knew better")
}

test "a version that's stated outright is still that version" {
  (said, recalled) =
    each(("Bruno won it at cards", "it was won at cards"), ("Grandfather stole it", "he stole it"))
  var session = after(["Ida, {said}"])
  expect session.say("what have you heard?").contains("You told me that {recalled}.")
}

test "small talk about somebody starts no gossip, and is no fib" {
  said = each("Otto is too low", "Grandfather is listening", "Grandfather was a plumber")
  game = after(["Ida, {said}"]).game()
  expect game.grapevine.tellings.is_empty() and game.fibs.is_empty()
}

// --- Tales about Grandfather ---

fn names_for_grandfather(listener: Relative) -> List<Str> {
  names: List<Str> = [
    "Grandfather",
    "Grandpa Ludo",
    "grandad",
    "granddad",
    "Gramps",
    "dear old Papa",
    "your dad",
    "my grandfather",
    "Bruno's father",
  ]

  match listener {
    :ida => names + ["he", "her father"]
    :greta => names + ["he"]
    :zelda => names + ["he", "her brother"]
    :bruno | :felix | :otto => names
  }
}

test "whatever Grandfather is said to be or to have done is told in those words" {
  listener = each(Relative.all)
  deed =
    each("is a plumber", "found it in a ditch", "cooked, and ate, 1,000 wombats!", "hates Greta")
  for name in names_for_grandfather(listener) {
    for telling in ["tell {listener.called} that", "please tell {listener.called}"] {
      expect act("{telling} {name} {deed}") == unsourced(:yarn("{name} {deed}"))
    }
  }
}

// The words that mean something else to the game, and that don't excuse a tale.
const distractions: List<Vocabulary> = [
  vocabulary.story,
  vocabulary.abuse,
  vocabulary.hushing,
  vocabulary.old_days,
  vocabulary.orders,
  vocabulary.pressing,
  vocabulary.papers,
  vocabulary.asking_for_news,
  vocabulary.tall_tales,
  vocabulary.not_opinions,
  "laundry, doctor, Otto, Great Aunt Zelda, you",
]

test "a stray keyword doesn't turn a tale about Grandfather into something else" {
  name = each("Grandfather", "he")
  papers: List<Paper> = if each(false, true) { Paper.all } else { [] }
  for phrase in phrases_in(each(distractions)) {
    if phrase == "who won" { continue }  // That's Bruno's version.
    told = "{name} juggled purple Peruvian wombats, {phrase}"
    expect remarks.read("tell Ida that {told}", Context { facing: :otto, papers })
      == :remark(Remark { listener: :ida, act: unsourced(:yarn(told)), quote: told })
  }
}

test "a version, a denial, a chapter or an apology is still that, beside a tale" {
  whose = each(Relative.all)
  telling = "tell Ida that {each("Grandfather", "he")} juggled purple Peruvian wombats,"
  expect matter("{telling} {stories.gist(whose)}") == :version(whose)
  expect matter("{telling} and never stole it") == :denial(:greta)
  expect matter("{telling} {history.gist(whose)}") == :secret(whose)
  expect matter("{telling} no way") == :denial(:ida)
  expect act("{telling} sorry") == :apologize
}

test "a word of praise keeps a line from being a tale about Grandfather" {
  line = "tell Ida that {each("Grandfather", "he")} juggled purple Peruvian wombats,"
  for phrase in phrases_in(vocabulary.praise) {
    expect (phrase, matter("{line} {phrase}")) is not (_, some(:yarn(_)))
  }
}

test "in a tale about Grandfather, an apostrophe can stand for \"is\" or \"has\"" {
  told = each(
    "he's from Peru",
    "he'd swallowed a wombat",
    "Grandfather's a plumber",
    "Grandpa's wearing a wig",
    "Grandfather's bald",
  )

  expect act("tell Ida that {told}") == unsourced(:yarn(told))
}

expect act("tell her that Grandfather pushed Otto in a ditch")
  == unsourced(:yarn("Grandfather pushed Otto in a ditch"))

expect act("tell Ida that he saw a walrus") == unsourced(:yarn("he saw a walrus"))

test "a line that tells no deed of Grandfather's, or quotes somebody, is no tale about him" {
  line = each(
    "tell Ida that Grandfather",
    "tell Ida that he did",
    "tell Ida about Grandfather's wombat",
    "tell Ida Grandfather's secret",
    "tell Ida that Grandfather's piano is wobbling dangerously",
    "tell Ida that Grandfather juggled wombats?",
    "ask Ida if Grandfather juggled wombats",
    "Ida, Grandfather juggled wombats",
    "tell Bruno that he juggled wombats",
    "tell Felix that he juggled wombats",
    "tell Otto that he juggled wombats",
    "tell Greta that her brother juggled wombats",
    "tell Ida that Grandfather says he juggled wombats",
    "tell Ida that he always says he juggled wombats",
    "tell Ida that Grandfather juggled wombats, according to Bruno",
  )

  expect act(line) is not :tell(Rumor { source: :nobody, .. })
}

test "an account comes before a tale about Grandfather, unless it would be taken for a paper" {
  tale = "Grandfather stole a purple Peruvian laundry"
  expect act("tell Ida that {tale}") == unsourced(:version(:greta))
  expect act("tell Ida that {tale}", papers: [:laundry]) == unsourced(:yarn(tale))
}

test "a tale about Grandfather is remembered, passed on and quoted, in the player's words" {
  tale = "Grandfather found it in a ditch"
  var session = after(["tell Ida that {tale}"]), whispering = after(["tell Ida that {tale}"])
  expect session.game().piano.height(:ida) == Mood.indignant.pull
  expect session.say("what have you heard?").starts_with("IDA: You told me that \"{tale}\". Ida |")
  expect session.toast().contains("\"{tale}\" You knew better")

  expect whispering.say("wait").contains("Ida leans over to Bruno and whispers that \"{tale}\".")
  expect whispering.say("Bruno, what have you heard?").contains("Ida told me that \"{tale}\".")
}

test "Grandfather can go by another name, or by \"he\" to a woman, and nobody ties off" {
  (who, tale) = each(
    (Relative.bruno, "Grandfather inherited it from a duke"),
    (Relative.greta, "Grandpa was a lion tamer"),
    (Relative.ida, "her father found it in a ditch"),
    (Relative.zelda, "her brother was in prison"),
    (Relative.ida, "he traded a cow for it"),
    (Relative.greta, "he was in prison"),
  )

  var session = after(["tell {who.called} that {tale}"])
  expect session.game().state(who) is :talking(_, _)
  expect session.say("what have you heard?").contains("You told me that \"{tale}\".")
  expect session.toast().contains("\"{tale}\" You knew better")
}

expect after(["tell Otto that he is magnificent"]).game().state(:otto) is :talking(:proud, _)
expect after(["tell Bruno that he is a fool"]).game().state(:bruno) == :sulking(:insulted)
expect after(["tell Felix that Grandfather was a horse"]).game().confessed == [:felix]

test "a version that names Grandfather, or its denial, is no fib" {
  (deed, recalled) =
    each(("stole it", "he stole it"), ("didn't steal it", "it isn't true that he stole it"))
  var session = after(["tell Ida that Grandfather {deed}"])
  expect session.say("what have you heard?").contains("You told me that {recalled}.")
  expect session.toast().contains("you never told one")
}

test "praise of Grandfather, the game's own words and a question get an opinion of him" {
  line = each(
    "tell Ida that Grandfather is wonderful",
    "tell Ida that Grandfather is ninety today",
    "tell Ida that Grandfather went to the Opera on Thursdays",
    "Ida, did Grandfather find it in a ditch?",
  )

  var session = after([])
  expect session.say(line).contains(opinions.of_grandfather(:ida))
  expect session.toast().contains("you never told one")
}
