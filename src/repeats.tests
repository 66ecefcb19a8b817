import ./game { Game }
import ./history
import ./moods { Mood }
import ./moves { Move, cornering }
import ./session { Playthrough, after, answer_of }
import ./stories
import ./street
import ./topics { Topic }

// --- Spotting a repeat ---

const free_standing: List<Str> = [
  "same question",
  "the same question",
  "same to you",
  "again",
  "and you",
  "what about you",
  "how about you",
]

// A star stands for the name.
fn named_forms() -> List<Text> {
  var forms: List<Text> = [
    "* too",
    "ask * too",
    "ask * the same",
    "tell * the same",
    "ask * the same question",
    "same question for *",
    "the same question for *",
  ]

  for phrase in free_standing { forms += ["* {phrase}", "{phrase} *"] }
  forms
}

test "with no name, a repeat is for whoever was last spoken to" {
  (phrase, facing) = (each(free_standing), each(Relative.all))
  expect listener_of(phrase, facing) == facing
  expect listener_of("  ...{phrase.upper_ascii()}?! ", facing) == facing
}

test "a repeat can name any of the six, with or without a title, in any case or punctuation" {
  (form, who) = (each(named_forms()), each(Relative.all))
  for title in ["", "Aunt ", "Uncle ", "Cousin ", "Great Aunt "] {
    line = form.replace("*", "{title}{who.called}")
    for gap in [" ", ", ", ",", " - ", "-", "—", ":", "...", ".", "?! ", "\t", "' '"] {
      for typed in [line, line.lower_ascii(), "\"{line.upper_ascii()}?\""] {
        expect listener_of(typed.replace(" ", gap), who.neighbor()) == who
      }
    }
  }
}

test "a longer line is no repeat" {
  line = each(named_forms()).replace("*", "Greta")
  extra = each("Otto", "please", "your mother", "again", "7")
  expect listener_of("{line} {extra}", :ida) is none
  expect listener_of("{extra} {line}", :ida) is none
}

test "a shorter line is no repeat, and nor is one with its name in the wrong place" {
  typed = each(
    "",
    "too",
    "same",
    "Greta",
    "too, Greta",
    "ask the same",
    "ask her the same",
    "Greta, ask the same",
    "Greta, ask too",
    "same question for",
    "Greta, same question for",
    "same Greta question",
    "Greta's too",
    "Greta’s again",
    "Aunt, again",
    "Grandfather too",
    "and Felix?",
    "Greta, what about your mother?",
  )

  expect listener_of(typed, :ida) is none
}

test is_question {
  "Greta too?"           => true
  "?again"               => true
  "Greta--same question" => true
  "WHAT about you"       => true
  "Greta:how about you"  => true
  "Greta too"            => false
  "and you, Greta"       => false
  "ask Greta the same"   => false
  "same to you!"         => false
}

// --- A repeat in a game ---

// Expects the repeats to print just what the lines that they stand for would, and to leave the game
// the same. Returns the last answer.
fn Playthrough.expect_as_typed(edit self, pairs: [(Str, Str)]) -> Text {
  var typed_out = copy self, answer = ""
  for (repeat, line) in pairs {
    answer = @say(repeat)
    expect (line, answer) == (line, typed_out.say(line))
    expect @game() == typed_out.game() and @facing() == typed_out.facing()
  }

  answer
}

test "a question goes round the family, just as if it were typed out" {
  var session = after(["ask Otto about the handcart"])
  greta = session.expect_as_typed([("Greta, same question", "ask Greta about the handcart")])
  expect greta.contains(answer_of(:greta, :handcart)) and greta.contains("(A clue: Otto")
  expect session.expect_as_typed([("what about you, Zelda?", "ask Zelda about the handcart")])
    .contains(answer_of(:zelda, :handcart))
  expect session.expect_as_typed([("Aunt Ida too", "ask Ida about the handcart")])
    .contains(answer_of(:ida, :handcart))
  expect session.noted().first_items(3).map(entry => entry.0) == [:otto, :greta, :zelda]
  expect session.game().casebook.answers.size == 3
}

test "\"the same question\" and \"ask Felix too\" take a question round the family" {
  var session = after(["ask Otto about the handcart"])
  _ = session.expect_as_typed([
    ("ask Greta the same question", "ask Greta about the handcart"),
    ("Zelda, the same question", "ask Zelda about the handcart"),
    ("same question for Aunt Ida", "ask Ida about the handcart"),
    ("ask Felix too", "ask Felix about the handcart"),
  ])
}

test "a repeat skips commands, misheard lines, calls to Grandfather and papers that aren't held" {
  var session = after(["ask Bruno about the lady", "notes", "wait", "Ida, wibble"])
  for line in each([], ["Grandfather, hello", "show Ida the freight ticket", "", "!!!"][..]) {
    _ = session.respond(line)
  }

  felix = session.say("ask Felix the same")
  expect felix.contains(answer_of(:felix, :green_shoes)) and felix.contains("(A clue: Bruno")
  expect session.say("confront Ida").contains(history.evasion(:ida).words().list().join(" "))
  _ = session.say("Bruno too")
  expect session.game().confessed == [:bruno] and session.game().caught_out == [:bruno]
}

test "with no name, a repeat goes to whoever was last spoken to, even if they misheard" {
  var session = after(["ask Otto about the handcart", "Greta, wibble"])
  _ = session.expect_as_typed([("same question", "ask Greta about the handcart")])
}

test "a remark to a sulker can be repeated" {
  var session = after(["Otto, you fool", "ask Otto about the handcart"])
  expect session.say("Greta too").contains(answer_of(:greta, :handcart))
}

test "a compliment can be repeated, but only stirs each relative once" {
  var session = after(["Ida, you are magnificent", "Otto too"])
  expect session.game().state(:otto) is :talking(:proud, _)
  expect session.say("again").contains("duplicate")
}

test "an insult and an apology can be repeated" {
  var session = after(["Ida, you fool", "same to you, Otto"])
  expect [Relative.ida, :otto].all(who => session.game().state(who) == :sulking(:insulted))
  expect session.say("sorry, Ida").contains("Ida unties the rope.")
  expect session.say("Otto too").contains("Otto unties the rope.")
}

test "asked again, Ida goes on with her story" {
  var session = after(["Ida, how did he get the piano?"])
  expect session.say("again").contains("Three years of Thursdays")
}

test "a repeat asks for an opinion of the same relative, even after a turn at asking them" {
  var session = after(["ask Greta about Otto"])
  if each(false, true) {
    _ = session.expect_as_typed([("Otto too", "ask Otto about Otto")])
  }

  expect session.say("and you, Ida?").contains("The best man I know")
}

expect after(["Ida, did he rescue it?", "how about you, Greta?"]).game().confessed == [:greta]

test "before any remark, a repeat takes no time and turns to nobody" {
  var session = after([])
  expect session.say("Greta, same question") == "You haven't said anything worth repeating yet."
  expect session.game() == Game.new(3) and session.say("look") == after([]).say("look")
  expect session.say("go on").starts_with("IDA:")

  var misheard = after(["Otto, wibble", "wait"])
  expect misheard.say("again") == street.nothing_to_repeat
}

test "in a game, a longer line or a bare name doesn't repeat the last remark" {
  var session = after(["ask Otto about the handcart"])
  expect session.say("Greta, what about your mother?").contains("Mother's a dragon")
  expect session.say("and Felix?")
    == after(["ask Otto about the handcart", "Greta, what about your mother?"]).say("Felix, go on")
  expect session.noted().map(entry => entry.0) == [:otto]
}

test "a repeated confrontation goes by the clue against its new listener" {
  rest = each("with what Felix said", "about the straw?", "with the freight ticket, Zelda")
  clues = ["ask Bruno about the lady", "ask Felix about the lady"][..]
  var session = after(clues + ["confront Ida with what Felix said"])
  _ = session.expect_as_typed([("Bruno too", "confront Bruno with what Felix said")])
  expect session.game().caught_out == [:bruno]

  var pressed = after(clues + ["confront Bruno {rest}"])
  expect pressed.game().caught_out == [:bruno]
  _ = pressed.expect_as_typed([("Zelda too", "confront Zelda {rest}")])
}

// --- Whom its words mean ---

test "Ida's brother is still Bruno when Otto is told the same" {
  var session = after(["tell Ida that her brother says it was won at cards", "tell Otto the same"])
  expect session.game().piano.height(:otto) == Mood.steady.pull + Mood.indignant.pull
  expect session.say("Otto, what have you heard?")
    .contains("You told me that Bruno says it was won at cards.")
}

// Each remark, and how it would be typed out to anybody else. A star stands for their name.
const rewordings: List<(Str, Str)> = [
  (
    "tell Ida that her brother says it was won at cards",
    "tell * that Bruno says it was won at cards",
  ),
  ("ask Bruno about his sister", "ask * about Ida"),
  ("Greta, what about your mother?", "*, what about Zelda?"),
  ("Otto, what about your mother?", "*, what about Grandmother?"),
  ("Zelda, your brother says you're a marvel", "*, Grandfather says you're a marvel"),
  ("ask Zelda about her brother", "ask * about Grandfather"),
  ("Otto, your brother is a fool", "*, your plumber is a fool"),
  ("Ida, really? Your husband says it was a bishop", "*, really? Otto says it was a bishop"),
  ("Ida, is your husband clever?", "*, is Otto clever?"),
  ("Otto, is your wife a fool?", "*, is Ida a fool?"),
  ("Greta, was it your mother's?", "*, was it Grandmother's?"),
  ("tell Greta that she is awful", "*, you are awful"),
  ("tell Bruno that he is wonderful", "*, you are wonderful"),
  ("Ida, he is a fool", "*, go on"),
  ("tell Ida that Bruno hates her", "*, Bruno hates you"),
  ("Bruno says Otto is a fool", "*, Bruno says you are a fool"),
  ("tell Ida that Bruno says Ida is a fool", "*, Bruno says Ida is a fool"),
  ("Ida, that never happened", "*, that never happened"),
  ("Ida, yourself", "*, yourself"),
  ("ask Otto about Otto", "ask * about *"),
]

test "in a repeat, words for the listener mean the new one, and others stay the same person" {
  (line, typed_out) = each(rewordings)
  start = after([line])
  for who in Relative.all.filter(who => who != start.facing()) {
    var repeated = copy start, typed = copy start
    expect (who, repeated.say("{who.called} too"))
      == (who, typed.say(typed_out.replace("*", who.called)))
    expect repeated.game().grapevine == typed.game().grapevine
    expect repeated.game().fibs.map(fib => fib.kind) == typed.game().fibs.map(fib => fib.kind)
  }
}

test "a repeated tale is about the same person, in the words that were typed, and offends nobody" {
  (line, tale) = each(
    ("tell Ida that he was a plumber", "he was a plumber"),
    ("tell Ida that he is a fool", "he is a fool"),
    ("tell Zelda that her brother was a plumber", "her brother was a plumber"),
    ("tell Ida that her brother keeps bees", "her brother keeps bees"),
    ("pirates kidnapped Greta", "pirates kidnapped Greta"),
  )

  var session = after([line, "Otto too"])
  expect session.game().piano.height(:otto) == Mood.steady.pull + Mood.indignant.pull
  expect session.say("what have you heard?").contains("You told me that \"{tale}\".")
}

test "no line of the notes is a fib when it's repeated, even to its witness" {
  set_time_limit(120s)
  topic = each(Topic.all)
  witnesses = Relative.all.filter(who => topics.is_witness(who, topic))
  has_confessed = each(false, true)
  var session = after([])
  for who in witnesses {
    if has_confessed { _ = session.respond(cornering(who)) }
    _ = session.respond(Move.ask_topic(who, topic).typed())
  }

  for (who, noted) in session.noted() {
    for first in Relative.all {
      var round = copy session
      _ = round.respond("tell {first.called} that {who.called} says {noted}")
      for next in Relative.all { _ = round.respond("{next.called} too") }
      expect round.game().fibs == []
    }
  }
}

// --- A repeat of a paper ---

test "the letter that Ida was shown makes Greta own up in a repeat" {
  var session = after(["tell Ida that Bruno says it was won at cards"])
  expect session.game().lid.fallen == [:magistrate]
  _ = session.say("show Ida the letter")
  _ = session.say("Greta too")
  expect session.game().confessed == [:greta]
}

test "a repeat shows the same paper, whatever has fallen since" {
  line = each("show Ida the letter", "Ida, look at this", "Ida, the freight or the magistrate?")
  var session = after(["tell Ida that Bruno says it was won at cards", line])

  for _ in 0..200 { session.apologize_offstage(session.game().piano.lowest()) }

  expect session.game().lid.fallen.has(:freight) and session.game().lid.fallen.has(:landlord)
  session.apologize_offstage(:greta)
  var typed_out = copy session
  expect session.say("Greta too")
    == "You hold up the magistrate's letter. {typed_out.say("show Greta the magistrate's letter")}"
  expect session.game() == typed_out.game() and session.facing() == typed_out.facing()
  expect session.game().confessed == [:greta]
}

// --- How Grandfather quotes a repeat ---

test "if only the repeat is a fib, Grandfather quotes the remark as it was said to its new listener" {
  (line, quote) = each(
    ("tell Ida that Otto adores her", "Otto adores her"),
    ("tell her that Otto adores her", "Otto adores her"),
    ("dear Aunt Ida -- your husband adores you!", "Felix -- your husband adores you!"),
    ("Otto adores you, (ida)", "Otto adores you, (Felix)"),
    ("Otto says Ida is wonderful", "Otto says Felix is wonderful"),
  )

  var session = after(["ask Otto about Ida", "Ida, go on", line])
  expect session.game().fibs == []
  _ = session.say("Felix too")
  expect session.toast().contains("You said to Felix, and I quote, \"{quote}\" Never said")
}

test "a fib that's repeated is still quoted as it was first told" {
  var session = after(["Aunt Ida, you are magnificent", "Otto too", "Ida too"])
  expect session.game().fibs.map(fib => fib.quote) == [
    "Aunt Ida, you are magnificent",
    "Otto, you are magnificent",
    "Aunt Ida, you are magnificent",
  ]
  expect session.toast().contains("You said to Ida, and I quote, \"Aunt Ida, you are magnificent\"")
}

test "a name that's part of a repeated tale is quoted as it was typed" {
  session = after(["pirates kidnapped Greta", "Otto too"])
  expect session.game().fibs.map(fib => fib.quote) == List.filled(2, "pirates kidnapped Greta")
}

// --- A repeat that is put as a question ---

test "a repeat that's put as a question gets some of the story in place of an insult" {
  var session = after(["Ida, you fool"])
  for (who, line) in [
    (Relative.greta, "what about you, Greta?"),
    (Relative.zelda, "Zelda, same question"),
    (Relative.felix, "Felix too?"),
  ] {
    expect session.say(line).contains(stories.verses(who)[0].first_bytes(30))
  }

  expect session.sulkers() == [:ida]
  _ = session.say("same to you, Otto")
  expect session.sulkers() == [:ida, :otto]
}

test "a repeat that's put as a question doesn't tell Felix what was only true of Otto" {
  var session =
    after(["ask Ida about Otto", "Otto, Ida says you are wonderful", "what about you, Felix?"])
  expect session.say("what have you heard?").starts_with("FELIX: Nobody's said.")
  expect session.toast().contains("you never told one")
}

test "\"ask Greta too\" repeats an insult, unless it has a question mark" {
  var session = after(["Ida, you fool"])
  expect session.say("ask Greta too").contains("Greta ties off")
  expect session.say("ask Zelda too?").contains(stories.verses(:zelda)[0].first_bytes(30))
  expect session.sulkers() == [:ida, :greta]
}

// --- Generated games ---

// The same move, made to somebody else. It's none for one that isn't a remark in set words.
fn Move.to(self, who: Relative) -> Move? {
  match self {
    :ask(_) => :ask(who)
    :flatter(_) => :flatter(who)
    :insult(_) => :insult(who)
    :hush(_) => :hush(who)
    :reminisce(_) => :reminisce(who)
    :ask_opinion(first, of) => :ask_opinion(who, if of == first { who } else { of })
    :quote_version(_, source, whose) => :quote_version(who, source, whose)
    :quote_secret(_, source, whose) => :quote_secret(who, source, whose)
    :quote_abuse(first, source) => if source == first {
      :insult(who)
    } else {
      :quote_abuse(who, source)
    }
    :ask_topic(_, topic) => :ask_topic(who, topic)
    :press(_) => :press(who)
    :contradict(_) => :contradict(who)
    :order(_) => :order(who)
    :apologize(_) => :apologize(who)
    :ask_for_news(_) => :ask_for_news(who)
    :ask_about_grandfather(_) => :ask_about_grandfather(who)
    :show(_) | :repeat(_) | :command(_) | :wait | :quote_anything(_, _, _) | :anything(_) => none
  }
}

// One that's put as a question asks for the story instead, where it would insult or be a fib.
test "a game with repeats goes just as it does with them typed out" (
  seed: u64,
  rounds: List<(Move, Bool, List<(Relative?, Bool)>)>,
) {
  set_time_limit(120s)
  var session = Playthrough.new(seed)
  for (move, is_waited_on, listeners) in rounds {
    if move.to(:ida) is none { continue }
    session.play_all([move])
    if is_waited_on {
      session.play_all([Move.wait, :anything("Felix, wibble"), :command(:notes)])
    }

    for (named, is_question) in listeners.first_items(6) {
      if session.is_over() { return }
      who = named else session.facing()
      same = move.to(who) else panic("it's a remark")
      is_harmful =
        same is :insult(_) or same == :quote_abuse(who, who) or session.is_a_fib(same.typed())
      typed_out = if is_question and is_harmful { Move.ask(who) } else { same }
      repeat = "{named?.called else ""} {if is_question { "same question" } else { "again" }}"
      _ = session.expect_as_typed([(repeat, typed_out.typed())])
    }
  }
}

// Words that may mean different people to different listeners, and some to join them with.
const slippery_words: List<Str> = """
  tell ask confront that about says saw Ida Bruno, Greta Aunt Zelda Otto's her his your brother
  mother's husband he she you Grandfather is awful clever pirates bees cards handcart letter ? not
  """.words()
  .list()

type Slippery = Int where 0 <= it < slippery_words.size

test "a repeat of any line is remembered in words that were typed, and \"again\" is that line" (
  picks: List<Slippery>,
  first: Relative,
  next: Relative,
) {
  set_time_limit(120s)
  line = each("", "tell {first.called} that ", "{first.called}, ")
    + picks.first_items(9).map(at => slippery_words[at]).join(" ")
  var session = after([line])
  if not session.has_a_last_remark() { return }

  var twice = copy session
  if not line.contains("letter") { _ = twice.expect_as_typed([("again", line)]) }
  _ = session.respond("{next.called} too")
  expect session.facing() == next or line.contains("letter")
  for told in session.game().grapevine.tellings {
    if told.rumor.matter is :yarn(kept) | :aside(_, kept) {
      expect kept.words().all(word => line.words().has(word))
    }
  }
}
