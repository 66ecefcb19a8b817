import ./answers
import ./history
import ./moves { Move, cornering }
import ./overlap
import ./recanting
import ./remarks { Context }
import ./session { after }
import ./stories
import ./topics { Topic }

// --- Passing remarks ---

test "a relative doesn't deny what they've just said" {
  (question, said) = each(
    ("ask Ida about Bruno", "he interrupted the midwife"),
    ("ask Ida about Grandmother", "Mother played every evening with the window open"),
  )

  var session = after([])
  expect session.say(question).contains(said)
  _ = session.say("tell Bruno that Ida says {said}")
  expect session.say("wait").contains("IDA: I have, and I shall say it again")
  expect session.toast().contains("you never told one")
}

// The sentences that a relative speaks on a page, apart from those that repeat hearsay.
fn sentences_of(who: Relative, lines: [Text]) -> List<Text> {
  label = "{who.called.upper_ascii()}: "
  speeches = lines
    .split_where(line => line.is_empty())
    .filter_map(rows => rows.join(" ").strip_prefix(label).map(speech => "{speech}"))
    .filter(speech => not speech.contains(" told me") and not speech.contains("been saying that"))
  patter = lines
    .filter(line => line.starts_with(who.called))
    .filter_map(line => { "{try line.split('"').get(1)}" })

  (speeches + patter).join(".").split_in(ascii_set(".!?")).map(sentence => "{sentence}")
}

// Draws most of what someone can say out of them, before and after they've owned up.
fn interview(who: Relative) -> List<Text> {
  moves: List<Move> = [
    :ask(who),
    :flatter(who),
    :insult(who),
    :order(who),
    :apologize(who),
    :hush(who),
    :reminisce(who),
    :press(who),
    :contradict(who),
    :order(who),
    :ask_about_grandfather(who),
    :anything("{who.called}, wibble"),
  ]

  lines = (moves + Relative.all.map(whom => Move.ask_opinion(who, whom))).map(move => move.typed())
  versions = Relative.all.map(whose => "{who.called}, {stories.gist(whose)}")
  lines + versions + ["{who.called}, {history.gist(who)}"] + lines + lines
}

// News only gets a retort once, so it takes another game to hear those that follow a confession.
fn interview_after_owning_up(who: Relative) -> List<Text> {
  challenger: Relative = if who is :ida { :bruno } else { :ida }
  opening: List<Text> = [
    "{who.called}, {history.gist(who)}",
    Move.quote_version(challenger, who, who).typed(),
    "wait",
    "{who.called}, it came from pirates",
  ]

  opening + interview(who)
}

// A sentence says too little to be traced if it has under three words that aren't small or names.
// Praise or abuse that could be meant for the listener is taken that way.
fn is_quotable(sentence: Str, listener: Relative) -> Bool {
  said = words.split(sentence)
  details = overlap.details_of(said).filter(word => {
    people.meant_by(word, listener) is none and not people.is_grandfather(word, listener)
  })

  is_personal = words.has(said, "{vocabulary.praise}, {vocabulary.abuse}, {vocabulary.apologies}")
    and said.any(word => word.is_in(vocabulary.you) or people.fits(word, listener))
  details.size >= 3 and not is_personal
}

test "whatever a relative has said aloud is fair to quote as theirs" {
  set_time_limit(120s)
  who = each(Relative.all)
  listener = who.neighbor()
  var session = after([]), quoted = Set<Text>(), charged = List<Text>()
  (lines, least) = each((interview(who), 25), (interview_after_owning_up(who), 20))
  for line in lines {
    for sentence in sentences_of(who, session.respond(line)) {
      if quoted.has(sentence) or not is_quotable(sentence, listener) { continue }
      quoted.add(sentence)
      if session.is_a_fib("tell {listener.called} that {who.called} says {sentence}") {
        charged.push(sentence)
      }
    }
  }

  expect charged == []
  expect quoted.size > least
}

test "a passing remark is a fib to quote if it's changed, somebody else's or not yet said" {
  session = after([
    "ask Ida about Bruno",
    "tell Ida that he fished it out of the river",
    "tell Otto that it was a gift",
    "tell Felix that it came from pirates",
    "Felix, what have you heard?",
  ])

  expect session.is_a_fib(
    each(
      "tell Otto that Ida says he interrupted the midwife with a trombone",
      "tell Otto that Ida says he has not interrupted the midwife",
      "tell Greta that Otto says a soprano is a recognized carrier",
      "tell Otto that Ida says Felix interrupted the midwife",
      "tell Otto that Ida says he is a windbag",
      "tell Otto that Ida says he got it out of the river",
      "tell Otto that Greta says he interrupted the midwife",
      "tell Otto that Ida says Mother played every evening",
      "tell Otto that Felix says it came from pirates",
    )
  )
}

test "a version or a chapter is still heard as itself, whatever the person quoted has said" {
  who = each(Relative.all)
  var session = after([])
  for line in each(interview(who), interview_after_owning_up(who)) { _ = session.respond(line) }
  for whose in Relative.all { _ = session.respond("{who.called}, {history.gist(whose)}") }
  given = answers.all_by(who, has_confessed: false) + answers.all_by(who, has_confessed: true)
  speeches = session.speeches() + given.map(text => Speech { speaker: who, text })
  context = Context { facing: who.neighbor(), speeches }
  for whose in Relative.all {
    for (said, matter) in [
      (stories.gist(whose), Matter.version(whose)),
      (history.gist(whose), Matter.secret(whose)),
    ] {
      expect remarks.read("tell her that {who.called} says {said}", context) is :remark(remark)
        and remark.act == :tell(Rumor { source: :relative(who), matter })
    }
  }
}

// --- Answers, word for word ---

test "an answer is fair to quote once it's given, whole or a sentence at a time" {
  set_time_limit(120s)
  (who, has_confessed) = (each(Relative.all), each(false, true))
  var charged = Set<Text>()
  for topic in Topic.all {
    var session = after([])
    if has_confessed { _ = session.respond(cornering(who)) }
    _ = session.respond(Move.ask_topic(who, topic).typed())

    speech = answers.speech(who, topic, has_confessed)
    for listener in Relative.all.filter(other => other != who) {
      for said in speech.split_in(ascii_set(".!?")).list() + [speech] {
        is_long_enough = words.split(said).count(word => overlap.is_content(word)) >= 2
        if is_long_enough
            and session.is_a_fib("tell {listener.called} that {who.called} says {said}") {
          charged.add(said)
        }
      }
    }
  }

  expect charged.keys() == []
}

test "quoting an answer is a misquotation until that witness has given it" {
  line = "tell Ida that Otto says there was something like writing on it"
  expect after(["ask Zelda about the inch"]).is_a_fib(line)
  expect not after(["ask Otto about the inch"]).is_a_fib(line)
}

test "what Felix saw is recalled, and taken up with him, as what he saw" {
  seen = "saw the green shoes under the piano"
  var session = after(["ask Felix about the lady", "tell Bruno that Felix {seen}"])
  expect session.say("Bruno, what have you heard?")
    .contains("You told me that Felix says \"{seen}\".")
  expect session.say("wait").contains("BRUNO: Felix! Have you been saying that \"{seen}\"?")
}

test "any sentence of an answer keeps a \"saw\" before it, and is taken back just as without one" {
  set_time_limit(120s)
  who = each(Relative.all)
  telling = "tell {who.neighbor().called} that {who.called}"
  var kept = 0
  for topic in Topic.all.filter(topic => topics.is_witness(who, topic)) {
    session = after([Move.ask_topic(who, topic).typed()])
    for sentence in answers.speech(who, topic, false).split_in(ascii_set(".!?")) {
      said = words.as_typed(words.split(sentence))
      plain = Matter.aside(who, said)
      if session.rumor_from("{telling} says {said}")?.matter != plain { continue }

      for (verb, start) in [("saw", "saw"), ("once saw that", "saw that")] {
        seen = Matter.aside(who, "{start} {said}")
        expect session.rumor_from("{telling} {verb} {said}")?.matter == seen
        (speeches, casebook) = (session.speeches(), session.game().casebook)
        expect recanting.takes_back(who, seen, speeches, casebook)
          == recanting.takes_back(who, plain, speeches, casebook)
      }

      kept += 1
    }
  }

  expect kept >= 3
}
