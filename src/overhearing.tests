import ./answers
import ./family { Relative }
import ./moves { Move, cornering }
import ./session { Playthrough, after }
import ./tones { subjects_for }
import ./topics { Topic }
import ./vocabulary

// --- Opinions that are quoted to their owner ---

test "an opinion that's been given is heard as its owner's when it's repeated to them" {
  set_time_limit(120s)
  (speaker, whom) = (each(Relative.all), each(Relative.all))
  first = speaker.neighbor()
  opinion = if opinions.is_fond(speaker, whom) { "wonderful" } else { "a fool" }
  for subject in subjects_for(whom, speaker, first) {
    var session = after([Move.ask_opinion(speaker, whom).typed()])
    line = "tell {first.called} that {speaker.called} says {subject} {opinion}"
    heard = session.rumor_from(line)
    _ = session.respond(line)
    expect (line, session.rumor_from("{speaker.called} too")) == (line, heard)
    expect not session.is_a_fib("{speaker.called} too")
  }
}

expect after(["ask Felix about Felix", "Felix, Felix hates you"]).sulkers() == [:felix]

// --- Tales and reports that are told to their subject ---

test "Otto remembers a tale about himself in the player's words, and it's still a fib" {
  tale = "Otto stole my hat"
  var session = after(each(["tell Ida that {tale}", "Otto too"][..], ["tell Otto that {tale}"][..]))
  expect session.say("what have you heard?").starts_with("OTTO: You told me that \"{tale}\". Ida")
  expect session.game().fibs.last()?.listener == :otto
  expect session.toast().contains("\"{tale}\" You knew better")
}

test "Greta remembers a report of her own answer in the player's words, and it's no fib" {
  seen = "saw the handcart come from town"
  var session = after(["ask Greta about the handcart", "tell Otto that Greta {seen}", "Greta too"])
  expect session.say("what have you heard?").contains("\"{seen}\".")
  session.haul_up()
  expect session.game().grapevine.tellings.all(told => told.rumor.matter == :aside(:greta, seen))
  expect session.toast().contains("you never told one")
}

// Tells something to somebody else, and then to the relative whom it names, in both ways. Returns
// whether it's a tale or a report.
fn Playthrough.expect_same_for_subject(self, who: Relative, said: Str) -> Bool {
  (to_another, to_them) =
    ("tell {who.neighbor().called} that {said}", "tell {who.called} that {said}")
  heard = @rumor_from(to_another) else return false
  if not heard.matter.is_verbatim() { return false }

  // The turn itself is left out, since it may bring a sulk or more to quote.
  repeating = @with_last_remark(to_another)
  for line in [to_them, "{who.called} too"] {
    expect (said, line, repeating.rumor_from(line)) == (said, line, heard)
    expect (said, line, repeating.is_a_fib(line)) == (said, line, @is_a_fib(to_another))
  }

  true
}

test "a tale is the same to the relative it's about as to anybody else, whatever its keywords" {
  set_time_limit(120s)
  (who, whose) = (each(Relative.all), each(Relative.all))
  session = after([])
  var tales = 0
  for keyword in "{vocabulary.version(whose)}, {vocabulary.secret(whose)}, has confessed".split(
    ','
  ) {
    deed = "{keyword.trim().replace("*", "")} with purple wombats"
    for lead in ["", "Grandfather says", "{who.neighbor().neighbor().called} says"] {
      if session.expect_same_for_subject(who, "{lead} {who.called} {deed}") { tales += 1 }
    }
  }

  expect tales >= 10
}

test "a line of the notes, or a sentence of an answer, is the same to its witness as to others" {
  set_time_limit(120s)
  (topic, has_confessed) = (each(Topic.all), each(false, true))
  var session = after([]), lines = List<(Relative, Text)>()
  for who in Relative.all.filter(who => topics.is_witness(who, topic)) {
    if has_confessed { _ = session.respond(cornering(who)) }
    _ = session.respond(Move.ask_topic(who, topic).typed())
    for sentence in answers.speech(who, topic, has_confessed).split_in(ascii_set(".!?")) {
      lines.push((who, sentence))
    }
  }

  var reports = 0
  for (who, said) in lines + session.noted() {
    for verb in ["", "says", "saw"] {
      if session.expect_same_for_subject(who, "{who.called} {verb} {said}") { reports += 1 }
    }
  }

  expect reports > 0
}

test "news of a confession is only a tale to its subject if it's untrue" {
  expect after([]).expect_same_for_subject(:otto, "Otto has confessed")
  expect after([cornering(:otto), "tell Ida that Otto has confessed", "Otto too"]).game().fibs == []
}

test "a tale is still about Otto when it was first told another way" {
  (line, tale) = each(
    ("Ida, Otto stole my hat", "Otto stole my hat"),
    ("tell Ida that her husband keeps bees", "her husband keeps bees"),
  )

  expect after([line]).rumor_from("Otto too") == Rumor { source: :nobody, matter: :yarn(tale) }
}

test "calling a name twice is no tale, and nor is a repeat of that" {
  expect after(["Ida, Ida, say something else", "again", "Otto too"]).game().fibs == []
}
