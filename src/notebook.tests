import ./leaks { giveaways }
import ./moves { Probe }
import ./people
import ./session { Playthrough, after, answer_of }
import ./vocabulary
import ./words

// What follows the chapters.
fn notes_after(lines: [Str]) -> List<Text> { after(lines).respond("notes")[9..] }

expect notes_after([]) == []

test "topics are in the order first answered, with each witness once, and then the clues" {
  expect notes_after([
    "Zelda, was the eel behind the door?",
    "Greta, what door?",
    "Otto, what door?",
    "Felix, what straw?",
    "Felix, what door?",
    "Ida, what straw?",
    "Greta, what door?",
  ])
    == [
      "The eel:",
      "  Zelda: it was in the bass, and it fed five.",
      "",
      "The door:",
      "  Greta: he had it off its hinges at midnight.",
      "  Felix: stood outside it, and watched him go in.",
      "  Somebody else has yet to answer.",
      "",
      "The straw:",
      "  Felix: it was all velvet where he went.",
      "  Ida: picked it out of his collar every week.",
      "",
      "Your clues:",
      "  - Felix has him spending those evenings among velvet, with no straw in",
      "    sight, yet Ida picked it out of his collar every week.",
      "",
    ]
}

test "a franker answer is only noted once it's been given" {
  lines: List<Str> = ["Otto, which bishop?", "Otto, was it forged?"]
  expect notes_after(lines) == ["The bishop:", "  Otto: never met him personally.", ""]
  expect notes_after(lines + ["which bishop?"]) == ["The bishop:", "  Otto: there wasn't one.", ""]
}

test "a line that only mentions a topic adds none" {
  line = each(
    "Greta, did he rescue it from the flood?",
    "Zelda, sorry about the eel",
    "Ida, who told you about the eel?",
    "tell Ida that Zelda found an eel",
    "Zelda, I hear there was an eel",
  )

  expect notes_after([line]) == []
}

test "a gist names no relative and no other topic" {
  (who, topic) = (each(Relative.all), each(Topic.all))
  gist = words.split(answers.of(who, topic, each(false, true))?.gist else return)
  expect gist.all(word => people.meant_by(word, who) is none)
  expect topics.first_named(gist) is none
}

test "a clue names its topic and just its two witnesses, and tells no chapter" {
  (topic, other) = (each(Topic.all), each(Relative.all))
  suspect = topic.suspect else return
  if other == suspect or not topics.is_witness(other, topic) { return }

  text = mismatch(suspect, other)
  expect topics.first_named(words.split(text)) == topic
  for who in Relative.all {
    expect text.contains(who.called) == (who == suspect or who == other)
    expect not words.has(words.split(text), "{vocabulary.secret(who)}, {giveaways(who)}")
  }
}

test "the notes hold just the chapters that have been owned up to" {
  who = each(Relative.all)
  var session = after(["{who.called}, {history.gist(who)}"])
  notes = session.say("notes")
  expect notes.contains("{who.called} admits that {history.gist(who)}.")
  expect Relative.all.filter(witness => notes.contains(history.gist(witness))) == [who]
}

test "the notes have just the latest answers that were printed" (seed: u64, probes: List<Probe>) {
  set_time_limit(120s)
  var session = Playthrough.new(seed), heard = Map<(Relative, Topic), Text>()
  for line in probes.flat_map(probe => probe.lines()) {
    if session.is_over() { break }
    printed = session.say(line)
    who = session.facing()
    for topic in Topic.all {
      for has_confessed in [false, true] {
        wording = answers.of(who, topic, has_confessed) else continue
        if printed.starts_with(answer_of(who, topic, has_confessed)) {
          heard[(who, topic)] = "  {who.called}: {wording.gist}."
        }
      }
    }
  }

  credited = session.respond("notes").filter(line => {
    Relative.all.any(who => line.starts_with("  {who.called}: "))
  })

  expect credited.sorted() == heard.values().sorted()
}
