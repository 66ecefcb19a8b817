import ./game { Act }
import ./helpers { from_bruno, to_ida, unsourced }
import ./history
import ./moves { Move, Probe, cornering }
import ./remarks { Context }
import ./session { after, played }

// --- Clues ---

test "a clue comes once, when the suspect and another witness have answered, unless he's owned up" {
  set_time_limit(120s)
  topic = each(Topic.all)
  witnesses = Relative.all.filter(who => topics.is_witness(who, topic))
  (first, second) = (each(witnesses), each(Relative.all))
  confessed: Relative? = each(none, first, second)
  var session = after([])
  if confessed is some(who) { _ = session.respond(cornering(who)) }

  is_due = topic.suspect is some(suspect)
    and suspect != confessed
    and witnesses.has(second)
    and (first == suspect) != (second == suspect)
  for at, who in [first, second, first, second] {
    lines = session.respond(Move.ask_topic(who, topic).typed())
    has_clue = lines.any(line => line.starts_with("(A clue: "))
    expect has_clue == (is_due and at == 1)
    expect has_clue == lines.has("Try \"confront {topic.suspect?.called else ""}\".)")
  }

  expect session.say("notes").contains("Your clues:") == is_due
  expect session.game().grapevine.tellings.is_empty()
}

test "a third witness brings no second clue, and the clue rests on the first of the others" {
  var session = after(["Zelda, what handcart?"])
  printed = each(["Greta", "Otto"], ["Otto", "Greta"])
    .map(name => session.say("{name}, what handcart?"))
    .join(" ")
  expect printed.count("(A clue:") == 1 and printed.contains("yet Zelda saw")
}

test "once Otto has owned up, his answers fit his confession, and there's no clue" {
  var session = after(["Otto, he had a railway label forged"])
  expect session.say("Otto, which bishop?").starts_with("OTTO: There was no bishop.")
  expect session.say("ask Otto about the handcart").contains("we loaded it at Zelda's laundry")
  expect not session.say("ask Greta about the handcart").contains("clue")
  expect session.say("notes").ends_with(
    """
      The bishop: Otto: there wasn't one. The handcart: Otto: took it out empty, and loaded it at the
      laundry. Greta: saw it go by, and not from the station. Somebody else has yet to answer.
      """.replace("\n", " ")
  )
}

test "two witnesses make no clue without the suspect" {
  var session = after(["ask Zelda about the handcart"])
  expect not session.say("ask Greta about the handcart").contains("clue")
  expect session.say("confront Otto").contains(history.evasion(:otto))
}

// --- Catching somebody out ---

test "Bruno evades until Felix's answer brings the clue, and then owns up" {
  var session = after(["Bruno, who was the lady in green shoes?"])
  his_answer = "The lady in green shoes: Bruno: she left the game, and that was the last of her."
  notes = session.say("notes")
  expect notes.ends_with("{his_answer} Somebody else has yet to answer.")
  expect not notes.contains("Felix")
  expect session.say("confront Bruno").contains(history.evasion(:bruno))
  expect session.say("Felix, who wore green shoes?").contains("(A clue: Bruno has the lady")
  expect not session.say("Felix, who wore green shoes?").contains("clue")

  confession = session.say("confront Bruno")
  expect confession.contains("She had four queens.") and confession.contains("1 of the 6 pieces")
  last_notes = session.say("notes")
  expect last_notes.contains("Bruno admits that he lost it at cards.")
  expect last_notes.contains(
    "{his_answer} Felix: they stood in her dressing room, under this piano. Your clues: - Bruno has"
  )
}

test "a sulker neither answers nor is caught out" {
  var session = after(["Bruno, who wore green shoes?", "Felix, you fool"])
  notes = session.say("notes")
  expect session.say("Felix, who wore green shoes?").contains("this drainpipe")
  expect session.say("notes") == notes
    and not notes.contains("Felix")
    and not notes.contains("clue")

  _ = session.say("sorry, Felix")
  expect session.say("Felix, who wore green shoes?").contains("(A clue:")
  _ = session.say("Bruno, you fool")
  expect session.say("confront Bruno").contains("being nobody")
  _ = session.say("sorry, Bruno")
  expect session.say("Bruno, what really happened?").contains("She had four queens.")
  expect session.game().caught_out == [:bruno]
}

test "the toast counts Otto as caught out, but not Zelda, who had owned up to a guess" {
  var session = after([cornering(:zelda), "ask Zelda about the handcart"])
  expect session.say("ask Otto about the handcart").contains("(A clue:")
  expect session.say("confront Otto").contains("There was no bishop.")
  expect session.toast().contains("You caught 1 of them out")
}

test "somebody who owns up another way isn't caught out, though their clue is kept" {
  var session = after(["Otto, what handcart?", "Greta, what handcart?", cornering(:otto)])
  expect session.say("confront Otto").contains(history.amended_verses(:otto)[0])
  expect session.say("notes").contains("Your clues: - Otto")
  expect not session.toast().contains("caught")
}

const cross_examinations: List<(Str, Relative, Relative)> = [
  ("the flood", :greta, :zelda),
  ("the green shoes", :bruno, :felix),
  ("Orsini", :ida, :felix),
  ("the handcart", :otto, :greta),
  ("the inch", :zelda, :otto),
  ("the straw", :felix, :ida),
]

test "all six can be caught out in 18 lines, which earns a line in the toast" {
  var session = after([])
  for (topic, suspect, other) in cross_examinations {
    _ = session.say("ask {suspect.called} about {topic}")
    expect session.say("ask {other.called} about {topic}").contains("(A clue:")
    expect session.say("confront {suspect.called}").contains("of the 6 pieces")
  }

  expect session.respond("notes").count(line => line.starts_with("  - ")) == 6
  ending = session.toast()
  expect ending.contains("You caught all six out") and ending.contains("you never told one")
}

test "whatever has been said, anyone who hasn't owned up can be caught out" (
  seed: u64,
  probes: List<Probe>,
) {
  set_time_limit(120s)
  moves = probes.flat_map(probe => probe.lines()).map(line => Move.anything(line))
  var session = played(seed, moves)
  for (topic, suspect, other) in cross_examinations {
    if session.game().has_confessed(suspect) { continue }
    for who in [suspect, other] {
      _ = session.say("sorry, {who.called}")
      _ = session.say("ask {who.called} about {topic}")
    }

    _ = session.say("sorry, {suspect.called}")
    _ = session.say("confront {suspect.called}")
    expect session.game().caught_out.last() == suspect
  }
}

// --- The word "confront" ---

test "confronting somebody presses them" {
  line = each(
    "confront Ida",
    "Confront Aunt Ida!",
    "now confront Ida?",
    "confront her",
    "confront",
    "confront Ida about Orsini",
  )

  expect to_ida(line, Context { facing: :ida }) == to_ida("Ida, what really happened?")
}

test "a paper, a guess or a quotation comes first, and \"confront\" has to begin the line" {
  (line, meant) = each(
    ("confront Ida with the perfumed letter", Act.show(:perfumed)),
    ("confront Ida about buying it back", unsourced(:secret(:ida))),
    ("confront Ida with Bruno's story", from_bruno(:version(:bruno))),
    ("Ida, confront Bruno", Act.ask_opinion(:bruno)),
    ("Ida, confront him", Act.mumble("confront")),
    ("tell Ida to confront Bruno", Act.ask_opinion(:bruno)),
  )

  expect to_ida(line, Context { facing: :otto, papers: [:perfumed] }) == meant
}

test "confronted with what Felix said, Bruno is caught out if the player holds his clue" {
  line = "confront Bruno with what Felix said"
  var session = after(["ask Bruno about the lady", "ask Felix about the lady"])
  expect session.say(line).contains("She had four queens.")
  expect session.toast().contains("You caught 1 of them out")

  var fresh = after([])
  expect fresh.say(line).contains("A PRESENT?")
}

test "without his clue, Bruno owns up to what Zelda said, but isn't caught out" {
  var session = after([cornering(:zelda)])
  expect session.say("confront Bruno with what Zelda said").contains("She had four queens.")
  expect not session.toast().contains("You caught")
}

// Types the line in a game where the player has just got the suspect's clue.
fn expect_to_catch_out(suspect: Relative, line: Str) {
  (topic, _, other) = cross_examinations.first_where(pair => pair.1 == suspect)
    else panic("everyone has a weak point")
  var session = after(["ask {suspect.called} about {topic}", "ask {other.called} about {topic}"])
  _ = session.respond(line)
  expect (line, session.game().caught_out) == (line, [suspect])
  expect session.game().fibs.is_empty() and session.game().grapevine.tellings.is_empty()
}

test "with their clue, confronting someone catches them out, whatever other line follows" (
  suspect: Relative,
  move: Move,
) {
  set_time_limit(120s)
  expect_to_catch_out(suspect, "confront {suspect.called} {move.typed()}")
}

test "with their clue, a confrontation may have a title, a paper, a tale or another name in it" {
  suspect = each(Relative.all)
  line = each(
    "now confront dear old * about the eel?",
    "confront * with the laundry ticket",
    "confront * with what I said to Greta",
    "confront *: Grandfather says it came from pirates",
    "confront *, you liar",
  )

  expect_to_catch_out(suspect, line.replace("*", suspect.called))
}

test "a longer confrontation of Bruno is gossip with another's clue, or once he has owned up" {
  var session = after(
    each(
      ["ask Felix about the straw", "ask Ida about the straw", "wait"],
      ["ask Bruno about the lady", "ask Felix about the lady", "confront Bruno"],
    )
  )

  expect session.say("confront Bruno with what Felix said").contains("A PRESENT?")
}

test "a clue doesn't make a confrontation of a line that only names its suspect" {
  line = each("Ida, confront Bruno", "tell Ida to confront Bruno", "confront Bruno's sister")
  expect after(["ask Bruno about the lady", "ask Felix about the lady", line]).game().confessed
    == []
}
