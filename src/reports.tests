import ./helpers { act }
import ./history
import ./moves { Move, cornering }
import ./session { Playthrough, after, played }
import ./stories
import ./topics

// --- What counts as a report ---

fn casebook_of(given: [Answer]) -> Casebook {
  var book = Casebook.new()
  for answer in given {
    confessed: List<Relative> = if answer.has_confessed { [answer.witness] } else { [] }
    _ = book.record(answer.witness, answer.topic, confessed)
  }

  book
}

// Everybody's first answer on each of the topics.
fn answers_on(asked: [Topic]) -> List<Answer> {
  asked.flat_map(
    topic => Relative.all
      .filter(who => topics.is_witness(who, topic))
      .map(witness => Answer { witness, topic, has_confessed: false })
  )
}

// No speeches have been heard, so only a report is an aside.
fn report_of(typed: Str, given: [Answer]) -> Text? {
  meant = act(typed, casebook: casebook_of(given))
  if meant is :tell(Rumor { matter: :aside(_, said), .. }) { said } else { none }
}

// The words that are remembered, if it's a report.
fn told(said: Str) -> Text? {
  report_of("tell Ida that {said}", answers_on([Topic.flood, :handcart, :mumps, :inch, :bishop]))
}

// More than half of its words have to be in one record.
test told {
  "Zelda says the handcart left her laundry"     => "the handcart left her laundry"
  "Zelda says the handcart left"                 => none
  "Zelda says the handcart left her big laundry" => none
  "Zelda says the handcart had a kettledrum"     => none
  "Greta says the handcart had a squeak"         => none
  "Zelda says she saw Uncle Otto's handcart"     => "she saw Uncle Otto's handcart"
  "Otto says there was scrubbing"                => "there was scrubbing"
  "Otto says it was done with care"              => none
  "Otto says it was with care"                   => "it was with care"
}

// One word is only enough with a verb.
test told {
  "Greta says there was a flood"          => "there was a flood"
  "Greta also saw the flood"              => "saw the flood"
  "Greta was in the flood"                => none
  "Greta was in the flood at the Opera"   => "Greta was in the flood at the Opera"
  "Cousin Greta had rain and puddles"     => "Cousin Greta had rain and puddles"
  "according to Greta there was a flood"  => none
  "according to Greta, a flood of rain"   => "a flood of rain"
  "Greta's story is of a flood, and rain" => "Greta's story is of a flood, and rain"
}

// Words before the name count too, unless they only introduce it.
test told {
  "I hear Greta saw the handcart"                => "saw the handcart"
  "Otto wears a wig, and Greta saw the handcart" => none
  "oddly, Greta saw the handcart go by in town"  => "saw the handcart go by in town"
  "there was a flood, Greta says"                => "there was a flood, Greta says"
}

// A negated word only counts if the record negates it too.
test told {
  "Greta says there wasn't a flood"        => none
  "Greta says there was no flood"          => none
  "Greta never saw the handcart"           => none
  "Greta hadn't seen the red handcart boy" => none
  "Greta says it was not from the station" => "it was not from the station"
  "Greta says there were a few puddles"    => "there were a few puddles"
  "Zelda was not let into the hospital"    => "Zelda was not let into the hospital"
  "Zelda was let into the hospital"        => "Zelda was let into the hospital"
}

// A chapter, a whopper, praise, abuse or false words spoil what would otherwise be enough.
test told {
  "Zelda says a boy wheeled the handcart and a dog"    => "a boy wheeled the handcart and a dog"
  "Zelda says a boy wheeled the handcart and a horse"  => none
  "Zelda says a boy wheeled the handcart and a pirate" => none
  "Zelda says a boy wheeled the lovely handcart"       => none
  "Zelda says a boy wheeled the ugly handcart"         => none
  "Zelda says a boy wheeled the stolen handcart"       => none
  "Zelda says a boy wheeled the handcart as a present" => none
  "Zelda says a boy wheeled the handcart, and he won"  => none
  "Zelda says a boy wheeled the handcart by mistake"   => none
  "by magic, Zelda saw a boy wheel the handcart out"   => none
}

test "a whole line of the notes is a report, whatever leads up to it, but not with more added" {
  given = [Answer { witness: :otto, topic: :bishop, has_confessed: true }]
  line = "Otto says there wasn't one"
  expect report_of("Ida, listen very carefully, {line}", given) == "there wasn't one"
  expect report_of("Ida, it came from pirates, and {line}", given) is none
  expect report_of("Ida, {line} left after the cat's lunch", given) is none
}

test "a half of a clue is only in the record of its own witness, once the clue is held" {
  line = "tell Ida that Greta saw it come"
  (otto, greta, zelda) = (
    Answer { witness: :otto, topic: :handcart, has_confessed: false },
    Answer { witness: :greta, topic: :handcart, has_confessed: false },
    Answer { witness: :zelda, topic: :handcart, has_confessed: false },
  )

  expect report_of(line, [otto, greta]) == "saw it come"
  expect report_of(line, [greta]) is none
  expect report_of(line, [otto, zelda, greta]) is none
  expect report_of("tell Ida that Otto saw it come to town", [otto, greta]) is none
}

test "a first answer and a franker one each have their own record" {
  first = Answer { witness: :greta, topic: :flood, has_confessed: false }
  franker = Answer { ..first, has_confessed: true }
  (puddles, waist) = ("tell Ida that Greta saw puddles", "tell Ida that Greta saw his waist")
  expect report_of(puddles, [first, franker]) is not none and report_of(puddles, [franker]) is none
  expect report_of(waist, [first, franker]) is not none and report_of(waist, [first]) is none
  expect report_of("{puddles} at his waist", [first, franker]) is none
}

test "the listener's name stays in the middle of a report" {
  expect report_of("Zelda says a boy wheeled Otto in the handcart", answers_on([Topic.handcart]))
    == "a boy wheeled Otto in the handcart"
}

// "Just" and "came" are in her record of the inch.
expect told("Zelda just came clean") is none

test "nobody's answers make a report of another relative's word" {
  (who, other) = (each(Relative.all), each(Relative.all))
  others = answers_on(Topic.all).filter(answer => answer.witness != other)
  for answer in others.filter(answer => answer.witness == who) {
    gist = answers.of(who, answer.topic, false)?.gist else panic("they're a witness")
    line = "tell {other.neighbor().called} that {other.called} says {gist}"
    expect act(line, casebook: casebook_of(others)) == act(line)
  }
}

test "a version or a chapter is still heard as itself, whatever answers have been given" {
  (who, whose) = (each(Relative.all), each(Relative.all))
  first = answers_on(Topic.all)
  given = first + first.map(answer => Answer { ..answer, has_confessed: true })
  for (said, matter) in [
    (stories.gist(whose), Matter.version(whose)),
    (history.gist(whose), Matter.secret(whose)),
  ] {
    line = "tell {who.neighbor().called} that {who.called} says {said}"
    expect act(line, casebook: casebook_of(given))
      == :tell(Rumor { source: :relative(who), matter })
  }
}

// --- A report in a game ---

test "Otto remembers what Greta saw in the player's words, and it's no fib" {
  seen = "saw the handcart come from the other end of town"
  var session =
    after(["ask Otto about the handcart", "ask Greta about the handcart", "Otto, Greta {seen}"])
  expect session.say("Otto, what have you heard?")
    .starts_with("OTTO: You told me that Greta says \"{seen}\". Ida |")
  expect session.game().confessed.is_empty()
  expect session.toast().contains("you never told one")
}

test "Greta stands by there having been a flood, but only once she has answered on it" {
  line = "tell Ida that Greta says there was a flood"
  var session = after(["Greta, was there a flood?", line]), unasked = after([line])
  printed = session.say("wait")
  expect printed.contains("Greta! Have you been saying that \"there was a flood\"? GRETA: YES.")
  expect not printed.contains("fished")
  expect session.toast().contains("you never told one")

  expect unasked.say("wait").contains("he fished it out of the river? GRETA: No!")
  expect unasked.toast().contains("\"Greta says there was a flood\" Not a word")
}

test "once she has owned up, Greta admits that she used to speak of puddles" {
  var session = after([
    "ask Greta about the flood",
    cornering(:greta),
    "tell Ida that Greta says there were a few puddles",
  ])

  expect session.say("wait").contains("\"there were a few puddles\"? GRETA: I used to say so.")
  expect session.toast().contains("you never told one")
}

test "a report of an answer is no fib" {
  (question, report) = each(
    ("ask Otto about the inch", "Zelda, Otto saw writing on it"),
    ("ask Zelda about the handcart", "Otto, Zelda says the handcart left her laundry"),
    ("ask Felix about the lady", "Bruno, Felix says the lady had the piano"),
    ("ask Zelda about the mumps", "tell Greta that Zelda stood under her window every evening"),
  )

  var session = after([question, report])
  expect session.toast().contains("you never told one")
}

test "a line is no report if it's another's answer, says more, or has false words or a whopper" {
  (witness, listener, said) = each(
    ("Greta", "Otto", "Zelda saw the handcart"),
    ("Zelda", "Ida", "Zelda says the handcart ran over a cat"),
    ("Zelda", "Ida", "Zelda says a boy stole the handcart"),
    ("Zelda", "Ida", "Zelda says the Pope wheeled the handcart"),
  )

  var session = after(["ask {witness} about the handcart", "tell {listener} that {said}"])
  expect session.toast().contains("\"{said}\" Not a word")
}

test "a witness's own version is still heard as that, though their answer has its words" {
  gossip = "Zelda says he fished it out of the river"
  var session = after(["ask Zelda about the inch", "tell Ida that {gossip}"])
  expect session.say("Ida, what have you heard?").contains("You told me that {gossip}.")
}

// --- Passing on the notes ---

// A star stands for the listener, an at sign for the witness, and a hash for what's noted.
const ways_to_pass_on: List<Str> = [
  "tell * that @ says #",
  "tell * that @ #",
  "tell * that @: #",
  "*, @ #",
  "*, listen carefully, dear old @ told me that \"#\"",
  "*, did you know @ said #",
  "tell * that according to @, #",
  "tell * that # @ says",
  "tell * that # says @",
  "@ says # *",
]

fn Playthrough.expect_all_noted_to_be_fair(edit self, listener: Relative) {
  for (who, noted) in @noted() {
    for way in ways_to_pass_on {
      for said in [noted, words.split(noted).map(word => word.key).join(" ")] {
        line = way.replace("*", listener.called).replace("@", who.called).replace("#", said)
        expect (line, @is_a_fib(line)) == (line, false)
      }
    }
  }
}

test "no line of the notes and no half of a clue is a fib, however it's passed on, or to whom" {
  set_time_limit(120s)
  topic = each(Topic.all)
  witnesses = Relative.all.filter(who => topics.is_witness(who, topic))
  asked = if topic is :handcart { each(witnesses, witnesses.reversed()) } else { witnesses }
  (has_confessed, listener) = (each(false, true), each(Relative.all))
  var session = after([])
  for who in asked {
    if has_confessed { _ = session.respond(cornering(who)) }
    _ = session.respond(Move.ask_topic(who, topic).typed())
  }

  has_clue = topic.suspect is not none and not has_confessed
  expect session.noted().size == witnesses.size + if has_clue { 2 } else { 0 }
  session.expect_all_noted_to_be_fair(listener)
}

// Has a blunt relative take it up with its witness, and returns the witness's reply.
fn Playthrough.challenge(self, who: Relative, said: Str) -> Text {
  var trial = copy self
  challenger: Relative = if who is :ida { :bruno } else { :ida }
  _ = trial.respond("tell {challenger.called} that {who.called} says {said}")
  printed = trial.say("wait")
  expect (said, trial.game().fibs) == (said, [])
  expect trial.game().state(challenger) is not :sulking(_)
  printed.cut_text("{who.called.upper_ascii()}: ").1 else ""
}

// Zelda's franker answer says all of this again.
const still_true: List<Str> = ["a boy wheeled the piano out of her laundry."]

test "a witness never denies what's been noted, and takes back just what no longer holds" {
  set_time_limit(120s)
  topic = each(Topic.all)
  witnesses = Relative.all.filter(who => topics.is_witness(who, topic))
  asked = if topic is :handcart { each(witnesses, witnesses.reversed()) } else { witnesses }
  var session = played(3, asked.map(who => Move.ask_topic(who, topic)))
  at_first = session.noted()
  for (who, said) in at_first {
    expect not session.challenge(who, said).contains("used to say")
  }

  for who in witnesses {
    _ = session.respond(cornering(who))
    _ = session.respond(Move.ask_topic(who, topic).typed())
  }

  at_last = session.noted()
  for (who, said) in at_first + at_last {
    reply = session.challenge(who, said)
    if session.rumor_from("tell {who.neighbor().called} that {who.called} says {said}")?.matter
        is some(:aside(_, _)) {
      is_suspects_half = who == topic.suspect and at_first.has((who, said))
      is_dropped = is_suspects_half or not (at_last.has((who, said)) or still_true.has(said))
      expect (said, reply.contains("used to say")) == (said, is_dropped)
    }
  }
}

test "once he has owned up, Otto takes back a report unless his franker answer bears it out" {
  (said, is_dropped) = each(
    ("he took the approved route", true),
    ("he met him personally", true),
    ("there was writing inside the lid, perhaps", false),
    ("it was empty behind the gasworks, perhaps", false),
  )

  asking = [Topic.handcart, :bishop, :inch].map(topic => Move.ask_topic(:otto, topic))
  session = played(3, asking + [Move.anything(cornering(:otto))] + asking.first_items(1))
  expect session.rumor_from("tell Ida that Otto says {said}")?.matter == :aside(:otto, said)
  expect session.challenge(:otto, said).contains("used to say") == is_dropped
}
