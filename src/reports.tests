import ./helpers { act }
import ./history
import ./stories
import ./topics

fn casebook_of(given: [Answer]) -> Casebook {
  var book = Casebook.new()
  for answer in given {
    confessed: List<Relative> = if answer.has_confessed { [answer.witness] } else { [] }
    _ = book.record(answer.witness, answer.topic, confessed)
  }

  book
}

// Everybody's first answer on each of the topics.
fn answers_on(asked: [Topic]) -> List<Answer> {
  asked.flat_map(
    topic => Relative.all
      .filter(who => topics.is_witness(who, topic))
      .map(witness => Answer { witness, topic, has_confessed: false })
  )
}

// No speeches have been heard, so only a report is an aside.
fn report_of(typed: Str, given: [Answer]) -> Text? {
  meant = act(typed, casebook: casebook_of(given))
  if meant is :tell(Rumor { matter: :aside(_, said), .. }) { said } else { none }
}

// The words that are remembered, if it's a report.
fn told(said: Str) -> Text? {
  report_of("tell Ida that {said}", answers_on([Topic.flood, :handcart, :mumps, :inch, :bishop]))
}

// More than half of its words have to be in one record.
test told {
  "Zelda says the handcart left her laundry"     => "the handcart left her laundry"
  "Zelda says the handcart left"                 => none
  "Zelda says the handcart left her big laundry" => none
  "Zelda says the handcart had a kettledrum"     => none
  "Greta says the handcart had a squeak"         => none
  "Zelda says she saw Uncle Otto's handcart"     => "she saw Uncle Otto's handcart"
  "Otto says there was scrubbing"                => "there was scrubbing"
  "Otto says it was done with care"              => none
  "Otto says it was with care"                   => "it was with care"
}

// One word is only enough with a verb.
test told {
  "Greta says there was a flood"          => "there was a flood"
  "Greta also saw the flood"              => "saw the flood"
  "Greta was in the flood"                => none
  "Greta was in the flood at the Opera"   => "Greta was in the flood at the Opera"
  "Cousin Greta had rain and puddles"     => "Cousin Greta had rain and puddles"
  "according to Greta there was a flood"  => none
  "according to Greta, a flood of rain"   => "a flood of rain"
  "Greta's story is of a flood, and rain" => "Greta's story is of a flood, and rain"
}

// Words before the name count too, unless they only introduce it.
test told {
  "I hear Greta saw the handcart"                => "saw the handcart"
  "Otto wears a wig, and Greta saw the handcart" => none
  "oddly, Greta saw the handcart go by in town"  => "saw the handcart go by in town"
  "there was a flood, Greta says"                => "there was a flood, Greta says"
}

// A negated word only counts if the record negates it too.
test told {
  "Greta says there wasn't a flood"        => none
  "Greta says there was no flood"          => none
  "Greta never saw the handcart"           => none
  "Greta hadn't seen the red handcart boy" => none
  "Greta says it was not from the station" => "it was not from the station"
  "Greta says there were a few puddles"    => "there were a few puddles"
  "Zelda was not let into the hospital"    => "Zelda was not let into the hospital"
  "Zelda was let into the hospital"        => "Zelda was let into the hospital"
}

// A chapter, a whopper, praise, abuse or false words spoil what would otherwise be enough.
test told {
  "Zelda says a boy wheeled the handcart and a dog"    => "a boy wheeled the handcart and a dog"
  "Zelda says a boy wheeled the handcart and a horse"  => none
  "Zelda says a boy wheeled the handcart and a pirate" => none
  "Zelda says a boy wheeled the lovely handcart"       => none
  "Zelda says a boy wheeled the ugly handcart"         => none
  "Zelda says a boy wheeled the stolen handcart"       => none
  "Zelda says a boy wheeled the handcart as a present" => none
  "Zelda says a boy wheeled the handcart, and he won"  => none
  "Zelda says a boy wheeled the handcart by mistake"   => none
  "by magic, Zelda saw a boy wheel the handcart out"   => none
}

test "a whole line is enough, whatever leads up to it, but not with more added" {
  given = [Answer { witness: :otto, topic: :bishop, has_confessed: true }]
  line = "Otto says there wasn't one"
  expect report_of("Ida, listen very carefully, {line}", given) == "there wasn't one"
  expect report_of("Ida, it came from pirates, and {line}", given) is none
  expect report_of("Ida, {line} left after the cat's lunch", given) is none
}

test "a half of a clue is only in the record of its own witness, once the clue is held" {
  line = "tell Ida that Greta saw it come"
  (otto, greta, zelda) = (
    Answer { witness: :otto, topic: :handcart, has_confessed: false },
    Answer { witness: :greta, topic: :handcart, has_confessed: false },
    Answer { witness: :zelda, topic: :handcart, has_confessed: false },
  )

  expect report_of(line, [otto, greta]) == "saw it come"
  expect report_of(line, [greta]) is none
  expect report_of(line, [otto, zelda, greta]) is none
  expect report_of("tell Ida that Otto saw it come to town", [otto, greta]) is none
}

test "a first answer and a franker one each have their own record" {
  first = Answer { witness: :greta, topic: :flood, has_confessed: false }
  franker = Answer { ..first, has_confessed: true }
  (puddles, waist) = ("tell Ida that Greta saw puddles", "tell Ida that Greta saw his waist")
  expect report_of(puddles, [first, franker]) is not none and report_of(puddles, [franker]) is none
  expect report_of(waist, [first, franker]) is not none and report_of(waist, [first]) is none
  expect report_of("{puddles} at his waist", [first, franker]) is none
}

test "the listener's name stays in the middle of a report" {
  expect report_of("Zelda says a boy wheeled Otto in the handcart", answers_on([Topic.handcart]))
    == "a boy wheeled Otto in the handcart"
}

// "Just" and "came" are in her record of the inch.
expect told("Zelda just came clean") is none

test "nobody's answers make a report of another relative's word" {
  (who, other) = (each(Relative.all), each(Relative.all))
  others = answers_on(Topic.all).filter(answer => answer.witness != other)
  for answer in others.filter(answer => answer.witness == who) {
    gist = answers.of(who, answer.topic, false)?.gist else panic("they're a witness")
    line = "tell {other.neighbor().called} that {other.called} says {gist}"
    expect act(line, casebook: casebook_of(others)) == act(line)
  }
}

test "a version or a chapter is still heard as itself, whatever answers have been given" {
  (who, whose) = (each(Relative.all), each(Relative.all))
  first = answers_on(Topic.all)
  given = first + first.map(answer => Answer { ..answer, has_confessed: true })
  for (said, matter) in [
    (stories.gist(whose), Matter.version(whose)),
    (history.gist(whose), Matter.secret(whose)),
  ] {
    line = "tell {who.neighbor().called} that {who.called} says {said}"
    expect act(line, casebook: casebook_of(given))
      == :tell(Rumor { source: :relative(who), matter })
  }
}
