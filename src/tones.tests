import ./gossip { Matter, Rumor }
import ./helpers { act, matter, phrases_in }
import ./moves { Move }
import ./opinions
import ./session { after }

test matter {
  "tell Ida that Greta hates her mother", []                    => :abuse(:zelda)
  "tell Ida that Greta says she hates her bossy mother", []     => :abuse(:zelda)
  "tell Ida that Greta says your mother is a dragon", []        => :abuse(:ida)
  "tell Ida that Zelda says she is a wonderful daughter", []    => :praise(:ida)
  "tell Ida that Zelda says her brother is a fool", []          => :abuse(:bruno)
  "tell Otto that Zelda says her brother is a fool", []         => :yarn("her brother is a fool")
  "tell Ida that Bruno says his wife is a fool", []             => :yarn("his wife is a fool")
  "tell Ida that Bruno says she is bossy, like her mother", []  => :abuse(:ida)
  "tell Ida that Bruno says he is cleverer than Otto", []       => :praise(:bruno)
  "tell Ida that Bruno says he is proud of Otto", []            => :praise(:otto)
  "tell Greta that Otto says he is proud of his wife", []       => :praise(:ida)
  "tell Ida that Bruno says he is proud of himself", []         => :praise(:bruno)
  "tell Ida that Bruno says he is proud of her", []             => :praise(:ida)
  "tell Ida that Bruno says he is sure that she is a fool", []  => :abuse(:ida)
  "tell Ida that Bruno says he is cleverer than you", []        => :praise(:ida)
  "tell Otto that Greta says she is sick of his nonsense", []   => :abuse(:otto)
  "tell Ida that Bruno says he is mad at Ida", []               => :abuse(:ida)
  "tell Ida that Bruno says she is a fool, and he is going", [] => :abuse(:ida)
  "tell Ida that Bruno says he was a fool", []                  => :abuse(:ida)
  "tell Otto that Bruno says he is a fool", []                  => :abuse(:otto)
  "tell Otto that Bruno says she is a fool", []                 => :abuse(:otto)
  "tell Ida that Bruno says Bruno is cleverer than her", []     => :praise(:bruno)
  "tell Ida that Bruno says she is cleverer than Bruno", []     => :praise(:ida)
  "tell Ida that Bruno says Bruno hates her", []                => :abuse(:ida)
  "tell Ida that Bruno admires Bruno", []                       => :praise(:bruno)
  "tell Ida that I asked Bruno, and Bruno says what a fool", [] => :abuse(:ida)
}

test "a phrase that only looks like an opinion is none, and changes none that's beside it" {
  phrase = each(phrases_in(vocabulary.not_opinions))
  expect act("Ida, {phrase}") is not :flatter(_) | :insult
  expect act("Ida, you look wonderful, {phrase}") == :flatter("wonderful")
  expect act("Ida, {phrase}, you old goat") == :insult
}

test "Greta's opinion of her mother is about Zelda, and is no fib" {
  var session = after(["ask Greta about Zelda", "tell Ida that Greta says her mother is a dragon"])
  expect session.say("wait").contains("Have you been saying that Zelda is a disgrace? GRETA: YES.")
  expect session.sulkers() == []
  expect session.toast().contains("you never told one")
}

test "Felix's opinion of himself is about him, and is no fib" {
  var session = after(["ask Felix about Felix", "tell Greta that Felix says he is hopeless"])
  expect session.say("what have you heard?").contains("Felix says Felix is a disgrace.")
  expect session.toast().contains("you never told one")
}

test "a made-up opinion of the listener, or of her own relative, is slander" {
  (said, recalled) = each(("he hates her", "I'm"), ("her husband is a fool", "Otto is"))
  var session = after(["tell Ida that Bruno says {said}"])
  expect session.say("what have you heard?").contains("Bruno says {recalled} a disgrace.")
  expect session.toast().contains("\"Bruno says {said}\" Wicked.")
}

// Each relative, one of their own relatives, and what they'd call them.
const kinships: List<(Relative, Relative, Str)> = [
  (:ida, :bruno, "her brother"),
  (:ida, :otto, "her husband"),
  (:bruno, :ida, "his sister"),
  (:otto, :ida, "his wife"),
  (:greta, :zelda, "her mother"),
  (:greta, :zelda, "her mum"),
  (:zelda, :greta, "her daughter"),
]

fn is_a_woman(who: Relative) -> Bool { who is :ida | :greta | :zelda }

// The ways to begin an opinion of somebody, in a speaker's name, that can't mean anyone else.
pub fn subjects_for(whom: Relative, speaker: Relative, listener: Relative) -> List<Text> {
  var subjects: List<Text> = ["{whom.called} is"]
  for (who, kin, called) in kinships {
    if kin != whom or not (who == speaker or who == listener) { continue }
    subjects += ["{called} is", "{called}'s", "{called.replace(" ", " own dear ")} is"]
    if who == speaker { subjects.push("{who.called}'s {called[4..]} is") }
  }

  if whom == speaker and is_a_woman(speaker) != is_a_woman(listener) {
    pronoun = if is_a_woman(speaker) { "she" } else { "he" }
    subjects += ["{pronoun} is", "{pronoun}'s"]
  }

  subjects
}

test "every opinion is about its subject, however they're named, and is a fib only until it's given" {
  set_time_limit(120s)
  (speaker, whom, listener) = (each(Relative.all), each(Relative.all), each(Relative.all))
  if listener == speaker { return }
  (fresh, session) = (after([]), after([Move.ask_opinion(speaker, whom).typed()]))
  (opinion, matter) = if opinions.is_fond(speaker, whom) {
    ("wonderful", Matter.praise(whom))
  } else {
    ("a fool", Matter.abuse(whom))
  }

  for subject in subjects_for(whom, speaker, listener) {
    for way in ["@ says #", "according to @, #", "#, @ says", "#, according to @"] {
      said = way.replace("@", speaker.called).replace("#", "{subject} {opinion}")
      line = "tell {listener.called} that {said}"
      expect (line, session.rumor_from(line))
        == (line, Rumor { source: :relative(speaker), matter })
      expect fresh.is_a_fib(line) and not session.is_a_fib(line)
    }
  }
}
