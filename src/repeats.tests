import ./session { after }
import ./stories

const free_standing: List<Str> = [
  "same question",
  "the same question",
  "same to you",
  "again",
  "and you",
  "what about you",
  "how about you",
]

// A star stands for the name.
fn named_forms() -> List<Text> {
  var forms: List<Text> = [
    "* too",
    "ask * too",
    "ask * the same",
    "tell * the same",
    "ask * the same question",
    "same question for *",
    "the same question for *",
  ]

  for phrase in free_standing { forms += ["* {phrase}", "{phrase} *"] }
  forms
}

test "with no name, a repeat is for whoever was last spoken to" {
  (phrase, facing) = (each(free_standing), each(Relative.all))
  expect listener_of(phrase, facing) == facing
  expect listener_of("  ...{phrase.upper_ascii()}?! ", facing) == facing
}

test "any of the six can be named, with or without a title, in any case and with any punctuation" {
  (form, who) = (each(named_forms()), each(Relative.all))
  for title in ["", "Aunt ", "Uncle ", "Cousin ", "Great Aunt "] {
    line = form.replace("*", "{title}{who.called}")
    for gap in [" ", ", ", ",", " - ", "-", "—", ":", "...", ".", "?! ", "\t", "' '"] {
      for typed in [line, line.lower_ascii(), "\"{line.upper_ascii()}?\""] {
        expect listener_of(typed.replace(" ", gap), who.neighbor()) == who
      }
    }
  }
}

test "a longer line is no repeat" {
  line = each(named_forms()).replace("*", "Greta")
  extra = each("Otto", "please", "your mother", "again", "7")
  expect listener_of("{line} {extra}", :ida) is none
  expect listener_of("{extra} {line}", :ida) is none
}

test "nor is a shorter one, or one with its name in the wrong place" {
  typed = each(
    "",
    "too",
    "same",
    "Greta",
    "too, Greta",
    "ask the same",
    "ask her the same",
    "Greta, ask the same",
    "Greta, ask too",
    "same question for",
    "Greta, same question for",
    "same Greta question",
    "Greta's too",
    "Greta’s again",
    "Aunt, again",
    "Grandfather too",
    "and Felix?",
    "Greta, what about your mother?",
  )

  expect listener_of(typed, :ida) is none
}

test is_question {
  "Greta too?"           => true
  "?again"               => true
  "Greta--same question" => true
  "WHAT about you"       => true
  "Greta:how about you"  => true
  "Greta too"            => false
  "and you, Greta"       => false
  "ask Greta the same"   => false
  "same to you!"         => false
}

test "\"ask Greta too\" repeats an insult, unless it has a question mark" {
  var session = after(["Ida, you fool"])
  expect session.say("ask Greta too").contains("Greta ties off")
  expect session.say("ask Zelda too?").contains(stories.verses(:zelda)[0].first_bytes(30))
  expect session.sulkers() == [:ida, :greta]
}
