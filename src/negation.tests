import ./helpers { matter, phrases_in }
import ./moves { cornering }
import ./session { after }

test "a question means the same with \"n't\" on its first word" {
  (who, opener) = (each(Relative.all), each("", "but"))
  for (verb, subject, rest) in [
    ("was", "it", "Grandmother's piano"),
    ("did", "he", "lose it"),
    ("was", "Grandfather", "a horse"),
    ("was", "he", "buying it back"),
    ("did", "Papa", "rescue it"),
    ("was", "that", "forged"),
    ("was", "it", "won at cards"),
    ("did", "he", "steal it"),
  ] {
    asked = matter("{who.called}, {opener} {verb} {subject} {rest}?")
    expect asked is some(:secret(_) | :version(_))
    expect matter("{who.called}, {opener} {verb}n't {subject} {rest}?") == asked
  }
}

expect matter("Ida, it wasn't he who stole it") == :denial(:greta)
expect matter("Felix wasn't a horse") is none

// "No bishop" is Otto's chapter.
fn deniable_words(whose: Relative) -> List<Text> {
  phrases_in(vocabulary.version(whose)).filter(keyword => keyword != "bishop")
}

expect matter("Otto, there was no bishop") == :secret(:otto)

test "\"no\", \"nobody\" or \"no one\" denies any word of a version, just as \"not\" does" {
  (whose, denial) = (each(Relative.all), each("no", "NOBODY", "no one", "no-one"))
  for keyword in deniable_words(whose) {
    expect (keyword, matter("tell Ida that {denial} {keyword}")) == (keyword, :denial(whose))
    for line in [
      "Ida, he was *",
      "Ida, * it back",
      "tell Ida that Bruno says he * it",
      "Ida, was it *?",
    ] {
      typed = line.replace("*", "{denial} {keyword}")
      expect (typed, matter(typed)) == (typed, matter(line.replace("*", "not {keyword}")))
    }
  }
}

test "\"no\" denies nothing from further away, or from another clause" {
  (whose, lead) =
    (each(Relative.all), each("no,", "no he", "nobody knows he", "no one!", "no. One"))
  for keyword in deniable_words(whose) {
    expect (keyword, matter("Ida, {lead} {keyword}")) == (keyword, :version(whose))
  }
}

expect after(["Felix, wasn't he a horse?"]).game().confessed == [:felix]

test "that Grandfather was no thief is remembered as a denial, and is no fib" {
  var session = after([cornering(:greta), "tell Ida that Grandfather was no thief"])
  expect session.say("what have you heard?")
    .contains("You told me that it isn't true that he stole it.")
  expect session.toast().contains("you never told one")

  expect after([]).say("Greta, nobody stole it").contains("Go on, say it's the fever.")
  for line in ["Ida, no, he stole it", "tell Ida that nobody knows he stole it"] {
    expect after([]).say(line).contains("STOLE it?")
  }
}
