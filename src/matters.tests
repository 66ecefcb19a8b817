import ./helpers { matter, sentences_in, to_ida, unsourced }
import ./moods { Mood }
import ./session { after }

// --- Small talk and guesses ---

// Each shares a word with some chapter, and says nothing of Grandfather or the piano.
const small_talk: List<Str> = [
  "you were right all along",
  "I knew it all along",
  "it was obvious all along",
  "that hat belonged to me",
  "what was Grandmother like?",
  "how was your mother?",
  "you've lost it",
  "I'm lost at sea",
  "you'll lose the thread",
  "use it or lose it",
  "hold your horses",
  "hold your horses, the piano is tilting",
  "get off your high horse",
  "you're as strong as a horse, keep it up",
  "I could eat a horse",
  "straight from the horse's mouth",
  "never look a gift horse in the mouth",
  "wild horses couldn't drag me away",
  "no horseplay",
  "that's a horse of a different color",
  "my kingdom for a horse",
  "you work like a horse, keep it up",
  "pony up",
  "you'd talk the hind legs off a mule",
  "get it back up",
  "on with the next instalment",
  "somebody to the rescue",
  "you saved it",
  "I'm saving it for later",
  "you rescued me",
  "forge ahead",
  "you faked that smile",
  "fake it till you make it",
  "can I bribe you?",
]

test "small talk is no chapter and no version, however it's put" {
  phrase = each(small_talk)
  who = each(Relative.all)
  expect matter("{who.called}, {phrase}") is not some(:secret(_) | :version(_))

  quoted = "tell {who.neighbor().called} that {who.called} says {phrase}"
  expect matter(quoted, Relative.all) is not some(:secret(_))
}

test "being right all along is flattery, and holding your horses is a hush" {
  who = each(Relative.all)
  flattered = after(["{who.called}, you were right all along"]).game()
  expect flattered.state(who) is :talking(:proud, _)
  expect flattered.confessed.is_empty() and flattered.grapevine.tellings.is_empty()

  hushed = after(["{who.called}, hold your horses"]).game()
  expect hushed.state(who) is :silent(_)
  expect hushed.confessed.is_empty() and hushed.grapevine.tellings.is_empty()
}

table guesses(witness: Relative) -> List<Str> {
  :zelda => [
    "it was Grandmother's",
    "the piano belonged to his wife",
    "was it her piano all along?",
    "Rosa had it all along",
    "a hatpin?",
  ]
  :bruno => ["did he lose it?", "lost it at cards?", "Papa must have lost it", "four queens"]
  :felix => ["what about the horse?", "he dressed as a horse", "the hind legs", "was he a pony?"]
  :ida   => ["did he get it back?", "he paid in instalments", "bought back"]
  :greta => ["he saved it", "he came to the rescue", "tell me about the rescue"]
  :otto  => ["the label is a fake", "did you forge it?", "forgery!", "were you bribed?"]
}

test "a real guess at a chapter is heard as one, by anybody" {
  (who, witness) = (each(Relative.all), each(Relative.all))
  for guess in guesses(witness) { expect matter("{who.called}, {guess}") == :secret(witness) }
}

expect after(["Felix, was he a horse?"]).game().confessed == [:felix]
expect after(["Zelda, it was hers all along"]).game().confessed == [:zelda]

test "a guess at whose piano it was is the same as a statement or as a question" {
  owner = each("Grandmother's", "Grandma's", "Rosa's", "hers", "your mother's", "her mother's")
  line = each("it was *", "was it *?", "wasn't it *?")
  expect matter("Zelda, {line.replace("*", owner)}") == :secret(:zelda)
}

test "\"was it\" and a name for Grandmother is a guess just if the name is possessive" {
  asking = "{each(Relative.all).called}, {each("was", "wasn't")} it"
  for name in ["Grandmother", "Grandma", "Rosa", "Grandma Rosa", "your mother", "her mother Rosa"] {
    for rest in ["?", " who signed for it?", " who hid Otto's hat?"] {
      expect matter("{asking} {name}{rest}") is none
    }

    for rest in ["'s?", "’S", "'s, then?"] {
      expect matter("{asking} {name}{rest}") == :secret(:zelda)
    }
  }
}

test "Zelda keeps her secret from a question that only names Grandmother" {
  question = each("was it Grandmother who signed for it?", "wasn't it Rosa who baked the cake?")
  game = after(["Zelda, {question}"]).game()
  expect game.confessed.is_empty() and game.fibs.is_empty()

  guess = each("was it Grandmother's?", "was it Rosa's piano?", "was it hers?")
  expect after(["Zelda, {guess}"]).game().confessed == [:zelda]
}

// --- A version or a chapter ---

test "every version and every chapter is understood in the words that the game uses for it" {
  whose = each(Relative.all)
  expect to_ida("tell Ida that {stories.gist(whose)}") == unsourced(:version(whose))
  expect to_ida("tell Ida that {history.gist(whose)}") == unsourced(:secret(whose))
}

test "a version or a chapter in the game's words is that one, whoever is quoted or has owned up" {
  (listener, whose) = (each(Relative.all), each(Relative.all))
  confessed: List<Relative> = if each(false, true) { Relative.all } else { [] }
  for source in Relative.all.map(who => "{who.called} says") + ["Grandfather says", ""] {
    telling = "tell {listener.called} that {source}"
    expect matter("{telling} {stories.gist(whose)}", confessed) == :version(whose)
    expect matter("{telling} {history.gist(whose)}", confessed) == :secret(whose)
  }
}

test "what was heard as a version still is, once the person quoted has owned up" {
  who = each(Relative.all)
  keywords = vocabulary.version(who).split(',').map(word => "{word}")
  for said in sentences_in(stories.script(who)) + keywords {
    line = "{who.neighbor().called}, {who.called} says {said}"
    some(:version(whose)) = matter(line) else continue
    expect matter(line, [who]) == :version(whose)
    expect matter("guess what, {line}", [who]) == :version(whose)
  }
}

test "a confession can be passed on, though it shares words with a version" {
  (who, said) = each(
    (Relative.felix, "the sugar lump was meant for the front"),
    (Relative.ida, "the envelopes were for Madame Orsini"),
    (Relative.greta, "it went by on a handcart"),
    (Relative.greta, "it was raining a lot"),
  )

  expect matter("tell Zelda that {who.called} says {said}", [who]) == :secret(who)
}

test "Bruno's old version isn't his confession" {
  var session = after(["Bruno, he lost it", "tell Felix that Bruno says it was won at cards"])
  expect session.game().confessed == [:bruno]
  expect session.game().piano.height(:felix) == Mood.steady.pull + Mood.indignant.pull
  expect session.say("what have you heard?")
    .contains("You told me that Bruno says it was won at cards.")
  expect session.toast().contains("you never told one")
}
