// What the family takes a line to have said, over whole families of lines.
import ./game { Act, Remark }
import ./helpers { act, all_but, matter, phrases_in, unsourced }
import ./remarks { Context }
import ./tales { deeds }

// Each shares a word with some chapter, and says nothing of Grandfather or the piano.
const small_talk: List<Str> = [
  "you were right all along",
  "I knew it all along",
  "it was obvious all along",
  "that hat belonged to me",
  "what was Grandmother like?",
  "how was your mother?",
  "you've lost it",
  "I'm lost at sea",
  "you'll lose the thread",
  "use it or lose it",
  "hold your horses",
  "hold your horses, the piano is tilting",
  "get off your high horse",
  "you're as strong as a horse, keep it up",
  "I could eat a horse",
  "straight from the horse's mouth",
  "never look a gift horse in the mouth",
  "wild horses couldn't drag me away",
  "no horseplay",
  "that's a horse of a different color",
  "my kingdom for a horse",
  "you work like a horse, keep it up",
  "pony up",
  "you'd talk the hind legs off a mule",
  "get it back up",
  "on with the next instalment",
  "somebody to the rescue",
  "you saved it",
  "I'm saving it for later",
  "you rescued me",
  "forge ahead",
  "you faked that smile",
  "fake it till you make it",
  "can I bribe you?",
]

test "small talk is no chapter and no version, however it's put" {
  phrase = each(small_talk)
  who = each(Relative.all)
  expect matter("{who.called}, {phrase}") is not some(:secret(_) | :version(_))

  quoted = "tell {who.neighbor().called} that {who.called} says {phrase}"
  expect matter(quoted, Relative.all) is not some(:secret(_))
}

table guesses(witness: Relative) -> List<Str> {
  :zelda => [
    "it was Grandmother's",
    "the piano belonged to his wife",
    "was it her piano all along?",
    "Rosa had it all along",
    "a hatpin?",
  ]
  :bruno => ["did he lose it?", "lost it at cards?", "Papa must have lost it", "four queens"]
  :felix => ["what about the horse?", "he dressed as a horse", "the hind legs", "was he a pony?"]
  :ida   => ["did he get it back?", "he paid in instalments", "bought back"]
  :greta => ["he saved it", "he came to the rescue", "tell me about the rescue"]
  :otto  => ["the label is a fake", "did you forge it?", "forgery!", "were you bribed?"]
}

test "a real guess at a chapter is heard as one, by anybody" {
  (who, witness) = (each(Relative.all), each(Relative.all))
  for guess in guesses(witness) { expect matter("{who.called}, {guess}") == :secret(witness) }
}

test "a version or a chapter in the game's words is that one, whoever is quoted or has owned up" {
  (listener, whose) = (each(Relative.all), each(Relative.all))
  confessed: List<Relative> = if each(false, true) { Relative.all } else { [] }
  for source in Relative.all.map(who => "{who.called} says") + ["Grandfather says", ""] {
    telling = "tell {listener.called} that {source}"
    expect matter("{telling} {stories.gist(whose)}", confessed) == :version(whose)
    expect matter("{telling} {history.gist(whose)}", confessed) == :secret(whose)
  }
}

fn sentences(text: Str) -> List<Text> {
  text.split_in(ascii_set(".!?/")).map(sentence => "{sentence}")
}

test "what was heard as a version still is, once the person quoted has owned up" {
  who = each(Relative.all)
  keywords = vocabulary.version(who).split(',').map(word => "{word}")
  for said in sentences(stories.script(who)) + keywords {
    line = "{who.neighbor().called}, {who.called} says {said}"
    some(:version(whose)) = matter(line) else continue
    expect matter(line, [who]) == :version(whose)
    expect matter("guess what, {line}", [who]) == :version(whose)
  }
}

test "a confession can be passed on, though it shares words with a version" {
  (who, said) = each(
    (Relative.felix, "the sugar lump was meant for the front"),
    (Relative.ida, "the envelopes were for Madame Orsini"),
    (Relative.greta, "it went by on a handcart"),
    (Relative.greta, "it was raining a lot"),
  )

  expect matter("tell Zelda that {who.called} says {said}", [who]) == :secret(who)
}

test "a tall tale is still one beside any version" {
  whose = each(Relative.all)
  telling = "tell {whose.neighbor().called} that"
  for phrase in phrases_in(vocabulary.tall_tales) {
    told = "{stories.gist(whose)} with {phrase}"
    expect act("{telling} {told}") == unsourced(:yarn(told))
    expect act("{telling} {whose.called} says {told}")
      == :tell(Rumor { source: :relative(whose), matter: :yarn(told) })
  }
}

test "no sentence of a relative's own passes a whopper off as their version or chapter" {
  who = each(Relative.all)
  for sentence in sentences("{stories.script(who)}. {history.confession(who)}") {
    line = "tell {who.neighbor().called} that {who.called} says {sentence} with the Pope"
    expect matter(line, [who]) is some(:yarn(_) | :praise(_) | :abuse(_))
  }
}

test "a whopper is kept in its own words, however it's brought up" {
  (before, told, after) = each(
    ("tell Ida that", "Bruno won it from the Pope", ""),
    ("tell Ida that", "Bruno was under the table with a mermaid", ""),
    ("tell Ida that", "Bruno's story is that he won it in a duel", ""),
    ("tell Ida that", "he won it in a duel", "according to Bruno"),
    ("tell Ida that", "he won it in a duel, Bruno says", ""),
    ("tell Ida that Grandfather says", "he stole it from pirates", ""),
    ("Ida, guess what, Bruno says", "a spy won it", ""),
    ("tell Ida that Felix says", "Otto is having an affair", ""),
    ("tell Ida that Greta says that", "Bruno stole her hat", ""),
  )

  expect matter("{before} {told} {after}") == :yarn(told)
}

// Bruno only speaks of queens when he owns up.
expect matter("Ida, Bruno says he lost it to a queen", [:bruno]) == :secret(:bruno)
expect matter("Ida, Bruno says he lost it to a queen") == :yarn("he lost it to a queen")
expect matter("Felix, was he a circus horse?") == :secret(:felix)
expect matter("Ida, Bruno says you're a handsome devil") == :praise(:ida)

// --- Apologies ---

const quoted_lines: List<Str> = [
  "Bruno says he stole it",
  "your brother called you a goat",
  "Greta adores you",
  "Grandfather said it came from pirates",
  "it was a gift, according to Otto",
  "Zelda's story is that he won it",
]

test "taking a quotation back is an apology, whatever was quoted" {
  apology = each(
    "Ida, I'm sorry I said *",
    "sorry Ida, I made up that *",
    "apologize to Ida for saying that *",
    "tell Ida I'm sorry that *",
    "Ida, I lied when I told you *",
    "Ida, I take it back about *",
    "I told you that *, Ida, and I'm sorry",
  )

  expect act(apology.replace("*", each(quoted_lines))) == :apologize
}

test "a polite start doesn't spoil gossip, and nor does somebody else's apology" {
  line = each(
    "Ida, sorry to interrupt, but Bruno says he stole it",
    "sorry Ida, Bruno says he stole it",
    "Ida, I told you, Bruno says he stole it",
    "tell Ida that Bruno says he's sorry for saying that",
  )

  expect act(line) is :tell(Rumor { source: :relative(:bruno), .. })
}

// --- Asking who said so ---

test "asking who said something is asking what they've heard, whatever it was" {
  question = each("Ida, who told you that *?", "Ida, who says *", "ask Ida who said *")
  told = quoted_lines.map(quotation => "{quotation}")
    + deeds.map(deed => "Otto {deed}")
    + Relative.all.flat_map(who => ["{stories.gist(who)}", "{history.gist(who)}"])
    + ["you're a goat", "you're wonderful", "Bruno is a fool"]
  for said in told {
    expect (said, act(question.replace("*", said))) == (said, :ask_what_they_heard)
  }
}

// --- The words of a tale ---

// Each takes its own path, or begins with a word that could be mistaken for a lead-in.
const yarns: List<Str> = [
  "it came from pirates",
  "he won it in a duel",
  "Grandfather built it himself",
  "Grandfather found it in a ditch",
  "Otto is having an affair",
  "me and the Pope carried it",
  "that's a pirate's piano",
]

test "a tale is kept and quoted whole, with no more, however the telling begins" {
  (opener, listener) = (each("", "please", "and now"), each("Ida", "Aunt Ida", "her"))
  (that, tale) = (each("", "that"), each(yarns))
  expect remarks.read("{opener} tell {listener} {that} {tale}", Context { facing: :ida })
    == :remark(Remark { listener: :ida, act: unsourced(:yarn(tale)), quote: tale })
}

expect act("tell Ida that that piano is haunted") == unsourced(:yarn("that piano is haunted"))

test "what's put in somebody's mouth is kept whole too" {
  (saying, tale) = (each("says", "says that", "told me that"), each(yarns))
  expect matter("tell Ida that Zelda {saying} {tale}") == :yarn(tale)
}

test "no name is cut out of a tale, even one that's taken for the listener's" {
  (before, tale) = each(
    ("", "pirates kidnapped Otto"),
    ("", "Grandfather sold Uncle Otto to pirates"),
    ("Bruno says", "Otto is a pirate"),
    ("Otto,", "pirates kidnapped Otto"),
    ("well Otto,", "it came from pirates"),
  )

  expect matter("{before} {tale}") == :yarn(tale)
}

expect matter("Bruno says Otto is a spy") == :yarn("Otto is a spy")

test "every whopper can be put in anybody's mouth" {
  source = each("Felix", "Grandfather")
  for phrase in phrases_in(vocabulary.tall_tales) {
    expect matter("tell Ida that {source} says he was a {phrase}") == :yarn("he was a {phrase}")
  }
}

// --- Negative questions ---

test "a question means the same with \"n't\" on its first word" {
  (who, opener) = (each(Relative.all), each("", "but"))
  for (verb, subject, rest) in [
    ("was", "it", "Grandmother's piano"),
    ("did", "he", "lose it"),
    ("was", "Grandfather", "a horse"),
    ("was", "he", "buying it back"),
    ("did", "Papa", "rescue it"),
    ("was", "that", "forged"),
    ("was", "it", "won at cards"),
    ("did", "he", "steal it"),
  ] {
    asked = matter("{who.called}, {opener} {verb} {subject} {rest}?")
    expect asked is some(:secret(_) | :version(_))
    expect matter("{who.called}, {opener} {verb}n't {subject} {rest}?") == asked
  }
}

expect matter("Ida, it wasn't he who stole it") == :denial(:greta)
expect matter("Felix wasn't a horse") is none

// --- Denials ---

// "No bishop" is Otto's chapter.
fn deniable_words(whose: Relative) -> List<Text> {
  phrases_in(vocabulary.version(whose)).filter(keyword => keyword != "bishop")
}

expect matter("Otto, there was no bishop") == :secret(:otto)

test "\"no\", \"nobody\" or \"no one\" denies any word of a version, just as \"not\" does" {
  (whose, denial) = (each(Relative.all), each("no", "NOBODY", "no one", "no-one"))
  for keyword in deniable_words(whose) {
    expect (keyword, matter("tell Ida that {denial} {keyword}")) == (keyword, :denial(whose))
    for line in [
      "Ida, he was *",
      "Ida, * it back",
      "tell Ida that Bruno says he * it",
      "Ida, was it *?",
    ] {
      typed = line.replace("*", "{denial} {keyword}")
      expect (typed, matter(typed)) == (typed, matter(line.replace("*", "not {keyword}")))
    }
  }
}

test "it denies nothing from further away, or from another clause" {
  (whose, lead) =
    (each(Relative.all), each("no,", "no he", "nobody knows he", "no one!", "no. One"))
  for keyword in deniable_words(whose) {
    expect (keyword, matter("Ida, {lead} {keyword}")) == (keyword, :version(whose))
  }
}

test "a guess at whose piano it was is the same as a question" {
  owner = each("Grandmother's", "Grandma's", "Rosa's", "hers", "your mother's", "her mother's")
  line = each("it was *", "was it *?", "wasn't it *?")
  expect matter("Zelda, {line.replace("*", owner)}") == :secret(:zelda)
}

test "\"was it\" and a name for Grandmother is a guess just if the name is possessive" {
  asking = "{each(Relative.all).called}, {each("was", "wasn't")} it"
  for name in ["Grandmother", "Grandma", "Rosa", "Grandma Rosa", "your mother", "her mother Rosa"] {
    for rest in ["?", " who signed for it?", " who hid Otto's hat?"] {
      expect matter("{asking} {name}{rest}") is none
    }

    for rest in ["'s?", "’S", "'s, then?"] {
      expect matter("{asking} {name}{rest}") == :secret(:zelda)
    }
  }
}

// --- News of a confession ---

const ways_to_own_up: List<Str> = [
  "* confessed",
  "* has confessed",
  "*'s confessed",
  "* owned up",
  "* HAS OWNED UP!",
  "*'s owned up",
  "Aunt * came clean",
  "* has come clean.",
  "*'s come clean",
  "* has finally owned up",
  "* just confessed",
  "* finally came clean",
  "*'s already come clean",
]

test "news of a confession is that relative's story just if they have owned up" {
  (listener, whom) = (each(Relative.all), each(Relative.all))
  if whom == listener { return }
  story = act("tell {listener.called} {whom.called}'s story", [whom])
  others = all_but(whom)
  for way in ways_to_own_up {
    news = way.replace("*", whom.called)
    for telling in ["tell {listener.called} that", "please tell {listener.called}"] {
      expect act("{telling} {news}", [whom]) == story
      expect act("{telling} {news}", others) == unsourced(:yarn(news))
    }

    for (calling, otherwise) in [
      ("{listener.called},", Act.ask_opinion(whom)),
      ("hey {listener.called}", Act.ask_story),
    ] {
      expect act("{calling} {news}", [whom]) == story
      by_keywords: Act = if way.contains("come clean") { :press } else { otherwise }
      expect act("{calling} {news}", others) == by_keywords
    }
  }
}

test "whoever has owned up can be named in any way" {
  line = each("tell her that her husband owned up", "Aunt Ida, your husband has confessed")
  expect matter(line, [:otto]) == :secret(:otto)
}

test "the listener's own confession is no news to them, but it's a tale if there's been none" {
  expect act("tell Otto that Otto has owned up", [:otto]) == :ask_opinion(:otto)
  expect act("tell Otto that Otto has owned up") == unsourced(:yarn("Otto has owned up"))
}

test "a longer line or a question isn't such news" {
  (line, meant) = each(
    ("tell Ida that Otto has confessed?", Act.ask_opinion(:otto)),
    ("Ida, has Otto owned up", Act.ask_opinion(:otto)),
    ("Ida, Otto has owned up?", Act.ask_opinion(:otto)),
    ("Otto has owned up, Ida", Act.ask_opinion(:otto)),
    ("Ida, Otto, come clean", Act.press),
    ("tell Ida that Otto hasn't owned up", unsourced(:yarn("Otto hasn't owned up"))),
    ("Ida, Otto, just come clean", Act.press),
    ("tell Ida that Otto has nearly owned up", unsourced(:yarn("Otto has nearly owned up"))),
    ("tell Ida that Otto finally has owned up", unsourced(:yarn("Otto finally has owned up"))),
    ("tell Ida that Otto has owned up already", unsourced(:yarn("Otto has owned up already"))),
    ("tell Ida that Otto just finally owned up", unsourced(:yarn("Otto just finally owned up"))),
    ("tell Ida that Otto owned up to arson", unsourced(:yarn("Otto owned up to arson"))),
    (
      "tell Ida that Felix says Otto has owned up",
      Act.tell(Rumor { source: :relative(:felix), matter: :yarn("Otto has owned up") }),
    ),
  )

  expect act(line, [:otto]) == meant
  expect act(line) == meant
}
