// What the family takes a line to have said, over whole families of lines.
import ./game { Act, Remark }
import ./helpers { act, all_but, matter, phrases_in, sentences_in, unsourced }
import ./remarks { Context }
import ./tales { deeds }

test "a tall tale is still one beside any version" {
  whose = each(Relative.all)
  telling = "tell {whose.neighbor().called} that"
  for phrase in phrases_in(vocabulary.tall_tales) {
    told = "{stories.gist(whose)} with {phrase}"
    expect act("{telling} {told}") == unsourced(:yarn(told))
    expect act("{telling} {whose.called} says {told}")
      == :tell(Rumor { source: :relative(whose), matter: :yarn(told) })
  }
}

test "no sentence of a relative's own passes a whopper off as their version or chapter" {
  who = each(Relative.all)
  for sentence in sentences_in("{stories.script(who)}. {history.confession(who)}") {
    line = "tell {who.neighbor().called} that {who.called} says {sentence} with the Pope"
    expect matter(line, [who]) is some(:yarn(_) | :praise(_) | :abuse(_))
  }
}

test "a whopper is kept in its own words, however it's brought up" {
  (before, told, after) = each(
    ("tell Ida that", "Bruno won it from the Pope", ""),
    ("tell Ida that", "Bruno was under the table with a mermaid", ""),
    ("tell Ida that", "Bruno's story is that he won it in a duel", ""),
    ("tell Ida that", "he won it in a duel", "according to Bruno"),
    ("tell Ida that", "he won it in a duel, Bruno says", ""),
    ("tell Ida that Grandfather says", "he stole it from pirates", ""),
    ("Ida, guess what, Bruno says", "a spy won it", ""),
    ("tell Ida that Felix says", "Otto is having an affair", ""),
    ("tell Ida that Greta says that", "Bruno stole her hat", ""),
  )

  expect matter("{before} {told} {after}") == :yarn(told)
}

// Bruno only speaks of queens when he owns up.
expect matter("Ida, Bruno says he lost it to a queen", [:bruno]) == :secret(:bruno)
expect matter("Ida, Bruno says he lost it to a queen") == :yarn("he lost it to a queen")
expect matter("Felix, was he a circus horse?") == :secret(:felix)
expect matter("Ida, Bruno says you're a handsome devil") == :praise(:ida)

// --- Apologies ---

const quoted_lines: List<Str> = [
  "Bruno says he stole it",
  "your brother called you a goat",
  "Greta adores you",
  "Grandfather said it came from pirates",
  "it was a gift, according to Otto",
  "Zelda's story is that he won it",
]

test "taking a quotation back is an apology, whatever was quoted" {
  apology = each(
    "Ida, I'm sorry I said *",
    "sorry Ida, I made up that *",
    "apologize to Ida for saying that *",
    "tell Ida I'm sorry that *",
    "Ida, I lied when I told you *",
    "Ida, I take it back about *",
    "I told you that *, Ida, and I'm sorry",
  )

  expect act(apology.replace("*", each(quoted_lines))) == :apologize
}

test "a polite start doesn't spoil gossip, and nor does somebody else's apology" {
  line = each(
    "Ida, sorry to interrupt, but Bruno says he stole it",
    "sorry Ida, Bruno says he stole it",
    "Ida, I told you, Bruno says he stole it",
    "tell Ida that Bruno says he's sorry for saying that",
  )

  expect act(line) is :tell(Rumor { source: :relative(:bruno), .. })
}

// --- Asking who said so ---

test "asking who said something is asking what they've heard, whatever it was" {
  question = each("Ida, who told you that *?", "Ida, who says *", "ask Ida who said *")
  told = quoted_lines.map(quotation => "{quotation}")
    + deeds.map(deed => "Otto {deed}")
    + Relative.all.flat_map(who => ["{stories.gist(who)}", "{history.gist(who)}"])
    + ["you're a goat", "you're wonderful", "Bruno is a fool"]
  for said in told {
    expect (said, act(question.replace("*", said))) == (said, :ask_what_they_heard)
  }
}

// --- The words of a tale ---

// Each takes its own path, or begins with a word that could be mistaken for a lead-in.
const yarns: List<Str> = [
  "it came from pirates",
  "he won it in a duel",
  "Grandfather built it himself",
  "Grandfather found it in a ditch",
  "Otto is having an affair",
  "me and the Pope carried it",
  "that's a pirate's piano",
]

test "a tale is kept and quoted whole, with no more, however the telling begins" {
  (opener, listener) = (each("", "please", "and now"), each("Ida", "Aunt Ida", "her"))
  (that, tale) = (each("", "that"), each(yarns))
  expect remarks.read("{opener} tell {listener} {that} {tale}", Context { facing: :ida })
    == :remark(Remark { listener: :ida, act: unsourced(:yarn(tale)), quote: tale })
}

expect act("tell Ida that that piano is haunted") == unsourced(:yarn("that piano is haunted"))

test "what's put in somebody's mouth is kept whole too" {
  (saying, tale) = (each("says", "says that", "told me that"), each(yarns))
  expect matter("tell Ida that Zelda {saying} {tale}") == :yarn(tale)
}

test "no name is cut out of a tale, even one that's taken for the listener's" {
  (before, tale) = each(
    ("", "pirates kidnapped Otto"),
    ("", "Grandfather sold Uncle Otto to pirates"),
    ("Bruno says", "Otto is a pirate"),
    ("Otto,", "pirates kidnapped Otto"),
    ("well Otto,", "it came from pirates"),
  )

  expect matter("{before} {tale}") == :yarn(tale)
}

expect matter("Bruno says Otto is a spy") == :yarn("Otto is a spy")

test "every whopper can be put in anybody's mouth" {
  source = each("Felix", "Grandfather")
  for phrase in phrases_in(vocabulary.tall_tales) {
    expect matter("tell Ida that {source} says he was a {phrase}") == :yarn("he was a {phrase}")
  }
}

// --- News of a confession ---

const ways_to_own_up: List<Str> = [
  "* confessed",
  "* has confessed",
  "*'s confessed",
  "* owned up",
  "* HAS OWNED UP!",
  "*'s owned up",
  "Aunt * came clean",
  "* has come clean.",
  "*'s come clean",
  "* has finally owned up",
  "* just confessed",
  "* finally came clean",
  "*'s already come clean",
]

test "news of a confession is that relative's story just if they have owned up" {
  (listener, whom) = (each(Relative.all), each(Relative.all))
  if whom == listener { return }
  story = act("tell {listener.called} {whom.called}'s story", [whom])
  others = all_but(whom)
  for way in ways_to_own_up {
    news = way.replace("*", whom.called)
    for telling in ["tell {listener.called} that", "please tell {listener.called}"] {
      expect act("{telling} {news}", [whom]) == story
      expect act("{telling} {news}", others) == unsourced(:yarn(news))
    }

    for (calling, otherwise) in [
      ("{listener.called},", Act.ask_opinion(whom)),
      ("hey {listener.called}", Act.ask_story),
    ] {
      expect act("{calling} {news}", [whom]) == story
      by_keywords: Act = if way.contains("come clean") { :press } else { otherwise }
      expect act("{calling} {news}", others) == by_keywords
    }
  }
}

test "whoever has owned up can be named in any way" {
  line = each("tell her that her husband owned up", "Aunt Ida, your husband has confessed")
  expect matter(line, [:otto]) == :secret(:otto)
}

test "the listener's own confession is no news to them, but it's a tale if there's been none" {
  expect act("tell Otto that Otto has owned up", [:otto]) == :ask_opinion(:otto)
  expect act("tell Otto that Otto has owned up") == unsourced(:yarn("Otto has owned up"))
}

test "a longer line or a question isn't such news" {
  (line, meant) = each(
    ("tell Ida that Otto has confessed?", Act.ask_opinion(:otto)),
    ("Ida, has Otto owned up", Act.ask_opinion(:otto)),
    ("Ida, Otto has owned up?", Act.ask_opinion(:otto)),
    ("Otto has owned up, Ida", Act.ask_opinion(:otto)),
    ("Ida, Otto, come clean", Act.press),
    ("tell Ida that Otto hasn't owned up", unsourced(:yarn("Otto hasn't owned up"))),
    ("Ida, Otto, just come clean", Act.press),
    ("tell Ida that Otto has nearly owned up", unsourced(:yarn("Otto has nearly owned up"))),
    ("tell Ida that Otto finally has owned up", unsourced(:yarn("Otto finally has owned up"))),
    ("tell Ida that Otto has owned up already", unsourced(:yarn("Otto has owned up already"))),
    ("tell Ida that Otto just finally owned up", unsourced(:yarn("Otto just finally owned up"))),
    ("tell Ida that Otto owned up to arson", unsourced(:yarn("Otto owned up to arson"))),
    (
      "tell Ida that Felix says Otto has owned up",
      Act.tell(Rumor { source: :relative(:felix), matter: :yarn("Otto has owned up") }),
    ),
  )

  expect act(line, [:otto]) == meant
  expect act(line) == meant
}
