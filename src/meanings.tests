import ./helpers { act, all_but, matter, unsourced }
import ./history
import ./moves { cornering }
import ./opinions
import ./session { after }
import ./stories
import ./tales { deeds }

const quoted_lines: List<Str> = [
  "Bruno says he stole it",
  "your brother called you a goat",
  "Greta adores you",
  "Grandfather said it came from pirates",
  "it was a gift, according to Otto",
  "Zelda's story is that he won it",
]

// --- News of a confession ---

const ways_to_own_up: List<Str> = [
  "* confessed",
  "* has confessed",
  "*'s confessed",
  "* owned up",
  "* HAS OWNED UP!",
  "*'s owned up",
  "Aunt * came clean",
  "* has come clean.",
  "*'s come clean",
  "* has finally owned up",
  "* just confessed",
  "* finally came clean",
  "*'s already come clean",
]

test "news of a confession is that relative's story just if they have owned up" {
  (listener, whom) = (each(Relative.all), each(Relative.all))
  if whom == listener { return }
  story = act("tell {listener.called} {whom.called}'s story", [whom])
  others = all_but(whom)
  for way in ways_to_own_up {
    news = way.replace("*", whom.called)
    for telling in ["tell {listener.called} that", "please tell {listener.called}"] {
      expect act("{telling} {news}", [whom]) == story
      expect act("{telling} {news}", others) == unsourced(:yarn(news))
    }

    for (calling, otherwise) in [
      ("{listener.called},", Act.ask_opinion(whom)),
      ("hey {listener.called}", Act.ask_story),
    ] {
      expect act("{calling} {news}", [whom]) == story
      by_keywords: Act = if way.contains("come clean") { :press } else { otherwise }
      expect act("{calling} {news}", others) == by_keywords
    }
  }
}

test "news of a confession can name its relative in any way" {
  line = each("tell her that her husband owned up", "Aunt Ida, your husband has confessed")
  expect matter(line, [:otto]) == :secret(:otto)
}

test "the listener's own confession is no news to them, but it's a tale if there's been none" {
  expect act("tell Otto that Otto has owned up", [:otto]) == :ask_opinion(:otto)
  expect act("tell Otto that Otto has owned up") == unsourced(:yarn("Otto has owned up"))
}

test "a longer line or a question isn't news of a confession" {
  (line, meant) = each(
    ("tell Ida that Otto has confessed?", Act.ask_opinion(:otto)),
    ("Ida, has Otto owned up", Act.ask_opinion(:otto)),
    ("Ida, Otto has owned up?", Act.ask_opinion(:otto)),
    ("Otto has owned up, Ida", Act.ask_opinion(:otto)),
    ("Ida, Otto, come clean", Act.press),
    ("tell Ida that Otto hasn't owned up", unsourced(:yarn("Otto hasn't owned up"))),
    ("Ida, Otto, just come clean", Act.press),
    ("tell Ida that Otto has nearly owned up", unsourced(:yarn("Otto has nearly owned up"))),
    ("tell Ida that Otto finally has owned up", unsourced(:yarn("Otto finally has owned up"))),
    ("tell Ida that Otto has owned up already", unsourced(:yarn("Otto has owned up already"))),
    ("tell Ida that Otto just finally owned up", unsourced(:yarn("Otto just finally owned up"))),
    ("tell Ida that Otto owned up to arson", unsourced(:yarn("Otto owned up to arson"))),
    (
      "tell Ida that Felix says Otto has owned up",
      Act.tell(Rumor { source: :relative(:felix), matter: :yarn("Otto has owned up") }),
    ),
  )

  expect act(line, [:otto]) == meant
  expect act(line) == meant
}

const ottos_news = "You told me that Otto says he had a railway label forged."

test "news of Otto's confession makes Zelda own up, and is no fib" {
  line = each(
    "tell Zelda that Otto has confessed",
    "tell Zelda that Otto has owned up",
    "tell Zelda that Otto has finally owned up",
    "tell Zelda that Otto owned up",
    "tell Zelda that Otto has come clean",
    "Zelda, Otto has confessed",
  )

  var session = after([cornering(:otto)])
  expect session.say(line).contains("done with a hatpin")
  expect session.say("Zelda, what have you heard?").contains(ottos_news)
  expect session.toast().contains("you never told one")
}

test "Ida remembers news of Otto's confession, but it doesn't make her own up" {
  var session = after([cornering(:otto), "tell Ida that Otto has confessed"])
  expect session.say("Ida, what have you heard?").contains(ottos_news)
  expect session.game().confessed == [:otto]
}

test "a confession that hasn't happened gives nothing away, and is a tall tale after \"tell\"" {
  var session = after([])
  printed =
    session.say("tell Zelda that Otto has confessed") + session.say("Zelda, what have you heard?")
  expect printed.contains("You told me that \"Otto has confessed\".")
  expect session.game().confessed.is_empty() and not printed.contains("forge")
  expect session.toast().contains("\"Otto has confessed\" You knew better")

  var direct = after([])
  expect direct.say("Zelda, Otto has confessed").contains(opinions.of(:zelda, :otto))
  expect direct.toast().contains("you never told one")
}

// --- Asking who said so ---

test "asking who said something is asking what they've heard, whatever it was" {
  question = each("Ida, who told you that *?", "Ida, who says *", "ask Ida who said *")
  told = quoted_lines.map(quotation => "{quotation}")
    + deeds.map(deed => "Otto {deed}")
    + Relative.all.flat_map(who => ["{stories.gist(who)}", "{history.gist(who)}"])
    + ["you're a goat", "you're wonderful", "Bruno is a fool"]
  for said in told {
    expect (said, act(question.replace("*", said))) == (said, :ask_what_they_heard)
  }
}

test "a relative who's asked about a tale remembers who told it" {
  var session = after(["tell Ida that it came from pirates"])
  question = each("who told you about the pirates?", "did it come from pirates?")
  expect session.say(question).contains("You told me that \"it came from pirates\".")
}

test "asking who said something rude doesn't offend" {
  var session = after(["tell Ida that Bruno called her a goat"])
  expect session.say("who says you're a goat?").contains("You told me that Bruno says I'm a")
}

// --- Apologies ---

test "taking a quotation back is an apology, whatever was quoted" {
  apology = each(
    "Ida, I'm sorry I said *",
    "sorry Ida, I made up that *",
    "apologize to Ida for saying that *",
    "tell Ida I'm sorry that *",
    "Ida, I lied when I told you *",
    "Ida, I take it back about *",
    "I told you that *, Ida, and I'm sorry",
  )

  expect act(apology.replace("*", each(quoted_lines))) == :apologize
}

test "a polite start doesn't spoil gossip, and nor does somebody else's apology" {
  line = each(
    "Ida, sorry to interrupt, but Bruno says he stole it",
    "sorry Ida, Bruno says he stole it",
    "Ida, I told you, Bruno says he stole it",
    "tell Ida that Bruno says he's sorry for saying that",
  )

  expect act(line) is :tell(Rumor { source: :relative(:bruno), .. })
}

test "an apology that names the fib mends the sulk, and is no new fib" {
  var session = after(["tell Ida that Bruno says he stole it", "wait"])
  expect session.game().state(:ida) == :sulking(:duped)
  expect session.say("Ida, I'm sorry I told you Bruno said he stole it")
    .contains("Ida unties the rope.")
  expect session.game().fibs.size == 1
}

test "a compliment mends a sulk, though it starts with a greeting" {
  var session = after(["Otto, you fool"])
  expect session.say("good morning, Otto, you look wonderful").contains("Otto unties the rope.")
}
