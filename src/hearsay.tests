// What the family takes a line to have said, over whole families of lines.
import ./game { Remark }
import ./helpers { act, from_bruno, matter, phrases_in, sentences_in, to_ida, unsourced }
import ./remarks { Context }
import ./session { after }

// --- Whoppers ---

test "a tall tale is still one beside any version" {
  whose = each(Relative.all)
  telling = "tell {whose.neighbor().called} that"
  for phrase in phrases_in(vocabulary.tall_tales) {
    told = "{stories.gist(whose)} with {phrase}"
    expect act("{telling} {told}") == unsourced(:yarn(told))
    expect act("{telling} {whose.called} says {told}")
      == :tell(Rumor { source: :relative(whose), matter: :yarn(told) })
  }
}

test "no sentence of a relative's own passes a whopper off as their version or chapter" {
  who = each(Relative.all)
  for sentence in sentences_in("{stories.script(who)}. {history.confession(who)}") {
    line = "tell {who.neighbor().called} that {who.called} says {sentence} with the Pope"
    expect matter(line, [who]) is some(:yarn(_) | :praise(_) | :abuse(_))
  }
}

test "a whopper is kept in its own words, however it's brought up" {
  (before, told, after) = each(
    ("tell Ida that", "Bruno won it from the Pope", ""),
    ("tell Ida that", "Bruno was under the table with a mermaid", ""),
    ("tell Ida that", "Bruno's story is that he won it in a duel", ""),
    ("tell Ida that", "he won it in a duel", "according to Bruno"),
    ("tell Ida that", "he won it in a duel, Bruno says", ""),
    ("tell Ida that Grandfather says", "he stole it from pirates", ""),
    ("Ida, guess what, Bruno says", "a spy won it", ""),
    ("tell Ida that Felix says", "Otto is having an affair", ""),
    ("tell Ida that Greta says that", "Bruno stole her hat", ""),
  )

  expect matter("{before} {told} {after}") == :yarn(told)
}

// Bruno only speaks of queens when he owns up.
expect matter("Ida, Bruno says he lost it to a queen", [:bruno]) == :secret(:bruno)
expect matter("Ida, Bruno says he lost it to a queen") == :yarn("he lost it to a queen")
expect matter("Felix, was he a circus horse?") == :secret(:felix)
expect matter("Ida, Bruno says you're a handsome devil") == :praise(:ida)

// --- The words of a tale ---

// Each takes its own path, or begins with a word that could be mistaken for a lead-in.
const yarns: List<Str> = [
  "it came from pirates",
  "he won it in a duel",
  "Grandfather built it himself",
  "Grandfather found it in a ditch",
  "Otto is having an affair",
  "me and the Pope carried it",
  "that's a pirate's piano",
]

test "a tale is kept and quoted whole, with no more, however the telling begins" {
  (opener, listener) = (each("", "please", "and now"), each("Ida", "Aunt Ida", "her"))
  (that, tale) = (each("", "that"), each(yarns))
  expect remarks.read("{opener} tell {listener} {that} {tale}", Context { facing: :ida })
    == :remark(Remark { listener: :ida, act: unsourced(:yarn(tale)), quote: tale })
}

expect act("tell Ida that that piano is haunted") == unsourced(:yarn("that piano is haunted"))

test "a tale that's put in somebody's mouth is kept whole" {
  (saying, tale) = (each("says", "says that", "told me that"), each(yarns))
  expect matter("tell Ida that Zelda {saying} {tale}") == :yarn(tale)
}

test "no name is cut out of a tale, even one that's taken for the listener's" {
  (before, tale) = each(
    ("", "pirates kidnapped Otto"),
    ("", "Grandfather sold Uncle Otto to pirates"),
    ("Bruno says", "Otto is a pirate"),
    ("Otto,", "pirates kidnapped Otto"),
    ("well Otto,", "it came from pirates"),
  )

  expect matter("{before} {tale}") == :yarn(tale)
}

expect matter("Bruno says Otto is a spy") == :yarn("Otto is a spy")

test "every whopper can be put in anybody's mouth" {
  source = each("Felix", "Grandfather")
  for phrase in phrases_in(vocabulary.tall_tales) {
    expect matter("tell Ida that {source} says he was a {phrase}") == :yarn("he was a {phrase}")
  }
}

test "a tale is recalled and quoted without the words that led up to it" {
  tale = "Grandfather built it himself"
  var session = after(["please tell Ida that {tale}"])
  expect session.say("what have you heard?").contains("You told me that \"{tale}\".")
  expect session.toast().contains("and I quote, \"{tale}\"")
}

// --- Quoting a relative ---

test "Bruno's version can be passed on as his in many ways" {
  typed = each(
    "tell Aunt Ida that her brother says it was won at cards",
    "Ida, your brother has been saying Grandfather won it gambling",
    "Ida, did you know that Bruno reckons it was poker?",
    "according to Uncle Bruno it was cards, Ida",
    "Ida, Bruno says he didn't save up, he won it",
    "tell Ida Bruno's story",
    "tell Ida what Bruno said",
    "tell Ida that Bruno says he was under the table",
  )

  expect to_ida(typed) == from_bruno(:version(:bruno))
}

expect to_ida("tell Ida Bruno says it was stolen") == from_bruno(:version(:greta))
expect to_ida("tell Ida Bruno says he never saved a penny") == from_bruno(:denial(:ida))
expect to_ida("tell Ida that Bruno called her a goat") == from_bruno(:abuse(:ida))
expect to_ida("Ida, Bruno adores you") == from_bruno(:praise(:ida))
expect to_ida("Ida, Bruno says he's sorry") == from_bruno(:praise(:ida))
expect to_ida("Ida, Bruno hates Greta") == from_bruno(:abuse(:greta))
expect to_ida("Ida, Bruno says that it's full of bees") == from_bruno(:yarn("it's full of bees"))
expect to_ida("tell Ida that it came from pirates") == unsourced(:yarn("it came from pirates"))
expect to_ida("tell Ida he fished it out of the river") == unsourced(:version(:zelda))
expect to_ida("Ida, you're right, her husband is a bore") == unsourced(:abuse(:otto))
expect to_ida("Ida, Greta's story is nonsense") == unsourced(:denial(:greta))
expect to_ida("Ida, you're smarter than Bruno") == :flatter("smarter")

expect to_ida("Ida, Grandfather says you're his favorite")
  == :tell(Rumor { source: :grandfather, matter: :praise(:ida) })

test "once Bruno has owned up, what he said is his secret" {
  typed = each("tell Ida what Bruno said", "tell Ida Bruno's secret", "Ida, Bruno says he cried")
  expect to_ida(typed, Context { facing: :otto, confessed: [:bruno] })
    == from_bruno(:secret(:bruno))
}

test "a whopper isn't a fair quotation" {
  whopper = "he won it from the Pope in a duel"
  var session = after(["tell Ida that Bruno says {whopper}"])
  expect session.say("wait").contains("Have you been saying that \"{whopper}\"? BRUNO: Never!")
  expect session.game().state(:ida) == :sulking(:duped)
  expect session.toast().contains("\"Bruno says {whopper}\" Not a word of which was ever said.")

  var honest = after(["tell Ida that Bruno says he won it in a game"])
  expect honest.toast().contains("you never told one")
}
