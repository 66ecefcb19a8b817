import ./session { Playthrough, after }

// From the mildest to the worst, as NOTES.md ranks them.
const ranked: List<Str> = [
  "you are magnificent",
  "Otto adores you",
  "it came from pirates",
  "Otto says it was stolen",
  "Otto hates you",
  "Grandfather says it was stolen",
]

type Rank = Int where 0 <= it < 6
type Ranks = List<Rank> where it.size <= 8

test "Grandfather quotes the first of the worst fibs, and no other" (ranks: Ranks) {
  set_time_limit(120s)
  told = List.filled_by(ranks.size, at => "{ranked[ranks[at]]} (no. {at})")
  var session = after([])
  for fib in told { _ = session.respond("tell Ida {fib}") }
  ending = session.toast()
  worst = ranks.max() else -1
  for at, fib in told {
    is_first_of_worst = ranks[at] == worst and not ranks[..at].has(ranks[at])
    expect ending.contains("You said to Ida, and I quote, \"{fib}\"") == is_first_of_worst
  }

  expect ending.contains("you never told one") == ranks.is_empty()
}

test "Grandfather quotes a fib with its figures and punctuation" {
  fib = "Otto says it cost $1,000 & a kiss -- or 2 + 2...so there :)"
  expect after(["tell Ida that {fib}"]).toast().contains("and I quote, \"{fib}\"")
}

test "five rounds of apologies get the piano up, past the neighbors, to a quiet landing" {
  var session = after([])
  answers = List.filled(5, Relative.all)
    .flat_map(round => round.map(who => session.say("sorry, {who.called}")))
  expect answers.any(answer => answer.contains("First floor! Mrs. Okafor"))
  expect answers.any(answer => answer.contains("twins hold up a four and a six"))

  zeldas = answers[answers.size - 2]
  expect zeldas.contains("The piano bumps the sill, and the lid flies open.")
  expect zeldas.count(" * ") == 5 and zeldas.contains("The piano hangs at Grandfather's window.")

  ending = session.say("bring it in")
  expect ending.contains("It touches down without a sound")
  expect ending.contains("You didn't get a word of that out of them")
  expect ending.contains("He lifts the lid") and not session.game().lid.fallen.has(:gallery)
}

test "Grandfather quotes the worst fib" {
  var session = Playthrough.new(1)
  _ = session.say("Ida, you are wise")
  _ = session.say("tell Zelda that Otto called her a \u{7}Wicked Old Bat!")
  _ = session.say("tell Felix it came from pirates")
  expect session.toast()
    .contains("You said to Zelda, and I quote, \"Otto called her a Wicked Old Bat!\" Wicked.")
}

test "words in Grandfather's mouth are worse than a tale about him" {
  quotation = "Grandfather says he was a lion tamer"
  var session =
    after(["tell Ida that Grandfather found it in a ditch", "tell Felix that {quotation}"])
  expect session.toast().contains("\"{quotation}\" Did I, now?")
}
