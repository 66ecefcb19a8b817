import ./session { Session }

// Gets the piano up, and returns the ending as one line of text.
fn ending_after(lines: [Text]) -> Text {
  var session = Session.new(1)
  for line in lines { _ = session.respond(line) }
  for _ in 0..12 {
    for who in Relative.all { _ = session.respond("sorry, {who.called}") }
  }

  session.respond("bring it in").join(" ").words().list().join(" ")
}

// From the mildest to the worst, as NOTES.md ranks them.
const ranked: List<Str> = [
  "you are magnificent",
  "Otto adores you",
  "it came from pirates",
  "Otto says it was stolen",
  "Otto hates you",
  "Grandfather says it was stolen",
]

type Rank = Int where 0 <= it < 6
type Ranks = List<Rank> where it.size <= 8

test "he quotes the first of the worst fibs, and no other" (ranks: Ranks) {
  set_time_limit(120s)
  told = List.filled_by(ranks.size, at => "{ranked[ranks[at]]} (no. {at})")
  ending = ending_after(told.map(fib => "tell Ida {fib}"))
  worst = ranks.max() else -1
  for at, fib in told {
    is_first_of_worst = ranks[at] == worst and not ranks[..at].has(ranks[at])
    expect ending.contains("You said to Ida, and I quote, \"{fib}\"") == is_first_of_worst
  }

  expect ending.contains("you never told one") == ranks.is_empty()
}

test "he quotes a fib with its figures and punctuation" {
  fib = "Otto says it cost $1,000 & a kiss -- or 2 + 2...so there :)"
  expect ending_after(["tell Ida that {fib}"]).contains("and I quote, \"{fib}\"")
}
