import ./session { after }

// From the mildest to the worst, as NOTES.md ranks them.
const ranked: List<Str> = [
  "you are magnificent",
  "Otto adores you",
  "it came from pirates",
  "Otto says it was stolen",
  "Otto hates you",
  "Grandfather says it was stolen",
]

type Rank = Int where 0 <= it < 6
type Ranks = List<Rank> where it.size <= 8

test "he quotes the first of the worst fibs, and no other" (ranks: Ranks) {
  set_time_limit(120s)
  told = List.filled_by(ranks.size, at => "{ranked[ranks[at]]} (no. {at})")
  var session = after([])
  for fib in told { _ = session.respond("tell Ida {fib}") }
  ending = session.toast()
  worst = ranks.max() else -1
  for at, fib in told {
    is_first_of_worst = ranks[at] == worst and not ranks[..at].has(ranks[at])
    expect ending.contains("You said to Ida, and I quote, \"{fib}\"") == is_first_of_worst
  }

  expect ending.contains("you never told one") == ranks.is_empty()
}

test "he quotes a fib with its figures and punctuation" {
  fib = "Otto says it cost $1,000 & a kiss -- or 2 + 2...so there :)"
  expect after(["tell Ida that {fib}"]).toast().contains("and I quote, \"{fib}\"")
}
