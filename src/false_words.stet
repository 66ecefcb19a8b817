// Finds the words that make a version false, which decide whether telling it is a fib.
import ./family { Relative }
import ./people
import ./vocabulary
import ./words { Word }

// A version's other keywords, such as the crowbar and the eel, are part of the true history too.
pub fn are_in(line: [Word], listener: Relative, whose: Relative) -> Bool {
  match whose {
    :ida => words.has(line, "saved") and words.has(line, "bought")
    :bruno => says_he_won(line, listener)
    :felix => words.has(line, "gift, present, love token, affair, romance, lover, mistress")
    :greta => line.any(word => word.is_in(vocabulary.thieving) and not word.is_in("stealth*"))
    :zelda => words.has(line, "fished, fishing")
    :otto => words.has(line, "mistake, bishop")
  }
}

// It's true that the lady won.
fn says_he_won(line: [Word], listener: Relative) -> Bool {
  for at, word in line {
    if not words.is_at(line, at + 1, "won") { continue }
    if word.is_in("he, was") or people.is_grandfather(word, listener) { return true }
  }

  false
}
