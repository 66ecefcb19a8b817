// Boils a line down to the points that it makes, so that a quotation can be held against its
// source.
import ./negation
import ./overlap
import ./words { Vocabulary, Word }

// A word that means something, and whether it's negated.
pub data Point { key: Text, is_negated: Bool }

// `counts` is asked about each such word, by its position.
pub fn made_in(said: [Word], negations: Vocabulary, counts: fn(Int) -> Bool) -> List<Point> {
  var made = List<Point>()
  for at, word in said {
    if overlap.is_content(word) and counts(at) {
      made.push(Point { key: word.key, is_negated: negation.is_negated(said, at, negations) })
    }
  }

  made
}
