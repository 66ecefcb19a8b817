// Works out whether a word is negated.
import ./family { Relative }
import ./people
import ./vocabulary
import ./words { Vocabulary, Word }

// There are two ways: "he didn't steal it" and "he was no thief". The second only works on a word
// of a version.
pub fn is_negated(body: [Word], at: Int, negations: Vocabulary = vocabulary.negations) -> Bool {
  follows_not(body, at, negations) or (follows_no(body, at) and begins_a_version(body, at))
}

// Whether a "not" comes shortly before that position, in the same clause. The one in "aren't you
// clever" doesn't count.
fn follows_not(body: [Word], at: Int, negations: Vocabulary) -> Bool {
  for before in reverse max(at - 4, 0)..at {
    if body[before].ends_clause or body[before].is_in(vocabulary.comparisons) { return false }
    if body[before].is_in(negations) {
      return not (words.is_at(body, before + 1, "you") or starts_a_question(body, before))
    }
  }

  false
}

// As "wasn't" does in "wasn't he a horse?", which denies nothing.
fn starts_a_question(body: [Word], at: Int) -> Bool {
  subject = body.get(at + 1) else return false
  body[at].is_in(vocabulary.question_starts)
    and (at == 0 or body[at - 1].ends_clause or body[at - 1].is_in(vocabulary.openers))
    and (subject.is_in("he, she, it, that") or people.is_grandfather_to_all(subject))
}

// Whether "no" or "no one" comes straight before that position. "No," doesn't count.
fn follows_no(body: [Word], at: Int) -> Bool {
  ending = body[..at].last_items(if words.is_at(body, at - 1, "one") { 2 } else { 1 })
  words.are(ending, "no, nobody, no one, noone") and not ending.any(word => word.ends_clause)
}

fn begins_a_version(body: [Word], at: Int) -> Bool {
  // No version has a longer phrase than this.
  opening = body[at..].first_items(2)
  Relative.all.any(whose => words.find(opening, vocabulary.version(whose)) == 0)
}
