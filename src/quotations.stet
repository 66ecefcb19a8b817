// Finds whom a line quotes, and which of its words are put in their mouth.
import ./false_words
import ./family { Relative }
import ./gossip { Source }
import ./people
import ./vocabulary
import ./words { Word }

pub data Attribution {
  source: Source,
  name_at: Int,
  lead: [Word],            // The line as far as their name, unless that's what is quoted.
  said: [Word],            // The words that are put in their mouth.
  kept: [Word],            // The same, as a fair quotation is remembered, which is with any "saw".
  has_verb: Bool = false,  // One such as "says" or "saw".
}

pub fn attribution(body: [Word], listener: Relative) -> Attribution? {
  for at, word in body {
    source = people.third_party(word, listener) else continue
    lead = body[..at + 1]
    var verb = at + 1
    while words.is_at(body, verb, vocabulary.before_verbs) { verb += 1 }
    if words.is_at(body, verb, vocabulary.saying) {
      is_to_me = body[verb].is_in("told, tells, telling") and words.is_at(body, verb + 1, "me")
      said = words.after_that(body[if is_to_me { verb + 2 } else { verb + 1 }..])
      kept = if body[verb].key == "saw" { body[verb..] } else { said }
      return Attribution { source, name_at: at, lead, said, kept, has_verb: true }
    }

    if source is :relative(_) and words.is_at(body, verb, vocabulary.feeling) {
      return Attribution { source, name_at: at, lead, said: body[verb..], kept: body[verb..] }
    }

    near = max(at - 3, 0)
    if words.find(body[near..at], "according to, heard from, hear from") is some(offset) {
      before = body[..near + offset]
      if at + 1 == body.size {
        return Attribution { source, name_at: at, lead: [], said: before, kept: before }
      }

      said = words.after_that(body[at + 1..])
      return Attribution { source, name_at: at, lead, said, kept: said }
    }
  }

  none
}

// Whether words such as "you said" or "Greta always says" come before any that make the listener's
// own version false. The line still has the name that it was addressed by.
pub fn quotes_listener(line: [Word], listener: Relative) -> Bool {
  for at, word in line {
    is_listener = word.is_in("you, youre, youve") or people.meant_by(word, listener) == listener
    if not is_listener or word.ends_clause { continue }
    verb = words.skip(line[at + 1..], "{vocabulary.before_verbs}, have, are, were, did, keep")
    if words.is_at(verb, 0, vocabulary.saying) or words.are(verb.first_items(3), "used to say") {
      return not false_words.are_in(line[..at], listener, listener)
    }
  }

  false
}

// Whether the player brings a quotation up only to withdraw it, as in "sorry I said Bruno says so".
pub fn is_taken_back(body: [Word], listener: Relative) -> Bool {
  at = words.find(body, vocabulary.retractions) else return false
  body[..at].all(word => people.person(word, listener) is none)
}
