// Finds which chapter, version or opinion some words tell.
import ./family { Relative }
import ./gossip { Matter, Source }
import ./history
import ./negation
import ./overlap
import ./people
import ./stories
import ./tones
import ./vocabulary
import ./words { Word }

// A chapter comes first, then a version or its denial, and then praise or abuse.
pub fn found_in(body: [Word], listener: Relative, source: Source) -> Matter? {
  clues = without_small_talk(body, listener)
  if secret_in(clues, listener, source) is some(witness) { return :secret(witness) }
  if version_in(clues, source) is some(matter) { return matter }

  (at, tone) = try tones.found_in(body)
  whom = try tones.subject_of(body, at, listener, source)
  if tone is :rude { :abuse(whom) } else { :praise(whom) }
}

pub fn has_a_chapter(body: [Word], listener: Relative) -> Bool {
  secret_in(without_small_talk(body, listener), listener, :nobody) is not none
}

// Blanks out the phrases that only happen to share a word with a chapter.
fn without_small_talk(body: [Word], listener: Relative) -> List<Word> {
  literal = words.blank_out(body, vocabulary.stock_phrases)
  rest = words.blank_out(literal, vocabulary.everyday)
  is_history = mentions_grandfather(rest, listener) or words.has(rest, vocabulary.props)
  if is_history { literal } else { rest }
}

pub fn mentions_grandfather(body: [Word], listener: Relative) -> Bool {
  words.has(body, "he, hed, him") or body.any(word => people.is_grandfather(word, listener))
}

// Of several secrets, the source's own comes first, and then one that would jog the listener.
fn secret_in(body: [Word], listener: Relative, source: Source) -> Relative? {
  mentioned = Relative.all.filter(witness => {
    words.find(body, vocabulary.secret(witness)) is some(at) and not negation.is_negated(body, at)
  })

  mentioned.min_by(
    witness => (source != :relative(witness), witness != history.jogged_by(listener))
  )
}

// Of several versions, one that's affirmed comes first, and then the source's own.
fn version_in(body: [Word], source: Source) -> Matter? {
  mentions = Relative.all.filter_map(whose => {
    at = try words.find(body, vocabulary.version(whose))
    (negation.is_negated(body, at), source != :relative(whose), at, whose)
  })

  (is_denied, _, _, whose) = try mentions.min_by(mention => (mention.0, mention.1, mention.2))
  if is_denied { :denial(whose) } else { :version(whose) }
}

// The account that most of the details come from, if it's one that this relative has given. `pick`
// says which words are details.
pub fn retold(
  said: [Word],
  listener: Relative,
  whose: Relative,
  confessed: [Relative],
  pick: fn([Word]) -> List<Word>,
) -> Matter? {
  half = pick(said).size / 2
  details = pick(without_small_talk(said, listener))
  if confessed.has(whose)
      and overlap.count_in(details, history.confession(whose)) > half
      and not may_be_a_version(said, whose) {
    return :secret(whose)
  }

  if overlap.count_in(details, stories.script(whose)) > half { :version(whose) } else { none }
}

// A confession shares words with the version that it overturns, as in "He didn't win it, he lost it
// at cards", so those words alone don't show that it's the confession that's being retold.
fn may_be_a_version(said: [Word], whose: Relative) -> Bool {
  (content, confession) = (overlap.content_of(said), history.confession(whose))
  overlap.count_in(content, stories.script(whose)) >= overlap.count_in(content, confession)
    or Relative.all.any(teller => overlap.adds_to(confession, said, vocabulary.version(teller)))
}
