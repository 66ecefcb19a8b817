// Finds the praise or abuse in a line, and works out whom it's about.
import ./family { Relative }
import ./gossip { Source }
import ./negation
import ./people
import ./quotations { Attribution }
import ./vocabulary
import ./words { Word }

pub type Tone = kind(compliment: Text) | rude

// The praise or abuse in a remark, and where it is.
pub fn found_in(body: [Word]) -> (Int, Tone)? {
  meant = words.blank_out(body, vocabulary.not_opinions)
  if words.find(meant, vocabulary.abuse) is some(at) {
    return (at, if negation.is_negated(body, at) { :kind("not {body[at].key}") } else { :rude })
  }

  at = try words.find(meant, vocabulary.praise)
  (at, if negation.is_negated(body, at) { :rude } else { :kind(body[at].key) })
}

// Unlike `found_in`, this finds praise that's negated, or beside abuse.
pub fn has_praise(said: [Word]) -> Bool {
  words.has(words.blank_out(said, vocabulary.not_opinions), vocabulary.praise)
}

// Whom the opinion at that position is about: the nearest person before it, or else after it, or
// else the listener. It's none for an opinion of Grandfather or the piano.
pub fn subject_of(body: [Word], at: Int, listener: Relative, source: Source) -> Relative? {
  var self_mentions = self_mentions_in(body, at, listener)
  for step in 0..body.size {
    place = if step < at { at - 1 - step } else { step }
    word = body[place]
    if word.is_in("you, youre, youve") { return listener }
    if word.key == "piano" { return none }

    // As in "Bruno says she is cleverer than Bruno".
    if people.fits(word, listener) { self_mentions.clear() }
    if source is :relative(speaker) {
      if self_mentions.has(place) { return speaker }

      // Somebody outside the six has to come first, unlike in "she is bossy, like her mother".
      if is_speakers_kin(body, place, listener, speaker) {
        whom = people.kin(speaker, word.key)
        if whom is not none or place < at { return whom }
      }
    }

    match people.person(word, listener) {
      some(named) if named == source => {}
      some(:relative(whom)) => return whom
      some(_) => return none
      none => {}
    }
  }

  listener
}

// Where a relative's quoted opinion, which is at that position, means that relative: by their name,
// or by a "he is" that fits them and has no word for the listener from there on.
fn self_mentions_in(body: [Word], at: Int, listener: Relative) -> Set<Int> {
  var places = Set<Int>()
  some(Attribution { source: :relative(speaker), name_at, .. }) =
    quotations.attribution(body, listener) else return places
  (start, end) = if name_at < at { (name_at + 1, body.size) } else { (0, name_at) }

  // In "he is proud of Otto", he only has the opinion.
  is_of_another = words.is_at(body, at, "{vocabulary.feeling}, proud")
    and body[at..end].any(word => {
      people.person(word, listener) is not none
        or people.is_kin_word(word)
        or may_be_listener(word, listener)
    })

  last_of_listener = body.find_last_where(word => may_be_listener(word, listener)) else -1
  for place in (if is_of_another { at } else { start })..end {
    if people.meant_by(body[place], listener) == speaker
        or (last_of_listener < place < at and is_he_is(body, place, speaker)) {
      places.add(place)
    }
  }

  places
}

fn may_be_listener(word: Word, listener: Relative) -> Bool {
  word.is_in(vocabulary.you)
    or people.fits(word, listener)
    or (word.key == "his" and people.fits(word.respelled("him"), listener))
    or people.meant_by(word, listener) == listener
}

// Whether a "he is" or "she is" that fits this relative begins at that position.
fn is_he_is(body: [Word], at: Int, who: Relative) -> Bool {
  people.is_pronoun_for(body[at], who)
    and (body[at].is_in("he's, hes, she's, shes")
      or (body[at].is_in("he, she") and words.is_at(body, at + 1, "is")))
}

// Whether a word is like the "mother" of "her mother", where the listener's isn't one of the six.
fn is_speakers_kin(body: [Word], at: Int, listener: Relative, speaker: Relative) -> Bool {
  if not people.is_kin_word(body[at]) or people.meant_by(body[at], listener) is not none {
    return false
  }

  adjectives = "own, {people.titles}, {vocabulary.praise}, {vocabulary.abuse}"
  owner = body[..at].last_where(word => not word.is_in(adjectives)) else return false
  owner.is_in("her, his, my")
    or (owner.is_possessive and people.meant_by(owner, listener) == speaker)
}
