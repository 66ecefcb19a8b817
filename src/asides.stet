// Recognizes a quotation of something that a relative has said in passing, which is no fib.
import ./family { Relative }
import ./gossip { Matter, Rumor }
import ./opinions
import ./page { Speech }
import ./people
import ./points { Point }
import ./quotations { Attribution }
import ./vocabulary
import ./words { Word }

// Corrects a rumor that was read by its keywords, if its source really did say those words.
pub fn as_spoken(take rumor: Rumor, body: [Word], listener: Relative, speeches: [Speech]) -> Rumor {
  some(Attribution { source: :relative(speaker), said, kept, .. }) =
    quotations.attribution(body, listener) else return rumor
  needed = words_needed(rumor.matter, said, speaker, listener) else return rumor
  named = said.filter_map(word => people.meant_by(word, listener))
  quoted =
    points.made_in(said, vocabulary.negations, at => people.person(said[at], listener) is none)
  if quoted.size < needed { return rumor }

  speech = speeches.first_where(speech => {
    speech.speaker == speaker and has_all(speech, quoted, named)
  }) else return rumor

  matter: Matter = match subject_of(speech) {
    some(whom) if opinions.is_fond(speaker, whom) => :praise(whom)
    some(whom) => :abuse(whom)
    none => :aside(speaker, words.as_typed(kept))
  }

  Rumor { source: :relative(speaker), matter }
}

// How many words have to come from one speech, or none if the keywords stand. A retort repeats the
// version that it scorns, as in "Out of the RIVER?", so that takes more.
fn words_needed(matter: Matter, said: [Word], speaker: Relative, listener: Relative) -> Int? {
  may_mean_listener = said.any(word => word.is_in(vocabulary.you) or people.fits(word, listener))
  match matter {
    :version(whose) | :secret(whose) if whose == speaker => none
    :version(_) | :denial(_) | :secret(_) => 3
    :praise(_) | :abuse(_) if may_mean_listener => none
    :praise(_) | :abuse(_) | :yarn(_) | :aside(_, _) => 2
  }
}

// Whether an aside was taken from one of these lines. It may have been told to anybody, so a word
// such as "brother" may be a name. A first "saw" is the player's word.
pub fn is_from(aside: Str, lines: [Str]) -> Bool {
  typed = words.split(aside)
  said = words.skip(typed, "saw")
  quoted = points.made_in(said, vocabulary.negations, at => not people.may_be_a_name(said[at]))
  lines.any(line => makes_all(words.split(line), quoted))
}

fn makes_all(spoken: [Word], quoted: [Point]) -> Bool {
  made = Set.of(points.made_in(spoken, vocabulary.negations, _ => true))
  quoted.all(point => made.has(point))
}

fn has_all(speech: Speech, quoted: [Point], named: [Relative]) -> Bool {
  spoken = words.split(speech.text)
  makes_all(spoken, quoted) and named.all(who => {
    who == subject_of(speech) or spoken.any(word => people.meant_by(word, speech.speaker) == who)
  })
}

// Whom a speech is an opinion of, if it is one.
fn subject_of(speech: Speech) -> Relative? {
  Relative.all.first_where(whom => opinions.of(speech.speaker, whom) == speech.text)
}
