// Recognizes what the player says that somebody is or did, which may be a tall tale.
import ./family { Relative }
import ./gossip { Matter, Rumor }
import ./lore
import ./matters
import ./overlap
import ./people
import ./quotations
import ./stories
import ./tones
import ./vocabulary
import ./words { Word }

// A tall tale in nobody's name, in just these words.
pub fn tall(told: [Word]) -> Rumor {
  Rumor { source: :nobody, matter: :yarn(words.as_typed(told)) }
}

// Reads "Otto is having an affair" as a tall tale, and "Bruno was under the table" as his own
// story. Returns none if it isn't about another relative, or if its keywords mean what they seem
// to.
pub fn about_a_relative(told: [Word], listener: Relative, confessed: [Relative]) -> Rumor? {
  (whom, from_name) = try people.subject(told, listener)
  deed = from_name[1..]
  if people.third_party(from_name[0], listener) is none
      or quotations.attribution(told, listener) is not none
      or not is_deed(deed, listener) {
    return none
  }

  own = own_deed(from_name, listener, whom, confessed)
  is_own_story =
    own is not none or words.find(deed, vocabulary.witnessing) == 0 or words.has(deed, "it, piano")
  is_history = matters.mentions_grandfather(deed, listener) or words.has(deed, "it was, piano was")
  match matters.found_in(from_name, listener, :nobody) {
    some(:praise(_) | :abuse(_)) => none
    some(:secret(witness)) if witness == whom or is_history => none
    some(:version(whose) | :denial(whose)) if whose == whom and is_own_story => none
    some(:version(whose)) if states_version(deed, listener, whose) => none
    none if own is some(matter) => Rumor { source: :relative(whom), matter }
    else => tall(told)
  }
}

// Whether the words after a name say something of that relative. They don't in "Bruno's story" or
// "Bruno's father won it".
fn is_deed(rest: [Word], listener: Relative) -> Bool {
  first = words.skip(rest, "old, own").first() else return false
  not first.is_in("{vocabulary.accounts}, opinion, news")
    and not people.is_grandfather(first, listener)
}

// Whether a version is there in so many words, as in "Otto is sure that he stole it".
fn states_version(said: [Word], listener: Relative, whose: Relative) -> Bool {
  at = words.find(said, vocabulary.version(whose)) else return false
  words.has(said, stories.gist(whose))
    or (matters.mentions_grandfather(said[..at].last_items(1), listener)
      and words.find(said[at + 1..], "it, the piano") == 0)
}

// The account of their own that a relative's deed comes from. One word after "is" isn't enough, or
// "Felix is married" would come from "I nearly married, once".
fn own_deed(
  from_name: [Word],
  listener: Relative,
  whose: Relative,
  confessed: [Relative],
) -> Matter? {
  deed = from_name[1..]
  if words.has(deed, vocabulary.negations) or words.has(deed, vocabulary.tall_tales) { return none }
  is_present = from_name[0].is_possessive or words.is_at(deed, 0, "is")
  if is_present and overlap.content_of(deed).size < 2 { return none }
  matters.retold(
    words.skip(deed, vocabulary.witnessing),
    listener,
    whose,
    confessed,
    overlap.content_of,
  )
}

// Reads "Grandfather found it in a ditch" as a tall tale. Returns none if it isn't about him, or if
// it quotes somebody, has praise in it or repeats what the game says of him.
pub fn about_grandfather(told: [Word], listener: Relative) -> Rumor? {
  deed = try people.after_grandfather(told, listener)
  if not is_deed(deed, listener)
      or lore.has_most_of(overlap.content_of(deed))
      or tones.has_praise(deed) {
    return none
  }

  // `attribution` needs a name, so it misses "he says". "He saw a walrus" is only something he did.
  verb = words.skip(deed, vocabulary.before_verbs)
  is_his_word = words.is_at(verb, 0, vocabulary.saying) and not words.is_at(verb, 0, "saw")
  if is_his_word or quotations.attribution(told, listener) is not none { return none }
  tall(told)
}

// The relative of whom the words say only that they've owned up.
pub fn said_to_have_owned_up(said: [Word], listener: Relative) -> Relative? {
  (whom, from_name) = try people.subject(said, listener)
  deed = from_name[1..]

  // As in "Otto, come clean" or "Otto, just come clean".
  is_order = from_name[0].ends_clause and words.is_at(after_adverb(deed), 0, "come")
  if is_order { return none }
  if words.are(after_adverb(words.skip(deed, "has")), vocabulary.owning_up) { whom } else { none }
}

fn after_adverb(deed: [Word]) -> [Word] {
  if words.is_at(deed, 0, vocabulary.before_owning_up) { deed[1..] } else { deed }
}
