// Tells a question from a statement or an exclamation.
import ./family { Relative }
import ./gossip { Rumor }
import ./hearsay
import ./people
import ./topics
import ./vocabulary
import ./words { Word }

// An exclamation starts like a question, as "what a nice hat" does, and gives an opinion. An open
// question begins with a word such as "what" or "how".
pub type Manner = statement | exclamation | question | open_question

pub fn Manner.is_question(self) -> Bool { self is :question | :open_question }

// `first_listener` is whom it was typed to, which differs from the address's only in a repeat.
pub fn of(typed: Str, first_listener: Relative, address: people.Address) -> Manner {
  if is_open_question(typed, address.body) { return :open_question }
  if requests_a_topic(address) or asks_if_they_knew_a_topic(address) { return :question }
  if brings_news(address.body, address.listener) { return :statement }

  // A question mark covers the line, unless news or an opinion follows, as in "Really? Nonsense!"
  if typed.cut_last('?') is (_, some(rest))
      and hearsay.rumor_in(
        people.as_said_to(rest, first_listener, address.listener),
        address.listener,
        [],
      ) is none {
    return :question
  }

  if address.told() is not none { return :statement }

  opening = words.skip(address.body, vocabulary.openers)
  if is_exclamation(opening) { return :exclamation }
  is_asking =
    words.is_at(opening, 0, vocabulary.question_starts) or words.has(opening, vocabulary.inquiries)
  if is_asking { :question } else { :statement }
}

// As "Otto, explain the handcart" and "talk to Zelda about the flood" do.
fn requests_a_topic(address: people.Address) -> Bool {
  at = address.name_at else 0
  (before, after) = (address.body[..at], address.body[at..])
  is_interview =
    words.are(before.last_items(2), "talk to") or words.are(before.last_items(1), "question")
  is_request = asks_to_explain(address.body)
    or asks_to_explain(after)
    or (is_interview and words.is_at(after, 0, "about"))
  is_request and topics.first_named(address.body) is not none
}

fn asks_to_explain(said: [Word]) -> Bool {
  words.is_at(words.skip(said, vocabulary.openers), 0, "explain, describe")
}

// As "did you know about the straw?" and "did you know the lady?" do. With more after it, "did you
// know the lady" brings news.
fn asks_if_they_knew_a_topic(address: people.Address) -> Bool {
  at = words.find(address.body, "did you know") else return false
  known = address.body[at + 3..]
  topic = topics.first_named(known) else return false
  if address.told() is not none { return false }
  words.is_at(known, 0, "about") or words.blank_out(known, topic.names).all(word => {
    word.key.is_empty()
      or word.is_in("the, in, madame")
      or people.meant_by(word, address.listener) == address.listener
  })
}

fn is_open_question(typed: Str, body: [Word]) -> Bool {
  opening = words.skip(body, vocabulary.before_open_questions)
  if not words.is_at(opening, 0, vocabulary.open_question_starts) { return false }
  if typed.has('?') or is_inverted(opening) { return true }
  not is_exclamation(opening) and not exclaims_at_listener(opening)
}

// No exclamation has its verb first, as "what's so good" and "what nonsense did you hear" do.
fn is_inverted(opening: [Word]) -> Bool {
  if opening[0].is_possessive { return true }

  at = words.find(opening, vocabulary.you) else return false
  at > 1 and opening[at - 1].is_in(vocabulary.question_starts) and not opening[at - 1].ends_clause
}

// As in "how clever you are today" or "how I love you". A question has its verb before the "you".
fn exclaims_at_listener(opening: [Word]) -> Bool {
  if not words.is_at(opening, 0, "how, what") { return false }

  rest = opening[1..]
  lead = rest[..words.find(rest, vocabulary.you) else return false]
  at = lead.find_where(word => word.key != "very" and not word.key.ends_with("ly")) else return true
  words.has(lead[..at + 1], "i, {vocabulary.praise}, {vocabulary.abuse}")
    and not words.has(lead, "{vocabulary.question_starts}, {vocabulary.saying}")
}

// A bare word of praise or abuse isn't news, as in "did you know it would smell?"
fn brings_news(body: [Word], listener: Relative) -> Bool {
  if not words.has(body, vocabulary.bringing_news) { return false }
  match hearsay.rumor_in(body, listener, []) {
    some(Rumor { source: :nobody, matter: :praise(whom) | :abuse(whom) }) => whom != listener
    else => true
  }
}

// "How good it was" is one, and "how good was it" isn't.
fn is_exclamation(opening: [Word]) -> Bool {
  if words.find(opening, vocabulary.exclamations) == 0 { return true }
  if not words.is_at(opening, 0, "how, what") { return false }

  rest = words.skip(opening[1..], "very, utterly, terribly")
  is_opinion = words.is_at(rest, 0, vocabulary.praise)
    or (opening[0].key == "how" and words.is_at(rest, 0, vocabulary.abuse))
  is_opinion and not words.has(rest[..rest.size - 1], vocabulary.question_starts)
}
