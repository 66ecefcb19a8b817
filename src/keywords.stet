// What a line means by its keywords alone.
import ./family { Relative }
import ./game { Act }
import ./gossip { Rumor }
import ./manners { Manner }
import ./overlap
import ./people
import ./stories
import ./tones
import ./vocabulary
import ./words { Word }

// `rumor` is the gossip that was found in the line.
pub fn act_of(body: [Word], listener: Relative, manner: Manner, take rumor: Rumor?) -> Act {
  act = match take rumor {
    some(found) => act_of_rumor(body, listener, manner, found)
    none => plain_act(body, listener)
  }

  match act {
    :insult | :flatter(_) => opinion_of_listener(body, listener, manner) else :ask_story
    :tell(_) if manner.is_question() and not speaks_of_listener(body) => :ask_story
    else => act
  }
}

fn act_of_rumor(body: [Word], listener: Relative, manner: Manner, take rumor: Rumor) -> Act {
  if rumor.source is :nobody {
    if rumor.matter == :abuse(listener) { return :insult }
    if rumor.matter == :praise(listener) and tones.found_in(body) is some((_, :kind(compliment))) {
      return :flatter(compliment)
    }
  }

  if manner is :statement { return :tell(rumor) }
  match rumor.matter {
    :praise(whom) | :abuse(whom) if rumor.source is :nobody => :ask_opinion(whom)
    else => :ask_about(rumor.matter)
  }
}

// For a line with no gossip in it. The first that fits wins.
fn plain_act(body: [Word], listener: Relative) -> Act {
  if words.has(body, vocabulary.contradictions) {
    return :tell(Rumor { source: :nobody, matter: :denial(listener) })
  }

  if words.has(body, vocabulary.pressing) { return :press }
  if words.has(body, vocabulary.asking_for_news) { return :ask_what_they_heard }

  mentioned = body.filter_map(word => people.meant_by(word, listener)).first()
  if mentioned is some(whom) and words.has(body, "about, think of") { return :ask_opinion(whom) }
  if words.has(body, vocabulary.old_days) { return :recall_old_days }
  if words.has(body, vocabulary.hushing) {
    return if words.has(body, vocabulary.negations) { :ask_story } else { :hush }
  }

  if words.has(body, vocabulary.orders) { return :order_to_pull }
  if words.are(body, vocabulary.attention) or words.has(body, vocabulary.story) {
    return :ask_story
  }

  if mentioned is some(whom) { return :ask_opinion(whom) }
  if words.has(body, "yourself, who are you") { return :ask_opinion(listener) }
  if body.any(word => people.is_grandfather(word, listener)) { return :ask_about_grandfather }

  details = overlap.details_of(body)
  if overlap.count_in(details, stories.script(listener)) > 0 { return :ask_story }
  :mumble((details.max_by(word => word.key.size) else body.last())?.key else "")
}

// Returns none if the praise or abuse in a line only sounds as if it were meant for its listener.
fn opinion_of_listener(body: [Word], listener: Relative, manner: Manner) -> Act? {
  if manner is :open_question { return none }

  meant = without_sympathy(body, listener)
  (at, tone) = try tones.found_in(meant)
  is_about_story = manner is :question or people.ends_on_another(body[..at], listener)
  if is_about_story and not speaks_of_listener(body) { return none }
  if tones.subject_of(body, at, listener, :nobody) != listener { return none }
  match tone {
    :rude => :insult
    :kind(compliment) => :flatter(compliment)
  }
}

// Blanks out an "awful" that comes before any word for the listener. The praise there goes with it,
// or "pretty awful" would flatter.
fn without_sympathy(body: [Word], listener: Relative) -> List<Word> {
  end = people.first_mention(body, listener) else body.size
  if not words.has(body[..end], vocabulary.dismay) { return body }
  words.blank_out(body[..end], "{vocabulary.dismay}, {vocabulary.praise}") + body[end..]
}

pub fn speaks_of_listener(body: [Word]) -> Bool {
  words.has(body, vocabulary.you)
    and words.has(words.blank_out(body, vocabulary.asking), vocabulary.you)
}
