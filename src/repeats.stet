// Recognizes a repeat, such as "Greta, same question", and reads the last remark again for it.
import unicode
import ./family { Relative }
import ./game { Remark }
import ./manners
import ./meanings { Utterance }
import ./paper_mentions
import ./people { Address }
import ./remarks { Context }
import ./words { Vocabulary, Word }

// These stand alone, or have a name before or after.
const phrases: Vocabulary = """
  same question, the same question, same to you, again, and you, what about you, how about you
  """

// Whom the line says it again to, or none if it's no repeat.
pub fn listener_of(typed: Str, facing: Relative) -> Relative? {
  line = split(typed)
  if line.any(word => word.is_possessive) { return none }

  Address { listener, body, name_at } = people.address(line, facing)
  is_repeat = (words.are(body, phrases) and (name_at is none | some(0) or name_at == body.size))
    or (words.are(body, "too") and name_at == 0)
    or (words.are(body, "ask too, ask the same, ask the same question, tell the same")
      and name_at == 1)
    or (words.are(body, "same question for, the same question for") and name_at == body.size)
  if is_repeat { listener } else { none }
}

// Whether a repeat is put as a question.
pub fn is_question(typed: Str) -> Bool {
  typed.has('?') or words.has(split(typed), "question, what, how")
}

// Any mark parts two words here, as in "Greta--again", but "Greta's" is still a possessive.
fn split(typed: Str) -> List<Word> {
  pieces = unicode.split_where(typed, c => not words.is_spelled_with(c) and c is not '\'' | '’')
  words.split(pieces.join(" "))
}

// A remark as the player first made it, which a repeat says again.
pub data Said {
  typed: Text,
  listener: Relative,
  is_gossip: Bool,
  papers_held: Size,  // How many had fallen by then.
}

// How a line reached its listener. Repeated to somebody else, gossip keeps its names, and any other
// remark has its first listener's name changed.
pub type Origin = typed_to_them | gossip_repeated | renamed

// Reads a remark as if it were typed out now to this listener.
pub fn read_again(said: Said, listener: Relative, context: Context) -> Remark {
  claim if succeeds { result.listener == listener }
  claim if succeeds and result.act is :show(paper) { context.papers.has(paper) }

  line = people.as_said_to(said.typed, said.listener, listener)
  if people.confronted(line) is some(suspect)
      and (suspect == said.listener or suspect == listener)
      and context.can_catch_out(listener) {
    return Remark { listener, act: :press, quote: words.as_typed(line) }
  }

  var address = Address { ..people.address_to(line, said.listener), listener }

  // With another name in it, gossip would be something that the player never said.
  origin: Origin = if listener == said.listener {
    :typed_to_them
  } else if said.is_gossip {
    :gossip_repeated
  } else {
    :renamed
  }

  if origin is :renamed {
    people.rename_listener(edit address.body, said.listener, listener)
  }

  // "The letter" is still the same one, though another may have fallen since.
  held_then = context.papers.first_items(said.papers_held)
  papers = match paper_mentions.found_in(address.body, held_then) {
    some(:held(meant, _)) => context.papers.filter(paper => paper == meant)
    else => context.papers
  }

  heard = Utterance {
    line,
    address,
    manner: manners.of(said.typed, said.listener, address),
    origin,
  }

  remark = remarks.remark_of(heard, Context { ..context, papers })

  // It's quoted with the new listener's name, unless the old one is part of a tale.
  is_in_a_tale =
    address.is_mid_sentence() and remark.act is :tell(rumor) and rumor.matter.is_verbatim()
  if listener == said.listener or is_in_a_tale or address.told() is not none { return remark }
  Remark { ..remark, quote: words.as_typed(address.written_into(line)) }
}
