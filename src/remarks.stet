// Reads a typed line as a command or a remark.
import ./family { Relative }
import ./game { Act, Remark }
import ./people
import ./vocabulary
import ./words { Vocabulary, Word }

pub table Command | phrases: Vocabulary {
  help            | "help, h, commands, instructions"
  look            | "look, l, look up, status, piano"
  wait            | "wait, z, listen, say nothing"
  quit            | "quit, q, exit, go home"
}

pub type Input = command(Command) | remark(Remark)

// What a line's meaning depends on.
pub data Context { facing: Relative }

pub fn read(typed: Str, context: Context) -> Input {
  if typed.is_blank() { return :command(:look) }
  if typed.trim() == "?" { return :command(:help) }

  line = words.split(typed)
  if line.is_empty() {
    return :remark(Remark { listener: context.facing, act: :mumble("") })
  }

  for command in Command.all {
    if words.are(line, command.phrases) { return :command(command) }
  }

  address = people.address(line, context.facing)
  :remark(Remark { listener: address.listener, act: act_of(address.body) })
}

fn act_of(body: [Word]) -> Act {
  if words.has(body, vocabulary.apologies) { return :apologize }
  if tone_of(body) is some(tone) {
    return match tone {
      :kind(compliment) => :flatter(compliment)
      :rude => :insult
    }
  }

  if words.has(body, vocabulary.old_days) { return :recall_old_days }
  if words.has(body, vocabulary.hushing) {
    return if words.has(body, vocabulary.negations) { :ask_story } else { :hush }
  }

  if words.has(body, vocabulary.orders) { return :order_to_pull }
  if words.are(body, vocabulary.attention) or words.has(body, vocabulary.story) {
    return :ask_story
  }

  :mumble(body.max_by(word => word.key.size)?.key else "")
}

type Tone = kind(compliment: Text) | rude

fn tone_of(body: [Word]) -> Tone? {
  if words.has(body, vocabulary.not_opinions) { return none }
  if words.find(body, vocabulary.abuse) is some(at) {
    return if is_negated(body, at) { :kind("not {body[at].key}") } else { :rude }
  }

  at = try words.find(body, vocabulary.praise)
  if is_negated(body, at) { :rude } else { :kind(body[at].key) }
}

// Whether a "not" comes shortly before that position, in the same clause. "Aren't you clever" isn't
// negated.
fn is_negated(body: [Word], at: Int) -> Bool {
  for before in reverse max(at - 4, 0)..at {
    if body[before].ends_clause() or body[before].is_in(vocabulary.comparisons) { return false }
    if body[before].is_in(vocabulary.negations) { return not words.is_at(body, before + 1, "you") }
  }

  false
}
