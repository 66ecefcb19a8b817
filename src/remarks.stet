// Reads a typed line as a command or a remark.
import ./family { Relative }
import ./game { Act, Remark }
import ./people
import ./words { Vocabulary, Word }

pub table Command | phrases: Vocabulary {
  help            | "help, h, commands, instructions"
  look            | "look, l, look up, status, piano"
  wait            | "wait, z, listen, say nothing"
  quit            | "quit, q, exit, go home"
}

pub type Input = command(Command) | remark(Remark)

// What a line's meaning depends on.
pub data Context { facing: Relative }

const story_words: Vocabulary = """
  piano, story, version, tale, happen*, go on, carry on, continue, more, next, then, keep going,
  keep talking, get it, got it, come by, came by, come from, talk, speak, explain, hello, hi, hey,
  how are you, good morning, good afternoon, thank*, why, how, when, where, yes, and so
  """

// What's left of a line that only gets someone's attention.
const attention: Vocabulary = "ask, tell, question, greet, and, so, well, tell me, tell us, ok,"

pub fn read(typed: Str, context: Context) -> Input {
  if typed.is_blank() { return :command(:look) }
  if typed.trim() == "?" { return :command(:help) }

  line = words.split(typed)
  if line.is_empty() {
    return :remark(Remark { listener: context.facing, act: :mumble("") })
  }

  for command in Command.all {
    if words.are(line, command.phrases) { return :command(command) }
  }

  address = people.address(line, context.facing)
  :remark(Remark { listener: address.listener, act: act_of(address.body) })
}

fn act_of(body: [Word]) -> Act {
  if words.are(body, attention) or words.has(body, story_words) { return :ask_story }
  :mumble(body.max_by(word => word.key.size)?.key else "")
}
