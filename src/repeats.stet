// Recognizes a line that asks for the last remark to be said again, such as "Greta, same question".
import unicode
import ./family { Relative }
import ./people
import ./words { Vocabulary, Word }

// These stand alone, or have a name before or after.
const phrases: Vocabulary = """
  same question, the same question, same to you, again, and you, what about you, how about you
  """

// Whom the line says it again to, or none if it's no repeat.
pub fn listener_of(typed: Str, facing: Relative) -> Relative? {
  line = split(typed)
  if line.any(word => word.is_possessive) { return none }

  people.Address { listener, body, name_at } = people.address(line, facing)
  is_repeat = (words.are(body, phrases) and (name_at is none | some(0) or name_at == body.size))
    or (words.are(body, "too") and name_at == 0)
    or (words.are(body, "ask too, ask the same, ask the same question, tell the same")
      and name_at == 1)
    or (words.are(body, "same question for, the same question for") and name_at == body.size)
  if is_repeat { listener } else { none }
}

// Whether a repeat is put as a question.
pub fn is_question(typed: Str) -> Bool {
  typed.has('?') or words.has(split(typed), "question, what, how")
}

// Any mark parts two words here, as in "Greta--again", but "Greta's" is still a possessive.
fn split(typed: Str) -> List<Word> {
  pieces = unicode.split_where(typed, c => not words.is_spelled_with(c) and c is not '\'' | '’')
  words.split(pieces.join(" "))
}
