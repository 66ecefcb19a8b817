// What the witnesses have told the player, and the clues in it. The family knows nothing of this.
import ./family { Relative }
import ./topics { Topic }

// `has_confessed` is as it was when they answered, so it says which answer they gave.
pub data Answer { witness: Relative, topic: Topic, has_confessed: Bool }

// The suspect's answer on a topic doesn't fit the other's.
pub data Clue { topic: Topic, suspect: Relative, other: Relative }

pub type Casebook {
  pub readonly answers: List<Answer> = [],  // In the order in which they were first given.
  pub readonly clues: List<Clue> = [],
}
  claim every answer in @answers { topics.is_witness(answer.witness, answer.topic) }

pub fn Casebook.new() -> Casebook { Casebook {} }

// Notes an answer, unless its speaker saw nothing, and returns any clue that it brings.
pub fn Casebook.record(edit self, who: Relative, topic: Topic, confessed: [Relative]) -> Clue? {
  if not topics.is_witness(who, topic) { return none }
  @answers.push_unique(Answer { witness: who, topic, has_confessed: confessed.has(who) })

  suspect = try topic.suspect
  has_answered = @answers.has(Answer { witness: suspect, topic, has_confessed: false })
  if not has_answered or confessed.has(suspect) or @has_clue_against(suspect) { return none }

  other = try @answers.first_where(answer => answer.topic == topic and answer.witness != suspect)
  clue = Clue { topic, suspect, other: other.witness }
  @clues.push(clue)
  clue
}

pub fn Casebook.has_clue_against(self, who: Relative) -> Bool {
  @clues.any(clue => clue.suspect == who)
}

// Each witness's latest answer on a topic, in the order in which they first answered.
pub fn Casebook.latest_on(self, topic: Topic) -> List<Answer> {
  var latest = Map<Relative, Answer>()
  for answer in @answers {
    if answer.topic == topic { latest[answer.witness] = answer }
  }

  latest.values()
}
