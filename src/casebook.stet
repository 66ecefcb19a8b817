// What the witnesses have told the player. The family knows nothing of what's in here.
import ./family { Relative }
import ./topics { Topic }

// `has_confessed` is as it was when they answered, so it says which answer they gave.
pub data Answer { witness: Relative, topic: Topic, has_confessed: Bool }

pub type Casebook {
  pub readonly answers: List<Answer> = [],  // In the order in which they were first given.
}
  claim every answer in @answers { topics.is_witness(answer.witness, answer.topic) }

pub fn Casebook.new() -> Casebook { Casebook {} }

// It isn't worth noting that somebody saw nothing.
pub fn Casebook.record(edit self, answer: Answer) {
  if topics.is_witness(answer.witness, answer.topic) { @answers.push_unique(answer) }
}

// Each witness's latest answer on a topic, in the order in which they first answered.
pub fn Casebook.latest_on(self, topic: Topic) -> List<Answer> {
  var latest = Map<Relative, Answer>()
  for answer in @answers {
    if answer.topic == topic { latest[answer.witness] = answer }
  }

  latest.values()
}
