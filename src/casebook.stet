// What the witnesses have told the player, and the clues in it. The family knows nothing of this.
import ./family { Relative }
import ./topics { Topic }

// `has_confessed` is as it was when they answered, so it says which answer they gave.
pub data Answer { witness: Relative, topic: Topic, has_confessed: Bool }

// The suspect's answer on a topic doesn't fit the other's.
pub data Clue { topic: Topic, suspect: Relative, other: Relative }

pub type Casebook {
  pub readonly answers: List<Answer> = [],  // In the order in which they were first given.
  pub readonly clues: List<Clue> = [],
}
  claim every answer in @answers { topics.is_witness(answer.witness, answer.topic) }

  // Every clue rests on two answers: the suspect's, from before they owned up, and another's.
  claim every clue in @clues {
    clue.topic.suspect == clue.suspect
      and clue.other != clue.suspect
      and @answers.has(Answer { witness: clue.suspect, topic: clue.topic, has_confessed: false })
      and any answer in @answers { answer.witness == clue.other and answer.topic == clue.topic }
  }

  // Nobody's clue comes twice.
  claim every at, clue in @clues {
    every earlier in @clues[..at] { earlier.suspect != clue.suspect }
  }

// Whether the player has both the suspect's first answer on a topic and somebody else's.
pub spec fn can_compare(answers: [Answer], topic: Topic, suspect: Relative) -> Bool {
  answers.has(Answer { witness: suspect, topic, has_confessed: false })
    and any answer in answers { answer.topic == topic and answer.witness != suspect }
}

pub fn Casebook.new() -> Casebook { Casebook {} }

// Notes an answer, unless its speaker saw nothing, and returns any clue that it brings.
pub fn Casebook.record(edit self, who: Relative, topic: Topic, confessed: [Relative]) -> Clue? {
  claim every answer: Answer {
    @answers.has(answer)
      == ((old @answers).has(answer)
        or (topics.is_witness(who, topic)
          and answer == Answer { witness: who, topic, has_confessed: confessed.has(who) }))
  }

  claim @clues == if result is some(clue) { old @clues + [clue] } else { old @clues }
  claim if result is some(clue) { clue.topic == topic and topic.suspect == clue.suspect }
  claim (result is not none)
    == (topic.suspect is some(suspect)
      and topics.is_witness(who, topic)
      and can_compare(@answers, topic, suspect)
      and not confessed.has(suspect)
      and not (old self).has_clue_against(suspect))

  if not topics.is_witness(who, topic) { return none }
  @answers.push_unique(Answer { witness: who, topic, has_confessed: confessed.has(who) })

  suspect = try topic.suspect
  has_answered = @answers.has(Answer { witness: suspect, topic, has_confessed: false })
  if not has_answered or confessed.has(suspect) or @has_clue_against(suspect) { return none }

  other = try @answers.first_where(answer => answer.topic == topic and answer.witness != suspect)
  clue = Clue { topic, suspect, other: other.witness }
  @clues.push(clue)
  clue
}

pub fn Casebook.has_clue_against(self, who: Relative) -> Bool {
  @clues.any(clue => clue.suspect == who)
}

// Each witness's latest answer on a topic, in the order in which they first answered.
pub fn Casebook.latest_on(self, topic: Topic) -> List<Answer> {
  var latest = Map<Relative, Answer>()
  for answer in @answers {
    if answer.topic == topic { latest[answer.witness] = answer }
  }

  latest.values()
}
