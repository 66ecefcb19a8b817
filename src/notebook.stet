// What the player has found out so far.
import ./answers
import ./casebook { Answer }
import ./family { Relative }
import ./game { Game }
import ./history
import ./page { Page }
import ./paper_texts
import ./topics { Topic }

pub fn write_notes(edit page: Page, game: Game) {
  page.narrate("What really happened, in order:")
  for at, witness in history.chapters {
    is_known = game.has_confessed(witness)
    page.hang(
      "  {at + 1}. ",
      if is_known { "{witness.called} admits that {history.gist(witness)}." } else { "..." },
    )
  }

  for topic in Set.of(game.casebook.answers.map(answer => answer.topic)) {
    write_topic(edit page, topic, game.casebook.latest_on(topic))
  }
}

fn write_topic(edit page: Page, topic: Topic, given: [Answer]) {
  page.narrate("{topic.title}:")
  for answer in given {
    wording = answers.of(answer.witness, topic, answer.has_confessed)
      else panic("every witness has an answer")
    page.hang("  {answer.witness.called}: ", "{wording.gist}.")
  }

  if given.size < Relative.all.count(who => topics.is_witness(who, topic)) {
    page.line("  Somebody else has yet to answer.")
  }
}

pub fn write_progress(edit page: Page, game: Game) {
  page.narrate("(That's {game.confessed.size} of the 6 pieces of the truth. See your \"notes\".)")
}

pub fn write_papers(edit page: Page, game: Game) {
  if game.lid.fallen.is_empty() { page.narrate("Nothing has fallen out of the piano yet.") }
  paper_texts.write_all(edit page, game.lid.fallen)
}
