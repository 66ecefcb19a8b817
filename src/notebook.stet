// What the player has found out so far.
import ./answers
import ./casebook { Answer, Clue }
import ./family { Relative }
import ./game { Game }
import ./history
import ./page { Page }
import ./paper_texts
import ./topics { Topic }

pub fn write_notes(edit page: Page, game: Game) {
  page.narrate("What really happened, in order:")
  for at, witness in history.chapters {
    is_known = game.has_confessed(witness)
    page.hang(
      "  {at + 1}. ",
      if is_known { "{witness.called} admits that {history.gist(witness)}." } else { "..." },
    )
  }

  for topic in Set.of(game.casebook.answers.map(answer => answer.topic)) {
    write_topic(edit page, topic, game.casebook.latest_on(topic))
  }

  if not game.casebook.clues.is_empty() { page.narrate("Your clues:") }
  for clue in game.casebook.clues { page.hang("  - ", mismatch(clue.suspect, clue.other)) }
}

fn write_topic(edit page: Page, topic: Topic, given: [Answer]) {
  page.narrate("{topic.title}:")
  for answer in given {
    wording = answers.of(answer.witness, topic, answer.has_confessed)
      else panic("every witness has an answer")
    page.hang("  {answer.witness.called}: ", "{wording.gist}.")
  }

  if given.size < Relative.all.count(who => topics.is_witness(who, topic)) {
    page.line("  Somebody else has yet to answer.")
  }
}

pub fn write_new_clue(edit page: Page, clue: Clue) {
  page.narrate("(A clue: {mismatch(clue.suspect, clue.other)}")
  page.line("Try \"confront {clue.suspect.called}\".)")  // On its own line, so it's never split.
}

fn mismatch(suspect: Relative, other: Relative) -> Text {
  "{suspect.called} {suspects_half(suspect)}, yet {other.called} {others_half(suspect, other)}."
}

// What a clue says of one of its two witnesses, after their name.
pub fn half_of(clue: Clue, who: Relative) -> Str? {
  if who == clue.suspect { return suspects_half(who) }
  if who == clue.other { others_half(clue.suspect, who) } else { none }
}

// Neither half may tell a chapter.
table suspects_half(suspect: Relative) -> Str {
  :ida   => "has his savings going to a shop, and Orsini as only a name"
  :bruno => "has the lady in green shoes walking off with no piano"
  :felix => "has him spending those evenings among velvet, with no straw in sight"
  :greta => "makes that night at the Opera a matter of puddles"
  :zelda => "makes out that she just missed an inch"
  :otto  => "has the handcart coming straight from the station"
}

// Each has to fit both of the other's answers, since they may have owned up.
table others_half(suspect: Relative, other: Relative) -> Str {
  :ida   | _      => "saw him bring her a clinking packet every month"
  :bruno | _      => "saw the shoes and the piano in one dressing room"
  :felix | _      => "picked it out of his collar every week"
  :greta | _      => "saw the flood carry off half its scenery"
  :zelda | _      => "saw that it had been washed around, and had something like writing on it"
  :otto  | :greta => "saw it come from the other end of town"
  :otto  | _      => "saw it leave her laundry with the piano"
}

pub fn write_progress(edit page: Page, game: Game) {
  page.narrate("(That's {game.confessed.size} of the 6 pieces of the truth. See your \"notes\".)")
}

pub fn write_papers(edit page: Page, game: Game) {
  if game.lid.fallen.is_empty() { page.narrate("Nothing has fallen out of the piano yet.") }
  paper_texts.write_all(edit page, game.lid.fallen)
}
