// What the player has found out so far.
import ./game { Game }
import ./history
import ./page { Page }
import ./paper_texts

pub fn write_notes(edit page: Page, game: Game) {
  page.narrate("What really happened, in order:")
  for at, witness in history.chapters {
    is_known = game.has_confessed(witness)
    page.hang(
      "  {at + 1}. ",
      if is_known { "{witness.called} admits that {history.gist(witness)}." } else { "..." },
    )
  }
}

pub fn write_progress(edit page: Page, game: Game) {
  page.narrate("(That's {game.confessed.size} of the 6 pieces of the truth. See your \"notes\".)")
}

pub fn write_papers(edit page: Page, game: Game) {
  if game.lid.fallen.is_empty() { page.narrate("Nothing has fallen out of the piano yet.") }
  paper_texts.write_all(edit page, game.lid.fallen)
}
