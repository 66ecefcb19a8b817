// Works out which paper a line is about.
import ./papers { Kind, Paper }
import ./vocabulary
import ./words { Word }

pub type Mention =
  | held(Paper, is_picked: Bool)  // The game picks it if the line names none, or several.
  | missing(has_sender: Bool)     // The player has nothing like it.

// Reading a line fails with this if it's about a paper that the player doesn't hold.
pub data MissingPaper {}

// A paper's own name comes before a sender's, and either before "the letter" or "this note".
pub fn found_in(line: [Word], held: [Paper]) -> Mention? {
  claim if result is some(:held(paper, _)) { held.has(paper) }

  kinds = Kind.all.filter(kind => words.has(line, kind.noun))
  by_name = Paper.all.filter(paper => words.has(line, paper.names))
  by_sender = Paper.all.filter(paper => {
    kinds.has(paper.kind) and paper.senders is some(senders) and words.has(line, senders)
  })

  has_noun = not kinds.is_empty() or words.has(line, vocabulary.papers)
  named = if by_name.is_empty() { by_sender[..] } else { by_name[..] }
  meant = if not named.is_empty() {
    named.first_where(paper => held.has(paper))
  } else if kinds.first() is some(kind) {
    held.last_where(paper => paper.kind == kind)
  } else if has_noun or words.is_at(line, 0, "show") {
    held.last()
  } else {
    none
  }

  if meant is some(paper) { return :held(paper, Set.of(by_name + by_sender).size != 1) }
  if has_noun { :missing(not by_sender.is_empty()) } else { none }
}
