// The lines that are for the game itself, and not for a relative.
import ./words { Vocabulary, Word }

pub table Command | phrases: Vocabulary {
  help            | "help, help me, h, commands, instructions"
  hint            | "hint, hints, stuck, im stuck, what now"
  look            | "look, l, look up, status, piano"
  notes           | "notes, n, notebook, clues"
  papers          | "papers, p, tickets, letters, inventory, i"
  finish          | "bring it in, bring in, pull it in, swing it in, bring the piano in, toast, finish"
  wait            | "wait, z, listen, say nothing"
  quit            | "quit, q, exit, go home"
}

pub fn named_by(line: [Word]) -> Command? {
  Command.all.first_where(command => words.are(line, command.phrases))
}
