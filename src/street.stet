// What the player sees and hears from the street, apart from the replies.
import ./family { Relative }
import ./game { Game, Turn }
import ./page { Page }
import ./paper_texts
import ./papers { Paper }
import ./tempers

pub const opening = """
  SIX ROPES AND GRANDFATHER

  Grandfather Ludo is ninety today. He has moved to the fourth floor, and his piano won't go round
  the stairs, so it's going up the front of the house on six pulleys. On the balconies, a rope
  apiece, are Aunt Ida and her brother Bruno, Cousin Felix, Cousin Greta and her mother Zelda, and
  Ida's husband Otto.

  Nobody in this family can work without talking, and nobody has listened to anybody else for fifty
  years. Each of them knows exactly how Grandfather got that piano. You're in the street. Keep them
  talking, keep it level, and see if you can find out what really happened.

  Four floors up, a window is open.
  """

pub const first_advice = """
  Try "Ida, how did he get the piano?", or "help" for more.
  """

pub const help: List<Str> = [
  "They only haul while they're talking. Say things to them, one at a time:",
  "",
  "  Ida, how did he get the piano?          a question keeps them going",
  "  Zelda, what about the eel?              follow things up, and compare",
  "  Greta, same question                    says your last remark to her, too",
  "  confront Bruno                          with a clue, this catches him out",
  "  tell Ida that Bruno says it was cards   gossip, true or not, stirs them up",
  "  ask Greta about Otto                    opinions are worth passing on",
  "  Felix, what have you heard?             they remember who told them",
  "  show Zelda the laundry ticket           every tilt shakes a paper loose",
  "  Otto, you are magnificent               flattery speeds them up",
  "  ask Bruno about Grandmother             the old days slow them down",
  "  hush, Zelda                             stops them",
  "  sorry, Greta                            mends a sulk",
  "",
  "With no name, you're speaking to the same person as before. \"wait\" lets a",
  "moment pass. These take no time: look, notes, papers, hint, help, quit.",
]

pub const not_until_the_toast = """
  A curtain stirs on the fourth floor. Grandfather is saving himself for the toast.
  """

pub const no_such_paper = "You have nothing like that. A tilt might shake it loose."

pub fn holding_up(paper: Paper) -> Text { "You hold up the {paper.title}." }

pub const nothing_to_repeat = "You haven't said anything worth repeating yet."

pub const not_up_yet = "It has to get to the fourth floor first."

pub const at_the_window = """
  The piano hangs at Grandfather's window. Say "bring it in" when you're ready. But somebody here
  still hasn't told you everything, and it can hang a while if you'd like to get it out of them.
  """

pub const still_hanging = "The piano turns a little on its ropes, and waits to be brought in."

pub const farewell = "You slip away. The piano will keep, and so will the argument."

// Reports whoever has been left in silence for too long. Those in `spoken_to` have had a word from
// somebody in that time.
pub fn write_new_sulks(edit page: Page, game: Game, turn: Turn, spoken_to: [Relative]) {
  for who in Relative.all {
    if turn.states[Int(who)] is :silent(_) and game.state(who) is :sulking(_) {
      page.narrate("{complaint(who, spoken_to.has(who))} {tempers.ties_off(who)}")
    }
  }
}

fn complaint(who: Relative, was_spoken_to: Bool) -> Text {
  if not was_spoken_to { return "Nobody has said a word to {who.called} for ages." }
  """
    {who.called} has waited too long for some conversation from you. A question would have done, but
    orders don't count.
    """
}

pub fn write_papers(edit page: Page, game: Game, turn: Turn) {
  claim if turn.shaken_out is some(shaken) { paper_texts.write_fall(paper: shaken) called }

  if turn.shaken_out is some(paper) { paper_texts.write_fall(edit page, paper, game.lid.fallen) }

  needed = turn.spilled.filter(paper => paper.witness is some(who) and not game.has_confessed(who))
  if not needed.is_empty() {
    page.narrate("The piano bumps the sill, and the lid flies open.")
  }

  for paper in needed { paper_texts.write(edit page, paper) }
}
