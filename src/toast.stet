// The ending: Grandfather settles the story, and quotes the player's worst fib.
import ./family { Relative }
import ./fibs { Fib }
import ./game { Game }
import ./history
import ./page { Page }

const arrival = """
  Six relatives come up the stairs, still talking. Grandfather is in the chair by the open window,
  where he has been all morning. He taps a glass until there's quiet, which takes some time.
  """

table landing(tilts: Int) -> Str {
  0..=2 => "It touches down without a sound, in perfect tune. The removers of the world weep."
  3..=7 => "It lands on its casters with a sigh, only a little flat."
  else  => "It lands like a dropped tray, and will be playing that chord until Tuesday."
}

pub table chapter(witness: Relative) -> Str {
  :zelda => """
    I never got that piano at all. It was Rosa's. She learned on it, she scratched her name in it,
    and when her mother died I was sent to the station to fetch it.
    """
  :bruno => """
    I stopped at the Blue Goose on the way. I had two sevens. I lost my wife's piano to a soprano,
    and I went home and said that the railway had mislaid it.
    """
  :felix => """
    Madame Orsini said I could have it for what it was worth, and that she happened to be short of
    half a horse. So I was the hind legs, in Act Two.
    """
  :ida   => """
    A hundred and fifty Thursdays, into the tea tin, and I bought it back. I paid the last of it the
    week that the river came up.
    """
  :greta => """
    The Opera was filling like a bath. I knocked. Then I stopped knocking. I got it out, and I rode
    it down Tanner Street to my sister's.
    """
  :otto  => """
    And when it was dry, I gave a small boy a bun to say that the railway had found it. Rosa read the
    label, and said, "Fancy that," and sat down and played.
    """
}

table never_told(witness: Relative) -> Str {
  :zelda => "Zelda could have told you that, but she swore not to."
  :bruno => "Bruno leaves that bit out, bless him."
  :felix => "Felix knows. He just prefers violets."
  :ida   => "Ida has been sitting on the word \"back\" since she was thirteen."
  :greta => "Greta saw, and you never got it out of her."
  :otto  => "You can breathe now, Otto."
}

table verdict(kind: fibs.Kind) -> Str {
  :flattery    => "That's only flattery, but I've known them longer than you have."
  :white_lie   => "Never said, of course. It should have been. I'll allow it."
  :tall_tale   => "You knew better, and you said it beautifully."
  :misquote    => "Not a word of which was ever said. You get that from me."
  :slander     => "Wicked. I laughed so hard that I had to be patted."
  :in_his_name => "Did I, now? And me sitting right here, with the window open."
}

pub fn write(edit page: Page, game: Game, tilts: Int) {
  // The fib that he words is the worst of the whole game.
  claim on_the_fib called
  claim before on_the_fib(fib) { fib == fibs.worst(game.fibs) }

  page.narrate("The piano swings in over the sill. {landing(tilts)}")
  page.narrate(arrival)
  say(edit page, "Six stories, and I've heard them all, and every one of you was there. So listen.")
  for witness in history.chapters {
    aside = if game.has_confessed(witness) { "" } else { " {never_told(witness)}" }
    go_on(edit page, "{chapter(witness)}{aside}")
  }

  page.narrate("He turns to you.")
  var praise = on_the_detective(game.confessed.size)
  if on_catching_out(game.caught_out.size) is some(line) { praise.add(" {line}") }
  say(edit page, "{praise} {on_the_fib(fibs.worst(game.fibs))}")
  write_last_word(edit page, game)
}

table on_the_detective(pieces: Int) -> Text {
  0    => "You didn't get a word of that out of them, but you did get it upstairs."
  6    => "Fifty years I kept that quiet, and you had all of it out of them in a morning."
  else => "You got {pieces} of the six to own up, which is more than I ever dared."
}

table on_catching_out(caught: Int) -> Text? {
  0    => none
  6    => "You caught all six out, one against another! I'm glad you never got me on a rope."
  else => "You caught {caught} of them out, too, just by comparing notes."
}

fn on_the_fib(worst: Fib?) -> Text {
  fib = worst else return """
    And I listened hard for a fib, and you never told one. I don't know whose side you get that from.
    """

  """
    But there's nothing wrong with my ears. You said to {fib.listener.called}, and I quote,
    "{fib.quote}" {verdict(fib.kind)}
    """
}

fn write_last_word(edit page: Page, game: Game) {
  page.narrate(
    if game.lid.fallen.has(:gallery) {
      "You hand him what fell out of the lid. He stops at a gallery ticket, and turns it over."
    } else {
      "He lifts the lid, and a little drift of gallery tickets slides out. He turns one over."
    }
  )

  say(
    edit page,
    "I always told myself that Rosa never knew. But this is a Thursday. This is her pencil.",
  )
  page.narrate("""
    He looks inside the lid. There are a hundred and fifty of them. It's the first time that
    anybody can remember the whole family being silent, and nothing needs hauling.
    """)

  say(edit page, """
    "Better this week," she says. Well, I was. Glasses up, all of you. To Rosa, who came every
    Thursday, and clapped for the back half.
    """)
  page.narrate("Down in the street, the neighbors cheer. Somebody starts to play.\n\nTHE END")
}

const speaker = "GRANDFATHER: "

fn say(edit page: Page, text: Str) {
  page.gap()
  page.hang(speaker, text)
}

fn go_on(edit page: Page, text: Str) {
  page.gap()
  page.hang(" ".repeat(speaker.size), text)
}
