# Notes

## What must always hold
1. A relative's rope only rises while they're talking. An indignant one shoots up, a wistful one
   slows down, and a sulking one doesn't move.
2. Whatever I've said so far, I can still get the piano up and piece the whole history together.
3. Any sulk can be mended.
4. Relatives know only what they witnessed or were told, and they remember who told them.
5. Every tilt shakes out a ticket or a letter.
6. Grandfather quotes my worst fib, in my own words, and never one that I didn't tell.
7. Whatever I type gets an answer. If nobody understands it, it's misheard, and does no harm.
8. A version or a chapter, told in the game's own words, is remembered as that same one, whoever is
   quoted and whoever has owned up.
9. A question that doesn't speak of its listener never offends them, and is never quoted as my fib.
10. A tall tale about Grandfather is remembered in my words, with its teller, and never offends its
    listener.
11. Repeating the game's own words about Grandfather never makes a tale about him.
12. A question that begins with what, how, when, where, which or who never offends, and is never my
    fib.
13. Nobody who has owned up defends their old version.
14. Nobody passes on the same gossip twice.
15. A line that's heard as a version in nobody's name is my fib just when its teller has owned up and
    the line has that version's false words, which README.md lists.
16. Saying that somebody has owned up is no fib if they have, and tells nobody their chapter if they
    haven't. That goes for a statement that says no more, in one of the forms that README.md gives.
17. `notes` credits relatives only with answers that they gave me, and every clue rests on two of
    those.
18. Whatever I've said so far, anyone who hasn't owned up can still be caught out.
19. No answer gives away what its speaker never saw, or hasn't yet owned up to.
20. Passing on a witness's line from my notes, or their half of a clue, as theirs, is never my fib,
    and they never deny it.
21. A report rests on an answer that its witness has given me in this game.
22. A repeat only says something that I've already said in this game.
23. A line that isn't a repeat is heard the same, whatever my last remark was.
24. The game says which paper it shows when my line names none, or several.
25. An opinion or a version that a relative has given is never my fib when it's heard as theirs.
26. A repeat that's put as a question never offends, and is never my fib.

## Other rules
- The history is the same in every game. The seed sets who runs out of breath first, and the order
  in which the evidence falls.
- There's no way to lose: a rope that gets too far ahead jams, and the piano never falls.
- A line that names no listener goes to whoever was last spoken to, and at first to Ida. So does one
  that begins like "tell her" or "ask him", whoever else it names.
- A repeat, whose forms README.md lists, says the player's last remark to a relative. That's the latest
  line to one of the six, sulking or not, that wasn't misheard and wasn't itself a repeat. It's heard
  as if typed out to them now, so it takes a turn, and may be a fib, a confrontation or misheard where
  the remark wasn't. One that's put as a question asks for their story where it would insult or be a
  fib, so it mends no sulk by flattery. Before any remark, a repeat takes no time and doesn't change
  who was last spoken to.
- In a repeat, "you", and a "he" or "she" that fitted the first listener, mean the new one. "Her
  brother", "your mother" and a "he" for Grandfather mean whom they did to the first listener, or
  nobody if they meant nobody. "The letter" is the one that it was then.
- A repeat of anything but gossip also has the old listener's own name mean the new one: after `ask
  Otto about Otto`, `Greta too` asks Greta about herself. So does the name that picked the listener,
  even in gossip: after `Bruno says Otto is a fool`, which goes to Otto, `Ida too` says it of Ida.
- The game says which paper it picked even if the listener is sulking, and again in each repeat.
- A repeated tale or report is remembered in the words that were typed, even "her brother", or the
  first listener's name in "pirates kidnapped Greta". If Grandfather quotes a repeat, he quotes the
  remark, addressed by the new listener's name.
- A relative sulks when insulted, when left silent for too long before their rope is up, or on
  finding that they've believed a fib. A new compliment mends the first two, and only an apology
  mends the last. A sulker doesn't take in what they're told, but Grandfather still hears it.
- An apology may name the fib that it's for, as in "sorry I said that Bruno hates you", and is then no
  new fib. The old one still counts. "Sorry, but Bruno hates you" is gossip.
- An order isn't conversation, and doesn't put off a sulk. The street only says that nobody has spoken
  to someone if nobody has since they fell silent. If they've had an order in that time, or an answer
  to their own gossip, it says that they wanted conversation.
- A question with no form of "you" or "your" never flatters, insults or contradicts its listener.
  One that sounds as if it did gets some of their story. The "you" of "do you think" or "can you tell
  me" doesn't count. "I wonder" starts a question, and "what a nice hat" isn't one.
- A question that begins with what, how, when, where, which or who gets some of their story where it
  would have flattered or insulted. It brings no news, even in "how did you know that ...".
- Praise or abuse that follows "he" or "she", with no "you", also gets some of their story, unless
  the word fits the listener in a line like "tell Bruno that he is a fool".
- "Awful", "terrible" and "horrible" are an opinion of the listener only after a form of "you" or
  "your", or in a line like "tell Greta that she is awful". Otherwise they get some of their story,
  unless the line has other abuse, or praise after a "you". In a quotation, or of another relative,
  they're abuse like any other.
- Each compliment, and each piece of news, stirs a relative only once. Being challenged over a
  quotation stirs them every time.
- A tilt is a turn in which the piano leans a grade further (level, tilted, steep), or in which
  another corner overtakes the highest while it's out of level. A corner that only draws level with
  the highest is no tilt. Of corners that shared the highest place, the first in rope order is the one
  to overtake. The gallery tickets never run out, and `papers` shows each of Rosa's notes that has
  come down.
- A question that names a topic is about that topic, even where another rule here would give it some
  of their story, an opinion or an evasion, or take it for an order or a contradiction. Only papers,
  apologies, guesses at a chapter, flattery, insults and "who told you" come first. It takes a turn,
  keeps its listener talking steadily, starts no gossip and is no fib. A sulker doesn't answer.
- After an answer, or after saying that they saw nothing, a relative recalls whatever gossip the
  question's words would have brought out by themselves. If there's none, they add nothing.
- A witness who had something to hide about a topic has a franker answer once they've owned up.
  `notes` has the latest answer that they gave, so it only changes when they're asked again. Topics,
  and the witnesses under each, are in the order first answered. Seeing nothing isn't noted.
- A clue comes once a topic's suspect and another of its witnesses have both answered on it, unless
  the suspect has owned up. There's one for each suspect, and it's never lost. If two others have
  answered, it rests on the first. The family learns nothing from it.
- A relative owns up when shown their paper, told the chapter before their own, faced with a right
  guess at their secret, or pressed by a player who holds their clue. Only the last is being caught
  out. For Zelda, whose chapter is the first, the one before is the last.
  A stock phrase that says nothing of Grandfather or the piano is no guess: "you were right all
  along" flatters, and "hold your horses" hushes. "Was it" or "wasn't it", followed by a name for
  Grandmother, is a guess at Zelda's chapter only if the name is possessive, whoever is asked.
- Once someone has owned up, their retorts, their opinion of Grandfather and their answer to a
  challenge fit their confession. Challenged over their old version, or over a line that went with it,
  such as "Retired undefeated", they admit that they used to say it. That goes for an answer that a
  franker one has replaced, too, and for a report that has more of it than of any answer that still
  holds. A suspect's half of a clue goes with their first answer. Moods and pulls are the same.
- A tale that's told to the relative it's about makes them indignant and goes one rope further, like
  any other. Words that are put in their own mouth after "tell", and that anybody else would keep as
  typed, are a misquotation to them too. They recall any quotation of themselves as something that
  they're "supposed to have said".
- To "tell" someone that another of the six is or did something, quoting nobody, is a tall tale,
  remembered and passed on in the player's words, unless it's praise, abuse, a chapter or true news
  of their confession. Something from that relative's own story passes on their version. With a
  keyword of that version, as in "Zelda ate an eel" or "Bruno won it at cards", it's heard in nobody's
  name. With none it's heard in theirs: "Bruno was under the table" becomes "Bruno says it was won at
  cards".
- A statement that begins with its listener's name and then another of the six, as in "Ida, Otto stole
  my hat", is the tall tale that it would be after "tell Ida that", but only if its keywords would
  make it a version, a denial or a chapter. A word such as "hey" may come first. "Ida, Otto is too
  low" and "Ida, Grandfather was a plumber" start no gossip.
- To "tell" someone that Grandfather is or did something, quoting nobody, is a tall tale too. That
  goes for any name that they know him by, and for "he" to Ida, Greta or Zelda. It isn't one if it's
  a version, its denial, a chapter, an apology or a question, or has a word of praise in it. Nor is
  it if its words are mostly from the opening, the stories, the opinions of him, the confessions and
  the papers.
- Words that would make a tall tale by themselves still do beside a word of a version. Put in a
  relative's mouth they're a misquotation, unless that relative really says them. Beside a chapter
  they're kept only in a quotation. With nobody quoted the guess stands, so "was he a circus horse?"
  gets a confession.
- Asked "who told you" or "who says" anything, a relative recalls all that they've heard. Asked about
  a whopper, they recall every tale that they've been told.
- One piece of gossip moves each turn. A quotation travels until it reaches the person quoted, and
  other news goes one rope further. A quotation that's told straight to that person goes nowhere.
  The true chapters are never passed on.
- Each relative passes on a piece of gossip once at most, by whisper or challenge, as they first heard
  it, but remembers everyone who told them. It's the same piece if it's the same thing in the same
  name, and for what's kept in the player's words, if it was typed the same. News that stopped with
  someone, having gone its one rope, goes one further if the player then tells them too.
- Fibs rank from flattery, through white lies, tall tales, misquotation and slander, to putting words
  in Grandfather's mouth. Of equals, he quotes the first. An opinion is a fib to quote until its
  owner has given it, and a wrong version is honest to repeat until its teller has owned up. After
  that it's still heard as that version, with or without its false words, and quoting it as theirs is
  still honest, even to their face.
- Anything else that a relative has said aloud in this game is fair to quote as theirs, and is passed
  on in the player's words. Part of an opinion passes on that opinion. Hearsay that they only
  repeated isn't theirs.
- A report, which README.md defines, is received and passed on as such a quotation is. It presses
  nobody, and is an exception to what the rules here call a misquotation or a tale about a relative.
  Untrue news of a confession is never one, so "Zelda just came clean" stays a tall tale, though her
  answer on the inch has two of its words.
- A report with no verb such as "says" is remembered with the name that begins it, as in Zelda says
  "Zelda stood under her window". Words before the name of someone quoted are only remembered if the
  record has any of them.
- A fib is quoted with its figures and punctuation, but without a leading "tell Ida that". Runs of
  spaces and control characters become one space.
- The toast begins by itself once the piano is up and all six have owned up. If the piano arrives
  first, it waits at the window until the player says to bring it in. The toast tells the whole
  history even if the player hasn't found it. It says how many were caught out, if any were, and has
  a line of its own for all six.
- The end of the input is the same as `quit`. The `> ` prompt only appears on a terminal.

### Settled by the owner
- "Bruno says he didn't steal it" is always fair, and Bruno stands by it, even if nobody has told him
  Greta's version.
- Whoppers come from a list, so "Bruno says he won it from a walrus" passes as his version.
- The game's words about Grandfather are pooled, and needn't all come from one place. So "Grandfather
  is ninety and romantic" is no fib, and nor is "Grandfather married a nurse".
- The retorts, the answers on topics and the history in the toast are spared too: a line is no tale
  about Grandfather if most of its words, and at least two, are from one of them.
- A question covers its whole line, so "How are you? You look lovely" is no compliment, and "What?
  You old goat!" is no insult.
- A version's false words count wherever they stand, so "he had a crowbar but never stole it" is a
  fib once Greta has owned up.
- News of a confession may have "finally", "just" or "already" straight before "confessed", "owned",
  "came" or "come".
- Gossip keeps its names in a repeat. After `tell Ida that Bruno says Ida is bossy`, `Otto too` tells
  Otto about Ida.
- Grandfather may quote a repeat with its new listener's name.
- `ask Greta too`, with no question mark, isn't put as a question.
- One word such as "costume" names a paper, so the game shows it with no notice.
