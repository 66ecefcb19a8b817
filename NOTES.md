# Notes
There are no open questions. README.md defines the terms, and has the rules for reading a line. A line
counts as what the family took it to mean, and README.md's limits say where that goes wrong.

## What must always hold
1. A relative's rope only rises while they're talking. An indignant one shoots up, a wistful one
   slows down, and a sulking one doesn't move.
2. Whatever I've said so far, I can still get the piano up, piece the whole history together, and
   catch out anyone who hasn't owned up.
3. Any sulk can be mended.
4. Relatives know only what they witnessed or were told, and they remember who told them. No answer
   gives away what its speaker never saw, or hasn't yet owned up to.
5. Every tilt shakes out a ticket or a letter.
6. Grandfather quotes my worst fib, in my own words, and never a line that wasn't heard as one.
7. Whatever I type gets an answer. If nobody understands it, it's misheard, and does no harm.
8. A version or a chapter, in the words that relatives recall it in, is remembered as that same one,
   whoever is quoted and whoever has owned up.
9. A question never offends, and is never my fib, if it has no "you" or "your", if it begins with what,
   how, when, where, which or who, or if it's a repeat that's put as a question.
10. A tall tale about Grandfather is remembered in my words, and never offends its listener. The game's
    own words about him never make one.
11. Nobody who has owned up defends their old version.
12. Nobody passes on the same gossip twice.
13. A line that's heard as a version in nobody's name is my fib just when its teller has owned up and
    the line has that version's false words.
14. News of a confession is no fib if it's true, and tells nobody the chapter if it isn't.
15. `notes` credits relatives only with answers that they gave me in this game, and every clue and
    every report rests on those.
16. A fair quotation is never my fib, and its source never denies it. That's one that's heard as their
    own version, even after they've owned up, as an opinion that they've given, as their passing remark
    or as a report. Their line from my notes, or their half of a clue, is always fair to quote.
17. A repeat only says words that I've already said in this game, apart from its listener's name. Any
    other line is heard the same, whatever my last remark was.
18. The game says which paper it shows when my line names none, or several.

## Other rules

### The game
- The history is the same in every game. The seed sets who runs out of breath first, and the order in
  which the evidence falls.
- An indignant rope is faster than a proud one, proud than steady, and steady than wistful.
- A tilt is a turn in which the piano leans a grade further (level, tilted, steep), or in which another
  corner overtakes the highest while it's out of level. Drawing level isn't overtaking. Of corners that
  shared the highest place, the first in rope order is the one to overtake.
- The gallery tickets never run out, and `papers` shows each of Rosa's notes that has come down.
- The game says which paper it picked even to a sulker, and again in each repeat.
- The toast begins by itself once the piano is up and all six have owned up. Until then the piano waits
  at the window to be brought in. The toast tells the whole history even if I haven't found it. It says
  how many were caught out, if any were, and has a line of its own for all six.
- The end of the input is the same as `quit`. The `> ` prompt only appears on a terminal.

### Moods and sulks
- Each piece of news stirs a relative only once. So does each compliment, which is used up when it's
  paid at a time when they could take it. Being challenged over a quotation stirs them every time.
- Silence only starts a sulk before their rope is up, and an order doesn't put it off.
- The street then says that they wanted conversation if they've had an order to pull, or an answer to
  their own gossip, since they fell silent. Otherwise it says that nobody has spoken to them.
- Grandfather still hears what's said to a sulker.
- An apology that names its fib is no new fib, and the old one still counts.
- A question, sympathy, or praise or abuse of somebody in the story gets some of their story where it
  only sounds as if it would flatter, insult or contradict. "What a nice hat" is no question.
- "Awful", "terrible" and "horrible" hide no other abuse, and no praise after a "you". In a quotation,
  or of another relative, they're abuse like any other.

### Answers and confessions
- An answer on a topic keeps its speaker talking steadily, and starts no gossip. After it, or after
  saying that they saw nothing, they recall any gossip that the question's words bring out.
- `notes` only changes to a franker answer when they're asked again. Topics, and the witnesses under
  each, are in the order first answered. Seeing nothing isn't noted.
- If two other witnesses have answered, a clue rests on the first. The family learns nothing from it.
- For Zelda, whose chapter is the first, the chapter before is the last.
- Once someone has owned up, their retorts and their opinion of Grandfather fit their confession.
- Challenged over their old version, or a line that went with it, they then admit that they used to say
  it. That goes for an answer that a franker one has replaced, and for a report that has more of it than
  of any answer that still holds. A suspect's half of a clue goes with their first answer.

### Gossip
- One piece of gossip moves each turn. A quotation travels until it reaches the person quoted, and goes
  nowhere if it's told straight to them. Other news goes one rope further, and one more if I then tell
  whoever it stopped with.
- A relative passes gossip on as they first heard it, but remembers everyone who told them. It's the
  same piece if it's the same thing in the same name, and for my own words, if it was typed the same.
- Asked "who told you" or "who says" anything, a relative recalls all that they've heard. When they recall
  one thing, they leave out nothing that they were told of it, and a whopper brings out every tale.
- A tale that's told to the relative it's about makes them indignant, like any other. Words that are
  put in their own mouth after "tell", and that anybody else would keep as typed, are a misquotation to
  them too. They recall any quotation of themselves as something that they're "supposed to have said".
- Part of an opinion passes on that opinion. Hearsay that they only passed on isn't theirs to quote.
- "Bruno says he didn't steal it" is fair even if nobody has told him Greta's version.
- A whopper in a relative's mouth is a misquotation, unless they really say it. Beside a chapter it's
  only kept in a quotation, so "was he a circus horse?" gets a confession.
- The game's own words about Grandfather are the opening, the stories, the opinions of him, the
  confessions and the papers. A line is also no tale about him if most of its words, and at least two,
  are from one retort, one answer or one part of the history in the toast.
- A report presses nobody, and untrue news of a confession is never one. With no verb such as "says",
  it's remembered with the name that begins it. Words before the name of someone quoted are only
  remembered if the record has any of them.

### Fibs
- Fibs rank from flattery, through white lies, tall tales, misquotation and slander, to putting words in
  Grandfather's mouth. An opinion is a fib to quote until its owner has given it.
- A fib is quoted with its figures and punctuation, but without a leading "tell Ida that". Runs of
  spaces and control characters become one space.

### Repeats
- A remark to a sulker can be repeated. Before any remark, a repeat takes no time, and doesn't change
  who was last spoken to.
- A repeat may be a confrontation or misheard where the remark wasn't. One that's put as a question
  mends no sulk by flattery.
- A "he" or "she" that fitted the first listener means the new one. "Your mother", and a "he" for
  Grandfather, mean whom they did to the first listener, or nobody if they meant nobody.
- In anything but gossip, the old listener's name means the new one: after `ask Otto about Otto`, `Greta
  too` asks Greta about herself. So does the name that picked the listener, even in gossip: after `Bruno
  says Otto is a fool`, `Ida too` says it of Ida.
- A repeated tale or report is remembered in the words that were typed, even the first listener's name
  in "pirates kidnapped Greta".
- Grandfather quotes a repeat with its new listener's name, unless the old one is part of a tale.
