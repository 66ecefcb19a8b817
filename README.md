# Six Ropes and Grandfather

Grandfather is ninety, and his piano is going up to the fourth floor on six pulleys, with a relative
at each rope. They only haul while they're telling their own version of how he got it. You stand in
the street, typing questions, flattery and gossip to keep the thing level, and to find out what
really happened. A game takes about forty remarks.

    stet build
    tmp/main              # or tmp/main --seed 3, to play the same game each time

| Type something like | And |
|-|-|
| `Ida, how did he get the piano?` | she keeps talking, and so keeps hauling |
| `tell Aunt Ida that her brother says it was won at cards` | her corner shoots up, and she takes it up with Bruno |
| `ask Greta about Otto` | you get an opinion that you can pass on |
| `Felix, what have you heard?` | he says what he's been told, and by whom |
| `Otto, you are magnificent` | he speeds up |
| `ask Bruno about Grandmother` | he turns wistful, and slows down |
| `hush, Zelda` | she stops |
| `sorry, Greta` | her sulk is mended |
| `show Zelda the laundry ticket` | once it has fallen out of the lid, she has some explaining to do |

`look`, `notes`, `papers`, `hint`, `help` and `quit` take no time, and `wait` lets a turn pass. At the
top, say `bring it in`. Mind what you make up: the window is open. The source spoils the story.

## Where understanding stops
The family goes by keywords and a few simple rules.
- **Stock phrases** come from a list. Some, such as `you were right all along`, are never a guess at
  a secret, and others only in a line that also speaks of Grandfather or the piano, where any "he"
  or "it" will do. One that isn't listed can still hit on a secret.
- **A question** has a question mark, or starts like one. With no form of "you" or "your" it never
  flatters or insults, even after a compliment in the same line. With one it can, so `do you think
  he was drunk?` offends. `I wonder if he was drunk` isn't seen as a question, and nor is news that
  comes with `guess what` or `did you know`.
- **Gossip about a relative** has to begin like `tell Ida that Otto ...`. Put another way, as in
  `Ida, Otto stole my hat`, it's heard by its keywords. A word of praise or abuse makes it an
  opinion, even in `Bruno ate her best hat`, and a word of that relative's secret makes it the secret.
  It's from their own story if most of its words are, or if it pairs a keyword of their version
  with "it" or a verb such as "watched". A looser paraphrase is a tall tale.
- **A whopper** beside a real version is spotted by a list of words, such as pirates, duels and the
  Pope. `Bruno says he won it from a walrus` still passes as his version.
- **Once someone has owned up,** a quotation that fits both their accounts is the old one. `Bruno's
  story` and `what Bruno said` mean the new one.

## What's proved
These hold for every state of the game, once a line has been read as a remark.
- A rope never slips, and only rises while its relative is talking. No rope gets more than 14
  notches above another, and the lowest never jams.
- An apology mends any sulk, and gets that relative talking.
- Whenever the piano goes out of level, or tilts in any other way that the game counts, a paper
  falls and you keep it.
- When the piano is up, you hold all six pieces of evidence. Showing one to its witness gets their
  confession unless they're sulking, and no confession is lost.
- Asked what they've heard, a relative only recalls what was told to them. They only pass on what
  they were told earlier, and are recorded as its teller.
- A misheard remark starts no sulk and no rumor.
- Every remark that's judged a fib is recorded, and nothing else is. Only flattery and gossip can be
  fibs. The worst is picked from that record, and none there ranks above it.
- A line that's taken for a question, and has no form of "you" or "your", is never read as an
  insult, flattery or gossip, so it's never a fib. Spotting the question, and the "you", is only
  tested.

## What's only tested
- Reading your words: whom a line is for, and what it means. The family goes by keywords, so it can
  misunderstand an unusual sentence.
- That a version or a chapter, in the words that relatives recall it in, is heard as that same one,
  whoever is quoted and whoever has owned up.
- How fast each mood hauls, which further lurches count as tilts, and which remarks are fibs and how
  they rank.
- That following `hint` from wherever you are gets the piano up with the whole history.
- All that's printed, including that the toast quotes the worst fib as you typed it, and that
  nobody's own story gives away a rival's. The rest of the script was only read for such leaks.
