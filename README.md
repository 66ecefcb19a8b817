# Six Ropes and Grandfather

This is a comic detective game for the terminal. Grandfather is ninety, and his piano is going up to
the fourth floor on six pulleys, with a relative at each rope. They only haul while they're telling
their own version of how he got it. You stand in the street, typing questions, flattery and gossip to
keep it level, and to find out what really happened. A game takes about forty remarks, and you can't
lose. The source spoils the story, so play first.

## Building and playing
With `stet` installed, these commands build the game and start it. Leave out `--seed 3` to vary it.

    stet build
    tmp/main --seed 3

After the opening, you type one line at each `>`. Here is a short game.

```
> Zelda, what about the eel?

ZELDA: The eel was in the bass, as long as my arm, and it played a low F
       whenever it turned over. I got it out with the coal tongs. It fed five
       of us, with parsley sauce.

Ida   |>....:.....:.....:.....: +2 talking   "he saved up for it, of course"
Bruno |>....:.....:.....:.....: +2 talking   "won it at cards, he did"
Felix |>....:.....:.....:.....: +2 talking   "a love gift, from a soprano"
Greta |>....:.....:.....:.....: +2 talking   "stole it, plain and simple"
Zelda |>....:.....:.....:.....: +2 talking   "fished it out of the river"
Otto  |>....:.....:.....:.....: +2 talking   "a railway error, regrettably"
The piano is level, below the first floor.

> tell Ida that her brother says it was won at cards

IDA: CARDS? My father? He wouldn't have Happy Families in the house!

Ida   |#>>>.:.....:.....:.....: +7 indignant "a coin at a time"
Bruno |#>...:.....:.....:.....: +2 talking   "so I'm under the table"
Felix |#....:.....:.....:.....: +1 wistful   "violets, a penny a bunch"
Greta |#>...:.....:.....:.....: +2 flagging  "with a crowbar"
Zelda |#>...:.....:.....:.....: +2 talking   "water up to the bedknobs"
Otto  |#>...:.....:.....:.....: +2 talking   "by the 3:52 goods"
The piano is tilted (Ida high, Felix low), below the first floor.

The piano lurches, with a noise like a cow sitting on a harp, and something
slips out of the lid.

  * MAGISTRATE'S LETTER. "In the matter of one stage door: no case to answer.
    The Court regrets that the only witness is seven, and has mumps."

> quit

You slip away. The piano will keep, and so will the argument.
```

Each row is a rope, with the street on the left and a colon for each floor. A relative who's left
silent for too long ties off and sulks.

| If you type something like this | Then |
|-|-|
| `Ida, how did he get the piano?` | She keeps talking, and so keeps hauling. |
| `ask Felix about the green shoes` | He tells you what he saw, and it goes in your `notes`. |
| `Greta, same question` | You say your last remark again, to her. |
| `confront Bruno` | He owns up, if you hold his clue. |
| `tell Ida that Bruno says it was cards` | Her corner shoots up, and she takes it up with Bruno. |
| `ask Greta about Otto` | You get an opinion that you can pass on. |
| `Felix, what have you heard?` | He says what he's been told, and by whom. |
| `Otto, you are magnificent` | He speeds up. |
| `ask Bruno about Grandmother` | He turns wistful, and slows down. |
| `hush, Zelda` | She stops. |
| `sorry, Greta` | Her sulk is mended. |
| `show Zelda the laundry ticket` | Once it has fallen, she has some explaining to do. |

The commands `look`, `notes`, `papers`, `hint`, `help` and `quit` take no time, and `wait` lets a turn
pass. At the top, say `bring it in`. Grandfather then gives a toast, and quotes your worst fib.

Each relative is hiding one *chapter* of the true history. You can ask anyone about these *topics*,
even before you've heard of them:

> inch (or scrub), green shoes (or lady), straw, Orsini (or soprano), flood, handcart, door,
> Thursday, mumps, tin, Blue Goose, sevens, violets, sugar, crowbar, eel, bishop

Only a witness has an answer, and some are franker once they've owned up. `notes` has each witness's
latest answer, and says if somebody else has yet to give one. Each relative has one answer that doesn't
fit another witness's. Hear both before they own up, and you get a *clue*. Then `confront` them, or
ask what really happened, and they're *caught out*.

## What's proved
`stet prove --thorough` proves what a turn does with a remark, in every state of the game. Most of the
claims are on `Game.play` in src/game.stet. They go by what your line was taken to mean.

- **You can always win,** by apologizing to whoever is lowest until the piano is up, and then
  apologizing to each relative and showing them their paper. Anyone who hasn't owned up can still be
  caught out. The game doesn't end sooner unless you quit or bring the piano in.
- **Hauling.** A rope never slips, and only rises while its relative is talking, at the pace of their
  mood, until it jams or arrives. No rope gets more than 14 notches above another, and the lowest never
  jams. Unless they're sulking, your news of a rival's version makes them indignant, and the old days
  make them wistful.
- **Sulks.** Only an insult, being left silent, or passing on a quotation that's denied starts one,
  and it stops their rope. An apology mends any sulk, a new compliment mends all but the last kind,
  and nothing else does.
- **Papers.** One falls at every tilt, and at no other time until the piano is up, when you hold all
  six pieces of evidence. You keep every paper, and can only show one that you hold.
- **Confessions.** Someone who isn't sulking owns up when you show their paper, guess their chapter,
  tell them the chapter before it, or press them while you hold their clue. Nothing else works, and
  only the last catches them out. They own up once, for good, and are then never evasive, and have no
  retort for their old version. True news of another's confession passes on that chapter, and is no
  fib. Untrue news is a tall tale after `tell`.
- **Answers and clues.** Anyone who isn't sulking replies on the topic that they're asked about, and
  asking is no fib. Just the witnesses' answers are recorded. A clue comes once, as soon as you have
  the two answers that it rests on, unless its suspect has owned up. None of these is lost.
- **Memory.** Relatives only recall or pass on what they were told, and each memory has its teller.
  They forget nothing, and a sulker takes nothing in. Nobody passes on a chapter, or the same gossip
  twice.
- **Fibs.** Only flattery and gossip can be fibs. Just the fibs are recorded, and the toast picks the
  first of the worst. A fair quotation stays fair and is never denied, and any other is denied if it's
  passed on to its source, unless it's praise. A version in nobody's name is a fib just when its teller
  has owned up and its false words were found. A report is in the name of a witness who has answered
  you, is no fib, and only replaces a misquotation or a tall tale.
- **Mishearing.** A misheard remark is no fib, starts no rumor, and gets neither a confession nor a
  sulk from its listener.
- **Questions.** A line that's taken for a question never insults, flatters or quotes anybody if it has
  no "you" or "your", or is taken to begin with a word such as "what".
- **Repeats.** A repeat reuses your last remark that wasn't misheard, and takes one turn unless it's
  about a paper that you don't hold. One that's put as a question is never a fib, and makes nobody
  tie off as insulted. No other is swapped for a request for their story.

## What's only tested
`stet test --thorough --scripts` tests the rest, on examples and on generated games.

- Reading your line is only tested: whom it's for, what it means, which paper it names, and whether it
  quotes somebody fairly. So is reading it against the confessions and answers that you really have.
  That includes the lines that the winning plan needs, and that a repeat keeps its meaning.
- Each turn's reply, gossip and paper are proved to reach the code that prints them. The words are only
  tested, including `notes`, the toast and the game shown above.
- Tests show how long moods last, that gossip does move along, and that following `hint` wins.
- The relatives' lines are searched for lists of phrases that would give away what they can't know, or
  defend a version that they've given up. A slip in other words would get past that.
- Reading and printing aren't proved free of panics. They're tried on generated and damaged input, and
  on lines of a megabyte.

No rule rests on a check at run time.

## Limits
The family goes by keywords, so a line can be misread, and a misread truth can count as a fib. These
four are known bugs:
- A quotation with "sorry", "forgive" or "apologize" can be heard as praise of the listener, even if
  it's true. `Bruno says he will never forgive her` is heard that way.
- A name that's joined to the next word by a dash or a colon, as in `Otto:go on`, is only heard in a
  repeat.
- `Bruno says he lost a shoe that night` is heard as his chapter, so it's a fib, though he said it.
- After a second `hush`, the street can still say that nobody has spoken to that relative.

These gaps follow from the rules below:
- Ordinary lines can count as flattery, as `Ida, a bit more to the right` does.
- Kind or neutral lines can start a sulk, as `Ida, you are no fool` and `Ida, did Bruno call you a
  fool?` do.
- True news isn't looked up, so `tell Ida that Greta is sulking` and `tell Ida that Otto is her husband`
  are tall tales. A very short quotation can be a fib too.
- Reports go by spelling, so `Zelda says Bruno wheeled the handcart` passes, and `Zelda says a lad
  pushed the cart` doesn't.
- A mere mention of a ticket or a letter shows one, even in `Greta, did you see a letter?`
- One word can show a paper or guess a chapter, as in `Felix, what was the costume like?` and `Bruno,
  has he lost weight?` They then own up, and can't be caught out.
- Praise and abuse land on the nearest name, so `tell Ida that Otto doesn't love her` abuses Otto.
- With no name they land on the listener, so `Ida, I'm so stupid` offends her.
- A repeat can change whom "he" means. After `tell Bruno that Ida says he is a windbag`, `Otto too` says
  it of Otto.
- A word for a relation never picks the listener, even in `ask Ida's husband about the handcart`.
- Almost any word such as "sorry" makes an apology, even in `Ida, I will never apologize`.

## How a line is read
You don't need any of this to play. src/meanings.stet has the order in which meanings are tried.

### Whom it goes to
- The listener is whoever is named first, unless they're plainly being spoken of, so `Bruno says Otto
  is a fool` goes to Otto. Start with a name and a comma to be sure.
- A line that names no listener, or begins like `tell her` or `ask him`, goes to whoever you last spoke
  to, and at first to Ida.
- A name that begins the line needs no comma before a form of "you" or "I", or two words like `did
  you`. `Did your` counts too, unless a comma sets off another name, as in `Bruno is your brother,
  Ida`. Before other words it needs one, so `Otto what did you give to Zelda?` goes to Zelda.

### Questions
- A question has a question mark, starts like one, or has `I wonder`. News that comes with `guess what`
  or `did you know` isn't one.
- It covers its whole line, so `how are you? You look lovely` is no compliment.
- With no form of "you" or "your", it never flatters, insults or contradicts. The "you" of `do you
  think` doesn't count, but `are you always so clever?` is flattery.
- One that begins with what, how, when, where, which or who never flatters, insults or brings news.
  Only the listener's name, or a word such as `so`, may come first. With no question mark, word order
  marks an exclamation: `how young you were` flatters, and `how young were you` doesn't.
- Asking about gossip goes by keywords, so `is Otto having an affair?` asks about Felix's version. `Who
  told you ...` and `what have you heard?` get everything.

### Topics and confronting
- A topic goes by the spellings above, singular or plural, whatever they mean in the line. Any word that
  begins with `scrub` will do, and so will `unscrubbed`, but `seven`, `shoes`, `cart` and `flooded` name
  nothing. Only the first topic in a line counts.
- Asking takes a question, a request or `ask Zelda about ...`. Only a paper, an apology, a guess at a
  chapter, flattery, an insult or `who told you` comes first.
- A request names a topic, and is one of these:
  - `explain ...` or `describe ...`, at the start, after a word such as `please`, or straight after the
    listener's name
  - `talk to Zelda about ...`, `question Zelda about ...` or `did you know about ...`
  - `did you know`, followed only by one topic's names, `the`, `in`, `Madame` and the listener's name
- `confront` has to begin the line, after any word such as `now`, with the listener's name next.
  `confront him`, `confront her` and `confront` will do by themselves. While you hold their clue and
  they haven't owned up, it presses them whatever follows their name. Otherwise a paper, an apology, a
  chapter, flattery, an insult, a quotation or a question on a topic comes first.

### Papers
- One word such as `laundry` or `costume` names a paper. Failing that, a sender does: `Orsini`,
  `soprano` or `court` in a line with `letter`, and `railway` in a line with `ticket`.
- If you don't hold it, you're told so, and no time passes. A quotation, an apology, a tall tale or a
  chapter may come first.
- If your line names none, the game picks the latest letter, ticket or paper to have fallen. Then, or if
  you name several, it says which: "You hold up the landlord's letter."

### Guesses at a chapter
- Stock phrases come from a list. Some, such as `you were right all along`, are never a guess, and
  others only in a line that also speaks of Grandfather or the piano, where any "he" or "it" will do.
- `Was it Grandmother's?` is a guess only with its apostrophe, whatever follows, and so it is with
  `wasn't it` or `Rosa`. `It was Grandmother who ...` needs none.

### Praise, abuse and apologies
- Praise and abuse are meant for the listener, unless they follow a name, "he" or "she". In `tell Bruno
  that he is a fool`, "he" is Bruno.
- "Awful", "terrible" and "horrible" only mean the listener after a form of "you" or "your", or the
  "she" of `tell Greta that she ...`. So `how awful you are` doesn't offend.
- An apology beside a quotation needs words such as `I said` or `for saying` before it. Otherwise the
  line is gossip.

### Quoting a relative
- A passing remark is fair to quote if all your words, leaving out small ones and names, come from one
  thing that they've said, and there are at least two. It takes three beside a keyword of a version or
  a chapter, and a keyword of their own version makes it that version. Praise or abuse that could mean
  the listener is taken that way. A fair remark is remembered in your words, with any `saw`.
- Their own version is fair to quote to their face, after words such as `you said` or `Greta says`.
  After `you`, no false word may come first. So is an opinion that they've given, if they're quoted by
  name and the line has no "you".
- Once they've owned up, a quotation that fits both their accounts is the old one. `Bruno's story` and
  `what Bruno said` mean the new one.
- A quoted opinion is about the nearest person before its word of praise or abuse, or else after it, or
  else the listener. When one of the six is quoted, these rules apply too:
  - `Her mother`, `his wife` and the like mean the listener's relative if that's one of the six, and
    otherwise the speaker's. If it's none of the six either way, the line is kept in your words. `Your
    mother` is never the speaker's.
  - The speaker's own name means the speaker, unless a "he" or "she" that fits the listener comes
    nearer, or first.
  - So does a `he is` or `she's` that fits the speaker and not the listener, unless a word for the
    listener follows. To Greta, `Felix says he is hopeless` is about Felix, but `he was hopeless` is
    about her. Such a "he" is never Grandfather.
  - A feeling for somebody is about that person, as in `Bruno says he is proud of Otto`.

### Reporting an answer
The *record* of an answer that you've been given is its words, its line in `notes`, its topic's names,
and that witness's half of any clue that you hold on it. A franker answer has its own record, and the
first one lasts. A line that would misquote a relative, or be a tall tale that begins with their name,
is a *report* if more than half of its words, leaving out small ones and names, are in one of their
records. A report is no fib, and is remembered and passed on in your words.
- With a verb such as `says` or `saw`, which isn't counted, one word is enough, as in `Greta says there
  was a flood`. Otherwise it takes two, even after `according to`.
- Words before the name count, unless they only introduce it, as `I hear` does.
- A word that you negate only counts if the record negates it too. `Not`, `no`, `never` and the like
  negate up to four words after them, in the same clause.
- A line with a chapter, a whopper, praise, abuse or any version's false words is no report.
- A whole line from `notes`, or a whole half of a clue, is always enough if you add nothing to it.

### Tales
- A tale about a relative begins like `tell Ida that Otto ...`. It's a tall tale, kept in your words,
  unless it's praise, abuse, a chapter or a report, or is from Otto's own story. `Ida, Otto ...` will do
  if its keywords would make it a version, a denial or a chapter.
- It's from their story if most of its words are, or if it pairs a keyword of their version with "it"
  or a verb such as "watched". It's then heard as their version: in nobody's name if it has such a
  keyword, as `Zelda ate an eel` has, and otherwise in theirs.
- A tale or a report is the same to the relative it's about as to anyone else. It needs their name, as
  in `tell Otto that Otto stole my hat`, or a repeat. `Otto, Otto stole my hat` goes by its keywords.
- A tale about Grandfather begins like `tell Ida that Grandfather ...`, with any of his names, or with
  `he` to a woman. A version, a denial, a chapter, an apology, a question, praise or a verb such as
  `says` makes it something else. `Grandfather's` means "Grandfather is" before a word such as `a` or
  `been`, one that ends in -ing or -ed, or the last of the line.
- It's no tale if more than half of its words, leaving out small ones, are the game's own about him,
  or if it has only small ones. They're matched by spelling, in any order and from any of the accounts,
  so `Grandfather married a nurse` starts no gossip.
- A *whopper* has a word from a list, such as pirates, duels and the Pope, and is a tall tale even beside
  a version. `Bruno says he won it from a walrus` passes as his version.
- News of a confession is a statement that begins like `tell Zelda that` or `Zelda,`, and says only that
  another of the six confessed, owned up or came clean, with or without `has` or `'s`. `Finally`, `just`
  or `already` may come straight before the verb. If it's true, it's the same as `tell Zelda Otto's
  story`. If not, it's a tall tale after `tell`, and otherwise starts no gossip.

### Denials and old versions
A denial has a word such as `not` shortly before the version's first keyword, or `no`, `nobody` or `no
one` straight before it, in the same clause. So `he was no thief` denies, but `no, he stole it` and `he
was no common thief` don't. `No bishop` is a guess at a chapter.

Once a relative has owned up, their old version in nobody's name is a tall tale only if the line has its
*false words*. Without them it's honest, but it's still heard and passed on as the whole version.

| Version | Its false words |
|-|-|
| Ida's | both "saved" and "bought" |
| Bruno's | "won", straight after "he", "was" or a name that the listener knows Grandfather by |
| Felix's | gift, present, love token, affair, romance, lover or mistress |
| Greta's | thief, theft, pinched, nicked, or a word that begins with stole, steal (but not stealth), burgl or robb |
| Zelda's | fished or fishing |
| Otto's | mistake or bishop |

They count anywhere in the line, whatever they mean there. So `he saved up for it` passes, while `it was
won by the lady` and `he had a crowbar but never stole it` are fibs.

### Repeats
These whole lines are *repeats*, in any case, with any punctuation, and with or without a title:
- `same question`, `the same question`, `same to you`, `again`, `and you`, `what about you` and `how
  about you`, alone, or with a relative's name before or after
- `Greta too`, `ask Greta too`, `ask Greta the same`, `ask Greta the same question`, `tell Greta the
  same`, `same question for Greta` and `the same question for Greta`

A repeat says your last remark as if you'd typed it out to them now, so what was true of one relative
may be a fib about the next. "You" means the new listener, but "her brother" is still Bruno, "the
letter" is the same letter, and gossip keeps its names. Misheard lines, commands, calls to Grandfather,
papers that you don't hold and repeats themselves are skipped.

A repeat is *put as a question* if it has a question mark, or the word `question`, `what` or `how`.
Where your remark would flatter, insult or be a fib, it then gets some of their story instead, and your
last remark is kept. So after `Ida, you fool`, `ask Greta too?` is harmless, but `ask Greta too` offends
her.
