# Six Ropes and Grandfather

Grandfather is ninety, and his piano is going up to the fourth floor on six pulleys, with a relative
at each rope. They only haul while they're telling their own version of how he got it. You stand in
the street, typing questions, flattery and gossip to keep the thing level, and to find out what
really happened. A game takes about forty remarks.

    stet build
    tmp/main              # or tmp/main --seed 3, to play the same game each time

| Type something like | And |
|-|-|
| `Ida, how did he get the piano?` | she keeps talking, and so keeps hauling |
| `Zelda, what about the eel?` or `ask Felix about the green shoes` | a witness tells you what they saw, and it goes in your `notes` |
| `Greta, same question` | you say your last remark again, to her |
| `confront Bruno` | once two answers have given you his clue, he owns up |
| `tell Aunt Ida that her brother says it was won at cards` | her corner shoots up, and she takes it up with Bruno |
| `ask Greta about Otto` | you get an opinion that you can pass on |
| `Otto, Greta saw the handcart come from town` | once she has answered on it, that's an honest report |
| `Felix, what have you heard?` | he says what he's been told, and by whom |
| `Otto, you are magnificent` | he speeds up |
| `ask Bruno about Grandmother` | he turns wistful, and slows down |
| `hush, Zelda` | she stops |
| `sorry, Greta` | her sulk is mended |
| `show Zelda the laundry ticket` | once it has fallen out of the lid, she has some explaining to do |

`look`, `notes`, `papers`, `hint`, `help` and `quit` take no time, and `wait` lets a turn pass. At the
top, say `bring it in`. Mind what you make up: the window is open. The source spoils the story.

## Cross-examining
You can ask anyone about any of these, whether or not you've heard of it yet:

> inch (or scrub), green shoes (or lady), straw, Orsini (or soprano), flood, handcart, door,
> Thursday, mumps, tin, Blue Goose, sevens, violets, sugar, crowbar, eel, bishop

A witness answers, and anyone else saw nothing of it. Some are franker if you ask again after they've
owned up. `notes` has each witness's latest answer, and says if somebody else has yet to give one.

Each relative has one topic on which their answer doesn't fit another witness's. Hear both before
they own up, and you get a clue. Then `confront` them, or ask what really happened, and they're
caught out. Grandfather keeps count.

## Saying it again
These whole lines are *repeats*, in any case and with any punctuation:
- `same question`, `the same question`, `same to you`, `again`, `and you`, `what about you` and `how
  about you`, alone, or with a relative's name before or after
- `Greta too`, `ask Greta too`, `ask Greta the same`, `ask Greta the same question` and `tell Greta the
  same`
- `same question for Greta` and `the same question for Greta`

Any of the six can be named, with or without a title such as "Aunt". With no name, a repeat goes to
whoever you last spoke to. A longer line, such as `Greta, what about your mother?`, isn't one.

A repeat takes a turn, and says your last remark as if you'd typed it out to them now. "You" means
the new listener, while "her brother" is still Bruno and "the letter" is still the same letter. Gossip
keeps its names. Misheard lines, commands, calls to Grandfather, papers that you don't hold and repeats
themselves are skipped, so you can take one question round the whole family. Mind that what was true
of one relative may be a fib about the next.

A repeat is *put as a question* if it has a question mark, or the word `question`, `what` or `how`.
Where your remark would flatter them, insult them or be a fib, it then gets some of their story
instead, and your last remark is kept. So after `Ida, you fool`, `what about you, Greta?` is harmless,
but `and you, Greta` and `ask Greta the same` offend her. Honest gossip is passed on either way.

## Where understanding stops
The family goes by keywords and a few simple rules.
- **A topic** goes by the spellings above, singular or plural, except that `seven` isn't `sevens`.
  Any word that begins with `scrub` will do, and so will `unscrubbed`, but `shoes`, `cart` and
  `flooded` name nothing. What the word means isn't looked at, so `Ida, how are you, dear lady?` asks
  about the green shoes. Only the first topic in a line counts.
- **Asking about a topic** takes a question, a request, or `ask Zelda about ...`. A paper, an
  apology, a guess at any chapter, flattery, an insult or `who told you` comes first, so `Bruno, was
  your lady beautiful?` flatters him.
- **A request** counts as a question if it names a topic, and is one of these:
  - `explain ...` or `describe ...`, at the start or straight after the listener's name. A word such
    as `please` may come first, but `tell Otto to explain the handcart` isn't one.
  - `talk to Zelda about ...` or `question Zelda about ...`, with the name and not `her`.
  - `did you know about ...`.
  - `did you know`, followed by nothing but one topic's names, `the`, `in`, `Madame` and the
    listener's name. So `Felix, did you know the lady?` asks, and `did you know that lady?` is news.
- **`confront`** has to begin the line, after any word such as `now`, with the listener's name
  straight after it. `confront him`, `confront her` and `confront` will do by themselves. While you
  hold someone's clue and they haven't owned up, it presses them whatever follows their name, and is
  no fib and no gossip. At other times a paper, an apology, a chapter, flattery, an insult or a
  quotation makes the line that instead, and so does a topic with a question mark.
- **A paper** is named by a word such as `laundry` or `magistrate`. Failing that, `Orsini` or `soprano`
  names the perfumed letter and `court` the magistrate's, anywhere in a line with `letter`, and
  `railway` names the freight ticket in a line with `ticket`. So `Felix, did Orsini write a letter?`
  shows it. If you don't hold it you're told so, and no time passes. A quotation, an apology, a tall
  tale or a chapter may come first. If your line names no paper, the game picks the latest letter,
  ticket or paper to have fallen. Then, or if you name several, it says which before the reply: "You
  hold up the landlord's letter."
- **Stock phrases** come from a list. Some, such as `you were right all along`, are never a guess at
  a secret, and others only in a line that also speaks of Grandfather or the piano, where any "he"
  or "it" will do. One that isn't listed can still hit on a secret.
- **`Was it Grandmother's?`** is a guess at a secret only with its apostrophe, and so it is with
  `wasn't it`, or `Rosa`. What follows isn't looked at, so `was it Grandmother's idea?` is one too.
  `It was Grandmother who ...` needs no apostrophe.
- **The listener** is whoever is named first, unless they're plainly being spoken of. So `Bruno says
  Otto is a fool` goes to Otto. Start with a name and a comma, or with `tell her`, to be sure. A name
  that begins the line needs no comma before a form of "you" or "I", such as `your` or `I'm`, or
  before two words like `did you` or `may I`, so `Otto did you a favor, Ida` goes to Otto. `Did your`
  and the like count too, unless a comma sets off another name, as in `Bruno is your brother, Ida`.
  Before other words it does need one: `Otto what did you give to Zelda?` goes to Zelda.
- **A question** has a question mark, starts like one, or has `I wonder`. News that comes with `guess
  what` or `did you know` isn't one, but a request is. With no form of "you" or "your" it never
  flatters or insults, even after a compliment in the same line, and the "you" of `do you think`
  doesn't count. With any other it can, so `are you always so clever?` is flattery.
- **A question that begins with what, how, when, where, which or who** never flatters, insults or
  brings news. Only the listener's name, or a word such as `so`, `well` or `then`, may come first, so
  `tell me, what was your favorite part?` still flatters. It covers its whole line, so `how are you?
  You look lovely` doesn't, and nor does `what a nice hat! Is it yours?` With no question mark, an
  exclamation is known by its word order: `how young you were` flatters, `how young were you` doesn't,
  and `what wonderful things happened` passes for one.
- **Praise and abuse** are meant for the listener unless they follow a name, "he" or "she". So
  `Greta, that's miserable` offends her.
- **A quoted opinion** is about the nearest person before its word of praise or abuse, or else after
  it, or else the listener. When one of the six is quoted:
  - `her mother`, `his wife` and the like mean the listener's relative if that's one of the six, and
    otherwise the speaker's. So to Ida, `Greta says her mother is a dragon` is about Zelda, but `Zelda
    says her brother is a fool` is about Bruno. If it's none of the six either way, as in `Bruno says
    his wife is a fool`, it's kept in your words. `Your mother` is never the speaker's.
  - The speaker's own name means the speaker, unless a "he" or "she" that fits the listener comes
    nearer, or first, as in `Bruno says she is cleverer than Bruno`.
  - So does a `he is`, `she is`, `he's` or `she's` that fits the speaker and not the listener, unless
    "you", the listener's name or a pronoun that fits them follows. To Greta, `Felix says he is
    hopeless` is about Felix. To Otto it's about Otto, and `he was hopeless` is about any listener.
    Such a "he" is never Grandfather.
  - A feeling for somebody is about that person, as in `Bruno says he is proud of Otto`.
- **"Awful", "terrible" and "horrible"** only mean the listener after a form of "you" or "your", or
  the "she" of `tell Greta that she ...`, anywhere earlier in the line. So `you poor thing, that's
  terrible` offends, while `how awful you are` and `tell Greta that her story is awful` don't.
- **Asking about gossip** goes by its keywords, so `is Otto having an affair?` asks about Felix's
  version. `Who told you ...` and `what have you heard?` get everything.
- **An apology** beside a quotation needs words such as `I said` or `for saying` before it.
  Otherwise it's gossip.
- **Quoting a passing remark** is fair if all your words, leaving out small ones and names, come from
  one thing that they've said, and there are at least two. It takes three beside a keyword of a
  version or a chapter. A paraphrase is a misquotation, unless it's a report of an answer, and
  praise or abuse that could mean the listener is taken that way. With a keyword of the speaker's own
  version, it's heard as that version. Otherwise it's remembered in your words, with the `saw` of
  `Felix saw ...`.
- **Quoting someone to their face** is honest if it's their own version, after words such as `you
  said`, `you told me` or `Greta says`. They remember it as theirs. After `you`, no false word may come
  first, so `Greta, he stole it, as you said` is a fib once she has owned up, just as `Greta, he stole
  it` is. An opinion that they've given is heard as theirs too, if they're quoted by name and the line
  has no "you". So `Felix, you said you were hopeless` still offends him.
- **Gossip about a relative** has to begin like `tell Ida that Otto ...`. `Ida, Otto ...` will do if
  it has a keyword of a version or a chapter, as `Ida, Otto stole my hat` has. Put another way, as in
  `Otto stole my hat, Ida`, it's heard by its keywords. A word of praise or abuse makes it an
  opinion, even in `Bruno ate her best hat`, and a word of that relative's secret makes it the secret.
  It's from their own story if most of its words are, or if it pairs a keyword of their version
  with "it" or a verb such as "watched". A looser paraphrase is a tall tale, or a report. What's from
  their story is heard as their version: in nobody's name if it has one of that version's keywords,
  as `Zelda ate an eel` has, and otherwise in theirs, as `Bruno was under the table` is.
- **A tale or a report that's told to the relative it's about** is remembered in your words, and is a
  fib just if it would be to anyone else. It needs their name, as in `tell Otto that Otto stole my
  hat`, or a repeat. `Otto, you stole my hat` and `Otto, Otto stole my hat` are heard by their keywords.
  Praise or abuse is no tale, so `tell Otto that Otto is wonderful` flatters him.
- **True news of the hauling** isn't looked up. So `tell Ida that Greta is sulking` counts as a tall
  tale, even while she is, and so does `tell Otto that Otto is too low`.
- **A tale about Grandfather** has to begin like `tell Ida that Grandfather ...`, with any of his
  names, or with `he` to Ida, Greta or Zelda. `Ida, Grandfather was a plumber`, `tell Ida that last
  year he ...` and `tell Ida that Grandfather's dog ...` are heard by their keywords, and so is `he`
  to a man. A word of a version, a chapter or an apology makes it that instead, as in `he won a
  cup`, and a verb such as `says` or `called` makes it a quotation. With a word of praise it's no
  tale, even in `he was a great fool`. `Grandfather's` means "Grandfather is" before a word such as
  `a` or `been`, one that ends in -ing or -ed, or the last of the line.
- **The game's own words** about him are no tale, if they're more than half of the line, leaving out
  small words. They're matched by spelling, in any order. So `Grandfather married a nurse` is
  dropped, since the stories have both words, and so is `Grandfather was an ox`, which has only small
  ones. A loose paraphrase of the truth is a tall tale.
- **A denial** of a version has a word such as `not` or `never` shortly before the version's first
  keyword, or `no`, `nobody` or `no one` straight before it, in the same clause. So `he was no thief`
  and `nobody stole it` deny, while `no, he stole it`, `nobody knows he stole it` and `he was no common
  thief` all say that he did. `No bishop` is still a guess at a secret.
- **A whopper** beside a real version is spotted by a list of words, such as pirates, duels and the
  Pope. `Bruno says he won it from a walrus` still passes as his version.
- **Once someone has owned up,** a quotation that fits both their accounts is the old one. `Bruno's
  story` and `what Bruno said` mean the new one.
- **News of a confession** begins like `tell Zelda that` or `Zelda,`, and says only that another of
  the six confessed, owned up or came clean, with or without `has` or `'s`. One of `finally`, `just`
  and `already` may come straight before the verb. If they have, it's the same as `tell Zelda Otto's
  story`. If they haven't, it's a tall tale after `tell`, and otherwise starts no gossip. A question
  or a longer line goes by the other rules, so `tell Zelda that Otto has owned up at last` is a tall
  tale even if he has.

## Reporting an answer
The *record* of an answer that you've been given is its words, its line in `notes`, its topic's names,
and that witness's half of any clue that you hold on that topic. It lasts after a franker answer,
which has its own. Records aren't pooled.

A line that would be a misquotation of a relative, or a tall tale that begins with their name, is a
*report* if more than half of its words, leaving out small ones and names, are in one of that
relative's records. A report is no fib. It's remembered and passed on in your words, and its witness
stands by it, or admits that they used to say it.
- With a verb such as `says` or `saw`, which isn't counted, one word is enough, as in `Greta says there
  was a flood`. Otherwise it takes two, even after `according to`.
- Words before the name are counted, unless they only introduce it, as `did you know` and `I hear` do.
- A word that you negate only counts if the record negates it too. One that you don't negate counts
  either way. A word is negated by one such as `not`, `no` or `never`, up to four words before it in
  the same clause.
- A line with a chapter, a whopper, praise, abuse or any version's false words is no report.
- A whole line from `notes`, or a whole half of a clue, is enough whatever its words, if you add
  nothing to it.

Reports go by spelling, in any order. So some untruths pass: `Zelda says Bruno wheeled the handcart`,
`Otto says he met him personally`. And some paraphrases don't: `Zelda says a lad pushed the cart`.
A line that's fair anyway is heard by the other rules, so `Zelda says there was a flood` is still her
version.

## When an old version is a fib
Once a relative has owned up, a line that's heard as their old version, in nobody's name, is a tall
tale only if it has the words that make that version false.

| Version | Its false words |
|-|-|
| Ida's | both "saved" and "bought" |
| Bruno's | "won", straight after "he", "was" or a name that the listener knows Grandfather by |
| Felix's | gift, present, love token, affair, romance, lover or mistress |
| Greta's | thief, theft, pinched, nicked, or a word that begins with stole, steal (but not stealth), burgl or robb |
| Zelda's | fished or fishing |
| Otto's | mistake or bishop |

Without them it's honest, but it's still answered, recalled and passed on as the whole version, so
`the lady won it at cards` comes back as "it was won at cards". Quotations, denials, whoppers and
tales that are kept in your words don't go by this table.

The words are matched by spelling, anywhere in the line, whatever they mean there. So some untruths
pass: `he saved up for it`, `he had won it`, `he and the soprano were lovers`. And some truths are
fibs: `the soprano was present`, `it was won by the lady`, `he had a crowbar but never stole it`.

## What's proved
The proofs cover what a turn does with a remark, in every state of the game. Most are claims on
`Game.play` in src/game.stet. Three things around them are only tested, for every rule below:
- That your line is understood. The rules go by what it was taken to mean, so a line that's misread
  can be remembered wrongly, or count as a fib when it was true. REVIEWS.md has examples.
- That your line is read against the confessions and answers that you really have, and is then
  played as the turn's remark.
- The words that are printed.

These are proved:
- **Hauling.** A rope never slips, and only rises while its relative is talking. It then rises at
  the pace of their mood, unless it jams or arrives: indignant is faster than proud, proud than
  steady, and steady than wistful. No rope gets more than 14 notches above another, and the lowest
  never jams. Unless they're sulking, news of a rival's version from you makes someone indignant,
  and the old days make them wistful.
- **Sulks.** One only starts from an insult, from being left silent, or from passing on a quotation
  that's denied. A sulker's rope stays put until it's mended. An apology mends any sulk, a new
  compliment mends any but the last kind, and nothing else does. A compliment is new until it's been
  paid to that relative, at a time when they could take it.
- **Papers.** A paper falls at every tilt, and at no other time until the piano is up, when you
  hold all six pieces of evidence. Leaning a grade further is a tilt, and so is the highest corner
  being overtaken while it's out of level, but not a corner that only draws level with it. You keep
  every paper, and can only show one that you hold.
- **Confessions.** Someone owns up when you show them their paper, guess their chapter, tell them
  the chapter before it, or press them while you hold their clue. Nothing else works, and nothing
  works on a sulker. Nobody owns up twice, and no confession is lost. After one, they're never evasive,
  and hearing their old version, or its denial, gets no retort from them.
- **Answers.** Asked about a topic, anyone who isn't sulking replies on that topic and talks steadily.
  Asking starts no gossip and is no fib, and any gossip that they add is something they were told. An
  answer is recorded just when a witness gives it, with whether they had owned up, and none is lost.
- **Clues.** Every clue rests on two recorded answers on its topic: its suspect's, from before they
  owned up, and another witness's. It comes as soon as you have both, unless the suspect has owned up.
  Nobody's comes twice, and none is lost.
- **Anyone who hasn't owned up can still be caught out,** by asking them and another witness about
  their topic and then pressing them, with an apology before each (src/way_up.stet). Somebody counts
  as caught out just when they own up by being pressed.
- **News of a confession.** If that relative has owned up, a line that's taken for such news passes on
  their chapter, and is no fib. If they haven't, it's a tall tale after `tell`. That it gives nothing
  away without `tell` is only tested.
- **The game can always be won.** Apologizing to whoever is lowest, and then apologizing to each
  witness and showing them their paper, gets the piano up and all six confessions, with no panic in
  the rules (src/way_up.stet). The game doesn't end sooner unless you quit or bring the piano in.
- **Memory.** A turn adds only what you said to its listener, and what one relative passed on to
  another, each with its teller. Nothing is forgotten, and a sulker takes nothing in. A relative
  only passes on, recalls or reacts to what they were told, and recalls all of it when asked what
  they've heard. When they recall one thing, they leave out nothing that they were told of it.
  Nobody passes on the same gossip twice, or what was heard as a true chapter, or hears anything from
  themselves. A tale only counts as the same if it was typed the same.
- **Fibs.** Only flattery and gossip can be fibs, and they rank in the order that NOTES.md gives.
  Every remark that counts as one is recorded, and nothing else is. The toast picks the worst, and of
  equals the first. A quotation that counts as fair stays so, and is never denied. Any other is denied
  if a relative takes it to the person quoted, unless it's praise. A version in nobody's name is a
  fib just when its teller has owned up and its false words were found in the line. Finding them is
  only tested, and so is noticing that you're quoting somebody, and quoting them fairly.
- **Reports.** A report is always in the name of a witness who has given you an answer. It's no fib,
  and is never denied. A line only becomes one if it would otherwise misquote that witness, or be a
  tall tale that quotes nobody, when told to somebody else. Whether its words match their answer is
  only tested.
- **Mishearing.** A misheard remark is no fib, starts no rumor, and gets neither a confession nor a
  sulk from its listener. Others may still gossip, or run out of patience, in that turn.
- **Questions.** A line that's taken for a question, and has no form of "you" or "your" outside a
  phrase like "do you think", is never read as an insult, flattery or gossip, so it's never a fib.
  One that's taken to begin with what, how, when, where, which or who is never read as an insult,
  flattery or a quotation, whatever its words. At most it doubts the listener's story, which is no
  fib. Spotting the question, how it begins, and the "you", is only tested.
- **Repeats.** A repeat can only reuse the last remark that you typed and that wasn't misheard, and
  only to the relative that it's for. It takes one turn, unless it's about a paper that you don't
  hold. If you've made no remark yet, no turn passes and you're still speaking to the same person.
  One that's put as a question is never a fib, and makes nobody tie off as insulted. It may ask for
  their story in place of the remark, and no other repeat does. That it only does so to avoid harm is
  only tested. So are spotting a repeat, spotting that it's a question, and keeping the remark's
  meaning for its new listener.
- **Printing.** Each turn's reply, gossip and fallen paper reach the code that prints them.

## What's only tested
- Reading your words: whom a line is for, and what it means. The family goes by keywords, so it can
  misunderstand an unusual sentence. That includes the twelve lines that the winning plan needs,
  which are tried in generated states.
- That a version or a chapter, in the words that relatives recall it in, is heard as that same one,
  whoever is quoted and whoever has owned up.
- That a tale about Grandfather is heard as one, in your words, and that repeating what the game
  says of him isn't (src/lore.tests).
- That what a relative has said aloud is fair to quote, and that a tale keeps just your words.
- That a quoted opinion is about the right person. All 36 are passed on to every listener, by name, by
  a word such as "mother" and by "he is". Each opinion and version is also quoted to its owner.
- That a tale or a report is the same to the relative it's about as to anyone else, and that "no"
  denies each word of a version as "not" does.
- That the paper you name is the one that's shown, and that the game says which if it picks one.
- That each line of `notes`, and each half of a clue, is no fib when it's passed on as its witness's.
  All of them are told to every listener in ten ways, and taken up with their witness, who has to
  stand by them or take them back.
- That a question or a request is about its first topic, and brings out the gossip that its words
  ask for. That `notes` prints just the latest answers that you heard, in order, and that the toast
  gives the number caught out. The lines that catch each relative out are tried after generated
  games, and `confront` with generated words after the name.
- That a repeat is heard as if typed out, about the same people and the same paper, and that a
  repeated tale keeps your words. Generated games are played both with repeats and with them typed out,
  or with a request for the story where a question would do harm.
- That nobody who has owned up defends their old version in any other line, or stands by it when
  challenged. Their lines are searched for a list of phrases (src/recanting.tests).
- That following `hint` wins too, after generated games and from generated states.
- How long each mood lasts, which mood other remarks bring on, and that gossip does move along, as
  it was first heard, and where it stops.
- All that's printed: that every line gets an answer, that each paper is read out and reads the same
  again, that memories name their teller, that the street gives a true reason when someone tires of
  silence, and that the toast quotes your fib as you typed it.
- That nobody's lines give away what they can't know. Every reply, exchange of gossip and snatch of
  patter is searched for the keywords and details of the others' stories, and for their own chapter
  until they've owned up (src/leaks.tests). So are the answers and the notes on them, though a witness
  may name their topic, and the clues are searched for chapters. A leak in other words would get past
  that.

No rule rests on a check at run time. Reading a line and printing aren't proved free of panics, and
are tried on generated and damaged input, and on lines of a megabyte.
