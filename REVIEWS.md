# Reviews
Of the bugs below, the first review's 3 and 4 and the second's 4 and 7 are still open. The second's 6
was a mistake in NOTES.md, and the rest are fixed.

## 2027-01-07, after repeats were added
Tried, in the built program: about 150 short games by hand, most on repeats meeting gossip, reports,
kin words and confessions. Every line of `notes` passed on and then repeated to its witness, and 355
sentences of the relatives' own, quoted word for word. 30,000 random lines, lines of up to a megabyte,
CRLF, a last line with no newline, the game piped into itself, and `hint` followed to the end on 12
seeds. Nothing panicked or was slow, and the hints always won.

Lines joined by "then" are one game, with `--seed 3`. To reach the toast, go round the six with
`sorry, Ida` and so on twelve times, and say `bring it in`.

### Bugs, worst first
1. **Quoting someone's old version to their face is called a fib.**
   - Input: `Greta, did he rescue it?` then `Greta, you said he stole it`. Or, in place of the second
     line, `tell Ida that Greta says he stole it` then `Greta too`.
   - Right: no fib. She did say it. NOTES.md has "quoting it as theirs is still honest", and rule 6.
     Told only to Ida, it ends in "you never told one".
   - Got: the toast quotes "Greta, you said he stole it", or "Greta says he stole it", with "You knew
     better, and you said it beautifully." The repeat does this for all six versions.
2. **A report that's repeated to its witness turns into something that the player never said.**
   - Input: `ask Greta about the handcart` then `tell Otto that Greta saw the handcart come from town`
     then `Greta too` then `wait` then `Greta, what have you heard?`
   - Right: she hears her own answer, as Otto did. It's README.md's example of an honest report, and
     "a repeat only says something that I've already said" (rule 22).
   - Got: "Delivered! I'll give them delivered!" She passes Otto's version on to Zelda, and recalls
     "You told me that the railway delivered it by mistake." Typed out to her, it goes the same way.
3. **A quotation with "sorry", "forgive" or "apologize" in it can become praise of its listener.**
   - Input: `tell Ida that Bruno says he will never forgive her` then `wait`.
   - Right: a misquotation that Bruno denies, as he does with "he will never speak to her".
   - Got: Ida is delighted, and asks "Have you been saying that I'm a marvel?" Bruno takes the credit,
     and the toast allows it as a white lie. `Bruno says he is not sorry` and `Bruno says Otto should
     apologize` are also remembered as "Bruno says I'm a marvel".
   - It makes a fib of the truth, too. After `ask Bruno about Felix`, `tell Felix that Bruno says you
     felt sorry for the fences` is what Bruno said. Felix recalls "Bruno says I'm a marvel", and the
     toast quotes it with "Never said, of course."
4. **A name with a dash or a colon straight after it isn't heard, so the wrong relative answers.**
   - Input: `Otto—what about the handcart?`
   - Right: Otto answers, since he's named first. He does with a space each side of the dash, and
     `Otto—same question` reaches him.
   - Got: Ida says "I saw nothing of that". `Otto--go on` and `Otto:go on` are misheard by Ida, and
     `Greta—sorry` doesn't mend her sulk.

### For the owner to decide
These follow from limits that README.md or NOTES.md gives, but a player could feel wronged by them.
- **Ordinary lines are quoted as flattery:** `Ida, a bit more to the right`, `Ida, good, keep going`
  and `Greta, did the nurse believe you?` Any of them costs an honest player "you never told one".
- **Kind or neutral lines start a sulk:** `Ida, you are no fool`, `Greta, nobody thinks you're a liar`,
  `Greta, you poor thing, that's terrible` and `Ida, did Bruno call you a fool?` So does `Bruno too`,
  after `Ida, did Bruno say you were bossy?`
- **True statements are quoted as fibs:** `tell Ida that Greta is sulking` while she is, `tell Ida
  that Otto is her husband`, `tell Ida that Grandfather is listening`, and `tell Ida that it was won
  by the lady` once Bruno has owned up. So are a few short quotations, such as `tell Felix that Otto
  says we have an understanding`, straight after he has said so of Grandfather.
- **Reports go by spelling.** After Zelda's answer on the handcart, she denies `Zelda says a lad
  pushed the cart`, and its teller sulks. She stands by `Zelda says Bruno wheeled the handcart`.
- **Any mention of a ticket or a letter shows one.** With the magistrate's letter in hand, `Greta, did
  you see a letter?` makes her own up, so she can no longer be caught out. With no ticket, `Bruno, did
  he have a ticket?` gets "You have nothing like that", and no word from Bruno.
- **A repeat changes whom "he" means in a quotation.** After `ask Ida about Bruno`, `tell Bruno that
  Ida says he is a windbag` is honest. `Otto too` then makes it slander, and the toast quotes it.

## 2027-01-07, a second look
Tried, in the built program, what the first review didn't: about 200 short games by hand, on papers,
names with no comma, negation and second-hand gossip. All 36 opinions, passed on to every listener in
several ways. 4,500 random games, with the chart, the tilts and the street's complaints checked
against NOTES.md. Bad seeds and options, broken UTF-8, closed input, and a real terminal with Ctrl-D.
Nothing panicked or was slow, and an opinion that names somebody else was always fair to pass on.

Games are written as above, with `--seed 3`. A *round* is `sorry, Ida` and so on for all six.

### Bugs, worst first
1. **An honest opinion of "her mother", "his wife" or the speaker is pinned on the listener, as a fib.**
   - Input: `ask Greta about Zelda` then `tell Ida that Greta says her mother is a dragon` then `wait`.
   - Right: fair gossip about Zelda, as it is with `Zelda` for `her mother`. Greta has just said
     "Mother's a dragon", and NOTES.md makes an opinion fair once it's given. It can't mean Ida.
   - Got: Ida asks "Have you been saying that I'm a disgrace?" Greta denies it, Ida ties off, and the
     toast quotes the line as slander. Of the 30 such lines with a kin word, 19 are called fibs.
   - Likewise `ask Felix about Felix` ("Oh, I'm hopeless") then `tell Greta that Felix says he is
     hopeless`. She recalls "Felix says I'm a disgrace", though "he" can't be her. That's so for 15 of
     the 18 whose pronoun doesn't fit the listener. `Bruno says Bruno is a legend` fails too.
2. **A line that starts with a name and no comma can go to another relative.**
   - Input: `Bruno you were a fool to listen to Ida`.
   - Right: it goes to Bruno, as it does with a comma. README.md says "Start with a name ... to be sure".
   - Got: Ida is insulted, and ties off. `Otto did you take the handcart to Zelda?` and `Greta did you
     tell Zelda about the crowbar?` are answered by Zelda. `Greta I'm sorry I was rude to Zelda` goes
     to Zelda too, and Greta's sulk isn't mended.
3. **A denial with "no" or "nobody" is remembered as its opposite.**
   - Input: `Greta, did he rescue it?` then `tell Ida that Grandfather was no thief` then `what have
     you heard?`
   - Right: a true denial and no fib, as `Grandfather was not a thief` is.
   - Got: "STOLE it?", and "You told me that he stole it." The toast quotes it with "You knew better".
     In a new game, `Greta, he was no thief` and `Greta, nobody stole it` delight her: "Fifty years
     I've waited."
4. **Repeating that Bruno lost a shoe is a fib, and is heard as his secret.**
   - Input: two rounds, in which he says "I lost a shoe that night", then `tell Otto that Bruno says he
     lost a shoe that night` then `what have you heard?`
   - Right: a fair quotation. README.md asks for three words from one thing that he has said.
   - Got: "You told me that Bruno says he lost it at cards", which nobody has said. The toast quotes the
     line with "Not a word of which was ever said." Told to Felix, it makes him own up.
5. **A letter that's named by its sender is swapped for another, with no warning.**
   - Input: eight rounds, which bring down all six pieces of evidence, then `show Ida the letter from
     Madame Orsini`.
   - Right: the letter signed "V. Orsini", and she owns up, as she does for `Madame Orsini's letter`.
   - Got: she's shown the landlord's letter, and says "I can make nothing of it", and points to Bruno.
     So the right evidence seems wrong. `show Greta the letter from the court` and `show Otto the
     railway ticket` go the same way.
6. **A corner that draws level and becomes the highest shakes nothing out.**
   - Input: `tell Otto that he stole it` then `wait`.
   - Right: a paper, by NOTES.md. It's a tilt when another corner becomes the highest, and of those
     that share the place "the first in rope order counts as holding it". README.md only says
     "overtaken", so it may be NOTES.md that should change.
   - Got: "tilted (Otto high" becomes "tilted (Ida high", and nothing falls. In 1,500 random games,
     2,850 of the 8,859 tilts by that rule dropped nothing, and every one was such a tie.
7. **The street says that nobody has spoken to someone who has been spoken to.**
   - Input: `hush, Greta` then `hush, Greta` then `wait` then `wait`.
   - Right: that she wanted conversation, as with `Greta, pull` for the second line. NOTES.md allows the
     other complaint only if nobody has spoken to her since she fell silent.
   - Got: "Nobody has said a word to Greta for ages", two turns after she answered.

### For the owner to decide
- **One word can show a paper, with no "ticket" or "letter".** After eight rounds, `Zelda, did the
  handcart come to your laundry?`, `Felix, what was the costume like?` and `Ida, what lovely perfume
  you wear` each get a confession, so they can't be caught out. So does `Bruno, has he lost weight?`,
  as a guess.
- **Praise and abuse in gossip land on the nearest name.** `tell Ida that Bruno often says she is a
  fool` and `tell Ida that Otto doesn't love her` come back as "Bruno is a disgrace" and "Otto is a
  disgrace", and neither is a fib. `Bruno never said she was bossy` becomes "Bruno is a marvel".
  `Greta told Otto she is bossy` slanders Otto.
- **With no name, they land on the listener.** `Ida, I'm so stupid`, `Ida, that rope is useless` and
  `tell Ida that the Colonel is a fool` all make her tie off.
- **A kin word never picks the listener.** `ask Ida's husband about the handcart` and `tell her brother
  that he stole it` go to whoever was last spoken to.
- **Any "sorry" is an apology.** `Ida, I will never apologize to you, you old goat` mends her sulk. The
  landlord's letter says "very sorry", but `show Bruno the landlord's letter saying sorry about the
  last hand` gets "Never apologize!", and isn't shown.
