# Reviews

## 2027-01-07, after repeats were added
Tried, in the built program: about 150 short games by hand, most on repeats meeting gossip, reports,
kin words and confessions. Every line of `notes` passed on and then repeated to its witness, and 355
sentences of the relatives' own, quoted word for word. 30,000 random lines, lines of up to a megabyte,
CRLF, a last line with no newline, the game piped into itself, and `hint` followed to the end on 12
seeds. Nothing panicked or was slow, and the hints always won.

Lines joined by "then" are one game, with `--seed 3`. To reach the toast, go round the six with
`sorry, Ida` and so on twelve times, and say `bring it in`.

### Bugs, worst first
1. **Quoting someone's old version to their face is called a fib.**
   - Input: `Greta, did he rescue it?` then `Greta, you said he stole it`. Or, in place of the second
     line, `tell Ida that Greta says he stole it` then `Greta too`.
   - Right: no fib. She did say it. NOTES.md has "quoting it as theirs is still honest", and rule 6.
     Told only to Ida, it ends in "you never told one".
   - Got: the toast quotes "Greta, you said he stole it", or "Greta says he stole it", with "You knew
     better, and you said it beautifully." The repeat does this for all six versions.
2. **A report that's repeated to its witness turns into something that the player never said.**
   - Input: `ask Greta about the handcart` then `tell Otto that Greta saw the handcart come from town`
     then `Greta too` then `wait` then `Greta, what have you heard?`
   - Right: she hears her own answer, as Otto did. It's README.md's example of an honest report, and
     "a repeat only says something that I've already said" (rule 22).
   - Got: "Delivered! I'll give them delivered!" She passes Otto's version on to Zelda, and recalls
     "You told me that the railway delivered it by mistake." Typed out to her, it goes the same way.
3. **A quotation with "sorry", "forgive" or "apologize" in it can become praise of its listener.**
   - Input: `tell Ida that Bruno says he will never forgive her` then `wait`.
   - Right: a misquotation that Bruno denies, as he does with "he will never speak to her".
   - Got: Ida is delighted, and asks "Have you been saying that I'm a marvel?" Bruno takes the credit,
     and the toast allows it as a white lie. `Bruno says he is not sorry` and `Bruno says Otto should
     apologize` are also remembered as "Bruno says I'm a marvel".
   - It makes a fib of the truth, too. After `ask Bruno about Felix`, `tell Felix that Bruno says you
     felt sorry for the fences` is what Bruno said. Felix recalls "Bruno says I'm a marvel", and the
     toast quotes it with "Never said, of course."
4. **A name with a dash or a colon straight after it isn't heard, so the wrong relative answers.**
   - Input: `Otto—what about the handcart?`
   - Right: Otto answers, since he's named first. He does with a space each side of the dash, and
     `Otto—same question` reaches him.
   - Got: Ida says "I saw nothing of that". `Otto--go on` and `Otto:go on` are misheard by Ida, and
     `Greta—sorry` doesn't mend her sulk.

### For the owner to decide
These follow from limits that README.md or NOTES.md gives, but a player could feel wronged by them.
- **Ordinary lines are quoted as flattery:** `Ida, a bit more to the right`, `Ida, good, keep going`
  and `Greta, did the nurse believe you?` Any of them costs an honest player "you never told one".
- **Kind or neutral lines start a sulk:** `Ida, you are no fool`, `Greta, nobody thinks you're a liar`,
  `Greta, you poor thing, that's terrible` and `Ida, did Bruno call you a fool?` So does `Bruno too`,
  after `Ida, did Bruno say you were bossy?`
- **True statements are quoted as fibs:** `tell Ida that Greta is sulking` while she is, `tell Ida
  that Otto is her husband`, `tell Ida that Grandfather is listening`, and `tell Ida that it was won
  by the lady` once Bruno has owned up. So are a few short quotations, such as `tell Felix that Otto
  says we have an understanding`, straight after he has said so of Grandfather.
- **Reports go by spelling.** After Zelda's answer on the handcart, she denies `Zelda says a lad
  pushed the cart`, and its teller sulks. She stands by `Zelda says Bruno wheeled the handcart`.
- **Any mention of a ticket or a letter shows one.** With the magistrate's letter in hand, `Greta, did
  you see a letter?` makes her own up, so she can no longer be caught out. With no ticket, `Bruno, did
  he have a ticket?` gets "You have nothing like that", and no word from Bruno.
- **A repeat changes whom "he" means in a quotation.** After `ask Ida about Bruno`, `tell Bruno that
  Ida says he is a windbag` is honest. `Otto too` then makes it slander, and the toast quotes it.
