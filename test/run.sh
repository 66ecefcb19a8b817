#!/bin/sh
# Plays the built program, $PROGRAM. It runs in an empty folder.
set -e

expect_text() {
  tr -s ' \n' ' ' < out | grep -qF -- "$1" || { echo "expected '$1' in:"; tail -n 40 out; exit 1; }
}

# Apologizing to everyone in turn is dull, but it gets a piano upstairs.
haul_up() {
  for round in 1 2 3 4 5 6 7 8 9 10; do
    for name in Ida Bruno Felix Greta Zelda Otto; do echo "sorry, $name"; done
  done
}

# A whole game, with one fib.
{
  echo 'tell Aunt Ida that her brother says it was won at cards'
  echo 'tell Zelda that Otto says it is full of bees'
  haul_up
  echo 'show Zelda the laundry ticket'
  echo "tell Bruno that it was Grandmother's piano all along"
  echo 'tell Felix that he lost it at cards'
  echo 'tell Ida that he was the back half of a horse'
  echo 'tell Greta what Ida said'
  echo "show Otto the freight ticket"
} > game
"$PROGRAM" --seed 1 < game > out
expect_text 'IDA: CARDS? My father?'
expect_text '+7 indignant'
expect_text 'you had all of it out of them in a morning'
expect_text 'You said to Zelda, and I quote, "Otto says it is full of bees"'
expect_text 'THE END'

# Four lines of a megabyte, bytes that aren't text, and then ten thousand turns.
{
  printf 'tell Ida that Bruno says '
  yes 'wibble wobble' | head -n 75000 | tr '\n' ' '
  printf '\ntell Greta that Otto '
  yes 'won it from the Pope, hold your horses' | head -n 26000 | tr '\n' ' '
  printf '\ntell Zelda that he '
  yes 'juggled wombats in a ditch' | head -n 38000 | tr '\n' ' '
  printf '\nBruno, Otto '
  yes 'stole my hat and a wig' | head -n 44000 | tr '\n' ' '
  printf '\nZelda, \377\376\000\033[2J\n'
  seq 10000 | sed 's/^/tell Felix that Otto says wombat/'
} > long
"$PROGRAM" --seed 1 < long > out
expect_text 'ZELDA: Poppycock!'
expect_text 'a better story than mine!'
expect_text 'You slip away.'

# A megabyte of a true detail, and a megabyte of titles before the news of a confession.
{
  echo 'Bruno, did he lose it at cards?'
  printf 'tell Ida that '
  yes 'the lady won it at cards' | head -n 40000 | tr '\n' ' '
  printf '\ntell Felix that '
  yes 'dear old' | head -n 110000 | tr '\n' ' '
  echo 'Bruno has owned up'
  haul_up
  echo 'bring it in'
} > honest
"$PROGRAM" --seed 1 < honest > out
expect_text 'He was a horse.'
expect_text 'you never told one'

# A question of a megabyte with its topic last, another to confront with, and ten thousand more.
{
  printf 'Bruno, what about '
  yes 'wibble wobble' | head -n 75000 | tr '\n' ' '
  printf 'the lady?\nFelix, who wore green shoes?\nconfront Bruno about '
  yes 'the green shoes' | head -n 65000 | tr '\n' ' '
  echo
  yes 'Zelda, what about the eel?' | head -n 10000
  echo notes
} > questions
"$PROGRAM" --seed 1 < questions > out
expect_text '(A clue: Bruno has the lady'
expect_text 'Bruno admits that he lost it at cards.'
expect_text 'The eel: Zelda: it was in the bass, and it fed five. Your clues:'

# Two reports of a megabyte, one of them taken back, a request as long, and ten thousand reports.
{
  printf 'Greta, describe '
  yes 'wibble wobble' | head -n 75000 | tr '\n' ' '
  printf 'the flood\ntalk to Zelda about the handcart\nGreta, did he rescue it?\n'
  printf 'tell Ida that Greta says '
  yes 'a few puddles and a cat,' | head -n 42000 | tr '\n' ' '
  printf '\nwait\ntell Bruno that Zelda '
  yes 'had a boy and a gate and dear old Otto' | head -n 27000 | tr '\n' ' '
  echo
  seq 10000 | sed 's/^/tell Felix that Zelda saw a boy with handcart /'
  haul_up
  echo 'bring it in'
} > reports
"$PROGRAM" --seed 1 < reports > out
expect_text 'GRETA: I used to say so.'
expect_text 'you never told one'

# A question and a tale of a megabyte, each repeated, a megabyte of titles in a repeat, and ten
# thousand repeats.
{
  printf 'Otto, what about '
  yes 'wibble wobble' | head -n 75000 | tr '\n' ' '
  printf 'the handcart?\n'
  yes 'dear old' | head -n 110000 | tr '\n' ' '
  printf 'Greta, same question\ntell Ida that her brother says '
  yes 'your husband keeps bees,' | head -n 40000 | tr '\n' ' '
  printf '\ntell Felix the same\nask Felix about the eel\n'
  yes 'and you, Zelda?' | head -n 10000
  echo notes
} > repeats
"$PROGRAM" --seed 1 < repeats > out
expect_text '(A clue: Otto'
expect_text "It doesn't go with the violets"
expect_text 'The eel: Zelda: it was in the bass, and it fed five.'

# Megabytes of a name with no comma, an opinion of oneself, a denial, a tale to its subject and an
# unnamed letter, and then ten thousand questions after an insult.
{
  printf 'tell Greta that Felix says '
  yes 'he is' | head -n 170000 | tr '\n' ' '
  printf 'hopeless\nwhat have you heard?\ntell Ida that he was '
  yes 'no thief' | head -n 110000 | tr '\n' ' '
  printf '\nwhat have you heard?\ntell Otto that Otto '
  yes 'stole my hat' | head -n 77000 | tr '\n' ' '
  printf '\nshow Zelda the letter '
  yes 'wibble wobble' | head -n 75000 | tr '\n' ' '
  printf '\nsorry, Bruno\nBruno is your '
  yes 'dear Ida' | head -n 110000 | tr '\n' ' '
  printf 'there? What about the lady?\nsorry, Zelda\nIda, you fool\n'
  yes 'same question for Zelda' | head -n 10000
} > twisted
"$PROGRAM" --seed 3 < twisted > out
expect_text 'Felix says Felix is a disgrace.'
expect_text "it isn't true that he stole it."
expect_text 'There is no FORM for that!'
expect_text "You hold up the magistrate's letter."
expect_text 'BRUNO: A foreign lady'
expect_text 'There was an eel in the bass.'
