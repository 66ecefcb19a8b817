import ./helpers { phrases_in, to_ida }
import ./session { after, expect_story }

// The star stands for a word of praise or abuse.
const questions: List<Str> = [
  "Ida, was it *?",
  "Ida, wasn't he *",
  "so Ida, was she *",
  "Ida, how * was it",
  "Ida, what made it *",
  "please ask Ida if it was *",
  "Ida, tell me if it was *",
  "it was *, Ida?",
  "Ida, it was *?!",
  "Ida, it was * ?",
  "Ida, it was *? Go on.",
]

test "a question with no \"you\" in it neither flatters, insults nor tells" {
  question = each(questions)
  loaded = each(vocabulary.praise, vocabulary.abuse, vocabulary.contradictions, "magic, stolen")
  for phrase in phrases_in(loaded) {
    if phrase.words().any(word => word is "you" | "your") { continue }
    typed = question.replace("*", phrase)
    expect (typed, to_ida(typed)) is not (_, :flatter(_) | :insult | :tell(_))
  }
}

test "an exclamation or an order isn't a question, though it may start like one" {
  kind = each("what a nice hat", "how clever!", "what strong arms", "have a nice day")
  rude = each("Ida, what nonsense", "Ida, how very dull", "Ida, do shut up", "ask Ida to shut up")
  expect to_ida("Ida, {kind}") is :flatter(_) and to_ida(rude) == :insult
}

// The star stands for a word that would flatter, offend or be a fib in a statement.
const open_questions: List<Str> = [
  "Ida, WH was your * part?",
  "Ida, WH * were you",
  "so, Aunt Ida, WH were you *",
  "Ida, well then, WH's your * part",
  "WH made you so *, Ida?",
  "Ida, WH * things happened to you?",
  "Ida, WH did you hear that it was *?",
  "Ida, WH did you know that Bruno says it was *",
  "Ida, WH was it? You were *.",
]

test "a question that begins like \"what\" never offends, and is never a fib" {
  start = each("what", "How", "when", "where", "which", "who")
  question = each(open_questions).replace("WH", start)
  for phrase in phrases_in("{vocabulary.praise}, {vocabulary.abuse}, not good, magic, stolen") {
    typed = question.replace("*", phrase)
    expect (typed, to_ida(typed)) is not (_, :flatter(_) | :insult | :tell(_))
  }

  if not question.contains("Bruno") {
    expect to_ida(question.replace("*", each("lovely", "silly"))) == :ask_story
  }
}

test "an exclamation at the listener flatters or insults, and so does a \"why\" or \"whose\" question" {
  line = each(
    "Ida, how * you are",
    "Ida, how * you are today",
    "Ida, how perfectly * your hat is, dear",
    "Ida, what * stories you tell!",
    "Ida, what a * hat you have on",
    "Ida, what a * hat that is, you old thing",
    "Ida, how I like to see you so *",
    "Ida, what you said was *",
    "Ida, why are you so *?",
    "Ida, whose * hat are you wearing?",
    "Ida, you look *, how did he get it?",
  )

  expect to_ida(line.replace("*", "lovely")) is :flatter(_)
  expect to_ida(line.replace("*", "silly")) == :insult
}

test "an honest question gets some of the story" {
  (who, question) = each(
    (Relative.bruno, "Bruno, did he have a good hand?"),
    (Relative.felix, "ask Felix if she was beautiful"),
    (Relative.zelda, "Zelda, did it smell?"),
    (Relative.bruno, "Bruno, was he drunk"),
    (Relative.otto, "Otto, was it the wrong address?"),
  )

  expect_story(who, question)
}

test "friendly interest gets some of the story, though it has \"you\" or \"your\" in it" {
  (who, question) = each(
    (Relative.ida, "Ida, what was your favorite part?"),
    (Relative.ida, "Ida, how young were you?"),
    (Relative.greta, "Greta, what is your best memory of him?"),
  )

  expect_story(who, question)
}

test "an exclamation, or a question that begins another way, still flatters or offends" {
  kind = each(
    "how clever you are",
    "what a nice hat",
    "are you always so clever?",
    "you look lovely, how did he get the piano?",
  )

  rude = each("what nonsense", "why are you so stupid?")
  expect after(["Ida, {kind}"]).game().state(:ida) is :talking(:proud, _)
  expect after(["Ida, {rude}"]).game().state(:ida) == :sulking(:insulted)
}
