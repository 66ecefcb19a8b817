import ./game { Act }
import ./helpers { from_bruno, phrases_in, to_ida, unsourced }
import ./history
import ./stories
import ./vocabulary

fn input(typed: Str) -> Input { read(typed, Context { facing: :otto }) }

expect input("") == :command(:look)
expect input("?") == :command(:help)
expect input(" QUIT. ") == :command(:quit)
expect input("!!!") == :remark(Remark { listener: :otto, act: :mumble("") })

test "questions about the piano" {
  typed = each("Ida", "ask Aunt Ida", "Ida, how did he get it?", "ask ida about the piano")
  expect to_ida(typed) == :ask_story
}

expect to_ida("Ida, a purple wombat") == :mumble("purple")
expect to_ida("Ida, you're looking RADIANT!") == :flatter("radiant")
expect to_ida("flatter Ida") == :flatter("flatter")
expect to_ida("Ida, you're not a fool") == :flatter("not fool")
expect to_ida("Ida, aren't you clever") == :flatter("clever")
expect to_ida("Ida, I've never seen anyone so strong") == :flatter("strong")
expect to_ida("Ida, you old goat") == :insult
expect to_ida("Ida, I don't believe you") == :insult
expect to_ida("sorry Ida, I was a fool") == :apologize
expect to_ida("Ida, what was it like when you were young?") == :recall_old_days
expect to_ida("tell Ida to slow down") == :recall_old_days
expect to_ida("hush, Ida") == :hush
expect to_ida("Ida, don't stop") == :ask_story
expect to_ida("good morning, Ida") == :ask_story
expect to_ida("pull, Ida!") == :order_to_pull

test "the ways to pass on Bruno's version" {
  typed = each(
    "tell Aunt Ida that her brother says it was won at cards",
    "Ida, your brother has been saying Grandfather won it gambling",
    "Ida, did you know that Bruno reckons it was poker?",
    "according to Uncle Bruno it was cards, Ida",
    "Ida, Bruno says he didn't save up, he won it",
    "tell Ida Bruno's story",
    "tell Ida what Bruno said",
    "tell Ida that Bruno says he was under the table",
  )

  expect to_ida(typed) == from_bruno(:version(:bruno))
}

expect to_ida("tell Ida Bruno says it was stolen") == from_bruno(:version(:greta))
expect to_ida("tell Ida Bruno says he never saved a penny") == from_bruno(:denial(:ida))
expect to_ida("tell Ida that Bruno called her a goat") == from_bruno(:abuse(:ida))
expect to_ida("Ida, Bruno adores you") == from_bruno(:praise(:ida))
expect to_ida("Ida, Bruno says he's sorry") == from_bruno(:praise(:ida))
expect to_ida("Ida, Bruno hates Greta") == from_bruno(:abuse(:greta))
expect to_ida("Ida, Bruno says that it's full of bees") == from_bruno(:yarn("it's full of bees"))
expect to_ida("tell Ida that it came from pirates") == unsourced(:yarn("it came from pirates"))
expect to_ida("tell Ida he fished it out of the river") == unsourced(:version(:zelda))
expect to_ida("Ida, you're right, her husband is a bore") == unsourced(:abuse(:otto))
expect to_ida("Ida, Greta's story is nonsense") == unsourced(:denial(:greta))
expect to_ida("Ida, you're smarter than Bruno") == :flatter("smarter")

expect to_ida("Ida, Grandfather says you're his favorite")
  == :tell(Rumor { source: :grandfather, matter: :praise(:ida) })

expect to_ida("ask Ida if Bruno said it was stolen") == :ask_about(:version(:greta))
expect to_ida("Ida, was it won at cards?") == :ask_about(:version(:bruno))
expect to_ida("Ida, who told you that?") == :ask_what_they_heard
expect to_ida("Ida, what do you think of your husband?") == :ask_opinion(:otto)
expect to_ida("Ida, is Felix a fool?") == :ask_opinion(:felix)
expect to_ida("Ida, tell me about yourself") == :ask_opinion(:ida)
expect to_ida("ask Ida about Grandfather") == :ask_about_grandfather
expect to_ida("Ida, how did Grandfather get it?") == :ask_story
expect to_ida("Ida, what did you really see?") == :press
expect to_ida("Ida, was he buying it back?") == :ask_about(:secret(:ida))

test "every version and every chapter is understood in the words that the game uses for it" {
  whose = each(Relative.all)
  expect to_ida("tell Ida that {stories.gist(whose)}") == unsourced(:version(whose))
  expect to_ida("tell Ida that {history.gist(whose)}") == unsourced(:secret(whose))
}

test "once Bruno has owned up, what he said is his secret" {
  typed = each("tell Ida what Bruno said", "tell Ida Bruno's secret", "Ida, Bruno says he cried")
  expect to_ida(typed, Context { facing: :otto, confessed: [:bruno] })
    == from_bruno(:secret(:bruno))
}

expect to_ida("Ida, what was that about the banisters?") == :ask_story
expect to_ida("Ida, what a beautiful piano") == :ask_story
expect to_ida("Ida, that's not true") == unsourced(:denial(:ida))
expect to_ida("Ida, please don't sulk") == :apologize
expect to_ida("Ida, what about the wombat?") == :mumble("wombat")
expect input("Grandfather, how did you get it?") == :to_grandfather
expect input("Grandfather says it was cards") is :remark(_)
expect to_ida("Ida, aren't you clever?") == :flatter("clever")
expect to_ida("Ida, nice hat") == :flatter("nice")
expect to_ida("well done, Ida") == :flatter("well")
expect to_ida("Ida, are you drunk?") == :insult
expect to_ida("Ida, is Bruno a fool?") == :ask_opinion(:bruno)

// The star stands for a word of praise or abuse.
const questions: List<Str> = [
  "Ida, was it *?",
  "Ida, wasn't he *",
  "so Ida, was she *",
  "Ida, how * was it",
  "Ida, what made it *",
  "please ask Ida if it was *",
  "Ida, tell me if it was *",
  "it was *, Ida?",
  "Ida, it was *?!",
  "Ida, it was * ?",
  "Ida, it was *? Go on.",
]

test "a question with no \"you\" in it neither flatters, insults nor tells" {
  question = each(questions)
  loaded = each(vocabulary.praise, vocabulary.abuse, vocabulary.contradictions, "magic, stolen")
  for phrase in phrases_in(loaded) {
    if phrase.words().any(word => word is "you" | "your") { continue }
    typed = question.replace("*", phrase)
    expect (typed, to_ida(typed)) is not (_, :flatter(_) | :insult | :tell(_))
  }
}

test "an exclamation or an order isn't a question, though it may start like one" {
  kind = each("what a nice hat", "how clever!", "what strong arms", "have a nice day")
  rude = each("Ida, what nonsense", "Ida, how very dull", "Ida, do shut up", "ask Ida to shut up")
  expect to_ida("Ida, {kind}") is :flatter(_) and to_ida(rude) == :insult
}

// The star stands for a word of praise or abuse, which isn't meant for Ida.
const of_others: List<Str> = [
  "Ida, he was *",
  "Ida, she sounds *",
  "Ida, I think he's *",
  "tell Ida that he was wonderful and *",
  "Ida, do you think it was *?",
  "Ida, don't you think it was *",
  "Ida, can you tell me if it was *?",
  "Ida, do you remember if it was *",
  "Ida, I wonder if it was *",
  "Ida, did you know it was *?",
  "Ida, guess what, was it *?",
]

test "an opinion of somebody or something else neither flatters nor insults" {
  line = each(of_others)
  for phrase in phrases_in(each(vocabulary.praise, vocabulary.abuse)) {
    if phrase.words().any(word => word is "you" | "your") { continue }
    typed = line.replace("*", phrase)
    expect (typed, to_ida(typed)) is not (_, :flatter(_) | :insult)
  }
}

test "one that may be meant for the listener still does" {
  line = each(
    "tell Ida that she is *",
    "tell Ida that I know he thinks she's *",
    "Ida, he thinks you're *",
    "Ida, do you think you're *?",
    "Ida, did you know that you're *?",
    "Ida, * hat, he said",
  )

  expect to_ida(line.replace("*", "lovely")) == :flatter("lovely")
  expect to_ida(line.replace("*", "silly")) == :insult
}

// Each of these is close to a rule that mustn't take it in.
test to_ida {
  "Ida, why do you tell lies?"                            => :insult
  "Ida, how do you tell such wonderful stories?"          => :ask_story
  "Ida, why do you tell such wonderful stories?"          => :flatter("wonderful")
  "Ida, what was it like when you were young and strong?" => :recall_old_days
  "Ida, sorry about that, Bruno says it was cards"        => from_bruno(:version(:bruno))
  "sorry about what Bruno said, Ida"                      => :apologize
}

// The star stands for a word that would flatter, offend or be a fib in a statement.
const open_questions: List<Str> = [
  "Ida, WH was your * part?",
  "Ida, WH * were you",
  "so, Aunt Ida, WH were you *",
  "Ida, well then, WH's your * part",
  "WH made you so *, Ida?",
  "Ida, WH * things happened to you?",
  "Ida, WH did you hear that it was *?",
  "Ida, WH did you know that Bruno says it was *",
  "Ida, WH was it? You were *.",
]

test "a question that begins like \"what\" never offends, and is never a fib" {
  start = each("what", "How", "when", "where", "which", "who")
  question = each(open_questions).replace("WH", start)
  for phrase in phrases_in("{vocabulary.praise}, {vocabulary.abuse}, not good, magic, stolen") {
    typed = question.replace("*", phrase)
    expect (typed, to_ida(typed)) is not (_, :flatter(_) | :insult | :tell(_))
  }

  if not question.contains("Bruno") {
    expect to_ida(question.replace("*", each("lovely", "silly"))) == :ask_story
  }
}

test "an exclamation at the listener is no such question, and nor is one that begins otherwise" {
  line = each(
    "Ida, how * you are",
    "Ida, how * you are today",
    "Ida, how perfectly * your hat is, dear",
    "Ida, what * stories you tell!",
    "Ida, what a * hat you have on",
    "Ida, what a * hat that is, you old thing",
    "Ida, how I like to see you so *",
    "Ida, what you said was *",
    "Ida, why are you so *?",
    "Ida, whose * hat are you wearing?",
    "Ida, you look *, how did he get it?",
  )

  expect to_ida(line.replace("*", "lovely")) is :flatter(_)
  expect to_ida(line.replace("*", "silly")) == :insult
}

fn with_dismay(line: Str) -> Text { line.replace("*", each("awful", "terrible", "horrible")) }

test "a word such as \"awful\" is no opinion of a listener who hasn't been spoken of yet" {
  line = each(
    "Ida, *!",
    "Ida, that's not *",
    "Ida, what a * night",
    "Ida, how * for you",
    "Ida, that's *, just *",
    "Ida, it must have been pretty * for one so young",
    "Ida, you know, that's *",
    "Ida, was it * for you?",
    "Ida, really? That's *",
    "tell Ida that it was * for her",
    "tell Ida that it's * that she went without",
  )

  expect to_ida(with_dismay(line)) == :ask_story
}

test "it is one after \"you\", or after a \"she\" that means her" {
  line = each(
    "Ida, you're *",
    "Ida, that hat of yours is *",
    "Ida, why are you *?",
    "Ida, that's *, and you are *",
    "tell Ida that she's *",
  )

  expect to_ida(with_dismay(line)) == :insult
  expect to_ida(with_dismay(line.replace("*", "not *"))) is :flatter(_)
}

test "it hides no other opinion, and changes no gossip" {
  (line, meant) = each(
    ("Ida, that's *, you old goat", Act.insult),
    ("Ida, that's * nonsense", Act.insult),
    ("Ida, that's *, but you are wonderful", Act.flatter("wonderful")),
    ("Ida, Otto is *", unsourced(:abuse(:otto))),
    ("Ida, Bruno says it's *", from_bruno(:abuse(:ida))),
  )

  expect to_ida(with_dismay(line)) == meant
}
