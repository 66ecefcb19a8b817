import ./helpers { from_bruno, phrases_in, to_ida, unsourced }
import ./session { after, expect_story }

// --- Plain remarks ---

test "a bare name, or a question about the piano, asks for their story" {
  typed = each("Ida", "ask Aunt Ida", "Ida, how did he get it?", "ask ida about the piano")
  expect to_ida(typed) == :ask_story
}

expect to_ida("Ida, a purple wombat") == :mumble("purple")
expect to_ida("Ida, you're looking RADIANT!") == :flatter("radiant")
expect to_ida("flatter Ida") == :flatter("flatter")
expect to_ida("Ida, you're not a fool") == :flatter("not fool")
expect to_ida("Ida, aren't you clever") == :flatter("clever")
expect to_ida("Ida, I've never seen anyone so strong") == :flatter("strong")
expect to_ida("Ida, you old goat") == :insult
expect to_ida("Ida, I don't believe you") == :insult
expect to_ida("sorry Ida, I was a fool") == :apologize
expect to_ida("Ida, what was it like when you were young?") == :recall_old_days
expect to_ida("tell Ida to slow down") == :recall_old_days
expect to_ida("hush, Ida") == :hush
expect to_ida("Ida, don't stop") == :ask_story
expect to_ida("good morning, Ida") == :ask_story
expect to_ida("pull, Ida!") == :order_to_pull

expect to_ida("ask Ida if Bruno said it was stolen") == :ask_about(:version(:greta))
expect to_ida("Ida, was it won at cards?") == :ask_about(:version(:bruno))
expect to_ida("Ida, who told you that?") == :ask_what_they_heard
expect to_ida("Ida, what do you think of your husband?") == :ask_opinion(:otto)
expect to_ida("Ida, is Felix a fool?") == :ask_opinion(:felix)
expect to_ida("Ida, tell me about yourself") == :ask_opinion(:ida)
expect to_ida("ask Ida about Grandfather") == :ask_about_grandfather
expect to_ida("Ida, how did Grandfather get it?") == :ask_story
expect to_ida("Ida, what did you really see?") == :press
expect to_ida("Ida, was he buying it back?") == :ask_about(:secret(:ida))

expect to_ida("Ida, what was that about the banisters?") == :ask_story
expect to_ida("Ida, what a beautiful piano") == :ask_story
expect to_ida("Ida, that's not true") == unsourced(:denial(:ida))
expect to_ida("Ida, please don't sulk") == :apologize
expect to_ida("Ida, what about the wombat?") == :mumble("wombat")
expect to_ida("Ida, aren't you clever?") == :flatter("clever")
expect to_ida("Ida, nice hat") == :flatter("nice")
expect to_ida("well done, Ida") == :flatter("well")
expect to_ida("Ida, are you drunk?") == :insult
expect to_ida("Ida, is Bruno a fool?") == :ask_opinion(:bruno)

// Each of these is close to a rule that mustn't take it in.
test to_ida {
  "Ida, why do you tell lies?"                            => :insult
  "Ida, how do you tell such wonderful stories?"          => :ask_story
  "Ida, why do you tell such wonderful stories?"          => :flatter("wonderful")
  "Ida, what was it like when you were young and strong?" => :recall_old_days
  "Ida, sorry about that, Bruno says it was cards"        => from_bruno(:version(:bruno))
  "sorry about what Bruno said, Ida"                      => :apologize
}

// --- Whether an opinion is meant for the listener ---

// The star stands for a word of praise or abuse, which isn't meant for Ida.
const of_others: List<Str> = [
  "Ida, he was *",
  "Ida, she sounds *",
  "Ida, I think he's *",
  "tell Ida that he was wonderful and *",
  "Ida, do you think it was *?",
  "Ida, don't you think it was *",
  "Ida, can you tell me if it was *?",
  "Ida, do you remember if it was *",
  "Ida, I wonder if it was *",
  "Ida, did you know it was *?",
  "Ida, guess what, was it *?",
]

test "an opinion of somebody or something else neither flatters nor insults" {
  line = each(of_others)
  for phrase in phrases_in(each(vocabulary.praise, vocabulary.abuse)) {
    if phrase.words().any(word => word is "you" | "your") { continue }
    typed = line.replace("*", phrase)
    expect (typed, to_ida(typed)) is not (_, :flatter(_) | :insult)
  }
}

test "an opinion that may be meant for the listener flatters or insults" {
  line = each(
    "tell Ida that she is *",
    "tell Ida that I know he thinks she's *",
    "Ida, he thinks you're *",
    "Ida, do you think you're *?",
    "Ida, did you know that you're *?",
    "Ida, * hat, he said",
  )

  expect to_ida(line.replace("*", "lovely")) == :flatter("lovely")
  expect to_ida(line.replace("*", "silly")) == :insult
}

test "an opinion of somebody in the story neither offends its listener nor is a fib" {
  (who, line) = each(
    (Relative.ida, "tell Ida that he has ears like a bat"),
    (Relative.ida, "tell Ida that he was a great fool"),
    (Relative.ida, "tell Ida that he was a good man"),
    (Relative.felix, "Felix, she sounds beautiful"),
    (Relative.bruno, "Bruno, do you think he was drunk?"),
    (Relative.bruno, "Bruno, I wonder if he had a good hand"),
    (Relative.zelda, "Zelda, guess what, did it smell?"),
  )

  var session = after([line])
  expect session.game().state(who) is :talking(:steady, _)
  expect session.toast().contains("you never told one")
}

// --- Sympathy ---

fn with_dismay(line: Str) -> Text { line.replace("*", each("awful", "terrible", "horrible")) }

test "a word such as \"awful\" is no opinion of a listener who hasn't been spoken of yet" {
  line = each(
    "Ida, *!",
    "Ida, that's not *",
    "Ida, what a * night",
    "Ida, how * for you",
    "Ida, that's *, just *",
    "Ida, it must have been pretty * for one so young",
    "Ida, you know, that's *",
    "Ida, was it * for you?",
    "Ida, really? That's *",
    "tell Ida that it was * for her",
    "tell Ida that it's * that she went without",
  )

  expect to_ida(with_dismay(line)) == :ask_story
}

test "a word such as \"awful\" insults after \"you\", or after a \"she\" that means the listener" {
  line = each(
    "Ida, you're *",
    "Ida, that hat of yours is *",
    "Ida, why are you *?",
    "Ida, that's *, and you are *",
    "tell Ida that she's *",
  )

  expect to_ida(with_dismay(line)) == :insult
  expect to_ida(with_dismay(line.replace("*", "not *"))) is :flatter(_)
}

test "a word such as \"awful\" hides no other opinion, and changes no gossip" {
  (line, meant) = each(
    ("Ida, that's *, you old goat", Act.insult),
    ("Ida, that's * nonsense", Act.insult),
    ("Ida, that's *, but you are wonderful", Act.flatter("wonderful")),
    ("Ida, Otto is *", unsourced(:abuse(:otto))),
    ("Ida, Bruno says it's *", from_bruno(:abuse(:ida))),
  )

  expect to_ida(with_dismay(line)) == meant
}

test "sympathy gets some of the story" {
  sympathy = each(
    "that's terrible",
    "how awful",
    "mumps must have been awful",
    "that must have been terrible for you",
  )

  expect_story(:greta, "Greta, {sympathy}")
}

test "words of sympathy offend when they're aimed at the listener, and are abuse of anyone else" {
  line =
    each("Greta, you are terrible", "Greta, your story is terrible", "tell Greta that she is awful")
  expect after([line]).game().state(:greta) == :sulking(:insulted)

  var session = after(["Greta, Otto is awful"])
  expect session.say("Greta, what have you heard?").contains("You told me that Otto is a disgrace.")
}
