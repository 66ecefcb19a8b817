import ./game { Act }
import ./helpers { act, unsourced }
import ./moods { Mood }
import ./opinions
import ./papers { Paper }
import ./remarks { Context }
import ./session { after, answer_of }

// A paper is in hand throughout, so that a line that would show it gets the chance.
const held: List<Paper> = [:laundry]

fn topic_of(typed: Str) -> Topic? {
  if act(typed, papers: held) is :ask_topic(topic, _) { topic } else { none }
}

// The owner's list. It shares no code with the game.
table listed(topic: Topic) -> (Str, Str) {
  :inch        => ("inch/inches/scrub/scrubs/scrubbed/scrubbing", "*Zelda Otto")
  :green_shoes => ("green shoe/green shoes/lady/ladies/lady's", "*Bruno Felix")
  :straw       => ("straw/straws", "*Felix Ida")
  :orsini      => ("Orsini/soprano/sopranos", "*Ida Felix")
  :flood       => ("flood/floods", "*Greta Zelda")
  :handcart    => ("handcart/handcarts", "*Otto Greta Zelda")
  :door        => ("door/doors", "Felix Greta Zelda")
  :thursday    => ("Thursday/Thursdays", "Ida Felix")
  :mumps       => ("mump/mumps", "Greta Zelda")
  :tin         => ("tin/tins", "Ida")
  :blue_goose  => ("Blue Goose/blue geese", "Bruno")
  :sevens      => ("sevens", "Bruno")
  :violets     => ("violet/violets", "Felix")
  :sugar       => ("sugar/sugars", "Felix")
  :crowbar     => ("crowbar/crowbars", "Greta")
  :eel         => ("eel/eels", "Zelda")
  :bishop      => ("bishop/bishops", "Otto")
}

test "each topic has the listed witnesses, and anyone can be asked about it by any of its names" {
  (topic, who) = (each(Topic.all), each(Relative.all))
  (names, witnesses) = listed(topic)
  expect is_witness(who, topic) == witnesses.contains(who.called)
  expect (topic.suspect == who) == witnesses.contains("*{who.called}")
  for name in names.split('/') {
    for question in ["ask * about the #", "*, what #?", "*, did you see the #", "the #, *?"] {
      line = question.replace("*", who.called).replace("#", name)
      expect (line, topic_of(line)) == (line, topic)
    }

    expect topic_of("{who.called}, I saw the {name}") is none
  }
}

test "a question is about the first topic that it names" {
  (first, second) = (each(Topic.all), each(Topic.all))
  expect topic_of("Ida, was {first.title} behind {second.title}?") == first
}

test topic_of {
  "Zelda, tell me about the eel"            => :eel
  "Zelda, which inch?"                      => :inch
  "Zelda, are you sure about the door?"     => :door
  "Bruno, was the lady beautiful?"          => :green_shoes
  "Otto, did Grandmother see the handcart?" => :handcart
  "Greta, did he pull the door off?"        => :door
  "Bruno, were you seven?"                  => none
  "Bruno, what about your shoes?"           => none
  "Zelda, was it flooded?"                  => none
  "Zelda, what an eel"                      => none
  "Felix, did you know the lady?"           => :green_shoes
}

// A star stands for the listener, and a hash for what they're asked about.
const requests: List<Str> = [
  "*, explain #",
  "now, Uncle *, please describe #.",
  "come on *, explain #",
  "describe #, *",
  "explain # to *",
  "talk to * about #",
  "let me question dear * about #",
  "*, did you know about #?",
  "did you know about #, *",
  "*, did you know #?",
  "did you know #, *?",
]

test "each kind of request asks anyone about any topic, by any of its names" {
  set_time_limit(120s)
  (topic, who) = (each(Topic.all), each(Relative.all))
  for name in listed(topic).0.split('/') {
    for request in requests {
      line = request.replace("*", who.called).replace("#", "the {name}")
      expect (line, topic_of(line)) == (line, topic)
    }
  }
}

test "whatever comes before a topic in a question does in a request" {
  request = each(requests.filter(form => not form.contains("know #")))
  (about, meant) = each(
    ("the eel on the laundry ticket", Act.show(:laundry)),
    ("the eel and forgive me", Act.apologize),
    ("the rescue from the flood", Act.ask_about(:secret(:greta))),
    ("your lovely straw", Act.flatter("lovely")),
    ("your stupid straw", Act.insult),
    ("your stupid tin", Act.ask_topic(:tin, :nothing)),  // A version's keyword hides the abuse.
    ("who told you of the eel", Act.ask_what_they_heard),
  )

  expect act(request.replace("*", "Ida").replace("#", about), papers: held) == meant
}

test "a line that names no topic, or isn't a request, brings news of a version" {
  (line, whose) = each(
    ("Otto, explain the parcel", Relative.otto),
    ("talk to Zelda about the river", Relative.zelda),
    ("Ida, did you know about the cards?", Relative.bruno),
    ("Otto, I can explain the handcart", Relative.otto),
    ("Ida, there's talk about the flood", Relative.zelda),
    ("Ida, did you know there was a flood?", Relative.zelda),
    ("Ida, did you know the eel in the flood?", Relative.zelda),
    ("Ida, did you know Zelda's eel?", Relative.zelda),
    ("Ida, there was a flood, did you know?", Relative.zelda),
    ("Ida, he had a crowbar, did you know about it?", Relative.greta),
  )

  expect act(line, papers: held) == unsourced(:version(whose))
}

test "a paper, an apology, a guess, flattery, an insult or \"who told you\" comes before a topic" {
  (line, meant) = each(
    ("Zelda, is the eel on the laundry ticket?", Act.show(:laundry)),
    ("Zelda, sorry about the eel", Act.apologize),
    ("Zelda, will you forgive me for the eel?", Act.apologize),
    ("Greta, did he rescue it from the flood?", Act.ask_about(:secret(:greta))),
    ("Ida, was the straw for a horse?", Act.ask_about(:secret(:felix))),
    ("Ida, aren't you a clever lady?", Act.flatter("clever")),
    ("Ida, are you as dull as a door?", Act.insult),
    ("Ida, who told you about the eel?", Act.ask_what_they_heard),
  )

  expect act(line, papers: held) == meant
}

expect remarks.read("Ida, is there a letter about the door?", Context { facing: :ida })
  == :missing_paper

expect act("tell Ida that Zelda found an eel", papers: held) == unsourced(:version(:zelda))

// --- Asking in a game ---

test "a witness answers on the first topic that a question names" {
  (line, who, topic) = each(
    ("Zelda, what about the eel?", Relative.zelda, Topic.eel),
    ("Otto, which bishop?", Relative.otto, Topic.bishop),
    ("Ida, what tea tin?", Relative.ida, Topic.tin),
    ("ask Felix about the violets", Relative.felix, Topic.violets),
    ("Felix, where did he go on Thursdays?", Relative.felix, Topic.thursday),
    ("Greta, did you see a handcart?", Relative.greta, Topic.handcart),
    ("Zelda, was the eel behind the door?", Relative.zelda, Topic.eel),
    ("ask Zelda about Greta's mumps", Relative.zelda, Topic.mumps),
  )

  var session = after([])
  expect session.say(line).starts_with("{answer_of(who, topic)} Ida |")
  expect session.say("ask Zelda about Greta").contains(opinions.of(:zelda, :greta))
}

test "anyone but a witness saw nothing of a topic, and the notes stay as they were" {
  var session = after([])
  notes = session.respond("notes")
  expect session.say("ask Zelda about Thursdays").contains("I saw nothing of that.")
  expect session.respond("notes") == notes
}

test "the gossip that a question brings out follows the answer, and isn't the witness's own word" {
  (who, topic) = each((Relative.ida, Topic.eel), (Relative.greta, Topic.flood))
  gossip = "Zelda says he fished it out of the river"
  var session = after(["tell {who.called} that {gossip}"])
  expect session.say("ask {who.called} about the {topic.name}")
    .starts_with("{answer_of(who, topic)} {who.called.upper_ascii()}: You told me that {gossip}.")
  expect session.is_a_fib("tell Otto that {who.called} says he fished it out of the river")
  expect not session.say("what about the door?").contains("told me")
  expect session.say("what have you heard about the door?").contains("You told me that {gossip}.")
}

test "a plain request gets the witness's answer, which goes in the notes" {
  (line, who, topic) = each(
    ("Felix, did you know Madame Orsini?", Relative.felix, Topic.orsini),
    ("Felix, did you know the lady in green shoes?", Relative.felix, Topic.green_shoes),
    ("Ida, did you know about the straw?", Relative.ida, Topic.straw),
    ("Otto, explain the handcart", Relative.otto, Topic.handcart),
    ("Greta, describe the crowbar", Relative.greta, Topic.crowbar),
    ("talk to Zelda about the flood", Relative.zelda, Topic.flood),
    ("question Bruno about the lady", Relative.bruno, Topic.green_shoes),
  )

  var session = after([])
  expect session.say(line).starts_with("{answer_of(who, topic)} Ida |")
  expect session.say("notes").contains("{topic.title}: {who.called}: ")
}

test "\"did you know\" brings news when there's more after it than a topic" {
  news = each("Zelda found an eel", "the lady won it at cards")
  var session = after([])
  notes = session.say("notes")
  _ = session.say("Ida, did you know {news}?")
  expect session.game().piano.height(:ida) == Mood.indignant.pull
  expect session.say("notes") == notes
}
