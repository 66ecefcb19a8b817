import ./game { Act }
import ./helpers { act, unsourced }
import ./papers { Paper }
import ./remarks { Context }

// A paper is in hand throughout, so that a line that would show it gets the chance.
const held: List<Paper> = [:laundry]

fn topic_of(typed: Str) -> Topic? {
  if act(typed, papers: held) is :ask_topic(topic, _) { topic } else { none }
}

// The owner's list. It shares no code with the game.
table listed(topic: Topic) -> (Str, Str) {
  :inch        => ("inch/inches/scrub/scrubs/scrubbed/scrubbing", "*Zelda Otto")
  :green_shoes => ("green shoe/green shoes/lady/ladies/lady's", "*Bruno Felix")
  :straw       => ("straw/straws", "*Felix Ida")
  :orsini      => ("Orsini/soprano/sopranos", "*Ida Felix")
  :flood       => ("flood/floods", "*Greta Zelda")
  :handcart    => ("handcart/handcarts", "*Otto Greta Zelda")
  :door        => ("door/doors", "Felix Greta Zelda")
  :thursday    => ("Thursday/Thursdays", "Ida Felix")
  :mumps       => ("mump/mumps", "Greta Zelda")
  :tin         => ("tin/tins", "Ida")
  :blue_goose  => ("Blue Goose/blue geese", "Bruno")
  :sevens      => ("sevens", "Bruno")
  :violets     => ("violet/violets", "Felix")
  :sugar       => ("sugar/sugars", "Felix")
  :crowbar     => ("crowbar/crowbars", "Greta")
  :eel         => ("eel/eels", "Zelda")
  :bishop      => ("bishop/bishops", "Otto")
}

test "each topic has the listed witnesses, and anyone can be asked about it by any of its names" {
  (topic, who) = (each(Topic.all), each(Relative.all))
  (names, witnesses) = listed(topic)
  expect is_witness(who, topic) == witnesses.contains(who.called)
  expect (topic.suspect == who) == witnesses.contains("*{who.called}")
  for name in names.split('/') {
    for question in ["ask * about the #", "*, what #?", "*, did you see the #", "the #, *?"] {
      line = question.replace("*", who.called).replace("#", name)
      expect (line, topic_of(line)) == (line, topic)
    }

    expect topic_of("{who.called}, I saw the {name}") is none
  }
}

test "a question is about the first topic that it names" {
  (first, second) = (each(Topic.all), each(Topic.all))
  expect topic_of("Ida, was {first.title} behind {second.title}?") == first
}

test topic_of {
  "Zelda, tell me about the eel"            => :eel
  "Zelda, which inch?"                      => :inch
  "Zelda, are you sure about the door?"     => :door
  "Bruno, was the lady beautiful?"          => :green_shoes
  "Otto, did Grandmother see the handcart?" => :handcart
  "Greta, did he pull the door off?"        => :door
  "Bruno, were you seven?"                  => none
  "Bruno, what about your shoes?"           => none
  "Zelda, was it flooded?"                  => none
  "Zelda, what an eel"                      => none
  "Felix, did you know the lady?"           => :green_shoes
}

// A star stands for the listener, and a hash for what they're asked about.
const requests: List<Str> = [
  "*, explain #",
  "now, Uncle *, please describe #.",
  "come on *, explain #",
  "describe #, *",
  "explain # to *",
  "talk to * about #",
  "let me question dear * about #",
  "*, did you know about #?",
  "did you know about #, *",
  "*, did you know #?",
  "did you know #, *?",
]

test "each kind of request asks anyone about any topic, by any of its names" {
  set_time_limit(120s)
  (topic, who) = (each(Topic.all), each(Relative.all))
  for name in listed(topic).0.split('/') {
    for request in requests {
      line = request.replace("*", who.called).replace("#", "the {name}")
      expect (line, topic_of(line)) == (line, topic)
    }
  }
}

test "whatever comes before a topic in a question does in a request" {
  request = each(requests.filter(form => not form.contains("know #")))
  (about, meant) = each(
    ("the eel on the laundry ticket", Act.show(:laundry)),
    ("the eel and forgive me", Act.apologize),
    ("the rescue from the flood", Act.ask_about(:secret(:greta))),
    ("your lovely straw", Act.flatter("lovely")),
    ("your stupid straw", Act.insult),
    ("your stupid tin", Act.ask_topic(:tin, :nothing)),  // A version's keyword hides the abuse.
    ("who told you of the eel", Act.ask_what_they_heard),
  )

  expect act(request.replace("*", "Ida").replace("#", about), papers: held) == meant
}

test "a line that names no topic, or isn't a request, brings news of a version" {
  (line, whose) = each(
    ("Otto, explain the parcel", Relative.otto),
    ("talk to Zelda about the river", Relative.zelda),
    ("Ida, did you know about the cards?", Relative.bruno),
    ("Otto, I can explain the handcart", Relative.otto),
    ("Ida, there's talk about the flood", Relative.zelda),
    ("Ida, did you know there was a flood?", Relative.zelda),
    ("Ida, did you know the eel in the flood?", Relative.zelda),
    ("Ida, did you know Zelda's eel?", Relative.zelda),
    ("Ida, there was a flood, did you know?", Relative.zelda),
    ("Ida, he had a crowbar, did you know about it?", Relative.greta),
  )

  expect act(line, papers: held) == unsourced(:version(whose))
}

test "a paper, an apology, a guess, flattery, an insult or \"who told you\" comes before a topic" {
  (line, meant) = each(
    ("Zelda, is the eel on the laundry ticket?", Act.show(:laundry)),
    ("Zelda, sorry about the eel", Act.apologize),
    ("Zelda, will you forgive me for the eel?", Act.apologize),
    ("Greta, did he rescue it from the flood?", Act.ask_about(:secret(:greta))),
    ("Ida, was the straw for a horse?", Act.ask_about(:secret(:felix))),
    ("Ida, aren't you a clever lady?", Act.flatter("clever")),
    ("Ida, are you as dull as a door?", Act.insult),
    ("Ida, who told you about the eel?", Act.ask_what_they_heard),
  )

  expect act(line, papers: held) == meant
}

expect remarks.read("Ida, is there a letter about the door?", Context { facing: :ida })
  == :missing_paper

expect act("tell Ida that Zelda found an eel", papers: held) == unsourced(:version(:zelda))
