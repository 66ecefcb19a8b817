import ./session { after, answer_of }

fn listener_of(line: Str) -> Relative { address(words.split(line), :otto).listener }

expect listener_of("tell Aunt Ida that Bruno says it was cards") == :ida
expect listener_of("tell ida bruno says it was cards") == :ida
expect listener_of("Bruno says it was cards, Ida") == :ida
expect listener_of("what about Bruno, Great Aunt Zelda?") == :zelda
expect listener_of("show Greta's letter to Felix") == :felix
expect listener_of("gerta you look well") == :greta
expect listener_of("Ida") == :ida

test "a line that only speaks of someone goes to whoever the player is facing" {
  line = each("go on", "ask about Bruno", "Bruno says it was cards", "according to Ida, he saved")
  expect listener_of(line) == :otto
}

expect words.as_typed(address(words.split("ask Great-Aunt Zelda how"), :ida).body) == "ask how"
expect meant_by(words.split("brother")[0], :ida) == :bruno
expect meant_by(words.split("brother")[0], :felix) is none
expect words.as_typed(address(words.split("hey Ida,pirates!"), :ida).body) == "hey pirates!"

test "after \"tell her\" or \"ask him\", no name is the listener's, wherever it stands" {
  opening = each("tell her", "tell him that", "please tell her that", "ask him if", "now ask her")
  said = words.split("Grandfather says that he gave it to pirates, sorry")
  at = each(0..=said.size)
  line = "{opening} {words.as_typed(said[..at])} Aunt Zelda {words.as_typed(said[at..])}"
  expect address(words.split(line), :otto)
    == Address { listener: :otto, body: words.split(line), name_at: none }
}

expect listener_of("Zelda, tell him that it was cards") == :zelda
expect listener_of("ask her brother Bruno how he got it") == :bruno

// Other names, and the words that would make one of them the listener.
table Filler | text: Str {
  name       | "Ida"
  set_off    | "Zelda,"
  possessive | "Felix's"
  title      | "Uncle"
  to         | "to"
  tell       | "tell"
  sorry      | "sorry,"
  says       | "says"
  other      | "piano"
}

const ways_to_go_on: List<Str> = [
  "you",
  "you're",
  "YOUR",
  "you'd",
  "I",
  "I'm",
  "I’ve",
  "I'll",
  "I'd",
  "my",
  "did you",
  "are you",
  "weren't you",
  "don't you",
  "can't you",
  "have you",
  "would you",
  "did I",
  "am I",
]

test "a first name needs no comma before \"you\", \"I\" or \"did you\", whatever follows" (
  who: Relative,
  fillers: List<Filler>,
) {
  rest = fillers.map(filler => filler.text).join(" ")
  for name in ["{who.called}", "dear Cousin {who.name}"] {
    for next in ways_to_go_on {
      line = "{name} {next} {rest}"
      expect (line, address(words.split(line), who.neighbor()))
        == (line, address(words.split("{name}, {next} {rest}"), who.neighbor()))
    }
  }
}

// "Did your" may ask a question or tell of a deed, so a name that's set off by a comma comes first.
test listener_of {
  "Bruno did your father go to Zelda?"  => :bruno
  "Bruno did your homework, Ida"        => :ida
  "Bruno is your brother, Aunt Ida, eh" => :ida
  "Bruno's your brother, Ida"           => :ida
  "Bruno did it to Ida"                 => :ida
  "Bruno told you to talk to Ida"       => :ida
  "about Bruno you should talk to Ida"  => :ida
}

test "\"brother\" only means Grandfather to everybody in a repeat of what Zelda heard" {
  (first, listener) = (each(Relative.all), each(Relative.all))
  [papa, brother] = as_said_to("Papa brother", first, listener) else panic("there are two words")
  expect is_grandfather_to_all(papa)
  expect is_grandfather_to_all(brother) == (first is :zelda and listener != first)
}

test "\"tell her\" goes on talking to her, though somebody else is named" {
  var session = after(["Ida, go on", "tell her that Bruno gave it to Otto"])
  expect session.say("Ida, what have you heard?").contains("\"Bruno gave it to Otto\"")
}

test "a name with no comma picks the listener, though somebody else is named later" {
  var session = after(["Bruno you were a fool to listen to Ida"])
  expect session.sulkers() == [:bruno]
  expect session.say("Bruno I'm sorry I was rude to Ida").contains("Bruno unties the rope.")
  expect session.say("Otto did you take the handcart to Zelda?")
    .starts_with(answer_of(:otto, :handcart))

  expect after(["Bruno says Otto is a fool"]).facing() == :otto
  expect after(["Felix, go on", "Otto stole my hat, Ida"]).facing() == :ida
}
