fn listener_of(line: Str) -> Relative { address(words.split(line), :otto).listener }

expect listener_of("tell Aunt Ida that Bruno says it was cards") == :ida
expect listener_of("tell ida bruno says it was cards") == :ida
expect listener_of("Bruno says it was cards, Ida") == :ida
expect listener_of("what about Bruno, Great Aunt Zelda?") == :zelda
expect listener_of("show Greta's letter to Felix") == :felix
expect listener_of("gerta you look well") == :greta
expect listener_of("Ida") == :ida

test "a line that only speaks of someone goes to whoever the player is facing" {
  line = each("go on", "ask about Bruno", "Bruno says it was cards", "according to Ida, he saved")
  expect listener_of(line) == :otto
}

expect words.as_typed(address(words.split("ask Great-Aunt Zelda how"), :ida).body) == "ask how"
expect meant_by(words.split("brother")[0], :ida) == :bruno
expect meant_by(words.split("brother")[0], :felix) is none
expect words.as_typed(address(words.split("hey Ida,pirates!"), :ida).body) == "hey pirates!"

test "after \"tell her\" or \"ask him\", no name is the listener's, wherever it stands" {
  opening = each("tell her", "tell him that", "please tell her that", "ask him if", "now ask her")
  said = words.split("Grandfather says that he gave it to pirates, sorry")
  at = each(0..=said.size)
  line = "{opening} {words.as_typed(said[..at])} Aunt Zelda {words.as_typed(said[at..])}"
  expect address(words.split(line), :otto)
    == Address { listener: :otto, body: words.split(line), name_at: none }
}

expect listener_of("Zelda, tell him that it was cards") == :zelda
expect listener_of("ask her brother Bruno how he got it") == :bruno
