fn listener_of(line: Str) -> Relative { address(words.split(line), :otto).listener }

expect listener_of("tell Aunt Ida that Bruno says it was cards") == :ida
expect listener_of("tell ida bruno says it was cards") == :ida
expect listener_of("Bruno says it was cards, Ida") == :ida
expect listener_of("what about Bruno, Great Aunt Zelda?") == :zelda
expect listener_of("show Greta's letter to Felix") == :felix
expect listener_of("gerta you look well") == :greta
expect listener_of("Ida") == :ida

test "a line that only speaks of someone goes to whoever the player is facing" {
  line = each("go on", "ask about Bruno", "Bruno says it was cards", "according to Ida, he saved")
  expect listener_of(line) == :otto
}

expect words.as_typed(address(words.split("ask Great-Aunt Zelda how"), :ida).body) == "ask how"
expect meant_by(words.split("brother")[0], :ida) == :bruno
expect meant_by(words.split("brother")[0], :felix) is none
expect words.as_typed(address(words.split("hey Ida,pirates!"), :ida).body) == "hey pirates!"
