// The answer to a line, as one line of text.
fn Session.say(edit self, typed: Str) -> Text { @respond(typed).join(" ").words().list().join(" ") }

// Hauls the piano to the window, with nothing but apologies.
fn Session.haul_up(edit self) {
  for _ in 0..200 {
    if @game.piano.is_up() { return }
    _ = @say("sorry, {@game.piano.lowest().called}")
  }

  panic("it never got there")
}

test "the piano waits at the window until it's brought in" {
  var session = Session.new(1)
  expect session.say("bring it in") == street.not_up_yet
  session.haul_up()
  expect session.say("show Otto the freight ticket").contains("There was no bishop.")
  expect not session.is_over

  ending = session.say("bring it in")
  expect session.is_over and ending.ends_with("THE END")
  expect ending.contains("I lost my wife's piano") and ending.contains("You got 1 of the six")
  expect ending.contains("Bruno leaves that bit out") and not ending.contains("breathe now, Otto")
  expect ending.contains("you never told one")
}

test "Grandfather quotes the worst fib" {
  var session = Session.new(1)
  _ = session.say("Ida, you are wise")
  _ = session.say("tell Zelda that Otto called her a \u{7}Wicked Old Bat!")
  _ = session.say("tell Felix it came from pirates")
  session.haul_up()
  expect session.say("bring it in")
    .contains("You said to Zelda, and I quote, \"Otto called her a Wicked Old Bat!\" Wicked.")
}
