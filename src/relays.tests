import ./session { after }

test "Greta takes the credit for praise that she never gave, and nobody ties off" {
  var session = after(["tell Ida that Greta adores her"])
  expect session.say("wait").starts_with(
    "IDA: Greta! Have you been saying that I'm a marvel? GRETA: ...Might have. Don't go on about it."
  )

  expect session.sulkers() == []
}

test "nobody takes a quotation up with themselves" {
  var session = after(["Ida, Ida's story is that he stole it"])
  expect not session.say("wait").contains("IDA: Ida!")
  expect session.game().state(:ida) is :talking(_, _)
  expect session.toast().contains("Not a word of which was ever said.")
}

test "one fib, started twice, only fools Zelda once" {
  var session =
    after(["tell Felix that Otto says he stole it", "tell Greta that Otto says he stole it"])
  printed = ["wait", "wait", "wait", "wait", "sorry, Zelda", "wait"]
    .map(line => session.say(line))
    .join(" ")
  for event in [
    "Felix leans over to Greta",
    "Greta leans over to Zelda",
    "ZELDA: Otto!",
    "Zelda ties off",
  ] {
    expect (event, printed.count(event)) == (event, 1)
  }

  expect session.say("Greta, what have you heard?")
    .contains("You told me that Otto says he stole it. Felix told me that Otto says he stole it.")
  expect session.game().state(:zelda) is :talking(_, _)
}
