import ./session { after }

test "Greta takes the credit for praise that she never gave, and nobody ties off" {
  var session = after(["tell Ida that Greta adores her"])
  expect session.say("wait").starts_with(
    "IDA: Greta! Have you been saying that I'm a marvel? GRETA: ...Might have. Don't go on about it."
  )

  expect session.sulkers() == []
}
