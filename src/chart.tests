import ./helpers { as_one_line, row_of }
import ./session { after }

test "the chart shows a steep tilt, a rope that has jammed and one that's tied off" {
  var session = after(["Ida, you fool", "tell Bruno that he stole it"])
  steep = session.respond("tell Bruno it was a gift")
  expect row_of(:bruno, steep).contains("+5 indignant")
  expect as_one_line(steep).contains("tilted STEEPLY (Bruno high, Ida low)")
  expect as_one_line(steep).contains("\"Ooooh,\" says the street")

  jammed = session.respond("Bruno, go on")
  expect row_of(:bruno, jammed).ends_with("(too far ahead: jammed)")
  expect row_of(:ida, jammed).ends_with("(tied off)")
}

test "the chart shows Greta flagging, and then wistful over a gallery ticket, while Ida sulks" {
  var session = after(["tell Ida that Bruno says he stole it"])
  expect row_of(:greta, session.respond("wait")).contains("+2 flagging")
  expect session.say("Ida, you are wonderful")
    .contains("(Flattery won't do, after a fib. It will have to be an apology.)")
  expect session.sulkers() == [:ida]

  shown = session.respond("show Greta the gallery ticket")
  expect as_one_line(shown).starts_with("GRETA: I know that pencil.")
  expect row_of(:greta, shown).contains("+1 wistful")
}
