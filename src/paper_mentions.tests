import ./game { Game }
import ./session { after }

test "one word names a paper, which is shown with no notice" {
  var session = after([])
  session.play_rounds(5)
  expect not session.say("Felix, what was the costume like?").contains("You hold up")
  expect session.game().confessed == [:felix]
}

test "a question about a letter that hasn't fallen takes no time" {
  var session = after([])
  expect session.say("Felix, did the soprano write him a letter?")
    .starts_with("You have nothing like that.")
  expect session.game() == Game.new(3)
}

expect Paper.all.all(paper => paper.title.ends_with(paper.kind.name))
