const cards = Rumor { source: :relative(:bruno), matter: :version(:bruno) }

test "only the listener hears it, and hearing it twice is one memory" {
  var grapevine = Grapevine.new()
  grapevine.tell(:ida, cards)
  grapevine.tell(:ida, cards)
  expect grapevine.heard_by(:ida) == [Telling { teller: :player, listener: :ida, rumor: cards }]
  expect grapevine.heard_by(:otto).is_empty()
  expect grapevine.first_heard(:ida, :version(:bruno)) is not none
  expect grapevine.first_heard(:ida, :version(:greta)) is none
}
