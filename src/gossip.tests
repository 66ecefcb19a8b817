const cards = Rumor { source: :relative(:bruno), matter: :version(:bruno) }

test "only the listener hears it, and hearing it twice is one memory" {
  var grapevine = Grapevine.new()
  grapevine.tell(:ida, cards)
  grapevine.tell(:ida, cards)
  expect grapevine.heard_by(:ida) == [Telling { teller: :player, listener: :ida, rumor: cards }]
  expect grapevine.heard_by(:otto).is_empty()
  expect grapevine.first_heard(:ida, :version(:bruno)) is not none
  expect grapevine.first_heard(:ida, :version(:greta)) is none
}

test "what's quoted goes from rope to rope until someone blunt takes it to its source" {
  var grapevine = Grapevine.new()
  grapevine.tell(:felix, cards)
  while grapevine.spread([true; 6]) is not none {}
  expect grapevine.tellings.map(told => (told.teller, told.listener)) == [
    (:player, :felix),
    (:relative(:felix), :greta),
    (:relative(:greta), :zelda),
    (:relative(:zelda), :bruno),
  ]
}

test "gossip waits while its next ear is busy" {
  var grapevine = Grapevine.new()
  grapevine.tell(:ida, cards)
  expect grapevine.spread([true, false, true, true, true, true]) is none
  expect grapevine.spread([true; 6]) is not none
}

test "a quotation stops at the person quoted, and other news goes one rope further" {
  (listener, quoted) = (each(Relative.all), each(Relative.all))
  source = each(Source.nobody, Source.grandfather, Source.relative(quoted))
  var grapevine = Grapevine.new()
  grapevine.tell(listener, Rumor { source, matter: :yarn("bees") })
  for _ in 0..12 { _ = grapevine.spread([true; 6]) }

  route = grapevine.tellings.map(told => told.listener)
  if source is :relative(_) {
    expect route.find(quoted) == route.size - 1
  } else {
    expect route == [listener, listener.neighbor()]
  }
}
