const cards = Rumor { source: :relative(:bruno), matter: :version(:bruno) }

test "only the listener hears a rumor, and hearing it twice is one memory" {
  var grapevine = Grapevine.new()
  grapevine.tell(:ida, cards)
  grapevine.tell(:ida, cards)
  expect grapevine.heard_by(:ida) == [Telling { teller: :player, listener: :ida, rumor: cards }]
  expect grapevine.heard_by(:otto).is_empty()
  expect grapevine.first_heard(:ida, :version(:bruno)) is not none
  expect grapevine.first_heard(:ida, :version(:greta)) is none
}

test "what's quoted goes from rope to rope until someone blunt takes it to its source" {
  var grapevine = Grapevine.new()
  grapevine.tell(:felix, cards)
  while grapevine.spread([true; 6]) is not none {}
  expect grapevine.tellings.map(told => (told.teller, told.listener)) == [
    (:player, :felix),
    (:relative(:felix), :greta),
    (:relative(:greta), :zelda),
    (:relative(:zelda), :bruno),
  ]
}

test "gossip waits while its next ear is busy" {
  var grapevine = Grapevine.new()
  grapevine.tell(:ida, cards)
  expect grapevine.spread([true, false, true, true, true, true]) is none
  expect grapevine.spread([true; 6]) is not none
}

test "a quotation stops at the person quoted, and other news goes one rope further" {
  (listener, quoted) = (each(Relative.all), each(Relative.all))
  source = each(Source.nobody, Source.grandfather, Source.relative(quoted))
  var grapevine = Grapevine.new()
  grapevine.tell(listener, Rumor { source, matter: :yarn("bees") })
  for _ in 0..12 { _ = grapevine.spread([true; 6]) }

  route = grapevine.tellings.map(told => told.listener)
  if source is :relative(_) {
    expect route.find(quoted) == route.size - 1
  } else {
    expect route == [listener, listener.neighbor()]
  }
}

// Few enough that the same one is often started twice.
const rumors: List<Rumor> = [
  cards,
  Rumor { source: :relative(:otto), matter: :version(:bruno) },
  Rumor { source: :nobody, matter: :yarn("bees") },
]

type Step = tell(Relative, rumor: u8) | spread(busy: Relative)

test "however often a rumor is started, everyone passes it on once, as they first heard it" (
  steps: List<Step>,
) {
  var grapevine = Grapevine.new(), passed = List<Telling>()
  for step in steps {
    match step {
      :tell(who, rumor) => grapevine.tell(who, rumors[Int(rumor) % rumors.size])
      :spread(busy) => {
        if grapevine.spread(family.for_all(who => who != busy)) is some(heard) {
          passed.push(heard)
        }
      }
    }
  }

  while grapevine.spread([true; 6]) is some(heard) { passed.push(heard) }
  for who in Relative.all {
    for rumor in rumors {
      // Only a quotation is passed on at second hand, and never by the person quoted.
      heard = grapevine.heard_by(who).filter(told => {
        told.rumor == rumor
          and rumor.source != :relative(who)
          and (told.teller is :player or rumor.source is :relative(_))
      })

      expect passed.filter(told => told.listener == who and told.rumor == rumor)
        == heard.first_items(1)
    }
  }
}
