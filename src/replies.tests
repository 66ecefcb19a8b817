import ./game { Relay }
import ./gossip { Rumor, Teller, Telling }
import ./helpers { as_one_line }
import ./relays

fn tale(teller: Teller, listener: Relative, words: Str) -> Telling {
  Telling { teller, listener, rumor: Rumor { source: :nobody, matter: :yarn(words) } }
}

test "each memory is recalled in order, with the name of whoever told it" {
  teller = each(Relative.all)
  who = teller.neighbor()
  var page = Page.new()
  memories: List<Telling> = [tale(:relative(teller), who, "bees"), tale(:player, who, "wasps")]
  write(edit page, Game.new(1), who, :recalls(memories))
  expect as_one_line(page.turn_over())
    == "{who.called.upper_ascii()}: {teller.called} told me that \"bees\". You told me that \"wasps\"."
}

test "whoever has passed on a fib names whoever told them" {
  teller = each(Relative.all)
  who = teller.neighbor()
  (told_by, name) =
    each((Teller.player, "That one down there"), (Teller.relative(teller), teller.called))
  var page = Page.new()
  relay = Relay { heard: tale(told_by, who, "bees"), to: who.neighbor(), outcome: :denied }
  relays.write(edit page, Game.new(1), relay)
  expect as_one_line(page.turn_over()).contains("{who.called.upper_ascii()}: {name} told me.")
}

test "no two relatives mishear in the same words" {
  var heard = Set<Text>()
  for who in Relative.all {
    var page = Page.new()
    for _ in 0..3 {
      write(edit page, Game.new(1), who, :misheard("weather"))
      retort = as_one_line(page.turn_over()).trim_prefix("{who.called.upper_ascii()}: ")
      expect retort.starts_with("Feathers") and not heard.has(retort)
      heard.add(retort)
    }
  }
}
