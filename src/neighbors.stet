// The neighbors cheer as the piano passes each floor, and take a keen interest in its angle.
import ./page { Page }
import ./piano { Piano }

table cheer(floor: Int, is_level: Bool) -> Str? {
  1 | true  => """
    First floor! Mrs. Okafor leans out, sets a full cup of tea on the passing lid, and takes it back
    unspilled. The street applauds.
    """
  1 | false => """
    First floor! Mrs. Okafor takes in her geraniums, one at a time, without breaking off her cheer.
    """
  2 | true  => """
    Second floor! The Lindqvist twins reach out and get through eight bars of a duet as it goes by.
    Hurrahs from the baker's queue.
    """
  2 | false => """
    Second floor! The Lindqvist twins hold up a four and a six, and cheer for the splash.
    """
  3 | true  => """
    Third floor! The Colonel salutes from his bath, and says that he never saw a gun go up better.
    """
  3 | false => """
    Third floor! One leg goes in at the Colonel's window and comes out wearing his towel. "Bravo!"
    cries the whole street, apart from the Colonel.
    """
  _ | _     => none
}

const gasps: List<Str> = [
  "\"Ooooh,\" says the street, and takes one step back.",
  "The baker moves his van.",
  "A small boy is selling places to stand. The ones underneath are cheapest.",
  "\"Left a bit!\" shouts a man who has only just arrived.",
]

pub fn write(edit page: Page, before: Piano, after: Piano) {
  if after.floor() > before.floor() and cheer(after.floor(), after.lean() is :level) is some(text) {
    page.narrate(text)
  } else if after.lean() is :steep and before.lean() is not :steep {
    page.narrate(page.pick(gasps))
  }
}

test "each floor on the way is cheered once" {
  var page = Page.new(), rising = Piano.new()
  while not rising.is_up() {
    before = rising
    rising.haul([2; 6])
    write(edit page, before, rising)
  }

  expect page.turn_over().count(line => line.contains(" floor! ")) == 3
}
