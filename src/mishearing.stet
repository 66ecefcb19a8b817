// What a relative makes of a remark that nobody understood: the nearest thing that it sounded like.
import ./family { Relative }
import ./page { Page }

const things = """
  aprons anchovies archdukes asparagus badgers bagpipes bananas bathing beetroot blancmange bloomers
  bunions butter cabbage camels carpets cheese chickens chilblains chutney coconuts corsets crumpets
  custard dentists dominoes doilies drains ducks dumplings earwigs elbows elephants feathers ferrets
  fiddles flannel fleas fritters galoshes gargling garters geese gherkins giblets glue goats gout
  gravy haddock hats hedgehogs herring hiccups jam jelly juggling kettles kippers kittens knees
  ladders lard leather leeches lettuce liver lobsters lodgers lumbago macaroni marmalade marrows
  measles mice mittens monks moths muffins mumps mustard mutton newts noodles nuns nutmeg oboes onions
  ostriches otters owls oysters pajamas pancakes parsnips pastry pelicans pickles pigeons plumbing
  poodles porridge prunes pudding quinces rabbits radishes rhubarb sailors sardines sausages semolina
  slippers snails socks soup spats spinach spoons sprouts string suet tapioca thimbles toads toast
  tonsils treacle trombones trousers tubas turnips umbrellas vests vicars vinegar waffles walnuts
  walruses wasps weasels whiskers wigs woodworm yodeling yogurt zebras
  """

// The star stands for what they thought they heard.
table retorts(who: Relative) -> List<Str> {
  :ida   => [
    "*? I will not have * discussed in the street. Enunciate.",
    "*? We covered * in the spring term, and you were looking out of the window.",
    "*? Certainly not. See me afterward.",
  ]
  :bruno => [
    "*? Don't talk to me about *. I had money in *.",
    "*? I was regional champion! They've still got my picture up.",
    "*? I know a man who can get you that wholesale. Don't ask where from.",
  ]
  :felix => [
    "*? Ah, don't. Somebody once said that to me on a bridge.",
    "*... You never get proper * now, do you?",
    "*? I wrote a sonnet about that. It didn't scan, but it ached.",
  ]
  :greta => [
    "*? Oh, so there's * now, and I'm the last to hear.",
    "*? I suppose everyone else is getting *.",
    "*? I'm allergic, as you'd know if you ever visited.",
  ]
  :zelda => [
    "*? At my age? ...Well, go on, but just a small one.",
    "*? That's what carried off my second husband. Speak up!",
    "*? Rub goose fat on it and stay out of drafts.",
  ]
  :otto  => [
    "*? That would have to travel in the guard's van, I'm afraid.",
    "*? Nothing of that description has been handed in.",
    "*? Change at the junction, and ask again.",
  ]
}

pub fn write(edit page: Page, who: Relative, word: Str) {
  thing = sounds_like(word)
  capitalized = thing[..1].upper_ascii() + thing[1..]
  page.speak(who, page.pick(retorts(who)).replace_first("*", capitalized).replace("*", thing))
}

// It's never the word itself, which wouldn't be a mishearing.
fn sounds_like(word: Str) -> Str {
  others = things.words().filter(thing => thing.trim_suffix("s") != word.trim_suffix("s"))
  others.max_by(thing => likeness(word.trim_suffix("s"), thing.trim_suffix("s")))
    else panic("there are many things")
}

// A rhyme counts for most, then the first letters, and then any pair of letters in common.
fn likeness(word: Str, thing: Str) -> Int {
  var pairs = 0
  for end in 2..=thing.size {
    if word.contains(thing[end - 2..end]) { pairs += 1 }
  }

  3 * word.common_suffix(thing).size
    + 2 * word.common_prefix(thing).size
    + 2 * pairs
    - (word.size - thing.size).abs()
}

expect sounds_like("weather") == "feathers"
expect sounds_like("quibbles") == "thimbles"
expect sounds_like("soup") != "soup"

test "the reply repeats what they thought they heard" {
  var page = Page.new()
  write(edit page, :greta, "message")
  expect page.turn_over()[1]
    == "GRETA: Sausages? Oh, so there's sausages now, and I'm the last to hear."
}
