// What the family can be cross-examined about, and who saw it.
import ./family { Relative }
import ./words { Vocabulary, Word }

// A `suspect` can be caught out by comparing their answer with another witness's.
pub table Topic | title: Str                | suspect: Relative? | names: Vocabulary {
  inch          | "The unscrubbed inch"     | :zelda             | "inch, inches, scrub*, unscrubbed"
  green_shoes   | "The lady in green shoes" | :bruno             | "green shoe, green shoes, lady, ladies"
  straw         | "The straw"               | :felix             | "straw, straws"
  orsini        | "Madame Orsini"           | :ida               | "orsini, orsinis, soprano, sopranos"
  flood         | "The flood"               | :greta             | "flood, floods"
  handcart      | "The handcart"            | :otto              | "handcart, handcarts"
  door          | "The door"                | none               | "door, doors"
  thursday      | "Thursdays"               | none               | "thursday, thursdays"
  mumps         | "The mumps"               | none               | "mump, mumps"
  tin           | "The tea tin"             | none               | "tin, tins"
  blue_goose    | "The Blue Goose"          | none               | "blue goose, blue geese, blue gooses"
  sevens        | "The sevens"              | none               | "sevens"
  violets       | "The violets"             | none               | "violet, violets"
  sugar         | "The sugar lump"          | none               | "sugar, sugars"
  crowbar       | "The crowbar"             | none               | "crowbar, crowbars"
  eel           | "The eel"                 | none               | "eel, eels"
  bishop        | "The bishop"              | none               | "bishop, bishops"
}

pub table is_witness(who: Relative, topic: Topic) -> Bool {
  :ida   | :straw or :orsini or :thursday or :tin => true
  :bruno | :green_shoes or :blue_goose or :sevens => true
  :felix | :green_shoes or :straw or :orsini or :door or :thursday or :violets or :sugar => true
  :greta | :flood or :handcart or :door or :mumps or :crowbar => true
  :zelda | :inch or :flood or :handcart or :door or :mumps or :eel => true
  :otto  | :inch or :handcart or :bishop          => true
  _      | _                                      => false
}

// As the Blue Goose has "goose".
pub fn Topic.has_in_a_name(self, key: Str) -> Bool {
  @names.words().any(part => words.key_matches(key, part.trim_suffix(",")))
}

pub fn first_named(said: [Word]) -> Topic? {
  mentions = Topic.all.filter_map(topic => (try words.find(said, topic.names), topic))
  mentions.min_by(mention => mention.0)?.1
}
