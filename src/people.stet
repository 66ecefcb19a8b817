// Works out whom a line names, and which of them it's addressed to.
import ./family { Relative }
import ./gossip { Source }
import ./vocabulary
import ./words { Vocabulary, Word }

pub const titles: Vocabulary = "aunt, auntie, aunty, uncle, cousin, great, greataunt, dear, old"

const directing_verbs: Vocabulary = """
  ask, tell, to, show, give, hand, flatter, praise, compliment, insult, tease, hush, shush, thank,
  remind, inform, comfort, question, greet, hey, sorry
  """

const telling_verbs: Vocabulary = "tell, say, inform, remind, assure"

const he_or_she: Vocabulary = "he, hes, hed, she, shes"

const grandfathers_names: Vocabulary = """
  grandfather, grandpa, grandad, granddad, gramps, ludo, father, papa, dad
  """

table spellings(who: Relative) -> Vocabulary {
  :ida   => "ida, idas, iad, aida"
  :bruno => "bruno, brunos, burno, bruo, brono, brunno"
  :felix => "felix, felixs, feliz, flix, felx, feilx"
  :greta => "greta, gretas, gerta, gretta, grete"
  :zelda => "zelda, zeldas, zleda, zelad, zeld"
  :otto  => "otto, ottos, oto, otot, ottto"
}

const by_spelling: Map<Text, Relative> = Map.of_pairs(
  Relative.all.flat_map(who => spellings(who).split(',').map(name => ("{name.trim()}", who)))
)

fn named(word: Word) -> Relative? { by_spelling.get(word.key) }

pub table kin(listener: Relative, relation: Str) -> Relative? {
  :ida   | "brother"         => :bruno
  :ida   | "husband"         => :otto
  :bruno | "sister"          => :ida
  :otto  | "wife"            => :ida
  :greta | "mother" or "mum" => :zelda
  :zelda | "daughter"        => :greta
  _      | _                 => none
}

// The relative whom a word means to this listener, as "brother" means Bruno to Ida.
pub fn meant_by(word: Word, listener: Relative) -> Relative? {
  named(word) else kin(word.first_said_to else listener, word.key)
}

pub fn is_kin_word(word: Word) -> Bool { Relative.all.any(who => kin(who, word.key) is not none) }

// Whether a word such as "he" or "her" may mean its listener.
pub fn fits(pronoun: Word, listener: Relative) -> Bool {
  is_pronoun_for(pronoun, pronoun.first_said_to else listener)
}

pub fn is_pronoun_for(pronoun: Word, who: Relative) -> Bool {
  pronoun.is_in(if who is :ida | :greta | :zelda { "she, shes, her" } else { "he, hes, hed, him" })
}

// Splits what was said to `first`, so that it speaks of the same people to another listener.
pub fn as_said_to(typed: Str, first: Relative, listener: Relative) -> List<Word> {
  var line = words.split(typed)
  if listener == first { return line }

  for at in 0..line.size {
    line[at].first_said_to = first

    // Ida's "your brother" is only a name for Bruno, with no "you" in it for him to take to heart.
    if line[at].key == "your"
        and line.get(at + 1) is some(next)
        and kin(first, next.key) == listener {
      line[at].key = "her"
    }
  }

  line
}

// Whether the last "he" or "she" among the words is somebody other than the listener. It only may
// be the listener in a line like "tell Ida that she ...".
pub fn ends_on_another(said: [Word], listener: Relative) -> Bool {
  pronoun = said.last_where(word => word.is_in(he_or_she)) else return false
  not (fits(pronoun, listener) and words.has(said, telling_verbs))
}

// Where the words first speak of their listener, as "you" or as the "she" of "tell Ida that she".
pub fn first_mention(said: [Word], listener: Relative) -> Int? {
  is_told = words.has(said, telling_verbs)
  words.blank_out(said, vocabulary.asking).find_where(word => {
    word.is_in(vocabulary.you) or (is_told and word.is_in(he_or_she) and fits(word, listener))
  })
}

pub fn is_grandfather(word: Word, listener: Relative) -> Bool {
  word.is_in(grandfathers_names) or is_zeldas_brother(word, word.first_said_to else listener)
}

// Whether a word means him whoever is listening, as Zelda's "brother" does once it's repeated.
pub fn is_grandfather_to_all(word: Word) -> Bool {
  word.is_in(grandfathers_names)
    or (word.first_said_to is some(who) and is_zeldas_brother(word, who))
}

fn is_zeldas_brother(word: Word, said_to: Relative) -> Bool {
  said_to is :zelda and word.key == "brother"
}

pub fn person(word: Word, listener: Relative) -> Source? {
  if meant_by(word, listener) is some(who) { return :relative(who) }
  if is_grandfather(word, listener) { :grandfather } else { none }
}

// Somebody whom a word speaks of, and doesn't speak to. The listener only counts in a line that's
// been put in the third person.
pub fn third_party(word: Word, listener: Relative) -> Source? {
  source = try person(word, listener)
  if source != :relative(listener) or word.is_third_person { source } else { none }
}

// Has each name for the listener read as it would be if somebody else were listening.
pub fn in_third_person(take line: List<Word>, listener: Relative) -> List<Word> {
  for edit word in line { word.is_third_person = meant_by(word, listener) == listener }
  line
}

// Whether a word means somebody to one listener or another.
pub fn may_be_a_name(word: Word) -> Bool {
  named(word) is not none or is_kin_word(word) or is_grandfather_to_all(word)
}

pub fn calls_to_grandfather(line: [Word]) -> Bool {
  at = line.find_where(word => is_grandfather_to_all(word)) else return false
  words.is_at(line, at - 1, "ask, tell, birthday, hello, hey") or (at == 0 and line[0].ends_clause)
}

// `body` is the line without the listener's name and title, and `name_at` is where they were.
pub data Address { listener: Relative, body: List<Word>, name_at: Int? }

// What follows "tell Ida that" or "tell her that". It's none for "Ida, tell Bruno that".
pub fn Address.told(self) -> [Word]? {
  opening = words.skip(@body, vocabulary.openers)
  if not words.is_at(opening, 0, "tell") { return none }

  rest = opening[1..]
  if @name_at == @body.size - rest.size { return words.after_that(rest) }
  if begins_with_a_pronoun(opening) { words.after_that(rest[1..]) } else { none }
}

// The relative whom a line begins by confronting, by name, whoever else it goes on to name.
pub fn confronted(line: [Word]) -> Relative? {
  opening = words.skip(line, vocabulary.openers)
  if not words.is_at(opening, 0, "confront") { return none }

  name = try words.skip(opening[1..], titles).first()
  if name.is_possessive { none } else { named(name) }
}

// As "confront Bruno" and "confront him" do, but not "Ida, confront Bruno".
pub fn Address.confronts_listener(self) -> Bool {
  opening = words.skip(@body, vocabulary.openers)
  if not words.is_at(opening, 0, "confront") { return false }

  rest = opening[1..]
  at = @name_at else return rest.is_empty() or words.are(rest, "him, her")
  at == @body.size - rest.size
}

// The body without a lead-in, such as "please tell Ida that" or "hey Ida".
pub fn Address.message(self) -> [Word] {
  if @told() is some(told) { return told }

  at = @name_at else 0
  if words.skip(@body[..at], vocabulary.openers).is_empty() { @body[at..] } else { @body[..] }
}

// As "Ida, ..." and "hey Ida ..." do, but not "Ida's brother ...".
pub fn Address.begins_with_name(self, line: [Word]) -> Bool {
  at = @name_at else return false
  words.skip(line[..at], vocabulary.openers).is_empty()
    and not words.skip(line[at..], titles)[0].is_possessive
}

// Whether the listener's name was part of a sentence, as it is in "pirates kidnapped Otto".
pub fn Address.is_mid_sentence(self) -> Bool {
  at = @name_at else return false
  at > 0 and not @body[at - 1].ends_clause and @message().size == @body.size
}

// The line with this listener's name, in place of the name and title that it was addressed by.
pub fn Address.written_into(self, line: [Word]) -> List<Word> {
  start = @name_at else return line
  name = line[start + line.size - @body.size - 1]
  @body[..start] + [name.respelled(@listener.called)] + @body[start..]
}

// As "tell her" and "ask him" do. In "tell her brother", it's the brother who's told.
fn begins_with_a_pronoun(line: [Word]) -> Bool {
  opening = words.skip(line, vocabulary.openers)
  words.is_at(opening, 0, "tell, ask")
    and words.is_at(opening, 1, "her, him")
    and not (opening.get(2) is some(word) and is_kin_word(word))
}

// The relative whom the words begin with, as in "her brother", and the words from their name on.
// That leaves out the title, since the "Great" of "Great Aunt Zelda" isn't praise.
pub fn subject(said: [Word], listener: Relative) -> (Relative, [Word])? {
  from_name = words.skip(words.skip(said, "that, her, his, your"), titles)
  (try meant_by(try from_name.first(), listener), from_name)
}

// The words after Grandfather's name, if they begin with it and it's he that they speak of. To a
// man, "he" may mean himself.
pub fn after_grandfather(said: [Word], listener: Relative) -> [Word]? {
  from said

  if words.is_at(said, 0, "he, hes, hed") {
    return if fits(said[0], listener) { none } else { said[1..] }
  }

  start = try said.find_where(word => {
    not word.is_in("that, her, his, your, my, our, {titles}")
      and not (word.is_possessive and named(word) is not none)
  })

  end = start + try said[start..].find_where(word => not is_grandfather(word, listener))
  if end == start or (said[end - 1].is_possessive and not follows_is(said[end..])) { return none }
  said[end..]
}

// Tells "Grandfather's a plumber" from "Grandfather's piano is heavy".
fn follows_is(rest: [Word]) -> Bool {
  rest.size == 1
    or rest[0].is_in(vocabulary.after_is)
    or rest[0].key.ends_with("ing")
    or rest[0].key.ends_with("ed")
}

// Has the name of a line's first listener mean the new one, as "you" does.
pub fn rename_listener(edit line: List<Word>, first: Relative, listener: Relative) {
  for edit word in line {
    if named(word) == first { word.key = listener.name }
  }
}

// A line that's addressed to nobody goes to whoever the player is facing.
pub fn address(line: [Word], facing: Relative) -> Address {
  address_among(line, facing, Relative.all)
}

// The address of a line whose listener is already known.
pub fn address_to(line: [Word], listener: Relative) -> Address {
  address_among(line, listener, [listener])
}

fn address_among(line: [Word], facing: Relative, candidates: [Relative]) -> Address {
  if begins_with_a_pronoun(line) {
    return Address { listener: facing, body: line, name_at: none }
  }

  var best: (Int, Int, Relative)? = none
  for at, word in line {
    listener = named(word) else continue
    if not candidates.has(listener) { continue }

    start = start_of_name(line, at)
    match use_of_name(line, start, at) {
      :spoken_to => {
        best = (start, at, listener)
        break
      }
      :unclear => if best is none { best = (start, at, listener) }
      :spoken_of => {}
    }
  }

  (start, at, listener) = best else return Address { listener: facing, body: line, name_at: none }
  Address { listener, body: line[..start] + line[at + 1..], name_at: start }
}

fn start_of_name(line: [Word], at: Int) -> Int {
  var start = at
  while words.is_at(line, start - 1, titles) { start -= 1 }
  start
}

type NameUse = spoken_to | spoken_of | unclear

fn use_of_name(line: [Word], start: Int, at: Int) -> NameUse {
  if line[at].is_possessive and start > 0 { return :spoken_of }
  if words.is_at(line, start - 2, "according") { return :spoken_of }
  if words.is_at(line, start - 1, directing_verbs) or is_set_off(line, at) { return :spoken_to }
  if start == 0 and not line[at].is_possessive and speaks_to_somebody(line[at + 1..]) {
    return :spoken_to
  }

  is_object = words.is_at(line, start - 1, "about, of, that, from, than, like, is, does, did")
  is_quoted =
    words.is_at(line, at + 1, vocabulary.saying) or words.is_at(line, at + 1, vocabulary.feeling)
  if is_object or is_quoted { :spoken_of } else { :unclear }
}

// Whether the name at that position is a clause by itself.
fn is_set_off(line: [Word], at: Int) -> Bool {
  start = start_of_name(line, at)
  (start == 0 or line[start - 1].ends_clause) and (line[at].ends_clause or at == line.size - 1)
}

// Whether the words after a name begin like "you were", "I'm" or "did you".
fn speaks_to_somebody(rest: [Word]) -> Bool {
  if words.is_at(rest, 0, vocabulary.you) or words.is_at(rest, 0, vocabulary.me) { return true }
  if not words.is_at(rest, 0, vocabulary.auxiliaries) { return false }
  if not words.is_at(rest, 1, "your") { return words.is_at(rest, 1, "you, i") }

  // "Bruno is your brother, Ida" asks Bruno nothing.
  for at, word in rest {
    if named(word) is not none and is_set_off(rest, at) { return false }
  }

  true
}
