// Splits a typed line into words, and looks for phrases among them.
import unicode
import ./family { Relative }

pub data Word {
  typed: Text,  // With any marks that stand between it and the next word, as in "salt &".
  key: Text,    // Its letters and digits, in lower case and without a final 's.
  is_possessive: Bool,
  ends_clause: Bool,
  is_joined: Bool = false,  // The next word follows with no space, as in "1,000".

  // These settle whom it means, and only src/people.stet sets or reads them.
  first_said_to: Relative? = none,  // In a repeat, who heard it first.
  is_third_person: Bool = false,  // It means the listener, but is read as any other name would be.
}

// Phrases with commas between them, as in "won it, gambl*". A star stands for any ending.
// The phrase "rosa" is matched with or without an 's, but "rosa's" only with one.
pub type Vocabulary = Str

// Anything that's unsafe to print counts as a space, since a word may be quoted back.
pub fn split(line: Str) -> List<Word> {
  var words = List<Word>()
  for chunk in unicode.split_where(line, c => c.is_space() or c.is_unsafe_to_print()) {
    var rest = chunk
    while not rest.is_empty() {
      (piece, is_after_space) = (first_piece(rest), rest.size == chunk.size)
      rest = rest[piece.size..]
      word = word_of(piece)
      if not word.key.is_empty() {
        if edit words.last() is some(last) { last.is_joined = not is_after_space }
        words.push(word)
      } else if edit words.last() is some(last) {
        last.typed.add(if is_after_space { " {piece}" } else { piece })
      }
    }
  }

  words
}

// A comma or three dots end a word, even with no space after them.
fn first_piece(chunk: Str) -> Str {
  for at, byte in chunk.bytes {
    if byte == ',' or (byte == '.' and chunk.bytes[..at].ends_with("..")) { return chunk[..at + 1] }
  }

  chunk
}

fn word_of(typed: Str) -> Word {
  lower = unicode.lower(typed).replace("’", "'")
  bare = unicode.trim_where(lower, c => not is_spelled_with(c))
  var key = ""
  for c in bare.trim_suffix("'s").chars {
    if is_spelled_with(c) { key.push_char(c) }
  }

  ends_clause = typed.bytes.last() is some(',' | ':' | ';' | '!' | '?' | '.')
  Word { typed, key, is_possessive: bare.ends_with("'s"), ends_clause }
}

// Another word, with this one's marks and any 's.
pub fn Word.respelled(self, spelling: Str) -> Word {
  bare = unicode.trim_where(@typed, c => not is_spelled_with(c))
  typed = @typed.replace_first(bare, if @is_possessive { "{spelling}'s" } else { spelling })
  Word { ..self, typed, key: unicode.lower(spelling) }
}

pub fn is_spelled_with(c: Char) -> Bool { unicode.is_letter(c) or c.is_digit() }

pub fn Word.is_in(self, vocabulary: Vocabulary) -> Bool {
  vocabulary.split(',').any(phrase => matches(self, phrase.trim()))
}

fn matches(word: Word, pattern: Str) -> Bool {
  key_matches(word.key, pattern) or (word.is_possessive and word.key == pattern.trim_suffix("'s"))
}

pub fn key_matches(key: Str, pattern: Str) -> Bool {
  if pattern.strip_suffix("*") is some(stem) { key.starts_with(stem) } else { key == pattern }
}

// Whether there's a word at that position, and it's in the vocabulary.
pub fn is_at(words: [Word], at: Int, vocabulary: Vocabulary) -> Bool {
  words.get(at) is some(word) and word.is_in(vocabulary)
}

// Where the earliest of the vocabulary's phrases starts.
pub fn find(words: [Word], vocabulary: Vocabulary) -> Int? {
  vocabulary.split(',').filter_map(phrase => find_phrase(words, phrase.words().list())).min()
}

fn find_phrase(words: [Word], patterns: [Str]) -> Int? {
  for start in 0..=words.size - patterns.size {
    var matched = 0
    while matched < patterns.size and matches(words[start + matched], patterns[matched]) {
      matched += 1
    }

    if matched == patterns.size { return start }
  }

  none
}

pub fn has(words: [Word], vocabulary: Vocabulary) -> Bool { find(words, vocabulary) is not none }

// Empties the key of each word that's in one of the phrases. The rest keep their positions.
pub fn blank_out(take words: List<Word>, vocabulary: Vocabulary) -> List<Word> {
  for phrase in vocabulary.split(',') {
    patterns = phrase.words().list()
    var done = 0
    while find_phrase(words[done..], patterns) is some(offset) {
      done += offset + patterns.size
      for at in done - patterns.size..done { words[at].key.clear() }
    }
  }

  words
}

// Whether the words are exactly one of the phrases.
pub fn are(words: [Word], vocabulary: Vocabulary) -> Bool {
  keys = words.map(word => word.key).join(" ")
  vocabulary.split(',').any(phrase => phrase.trim() == keys)
}

// The words from the first one that isn't in the vocabulary.
pub fn skip(words: [Word], vocabulary: Vocabulary) -> [Word] {
  from words

  words[words.find_where(word => not word.is_in(vocabulary)) else words.size..]
}

// The words after a first "that", which only introduces them. A second one, or "that's", says more.
pub fn after_that(words: [Word]) -> [Word] {
  from words

  if is_at(words, 0, "that") and not words[0].is_possessive { words[1..] } else { words }
}

pub fn as_typed(words: [Word]) -> Text {
  var text = ""
  for at, word in words {
    if at > 0 and not words[at - 1].is_joined { text.add(" ") }
    text.add(word.typed)
  }

  text
}

expect split("  Ida,you’re  BRUNO'S -- sister?").map(word => word.key).join(" ")
  == "ida youre bruno sister"

expect as_typed(split("red\u{1b}[0m  text")) == "red [0m text"
expect find(split("he won it by gambling"), "gambl*, won it") == 1
expect find(split("he won"), "won it, he won it all") is none

expect blank_out(split("won it or won it all"), "won it").map(word => word.key).join("/")
  == "//or///all"

table Scrap | text: Str {
  letter    | "é"
  digit     | "1"
  comma     | ","
  dot       | "."
  dots      | "..."
  symbol    | "&"
  space     | " "
}

test "words go back together as they were typed" (scraps: List<Scrap>) {
  line = "so" + scraps.map(scrap => scrap.text).join("")
  expect as_typed(split(line)) == line.words().list().join(" ")
}
