// Picks out the words of a line that mean something, and compares them with one of the game's
// texts.
import ./negation
import ./vocabulary
import ./words { Vocabulary, Word }

const padding: Set<Text> = Set.of(vocabulary.padding.split(',').map(word => "{word.trim()}"))

// Short words that mean something count, such as "won" and "hat".
pub fn is_content(word: Word) -> Bool { word.key.size >= 3 and not padding.has(word.key) }

pub fn content_of(said: [Word]) -> List<Word> { said.filter(word => is_content(word)) }

pub fn details_of(said: [Word]) -> List<Word> {
  content_of(said).filter(word => word.key.size >= 4)
}

// How many of the details occur in the script.
pub fn count_in(details: [Word], script: Str) -> Int {
  spoken = Set.of(words.split(script).map(word => word.key))
  details.count(detail => spoken.has(detail.key))
}

// Whether what's said has one of the phrases, where the script hasn't, or says the opposite.
// A plural in the script will do.
pub fn adds_to(script: Str, said: [Word], phrases: Vocabulary) -> Bool {
  phrases.split(',').any(phrase => {
    at = words.find(said, phrase) else return false
    spoken = words.split(script)
    spoken_at = words.find(spoken, "{phrase}, {phrase}s") else return true
    negation.is_negated(said, at) != negation.is_negated(spoken, spoken_at)
  })
}
