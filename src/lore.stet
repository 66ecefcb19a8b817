// What the game itself says of Grandfather, which is no fib to repeat.
import ./answers
import ./family { Relative }
import ./history
import ./opinions
import ./paper_texts
import ./papers { Paper }
import ./reactions
import ./recanting
import ./stories
import ./street
import ./toast
import ./words { Vocabulary, Word }

// Whether the words are mostly from the accounts of him, or mostly from one passing remark.
pub fn has_most_of(content: [Word]) -> Bool {
  telling = content.filter(word => not word.is_in(in_any_tale))
  telling.is_empty()
    or count_in(telling, accounts) > telling.size / 2
    or passing_remarks.any(remark => count_in(content, remark) > max(content.size / 2, 1))
}

fn count_in(said: [Word], keys: Set<Text>) -> Int { said.count(word => keys.has(word.key)) }

// The accounts have these too, but "carried it over the Alps" is none the truer for "over".
const in_any_tale: Vocabulary = """
  out, off, over, under, into, down, through, once, then, never, always, still, just, very, cant
  """

// The accounts have these, but not of him: it was the front half of the horse that was drunk.
const said_of_others: Vocabulary = "drunk, awful"

const accounts: Set<Text> = keys_of("""
  {street.opening} {street.first_advice}
  {Relative.all.map(who => account_by(who)).join(" ")}
  {Paper.all.map(paper => paper_texts.script(paper)).join(" ")}
  """)

fn account_by(who: Relative) -> Text {
  """
    {stories.gist(who)} {stories.script(who)} {opinions.of_grandfather(who)}
    {history.gist(who)} {history.confession(who)} {recanting.of_grandfather(who) else ""}
    {history.amended_verses(who).join(" ")} {history.amended_patter(who)}
    """
}

// These are mostly about other things, so they aren't pooled, and one word from them isn't enough.
const passing_remarks: List<Set<Text>> = Relative.all.flat_map(who => {
  Relative.all.map(whose => keys_of(reactions.to_version(who, whose)))
    + Relative.all.filter_map(whose => keys_of(try recanting.to_version(who, whose)))
    + [keys_of(history.wonder(who)), keys_of(toast.chapter(who))]
    + answers.all_by(who, has_confessed: false).map(answer => keys_of(answer))
    + answers.all_by(who, has_confessed: true).map(answer => keys_of(answer))
})

fn keys_of(text: Str) -> Set<Text> {
  Set.of(words.split(text).filter(word => not word.is_in(said_of_others)).map(word => word.key))
}
