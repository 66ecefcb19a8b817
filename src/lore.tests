// Retelling what the game says of Grandfather is no fib. The words come from the printed page.
import ./family { Relative }
import ./fibs
import ./game { Game }
import ./helpers { act, after_confessions, unsourced }
import ./history
import ./leaks { all_replies, every_wording }
import ./opinions
import ./page { Page }
import ./paper_texts
import ./papers { Paper }
import ./remarks { Context }
import ./replies
import ./session { after }
import ./stories
import ./street
import ./toast
import ./vocabulary
import ./words { Word }

// Each sentence once.
fn sentences(lines: [Text]) -> List<List<Word>> {
  printed = lines.map(line => if line.is_empty() { "." } else { line }).join(" ")
  Set.of(printed.split_in(ascii_set(".!?/")).map(sentence => "{sentence}"))
    .map(sentence => words.split(sentence))
}

// A whopper, a quotation or flattery is a fib by a rule of its own.
fn expect_no_fib(deed: [Word]) {
  if words.has(deed, "{vocabulary.tall_tales}, {vocabulary.saying}, {vocabulary.praise}") { return }
  line = "tell Ida that Grandfather {words.as_typed(deed)}"
  :remark(remark) = remarks.read(line, Context { facing: :ida }) else return
  expect (line, fibs.kind_of(remark, Game.new(1))) == (line, none)
}

// Retells all that follows each mention of him, and also just its first clause.
fn retell_what_he_did(lines: [Text]) {
  for sentence in sentences(lines) {
    for at, word in sentence {
      if not word.is_in("he, hes, grandfather, father, papa, ludo") { continue }
      deed = sentence[at + 1..]
      expect_no_fib(deed)
      if deed.find_where(later => later.ends_clause) is some(end) { expect_no_fib(deed[..end + 1]) }
    }
  }
}

test "no sentence of a story, a confession or an opinion of Grandfather is a fib" {
  who = each(Relative.all)
  for sentence in sentences([
    stories.script(who),
    history.confession(who),
    history.amended_verses(who).join(" "),
    history.amended_patter(who),
    opinions.of_grandfather(who),
  ]) {
    if words.are(sentence, "it was awful") { continue }  // Ida says that of her own childhood.
    expect_no_fib(sentence)
  }
}

test "no sentence of the opening, or of a paper, is a fib to tell of Grandfather" {
  for sentence in sentences([street.opening, street.first_advice]) { expect_no_fib(sentence) }
  retell_what_he_did([street.not_until_the_toast])

  var page = Page.new()
  paper_texts.write_all(edit page, List.filled(12, each(Paper.all)))
  for sentence in sentences(page.turn_over()) { expect_no_fib(sentence) }
}

test "nothing that a reply says Grandfather did is a fib to tell" {
  who = each(Relative.all)
  game = if each(false, true) { after_confessions([who]) } else { after_confessions([]) }

  // In their opinions of each other, "he" is somebody else.
  for reply in all_replies(who).filter(reply => reply is not :opinion(_)) {
    retell_what_he_did(every_wording((edit page) => replies.write(edit page, game, who, reply)))
  }
}

test "no sentence of the history in the toast is a fib to tell in a later game" {
  for sentence in sentences([toast.chapter(each(Relative.all))]) { expect_no_fib(sentence) }
}

test "a few of the game's words don't excuse a tale about Grandfather" {
  deed = each("carried it over the Alps", "once kept a tiger", "cheated", "is deaf", "is a windbag")
  expect act("tell Ida that he {deed}") == unsourced(:yarn("he {deed}"))
}

test "a line is no tale about Grandfather if it's mostly from the accounts, or from one remark" {
  deed = each("is ninety and romantic", "has straw in his wig and collar", "never cheated")
  expect act("tell Ida that Grandfather {deed}") == :ask_about_grandfather
}

// A gallery ticket only says so of the front half.
expect act("tell Ida that he was drunk") == unsourced(:yarn("he was drunk"))

test "a line from one answer is no tale about Grandfather, but the answers aren't pooled" {
  session = after([])
  expect not session.is_a_fib("tell Ida that Grandfather had a pocketful of coppers")
  expect not session.is_a_fib("tell Ida that Grandfather wiped his feet and sighed")
  expect session.is_a_fib("tell Ida that Grandfather wiped his coppers")
}
