// Reads a typed line as a command or a remark.
import ./casebook { Casebook }
import ./commands { Command }
import ./false_words
import ./family { Relative }
import ./game { Remark }
import ./gossip { Rumor }
import ./manners
import ./meanings { Utterance }
import ./page { Speech }
import ./paper_mentions { MissingPaper }
import ./papers { Paper }
import ./people
import ./repeats
import ./words

pub type Input =
  | command(Command)
  | remark(Remark)
  | repeat(listener: Relative)
  | missing_paper
  | to_grandfather

// What a line's meaning depends on.
pub data Context {
  facing: Relative,
  confessed: List<Relative> = [],
  papers: List<Paper> = [],
  speeches: List<Speech> = [],
  casebook: Casebook = Casebook.new(),
}

pub fn read(typed: Str, context: Context) -> Input {
  // The player can only show a paper that they hold.
  claim if result is :remark(remark) and remark.act is :show(paper) { context.papers.has(paper) }

  // The false words are looked for in the whole line, and are those of the version that's heard.
  claim if result is :remark(remark)
      and remark.act is :tell(Rumor { matter: :version(whose), .. }) {
    remark.has_false_words == false_words.are_in(words.split(typed), remark.listener, whose)
  }

  line = words.split(typed)
  if people.confronted(line) is some(suspect) and context.can_catch_out(suspect) {
    return :remark(Remark { listener: suspect, act: :press, quote: words.as_typed(line) })
  }

  if typed.is_blank() { return :command(:look) }
  if typed.trim() == "?" { return :command(:help) }
  if line.is_empty() {
    return :remark(Remark { listener: context.facing, act: :mumble("") })
  }

  if commands.named_by(line) is some(command) { return :command(command) }
  if repeats.listener_of(typed, context.facing) is some(listener) { return :repeat(listener) }

  address = people.address(line, context.facing)
  if address.name_at is none and line[0].key == "read" { return :command(:papers) }
  if address.name_at is none and people.calls_to_grandfather(line) { return :to_grandfather }

  manner = manners.of(typed, address.listener, address)
  heard = Utterance { line, address, manner, origin: :typed_to_them }
  remark = remark_of(heard, context) catch MissingPaper(_) { return :missing_paper }
  :remark(remark)
}

pub fn Context.can_catch_out(self, suspect: Relative) -> Bool {
  @casebook.has_clue_against(suspect) and not @confessed.has(suspect)
}

pub fn remark_of(heard: Utterance, context: Context) -> Remark {
  (line, address) = (heard.line, heard.address)
  act = meanings.act_of(heard, context)
  quote = words.as_typed(address.told() else line)
  has_false_words = act is :tell(Rumor { matter: :version(whose), .. })
    and false_words.are_in(line, address.listener, whose)
  is_paper_picked = act is :show(_)
    and paper_mentions.found_in(address.body, context.papers) is some(:held(_, true))
  Remark { listener: address.listener, act, quote, has_false_words, is_paper_picked }
}
