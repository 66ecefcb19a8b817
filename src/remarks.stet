// Reads a typed line as a command or a remark.
import ./asides
import ./casebook { Casebook }
import ./commands { Command }
import ./false_words
import ./family { Relative }
import ./game { Act, Remark, Reminder }
import ./gossip { Matter, Rumor }
import ./hearsay
import ./keywords
import ./manners { Manner }
import ./opinions
import ./page { Speech }
import ./paper_mentions { Mention, MissingPaper }
import ./papers { Paper }
import ./people
import ./quotations
import ./repeats
import ./reports
import ./tales
import ./topics
import ./vocabulary
import ./words { Word }

pub type Input =
  | command(Command)
  | remark(Remark)
  | repeat(listener: Relative)
  | missing_paper
  | to_grandfather

// What a line's meaning depends on.
pub data Context {
  facing: Relative,
  confessed: List<Relative> = [],
  papers: List<Paper> = [],
  speeches: List<Speech> = [],
  casebook: Casebook = Casebook.new(),
  origin: Origin = :typed_to_them,
}

// How a line reached its listener. Repeated to somebody else, gossip keeps its names, and any other
// remark has its first listener's name changed.
pub type Origin = typed_to_them | gossip_repeated | renamed

pub fn read(typed: Str, context: Context) -> Input {
  // The player can only show a paper that they hold.
  claim if result is :remark(remark) and remark.act is :show(paper) { context.papers.has(paper) }

  // The false words are looked for in the whole line, and are those of the version that's heard.
  claim if result is :remark(remark)
      and remark.act is :tell(Rumor { matter: :version(whose), .. }) {
    remark.has_false_words == false_words.are_in(words.split(typed), remark.listener, whose)
  }

  line = words.split(typed)
  if people.confronted(line) is some(suspect) and context.can_catch_out(suspect) {
    return :remark(Remark { listener: suspect, act: :press, quote: words.as_typed(line) })
  }

  if typed.is_blank() { return :command(:look) }
  if typed.trim() == "?" { return :command(:help) }
  if line.is_empty() {
    return :remark(Remark { listener: context.facing, act: :mumble("") })
  }

  if commands.named_by(line) is some(command) { return :command(command) }
  if repeats.listener_of(typed, context.facing) is some(listener) { return :repeat(listener) }

  address = people.address(line, context.facing)
  if address.name_at is none and line[0].key == "read" { return :command(:papers) }
  if address.name_at is none and people.calls_to_grandfather(line) { return :to_grandfather }
  remark = remark_of(typed, address.listener, line, address, context) catch MissingPaper(_) {
    return :missing_paper
  }

  :remark(remark)
}

// A remark as the player first made it, which a repeat says again.
pub data Said {
  typed: Text,
  listener: Relative,
  is_gossip: Bool,
  papers_held: Size,  // How many had fallen by then.
}

// Reads a remark as if it were typed out now to this listener.
pub fn read_again(said: Said, listener: Relative, context: Context) -> Remark {
  claim if succeeds { result.listener == listener }
  claim if succeeds and result.act is :show(paper) { context.papers.has(paper) }

  line = people.as_said_to(said.typed, said.listener, listener)
  if people.confronted(line) is some(suspect)
      and (suspect == said.listener or suspect == listener)
      and context.can_catch_out(listener) {
    return Remark { listener, act: :press, quote: words.as_typed(line) }
  }

  var address = people.Address { ..people.address_to(line, said.listener), listener }

  // With another name in it, gossip would be something that the player never said.
  origin: Origin = if listener == said.listener {
    :typed_to_them
  } else if said.is_gossip {
    :gossip_repeated
  } else {
    :renamed
  }

  if origin is :renamed {
    people.rename_listener(edit address.body, said.listener, listener)
  }

  // "The letter" is still the same one, though another may have fallen since.
  held_then = context.papers.first_items(said.papers_held)
  papers = match paper_mentions.found_in(address.body, held_then) {
    some(:held(meant, _)) => context.papers.filter(paper => paper == meant)
    else => context.papers
  }

  remark =
    remark_of(said.typed, said.listener, line, address, Context { ..context, papers, origin })

  // It's quoted with the new listener's name, unless the old one is part of a tale.
  is_in_a_tale =
    address.is_mid_sentence() and remark.act is :tell(rumor) and rumor.matter.is_verbatim()
  if listener == said.listener or is_in_a_tale or address.told() is not none { return remark }
  Remark { ..remark, quote: words.as_typed(address.written_into(line)) }
}

fn Context.can_catch_out(self, suspect: Relative) -> Bool {
  @casebook.has_clue_against(suspect) and not @confessed.has(suspect)
}

fn remark_of(
  typed: Str,
  first_listener: Relative,
  line: [Word],
  address: people.Address,
  context: Context,
) -> Remark {
  act = act_of(line, address, manners.of(typed, first_listener, address), context)
  quote = words.as_typed(address.told() else line)
  has_false_words = act is :tell(Rumor { matter: :version(whose), .. })
    and false_words.are_in(line, address.listener, whose)
  is_paper_picked = act is :show(_)
    and paper_mentions.found_in(address.body, context.papers) is some(:held(_, true))
  Remark { listener: address.listener, act, quote, has_false_words, is_paper_picked }
}

fn act_of(line: [Word], address: people.Address, manner: Manner, context: Context) -> Act {
  // Only an insult offends, and only flattery and gossip can be fibs.
  claim if manner is :question | :open_question and not words.has(address.body, vocabulary.you) {
    fails or result is not :insult | :flatter(_) | :tell(_)
  }

  // The "you" of "do you think" makes no difference.
  claim if manner is :question | :open_question and not keywords.speaks_of_listener(address.body) {
    fails or result is not :insult | :flatter(_) | :tell(_)
  }

  // Whatever its words, an open question offends nobody and is no fib. At most it doubts their
  // story.
  claim if manner is :open_question and succeeds {
    match result {
      :insult | :flatter(_) => false
      :tell(rumor) => rumor.source is :nobody and rumor.matter == :denial(address.listener)
      else => true
    }
  }

  claim if succeeds and result is :show(paper) { context.papers.has(paper) }

  // News of a confession is that chapter, in its witness's name. If there's been none, telling it
  // is a tall tale.
  claim if news_of_confession(line, address, manner) is some(who) {
    if context.confessed.has(who) {
      succeeds and result == :tell(Rumor { source: :relative(who), matter: :secret(who) })
    } else {
      address.told() is none
        or (succeeds and result is :tell(Rumor { source: :nobody, matter: :yarn(_) }))
    }
  }

  if news_of_confession(line, address, manner) is some(who) {
    if context.confessed.has(who) {
      return :tell(Rumor { source: :relative(who), matter: :secret(who) })
    }

    if address.told() is some(told) { return :tell(tales.tall(told)) }
  }

  if manner is not :statement { return act_or_report(line, address, manner, context) }
  if rumor_naming_listener(line, address, context) is some(rumor) { return :tell(rumor) }

  act = act_or_report(line, address, manner, context)
  own = Matter.version(address.listener)
  if act == :tell(Rumor { source: :nobody, matter: own })
      and quotations.quotes_listener(address.written_into(line), address.listener) {
    return :tell(Rumor { source: :relative(address.listener), matter: own })
  }

  act
}

// What anybody else would make of a statement that names its listener, if that's a tale, a report
// or a fair quotation of them.
fn rumor_naming_listener(line: [Word], address: people.Address, context: Context) -> Rumor? {
  listener = address.listener
  is_named = address.body.any(word => people.meant_by(word, listener) == listener)
  if not is_named or context.origin is :renamed { return none }

  overheard = people.Address { ..address, body: people.in_third_person(address.body, listener) }
  if news_of_confession(line, overheard, :statement) == listener {
    if context.confessed.has(listener) { return none }
    return tales.tall(try address.told())
  }

  act = act_or_report(
    people.in_third_person(line, listener),
    overheard,
    :statement,
    context,
  ) catch MissingPaper(_) {
    return none
  }

  :tell(rumor) = act else return none
  is_quoted = quotations.attribution(overheard.message(), listener)?.source == :relative(listener)
  stands = match rumor.matter {
    :version(whose) => is_quoted and whose == listener
    :secret(witness) => is_quoted and witness == listener and context.confessed.has(listener)
    :praise(whom) | :abuse(whom) => is_quoted
      and not keywords.speaks_of_listener(address.body)
      and context.speeches.has(Speech { speaker: listener, text: opinions.of(listener, whom) })
      and opinions.is_fond(listener, whom) == (rumor.matter is :praise(_))
    // "Ida, Ida, say something else" tells no tale.
    :yarn(_) => address.told() is not none or context.origin is :gossip_repeated
    :aside(_, _) => true
    :denial(_) => false
  }

  if stands { rumor } else { none }
}

fn act_or_report(line: [Word], address: people.Address, manner: Manner, context: Context) -> Act {
  act = act_or_tale(line, address, manner, context)
  :tell(rumor) = act else return act
  message = if address.is_mid_sentence() { line } else { address.message() }
  :tell(reports.as_reported(rumor, message, address.listener, context.confessed, context.casebook))
}

fn act_or_tale(line: [Word], address: people.Address, manner: Manner, context: Context) -> Act {
  // `act_of` needs this for its claim on open questions.
  claim if manner is :open_question and succeeds and result is :tell(rumor) {
    rumor.source is :nobody and rumor.matter == :denial(address.listener)
  }

  act = act_by_keywords(address, manner, context) catch MissingPaper(missing) {
    return :tell(tale_of_grandfather(address, manner) else fail missing)
  }

  if not outranks_a_tale(act) and tale_of_grandfather(address, manner) is some(tale) {
    return :tell(tale)
  }

  // "Ida, Otto stole my hat" only shares a word with a version.
  if manner is :statement
      and act is :tell(Rumor { matter: :version(_) | :denial(_) | :secret(_), .. })
      and address.begins_with_name(line)
      and tales.about_a_relative(address.message(), address.listener, context.confessed)
        is some(tale)
      and tale.matter is :yarn(_) {
    return :tell(tale)
  }

  // A tale is read again with the listener's name left in, or there would be a hole in it.
  if act is :tell(Rumor { matter: :yarn(_), .. })
      and address.is_mid_sentence()
      and hearsay.rumor_in(line, address.listener, context.confessed) is some(whole)
      and whole.matter is :yarn(_) {
    return :tell(whole)
  }

  act
}

fn tale_of_grandfather(address: people.Address, manner: Manner) -> Rumor? {
  if manner is not :statement { return none }
  tales.about_grandfather(try address.told(), address.listener)
}

// Who has owned up, according to "tell Zelda that Otto has confessed" or "Zelda, Otto came clean".
fn news_of_confession(line: [Word], address: people.Address, manner: Manner) -> Relative? {
  is_addressed = address.told() is not none or address.begins_with_name(line)
  if manner is not :statement or not is_addressed { return none }
  tales.said_to_have_owned_up(address.message(), address.listener)
}

// What a line still means, even if it also says that Grandfather is or did something.
fn outranks_a_tale(act: Act) -> Bool {
  match act {
    :tell(rumor) => rumor.matter is :version(_) | :denial(_) | :secret(_) | :yarn(_)
    :apologize => true
    else => false
  }
}

fn act_by_keywords(address: people.Address, manner: Manner, context: Context) -> Act {
  (body, listener) = (address.body, address.listener)
  is_question = manner.is_question()
  if is_question and words.has(body, vocabulary.asking_who_told) { return :ask_what_they_heard }

  if manner is :statement
      and address.told() is some(told)
      and tales.about_a_relative(told, listener, context.confessed) is some(tale) {
    return :tell(tale)
  }

  message = address.message()
  rumor = hearsay.rumor_in(message, listener, context.confessed)
    .map(found => asides.as_spoken(found, message, listener, context.speeches))
  is_quoting = rumor is some(found) and found.source is not :nobody
  is_sorry = words.has(body, vocabulary.apologies)
  if is_sorry and (not is_quoting or quotations.is_taken_back(body, listener)) { return :apologize }
  match paper_in(body, rumor, context.papers) {
    some(:held(paper, _)) => return :show(paper)
    some(:missing(_)) => fail MissingPaper {}
    none => {}
  }

  meant = keywords.act_of(body, listener, manner, rumor)
  if outranks_cross_examining(meant) { return meant }
  if is_question and topics.first_named(body) is some(topic) {
    return :ask_topic(topic, reminder_in(meant, listener))
  }

  if address.confronts_listener() and not is_quoting { :press } else { meant }
}

// The paper that a line is about, unless the gossip in it comes first.
fn paper_in(body: [Word], rumor: Rumor?, held: [Paper]) -> Mention? {
  some(Rumor { source, matter }) = rumor else return paper_mentions.found_in(body, held)
  if source is not :nobody or matter is :secret(_) { return none }

  // The "Orsini" of "Orsini's letter" doesn't tell Felix's version, but a whopper is still one.
  mention = try paper_mentions.found_in(body, held)
  if mention is :missing(has_sender) and (not has_sender or matter is :yarn(_)) { return none }
  mention
}

// What a line still means, even if it also asks about a topic or confronts somebody.
fn outranks_cross_examining(act: Act) -> Bool {
  match act {
    :insult | :flatter(_) => true
    :ask_about(matter) | :tell(Rumor { matter, .. }) => matter is :secret(_)
    else => false
  }
}

// The gossip that a question would have brought out, but for its topic.
fn reminder_in(question: Act, listener: Relative) -> Reminder {
  match question {
    :ask_about(matter) if matter != :version(listener) => :about(matter)
    :ask_what_they_heard => :everything
    else => :nothing
  }
}
