// Decides which meaning wins, when a remark fits several. They're tried in the order in which
// they're numbered here, and the first that fits is the answer.
import ./asides
import ./family { Relative }
import ./game { Act, Reminder }
import ./gossip { Rumor }
import ./hearsay
import ./keywords
import ./manners { Manner }
import ./overhearing
import ./paper_mentions { Mention, MissingPaper }
import ./papers { Paper }
import ./people { Address }
import ./quotations
import ./remarks { Context }
import ./repeats { Origin }
import ./reports
import ./tales
import ./topics
import ./vocabulary
import ./words { Word }

// A remark as it reaches its listener.
pub data Utterance { line: [Word], address: read Address, manner: Manner, origin: Origin }

pub fn act_of(heard: Utterance, context: Context) -> Act {
  // Only an insult offends, and only flattery and gossip can be fibs.
  claim if heard.manner is :question | :open_question
      and not words.has(heard.address.body, vocabulary.you) {
    fails or result is not :insult | :flatter(_) | :tell(_)
  }

  // The "you" of "do you think" makes no difference.
  claim if heard.manner is :question | :open_question
      and not keywords.speaks_of_listener(heard.address.body) {
    fails or result is not :insult | :flatter(_) | :tell(_)
  }

  // Whatever its words, an open question offends nobody and is no fib. At most it doubts their
  // story.
  claim if heard.manner is :open_question and succeeds {
    match result {
      :insult | :flatter(_) => false
      :tell(rumor) => rumor.source is :nobody and rumor.matter == :denial(heard.address.listener)
      else => true
    }
  }

  claim if succeeds and result is :show(paper) { context.papers.has(paper) }

  // News of another's confession is that chapter, in its witness's name. If there's been none,
  // telling it is a tall tale, even to its subject.
  claim if said_to_have_owned_up(heard) is some(who) {
    if context.confessed.has(who) {
      who == heard.address.listener
        or (succeeds and result == :tell(Rumor { source: :relative(who), matter: :secret(who) }))
    } else {
      heard.address.told() is none
        or (succeeds and result is :tell(Rumor { source: :nobody, matter: :yarn(_) }))
    }
  }

  if said_to_have_owned_up(heard) is some(who) {
    // 1. News of a confession: "tell Zelda that Otto has owned up".
    if news_of_confession(who, heard.address, context.confessed) is some(news) {
      return :tell(news)
    }
  } else if overhearing.rumor_about_listener(heard, context) is some(rumor) {
    // 2. Any other gossip that names its own listener: "tell Otto that Otto stole my hat".
    return :tell(rumor)
  }

  ordinary_act(heard, context)
}

// The rest of the order. It's apart because 2 asks what these would mean to a bystander.
pub fn ordinary_act(heard: Utterance, context: Context) -> Act {
  (address, manner) = (heard.address, heard.manner)
  (body, listener) = (address.body, address.listener)

  // 3. "Who told you that?"
  if manner.is_question() and words.has(body, vocabulary.asking_who_told) {
    return :ask_what_they_heard
  }

  // 4. A tale about a relative: "tell Ida that Otto stole my hat".
  if heard.told() is some(told)
      and tales.about_a_relative(told, listener, context.confessed) is some(tale) {
    return :tell(as_remembered(tale, heard, context))
  }

  // 5. An apology.
  rumor = rumor_in(address, context)
  is_quoting = rumor is some(found) and found.source is not :nobody
  is_sorry = words.has(body, vocabulary.apologies)
  if is_sorry and (not is_quoting or quotations.is_taken_back(body, listener)) { return :apologize }

  // 6. A tale about Grandfather: "tell Ida that Grandfather was a plumber". An account of the piano
  // isn't one, unless it would be taken for a paper.
  paper = paper_in(body, rumor, context.papers)
  if heard.told() is some(told)
      and (paper is not none or not gives_an_account(body, rumor))
      and tales.about_grandfather(told, listener) is some(tale) {
    return :tell(as_remembered(tale, heard, context))
  }

  // 7. A paper.
  match paper {
    some(:held(shown, _)) => return :show(shown)
    some(:missing(_)) => fail MissingPaper {}
    none => {}
  }

  // 8. A tale that only shares a keyword with an account: "Ida, Otto stole my hat".
  act = keywords.act_of(body, listener, manner, rumor)
  if tale_mistaken_for(act, heard, context.confessed) is some(tale) {
    return :tell(as_remembered(tale, heard, context))
  }

  if not outranks_cross_examining(act) {
    // 9. A question on a topic: "Zelda, what about the eel?"
    if manner.is_question() and topics.first_named(body) is some(topic) {
      return :ask_topic(topic, reminder_in(act, listener))
    }

    // 10. "Confront Bruno", without his clue. With it, `remarks.read` never gets this far.
    if address.confronts_listener() and not is_quoting { return :press }
  }

  // 11. Whatever its keywords say.
  if act is :tell(gossip) { :tell(as_remembered(gossip, heard, context)) } else { act }
}

// What follows "tell Ida that", in a statement.
fn Utterance.told(self) -> [Word]? {
  if @manner is :statement { @address.told() } else { none }
}

// Whether the listener's own name could make this gossip about them.
pub fn Utterance.may_be_about_listener(self) -> Bool {
  @manner is :statement and @origin is not :renamed
}

// Who has owned up, according to "tell Zelda that Otto has confessed" or "Zelda, Otto came clean".
fn said_to_have_owned_up(heard: Utterance) -> Relative? {
  address = heard.address
  is_addressed = address.told() is not none or address.begins_with_name(heard.line)
  if heard.manner is not :statement or not is_addressed { return none }

  who = try tales.said_to_have_owned_up(address.message(), address.listener)
  if who != address.listener or heard.may_be_about_listener() { who } else { none }
}

// Untrue news needs "tell", and the listener's own confession is no news to them.
fn news_of_confession(who: Relative, address: Address, confessed: [Relative]) -> Rumor? {
  if not confessed.has(who) { return tales.tall(try address.told()) }
  if who == address.listener { return none }
  Rumor { source: :relative(who), matter: :secret(who) }
}

// The gossip in a line, by its keywords or by what its source really said.
fn rumor_in(address: Address, context: Context) -> Rumor? {
  message = address.message()
  rumor = try hearsay.rumor_in(message, address.listener, context.confessed)
  asides.as_spoken(rumor, message, address.listener, context.speeches)
}

// Whether a line's keywords already say how he got the piano, or how he didn't.
fn gives_an_account(body: [Word], rumor: Rumor?) -> Bool {
  found = rumor else return words.has(body, vocabulary.contradictions)
  found.matter is :version(_) | :denial(_) | :secret(_) | :yarn(_)
}

// The paper that a line is about, unless the gossip in it comes first.
fn paper_in(body: [Word], rumor: Rumor?, held: [Paper]) -> Mention? {
  some(Rumor { source, matter }) = rumor else return paper_mentions.found_in(body, held)
  if source is not :nobody or matter is :secret(_) { return none }

  // The "Orsini" of "Orsini's letter" doesn't tell Felix's version, but a whopper is still one.
  mention = try paper_mentions.found_in(body, held)
  if mention is :missing(has_sender) and (not has_sender or matter is :yarn(_)) { return none }
  mention
}

// The tall tale in a line that begins with two names, where its keywords give a version, a denial
// or a chapter.
fn tale_mistaken_for(act: Act, heard: Utterance, confessed: [Relative]) -> Rumor? {
  is_account = act is :tell(Rumor { matter: :version(_) | :denial(_) | :secret(_), .. })
  address = heard.address
  if not is_account or heard.manner is not :statement or not address.begins_with_name(heard.line) {
    return none
  }

  tale = try tales.about_a_relative(address.message(), address.listener, confessed)
  if tale.matter is :yarn(_) { tale } else { none }
}

// What a line still means, even if it also asks about a topic or confronts somebody.
fn outranks_cross_examining(act: Act) -> Bool {
  match act {
    :insult | :flatter(_) => true
    :ask_about(matter) | :tell(Rumor { matter, .. }) => matter is :secret(_)
    else => false
  }
}

// The gossip that a question would have brought out, but for its topic.
fn reminder_in(question: Act, listener: Relative) -> Reminder {
  match question {
    :ask_about(matter) if matter != :version(listener) => :about(matter)
    :ask_what_they_heard => :everything
    else => :nothing
  }
}

// Once a line is known to be gossip, this settles whose word it is, and which of its words are
// kept.
fn as_remembered(take rumor: Rumor, heard: Utterance, context: Context) -> Rumor {
  (line, address, listener) = (heard.line, heard.address, heard.address.listener)

  // "Greta, you said he stole it" only quotes her.
  if rumor == Rumor { source: :nobody, matter: :version(listener) }
      and quotations.quotes_listener(address.written_into(line), listener) {
    return Rumor { source: :relative(listener), matter: :version(listener) }
  }

  if not address.is_mid_sentence() {
    return reports.as_reported(
      rumor,
      address.message(),
      listener,
      context.confessed,
      context.casebook,
    )
  }

  whole = with_name_left_in(rumor, line, listener, context.confessed)
  reports.as_reported(whole, line, listener, context.confessed, context.casebook)
}

// There would be a hole in "pirates kidnapped Otto" if it lost the name that picked its listener.
fn with_name_left_in(
  take rumor: Rumor,
  line: [Word],
  listener: Relative,
  confessed: [Relative],
) -> Rumor {
  if rumor.matter is not :yarn(_) { return rumor }
  whole = hearsay.rumor_in(line, listener, confessed) else return rumor
  if whole.matter is :yarn(_) { whole } else { rumor }
}
