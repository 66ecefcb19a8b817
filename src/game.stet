// The rules of a turn: the player says something, its listener answers, and everyone who's talking
// hauls. Nothing here is worded for the player.
import random
import ./casebook { Answer, Casebook, Clue }
import ./family { Relative }
import ./fibs { Fib }
import ./gossip { Grapevine, Matter, Rumor, Telling }
import ./history
import ./moods { Grievance, Mood, State }
import ./opinions
import ./papers { Lid, Paper }
import ./piano { Piano }
import ./topics { Topic }

pub type Act =
  | ask_story
  | flatter(compliment: Text)
  | insult
  | apologize
  | recall_old_days
  | hush
  | order_to_pull
  | mumble(Text)  // Nobody understood it. The text is the word that carried best.
  | tell(Rumor)
  | ask_about(Matter)
  | ask_what_they_heard
  | ask_opinion(Relative)
  | ask_about_grandfather
  | ask_topic(Topic, Reminder)
  | press  // for what they really saw
  | show(Paper)

// The gossip that a question on a topic also brings to mind.
pub type Reminder = nothing | about(Matter) | everything

pub data Remark {
  listener: Relative,
  act: Act,
  quote: Text = "",               // What was said, in the player's own words.
  has_false_words: Bool = false,  // It tells a version, with the words that make that one false.
  is_paper_picked: Bool = false,  // It shows a paper, but named none or several.
}

pub type Reply =
  | story
  | misheard(Text)
  | still_sulking(Grievance)
  | flattered
  | heard_that_compliment
  | offended
  | mended
  | nothing_to_forgive
  | reminisces
  | hushed
  | ordered
  | reacts(Matter)
  | old_news(Telling)
  | recalls(List<Telling>)
  | opinion(Relative)
  | opinion_of_grandfather
  | testifies(Testimony)
  | evades
  | confesses
  | examines(Paper)

// What somebody saw of a topic, which may be nothing, the gossip that they add, and any new clue.
pub data Testimony { topic: Topic, recalled: List<Telling> = [], clue: Clue? = none }

// What happened in one turn. `states` are those that everyone hauled in.
pub data Turn {
  reply: (Relative, Reply)?,
  relay: Relay?,
  states: [State; 6],
  before: Piano,
  shaken_out: Paper?,
  spilled: List<Paper>,  // The evidence that was still in the lid when the piano arrived.
}

// One relative has repeated what they `heard` to another.
pub data Relay { heard: Telling, to: Relative, outcome: Outcome }

// Apart from a whisper, these are what happens when gossip reaches the person it quotes. They
// acknowledge what they really said, even if they've since taken it back.
pub type Outcome = whispered(Reply) | acknowledged | took_credit | denied

pub type Game {
  pub readonly piano: Piano,
  pub readonly states: [State; 6],
  pub readonly lid: Lid,
  pub readonly grapevine: Grapevine = Grapevine.new(),
  pub readonly casebook: Casebook = Casebook.new(),
  pub readonly confessed: List<Relative> = [],
  pub readonly caught_out: List<Relative> = [],  // Who owned up by being pressed.
  pub readonly fibs: List<Fib> = [],
  opinions_given: List<(Relative, Relative)> = [],  // Who has spoken of whom.
  compliments: List<(Relative, Text)> = [],
}
  // Nobody owns up twice, so confessions can be counted as pieces of the history.
  claim every who: Relative { @confessed.count_of(who) <= 1 }

// Everyone begins at once, and the seed decides who runs out of breath first.
pub fn Game.new(seed: u64) -> Game {
  var rng = random.new(seed), breaths: [family.Turns; 6] = [2, 3, 4, 5, 6, 7]
  rng.shuffle(edit breaths)
  states = family.for_all(who => State.talking(:steady, breaths[Int(who)]))
  Game { piano: Piano.new(), states, lid: Lid.new(edit rng) }
}

pub fn Game.state(self, who: Relative) -> State { @states[Int(who)] }

pub fn Game.has_confessed(self, who: Relative) -> Bool { @confessed.has(who) }

// Whether it's fair to quote someone as saying this.
pub fn Game.has_said(self, who: Relative, matter: Matter) -> Bool {
  // Everyone has told their own version, and no other. A chapter is only told by owning up.
  claim if matter is :version(whose) { result == (whose == who) }
  claim if matter is :secret(witness) { result == (witness == who and @confessed.has(who)) }
  claim if matter is :yarn(_) { not result }
  claim if matter is :aside(whose, _) { result == (whose == who) }

  // Everyone disputes the others' versions, and their own only once they've owned up.
  claim if matter is :denial(whose) { result == (whose != who or @confessed.has(who)) }

  // An opinion is theirs once they've given it, and its opposite never is.
  claim if matter is :praise(whom) | :abuse(whom) {
    result
      == (@opinions_given.has((who, whom))
        and opinions.is_fond(who, whom) == (matter is :praise(_)))
  }

  match matter {
    :version(whose) | :aside(whose, _) => whose == who
    :denial(whose) => whose != who or @has_confessed(who)
    :praise(whom) => @opinions_given.has((who, whom)) and opinions.is_fond(who, whom)
    :abuse(whom) => @opinions_given.has((who, whom)) and not opinions.is_fond(who, whom)
    :secret(witness) => witness == who and @has_confessed(who)
    :yarn(_) => false
  }
}

// The four things that make someone own up: their own paper, a right guess at their own chapter,
// being told the chapter before it, and being pressed by a player who holds their clue.
spec fn is_cornered(who: Relative, act: Act, clues: [Clue]) -> Bool {
  match act {
    :press => any clue in clues { clue.suspect == who }
    :show(paper) => paper.witness == who
    :ask_about(:secret(witness)) => witness == who
    :tell(Rumor { matter: :secret(witness), .. }) =>
      witness == who or history.leads_to(witness, who)
    else => false
  }
}

// Whether a reply sticks up for the relative's own version.
spec fn defends(who: Relative, reply: Reply) -> Bool {
  reply is :evades or (reply is :reacts(:version(whose) | :denial(whose)) and whose == who)
}

// Whether a remark pays this compliment to someone who's in a state to take it.
spec fn is_paid(paid: (Relative, Text), game: Game, listener: Relative, act: Act) -> Bool {
  paid.0 == listener and act == :flatter(paid.1) and game.state(listener) != :sulking(:duped)
}

// What a remark adds to its listener's memory. Being told the same thing twice is one memory.
spec fn taken_in(game: Game, listener: Relative, act: Act) -> [Telling] {
  :tell(rumor) = act else return []
  told = Telling { teller: :player, listener, rumor }
  if game.state(listener) is :sulking(_) or game.grapevine.tellings.has(told) { [] } else { [told] }
}

// What a relay adds to its hearer's memory.
spec fn passed_on(relay: Relay?) -> [Telling] {
  some(Relay { heard, to, .. }) = relay else return []
  [Telling { teller: :relative(heard.listener), listener: to, rumor: heard.rumor }]
}

// Whether all the hearsay in a reply was told to the relative who gives it.
spec fn was_told(who: Relative, reply: Reply, tellings: [Telling]) -> Bool {
  match reply {
    :recalls(recalled) | :testifies(Testimony { recalled, .. }) => every told in recalled {
      told.listener == who and tellings.has(told)
    }
    :old_news(told) => told.listener == who and tellings.has(told)
    :reacts(matter) => any told in tellings { told.listener == who and told.rumor.matter == matter }
    else => true
  }
}

// Whether a question about one matter should bring another to mind. Nobody asks about a tale in
// just the words that it was told in, so any tale will do.
spec fn bears_on(asked: Matter, matter: Matter) -> Bool {
  matter == asked or (asked is :yarn(_) | :aside(_, _) and matter is :yarn(_) | :aside(_, _))
}

// Whether a reply gives this answer, from somebody who saw what they speak of.
spec fn gives(answer: Answer, who: Relative, reply: Reply, confessed: [Relative]) -> Bool {
  reply is :testifies(testimony)
    and topics.is_witness(who, testimony.topic)
    and answer == Answer { witness: who, topic: testimony.topic, has_confessed: confessed.has(who) }
}

// Plays one turn, in which the player may say nothing.
pub fn Game.play(edit self, remark: Remark?) -> Turn {
  // --- Hauling ---

  // A rope only rises while its relative is talking.
  claim every at in 0..6 {
    result.states[at] is :talking(_, _) or @piano.heights[at] == old @piano.heights[at]
  }

  // Each rope rises at the pace of its relative's mood, unless it jams or reaches the top.
  claim every at in 0..6 {
    if result.states[at] is :talking(mood, _) {
      old @piano.heights[at] <= @piano.heights[at] <= old @piano.heights[at] + mood.pull
        and (@piano.heights[at] == old @piano.heights[at] + mood.pull
          or @piano.is_stopped(at, old @piano))
    }
  }

  // A rival's version makes someone indignant when it's news, and the old days make them wistful.
  claim if remark is some(said) and (old @state(said.listener)) is not :sulking(_) {
    match said.act {
      :tell(Rumor { matter: :version(whose), .. }) => whose == said.listener
        or (old @grapevine).first_heard(said.listener, :version(whose)) is not none
        or result.states[Int(said.listener)] is :talking(:indignant, _)
      :recall_old_days => result.states[Int(said.listener)] is :talking(:wistful, _)
      else => true
    }
  }

  // --- Sulks ---

  // Nobody sulks without being insulted, left in silence, or caught passing on what wasn't said.
  claim every who: Relative {
    if @state(who) is :sulking(grievance) and (old @state(who)) is not :sulking(_) {
      match grievance {
        :insulted => remark is some(said) and said.listener == who and said.act is :insult
        :ignored => (old @state(who)) is :silent(_)
        :duped =>
          result.relay is some(relay) and relay.heard.listener == who and relay.outcome is :denied
      }
    }
  }

  // A sulker stays tied off until the player apologizes to them or flatters them.
  claim every who: Relative {
    if (old @state(who)) is :sulking(_) {
      (@state(who) == old @state(who) and @piano.height(who) == old @piano.height(who))
        or (remark is some(said) and said.listener == who and said.act is :apologize | :flatter(_))
    }
  }

  // An apology always gets its listener talking, whatever the sulk was about.
  claim if remark is some(said) and said.act is :apologize {
    result.states[Int(said.listener)] is :talking(_, _) and @state(said.listener) is :talking(_, _)
  }

  // So does a compliment that they haven't had before, unless they've been made a fool of.
  claim if remark is some(said)
      and said.act is :flatter(compliment)
      and (old @state(said.listener)) is :sulking(grievance) {
    (@state(said.listener) is :talking(_, _))
      == (grievance is not :duped and not (old @compliments).has((said.listener, compliment)))
  }

  // A compliment is only used up by being paid to that relative, and it is if they could take it.
  claim every paid: (Relative, Text) {
    @compliments.has(paid)
      == ((old @compliments).has(paid)
        or (remark is some(said) and is_paid(paid, old self, said.listener, said.act)))
  }

  // --- Papers ---

  // Every tilt shakes out a paper, and nothing else does.
  claim (result.shaken_out is not none) == piano.is_tilt(old @piano, @piano)

  // The player keeps it. No paper is lost, and none falls in any other way until the piano is up.
  claim @lid.fallen == match result.shaken_out {
    some(paper) => old @lid.fallen + [paper] + result.spilled
    none => old @lid.fallen + result.spilled
  }

  claim @piano.is_up() or result.spilled.is_empty()

  // Once the piano is up, the player holds evidence against all six, and showing it always works.
  claim if @piano.is_up() {
    every paper: Paper { paper.witness is none or @lid.fallen.has(paper) }
  }

  claim if remark is some(said) and said.act is :show(paper) and paper.witness == said.listener {
    (old @state(said.listener)) is :sulking(_) or @confessed.has(said.listener)
  }

  // --- Confessions ---

  // Only the listener can own up, and they do just when they're cornered and not sulking. No
  // confession is ever lost.
  claim if remark is some(said)
      and is_cornered(said.listener, said.act, old @casebook.clues)
      and (old @state(said.listener)) is not :sulking(_)
      and not (old @confessed).has(said.listener) {
    @confessed == old @confessed + [said.listener] and result.reply is some((_, :confesses))
  } else {
    @confessed == old @confessed and result.reply is not some((_, :confesses))
  }

  claim result.relay?.outcome is not some(:whispered(:confesses))

  // Nobody who has owned up is evasive again, or has a retort for their old version or its denial.
  claim if result.reply is some((who, reply)) and @confessed.has(who) { not defends(who, reply) }
  claim if result.relay is some(relay) and relay.outcome is :whispered(reply) {
    not (@confessed.has(relay.to) and defends(relay.to, reply))
  }

  // --- Cross-examining ---

  // Anyone who isn't sulking answers on the topic that they're asked about, and talks steadily.
  claim if remark is some(said)
      and said.act is :ask_topic(topic, _)
      and (old @state(said.listener)) is not :sulking(_) {
    result.reply is some((_, :testifies(testimony)))
      and testimony.topic == topic
      and result.states[Int(said.listener)] is :talking(:steady, _)
  } else {
    result.reply is not some((_, :testifies(_)))
  }

  // An answer is noted just when a witness gives it, and none is lost.
  claim every answer: Answer {
    @casebook.answers.has(answer)
      == ((old @casebook.answers).has(answer)
        or (result.reply is some((who, reply)) and gives(answer, who, reply, @confessed)))
  }

  // A clue only comes with an answer, and none is lost.
  claim if result.reply is some((_, :testifies(testimony))) and testimony.clue is some(clue) {
    @casebook.clues == old @casebook.clues + [clue] and not @confessed.has(clue.suspect)
  } else {
    @casebook.clues == old @casebook.clues
  }

  // Once there are two answers to compare, the player holds the clue, unless it's too late for one.
  claim if result.reply is some((who, :testifies(Testimony { topic, .. })))
      and topics.is_witness(who, topic)
      and topic.suspect is some(suspect)
      and casebook.can_compare(@casebook.answers, topic, suspect) {
    @casebook.has_clue_against(suspect) or @confessed.has(suspect)
  }

  // Somebody is caught out just when they own up by being pressed.
  claim if remark?.act is some(:press) and result.reply is some((who, :confesses)) {
    @caught_out == old @caught_out + [who]
  } else {
    @caught_out == old @caught_out
  }

  // --- Memory ---

  // A turn adds what the player said and what one relative passed on, and nothing is forgotten.
  claim @grapevine.tellings
    == if remark is some(said) {
      old @grapevine.tellings
        + taken_in(old self, said.listener, said.act)
        + passed_on(result.relay)
    } else {
      old @grapevine.tellings + passed_on(result.relay)
    }

  // A sulker takes nothing in, from anyone.
  claim every told in @grapevine.tellings[(old @grapevine.tellings).size..] {
    (old @state(told.listener)) is not :sulking(_)
  }

  // Gossip is passed on by someone who had heard it before this turn, and who isn't sulking.
  claim if result.relay is some(relay) {
    (old @grapevine.tellings).has(relay.heard)
      and (old @state(relay.heard.listener)) is not :sulking(_)
  }

  // Nobody recalls or reacts to anything that wasn't told to them, and they can recall it all.
  claim if result.reply is some((who, reply)) { was_told(who, reply, @grapevine.tellings) }
  claim if result.relay is some(relay) and relay.outcome is :whispered(reply) {
    was_told(relay.to, reply, @grapevine.tellings)
  }

  claim if remark is some(said)
      and said.act is :ask_what_they_heard
      and (old @state(said.listener)) is not :sulking(_) {
    result.reply is some((_, :recalls(recalled)))
      and recalled == (old @grapevine.tellings).filter(told => told.listener == said.listener)
  }

  // Asked about one thing, nobody leaves out what they were told of it.
  claim if remark is some(said)
      and said.act is :ask_about(asked)
      and result.reply is some((_, :recalls(recalled))) {
    every told in old @grapevine.tellings {
      if told.listener == said.listener and bears_on(asked, told.rumor.matter) {
        recalled.has(told)
      }
    }
  }

  // --- Fibs ---

  // Grandfather hears every fib, even one that's told to someone who won't listen, and only those.
  claim if remark is some(said) and fibs.kind_of(said, old self) is some(kind) {
    @fibs == old @fibs + [Fib { kind, listener: said.listener, quote: said.quote }]
  } else {
    @fibs == old @fibs
  }

  // A version in nobody's name is a fib just when its teller has owned up and it has the false
  // words, whether or not it's news.
  claim if remark is some(said)
      and said.act is :tell(Rumor { source: :nobody, matter: :version(whose) }) {
    (@fibs.size > old @fibs.size) == ((old @confessed).has(whose) and said.has_false_words)
  }

  // A fair quotation stays fair, and is never denied, so the truth makes a fool of nobody.
  claim every who: Relative {
    every matter: Matter {
      if (old self).has_said(who, matter) { @has_said(who, matter) }
    }
  }

  claim if result.relay is some(relay) and relay.outcome is :denied {
    relay.heard.rumor.source == :relative(relay.to)
      and not @has_said(relay.to, relay.heard.rumor.matter)
  }

  // Nobody accepts words that they never said, unless they're kind ones.
  claim if result.relay is some(relay) and relay.heard.rumor.source == :relative(relay.to) {
    relay.outcome is :denied
      or relay.heard.rumor.matter is :praise(_)
      or @has_said(relay.to, relay.heard.rumor.matter)
  }

  // An opinion counts as given just when the player has heard it.
  claim every given: (Relative, Relative) {
    @opinions_given.has(given)
      == ((old @opinions_given).has(given) or result.reply == (given.0, :opinion(given.1)))
  }

  // --- Answers ---

  // Every remark is answered, and by its listener.
  claim result.reply?.0 == remark?.listener

  // A remark that nobody understands is misheard. It's no fib, and its listener learns nothing,
  // gives nothing away and starts no sulk.
  claim if remark is some(said) and said.act is :mumble(_) {
    result.reply is some((_, :misheard(_)))
      and @fibs == old @fibs
      and @confessed == old @confessed
      and @grapevine.tellings == old @grapevine.tellings + passed_on(result.relay)
      and result.relay?.to != said.listener
      and (@state(said.listener) is not :sulking(_)
        or @state(said.listener) == old @state(said.listener))
  }

  // --- The turn itself ---

  before = @piano
  var reply: (Relative, Reply)? = none
  if remark is some(said) {
    if fibs.kind_of(said, self) is some(kind) {
      @fibs.push(Fib { kind, listener: said.listener, quote: said.quote })
    }

    reply = (said.listener, @answer(said.listener, said.act))
  }

  relay = @relay(remark?.listener)
  states = @states
  @piano.haul(family.for_all(who => states[Int(who)].pull()))
  for who in Relative.all {
    @states[Int(who)] = @state(who).later(who, @piano.height(who) == piano.top)
  }

  shaken_out: Paper? = if piano.is_tilt(before, @piano) { @lid.shake() } else { none }
  spilled: List<Paper> = if @piano.is_up() { @lid.fly_open() } else { [] }
  Turn { reply, relay, states, before, shaken_out, spilled }
}

// Its claims, and those of `Game.relay`, sum up what the proof of `Game.play` needs. That proof is
// many times slower if it has to open them.
fn Game.answer(edit self, who: Relative, act: Act) -> Reply {
  // Nobody recalls anything that wasn't told to them.
  claim if result is :recalls(tellings) {
    every telling in tellings {
      telling.listener == who and (old @grapevine.tellings).has(telling)
    }
  }

  claim was_told(who, result, @grapevine.tellings)
  claim if act is :ask_what_they_heard and (old @state(who)) is not :sulking(_) {
    result is :recalls(recalled)
      and recalled == (old @grapevine.tellings).filter(told => told.listener == who)
  }

  claim if act is :ask_about(asked) and result is :recalls(recalled) {
    every told in old @grapevine.tellings {
      if told.listener == who and bears_on(asked, told.rumor.matter) { recalled.has(told) }
    }
  }

  // Only the listener is affected.
  claim every other: Relative { other == who or @state(other) == old @state(other) }

  // They take in what they're told unless they're sulking, and learn nothing else.
  claim @grapevine.tellings == old @grapevine.tellings + taken_in(old self, who, act)
  claim if (old @state(who)) is :sulking(_) { @grapevine.tellings == old @grapevine.tellings }

  claim every given: (Relative, Relative) {
    @opinions_given.has(given)
      == ((old @opinions_given).has(given) or (who == given.0 and result == :opinion(given.1)))
  }

  claim every paid: (Relative, Text) {
    @compliments.has(paid) == ((old @compliments).has(paid) or is_paid(paid, old self, who, act))
  }

  // What starts and ends a sulk, and what stirs them.
  claim if act is :apologize { @state(who) == moods.stirred(who, :steady) }
  claim if act is :flatter(compliment) and (old @state(who)) is :sulking(grievance) {
    if grievance is :duped or (old @compliments).has((who, compliment)) {
      @state(who) == old @state(who)
    } else {
      @state(who) == moods.stirred(who, :proud)
    }
  }

  claim if (old @state(who)) is :sulking(_) {
    @state(who) == old @state(who)
      or (act is :apologize | :flatter(_) and @state(who) is :talking(_, _))
  } else {
    match act {
      :insult => @state(who) == :sulking(:insulted)
      :hush => @state(who) == :silent(0)
      :order_to_pull => @state(who) == old @state(who)
      :recall_old_days => @state(who) is :talking(:wistful, _)
      :tell(Rumor { matter: :version(whose), .. })
        if whose != who and (old @grapevine).first_heard(who, :version(whose)) is none =>
          @state(who) is :talking(:indignant, _)
      else => @state(who) is :talking(_, _)
    }
  }

  claim if is_cornered(who, act, old @casebook.clues)
      and (old @state(who)) is not :sulking(_)
      and not (old @confessed).has(who) {
    @confessed == old @confessed + [who] and result is :confesses
  } else {
    @confessed == old @confessed and result is not :confesses
  }

  claim if @confessed.has(who) { not defends(who, result) }

  // What cross-examining them adds to the player's notes.
  claim if act is :ask_topic(topic, _) and (old @state(who)) is not :sulking(_) {
    result is :testifies(testimony)
      and testimony.topic == topic
      and @state(who) is :talking(:steady, _)
  } else {
    result is not :testifies(_)
  }

  claim every answer: Answer {
    @casebook.answers.has(answer)
      == ((old @casebook.answers).has(answer) or gives(answer, who, result, @confessed))
  }

  claim if result is :testifies(testimony) and testimony.clue is some(clue) {
    @casebook.clues == old @casebook.clues + [clue] and not @confessed.has(clue.suspect)
  } else {
    @casebook.clues == old @casebook.clues
  }

  claim if result is :testifies(Testimony { topic, .. })
      and topics.is_witness(who, topic)
      and topic.suspect is some(suspect)
      and casebook.can_compare(@casebook.answers, topic, suspect) {
    @casebook.has_clue_against(suspect) or @confessed.has(suspect)
  }

  claim if act is :press and result is :confesses {
    @caught_out == old @caught_out + [who]
  } else {
    @caught_out == old @caught_out
  }

  // A remark that nobody understands is misheard. It starts no sulk and no rumor.
  claim if act is :mumble(_) {
    result is :misheard(_)
      and @grapevine.tellings == old @grapevine.tellings
      and (@state(who) is not :sulking(_) or @state(who) == old @state(who))
      and @state(who) is not :silent(_)
  }

  if @state(who) is :sulking(grievance) { return @answer_in_sulk(who, grievance, act) }

  match act {
    :ask_story => @stir(who, :steady, :story)
    :flatter(compliment) => {
      if @use_up_compliment(who, compliment) { return @stir(who, :proud, :flattered) }
      @stir(who, :steady, :heard_that_compliment)
    }
    :insult => @put(who, :sulking(:insulted), :offended)
    :apologize => @stir(who, :steady, :nothing_to_forgive)
    :recall_old_days => @stir(who, :wistful, :reminisces)
    :hush => @put(who, :silent(0), :hushed)
    :order_to_pull => :ordered
    :ask_opinion(whom) => {
      @opinions_given.push_unique((who, whom))
      @stir(who, :steady, :opinion(whom))
    }
    :ask_about_grandfather => @stir(who, :steady, :opinion_of_grandfather)
    :tell(rumor) => {
      earlier = @grapevine.first_heard(who, rumor.matter)
      @grapevine.tell(who, rumor)
      if rumor.matter is :secret(witness)
          and (witness == who or witness == history.jogged_by(who)) {
        if not @has_confessed(who) { return @confess(who) }
      }

      @react(who, rumor.matter, earlier)
    }
    :ask_about(:version(whose)) if whose == who => @stir(who, :steady, :story)
    :ask_about(:secret(witness)) if witness == who => @confess(who)
    :show(paper) if paper.witness == who => @confess(who)
    :show(paper) if paper is :unposted | :gallery => @stir(who, :wistful, :examines(paper))
    :show(paper) => @stir(who, :steady, :examines(paper))
    :press if @casebook.has_clue_against(who) and not @has_confessed(who) => {
      @caught_out.push(who)
      @confess(who)
    }
    :press => @stir(who, :steady, if @has_confessed(who) { :story } else { :evades })
    :ask_topic(topic, reminder) => @testify(who, topic, reminder)
    :ask_about(matter) => @stir(who, :steady, :recalls(@heard_about(who, matter)))
    :ask_what_they_heard => @stir(who, :steady, :recalls(@grapevine.heard_by(who)))
    :mumble(word) => @put(who, @state(who).nudged(), :misheard(word))
  }
}

fn Game.answer_in_sulk(edit self, who: Relative, grievance: Grievance, act: Act) -> Reply {
  match act {
    :apologize => @stir(who, :steady, :mended)
    :flatter(compliment) if grievance is not :duped => {
      if @use_up_compliment(who, compliment) { return @stir(who, :proud, :mended) }
      :heard_that_compliment
    }
    :mumble(word) => :misheard(word)
    else => :still_sulking(grievance)
  }
}

fn Game.testify(edit self, who: Relative, topic: Topic, reminder: Reminder) -> Reply {
  recalled: List<Telling> = match reminder {
    :nothing => []
    :about(matter) => @heard_about(who, matter)
    :everything => @grapevine.heard_by(who)
  }

  clue = @casebook.record(who, topic, @confessed)
  @stir(who, :steady, :testifies(Testimony { topic, recalled, clue }))
}

fn Game.heard_about(self, who: Relative, matter: Matter) -> List<Telling> {
  @grapevine.heard_by(who).filter(telling => {
    telling.rumor.matter == matter or (matter.is_verbatim() and telling.rumor.matter.is_verbatim())
  })
}

fn Game.confess(edit self, who: Relative) -> Reply {
  if @has_confessed(who) { return @stir(who, :steady, :story) }
  @confessed.push(who)
  @stir(who, :wistful, :confesses)
}

// News only stirs someone the first time.
fn Game.react(edit self, who: Relative, matter: Matter, earlier: Telling?) -> Reply {
  is_own = matter is :version(whose) | :denial(whose) | :secret(whose) and whose == who
  if is_own and @has_confessed(who) { return @stir(who, :steady, :story) }
  if earlier is some(telling) { return @stir(who, :steady, :old_news(telling)) }
  @stir(who, mood_on_hearing(who, matter), :reacts(matter))
}

// Moves one piece of gossip along, among those who are neither sulking nor talking to the player.
fn Game.relay(edit self, busy: Relative?) -> Relay? {
  claim if busy is some(who) { @state(who) == old @state(who) }
  claim @grapevine.tellings == old @grapevine.tellings + passed_on(result)
  claim if result is some(relay) and relay.outcome is :whispered(reply) {
    reply is not :confesses
      and was_told(relay.to, reply, @grapevine.tellings)
      and not (@confessed.has(relay.to) and defends(relay.to, reply))
  }

  claim if result is some(relay) {
    (old @grapevine.tellings).has(relay.heard)
      and busy != relay.heard.listener
      and busy != relay.to
      and (old @state(relay.heard.listener)) is not :sulking(_)
      and (old @state(relay.to)) is not :sulking(_)
  }

  claim if result is some(relay) and relay.outcome is :denied {
    relay.heard.rumor.source == :relative(relay.to)
      and not @has_said(relay.to, relay.heard.rumor.matter)
  }

  claim if result is some(relay) and relay.heard.rumor.source == :relative(relay.to) {
    relay.outcome is :denied
      or relay.heard.rumor.matter is :praise(_)
      or @has_said(relay.to, relay.heard.rumor.matter)
  }

  // Its hearer starts talking, and its teller sulks if it's denied.
  claim every who: Relative {
    if result is some(relay) and relay.heard.listener == who and relay.outcome is :denied {
      @state(who) == :sulking(:duped)
    } else if result?.to == who {
      @state(who) is :talking(_, _)
    } else {
      @state(who) == old @state(who)
    }
  }

  is_free = family.for_all(who => busy != who and @state(who) is not :sulking(_))
  heard = try @grapevine.spread(is_free)
  (to, matter) = (heard.next_ear(), heard.rumor.matter)
  outcome: Outcome = if heard.rumor.source == :relative(to) {
    @challenge(heard.listener, to, matter)
  } else {
    first = @grapevine.first_heard(to, matter)
    is_news = first == @grapevine.tellings.last()
    :whispered(@react(to, matter, if is_news { none } else { first }))
  }

  Relay { heard, to, outcome }
}

// A fib comes out here, unless it's so kind that nobody has the heart to deny it.
fn Game.challenge(edit self, accuser: Relative, source: Relative, matter: Matter) -> Outcome {
  if @has_said(source, matter) or matter is :praise(_) {
    @states[Int(source)] = moods.stirred(source, :proud)
    return if @has_said(source, matter) { :acknowledged } else { :took_credit }
  }

  @states[Int(source)] = moods.stirred(source, :indignant)
  @states[Int(accuser)] = :sulking(:duped)
  :denied
}

fn mood_on_hearing(who: Relative, matter: Matter) -> Mood {
  match matter {
    :version(whose) => if whose == who { :proud } else { :indignant }
    :denial(whose) | :abuse(whose) => if whose == who { :indignant } else { :proud }
    :praise(whom) => if whom == who { :proud } else { :steady }
    :secret(_) => :wistful
    :yarn(_) => :indignant
    :aside(_, _) => :steady
  }
}

// Each compliment only works once on each relative, so this returns false if they've had it.
fn Game.use_up_compliment(edit self, who: Relative, compliment: Str) -> Bool {
  paid: (Relative, Text) = (who, compliment)
  if @compliments.has(paid) { return false }
  @compliments.push(paid)
  true
}

fn Game.stir(edit self, who: Relative, mood: Mood, take reply: Reply) -> Reply {
  @put(who, moods.stirred(who, mood), reply)
}

fn Game.put(edit self, who: Relative, state: State, take reply: Reply) -> Reply {
  @states[Int(who)] = state
  reply
}
