// One game from its opening to its end: a line comes in, and the lines to print go out.
import ./chart
import ./commands { Command }
import ./family { Relative }
import ./fibs
import ./game { Game, Remark, Turn }
import ./hints
import ./neighbors
import ./notebook
import ./page { Page }
import ./paper_mentions { MissingPaper }
import ./relays
import ./remarks { Context }
import ./repeats { Said }
import ./replies
import ./street
import ./toast

pub type Session {
  game: Game,
  page: Page,
  facing: Relative = :ida,
  last_said: Said? = none,
  tilts: Size = 0,
  spoken_to: List<Relative> = [],  // Who has had a word from somebody since they fell silent.
  pub readonly is_over: Bool = false,
}

pub fn Session.new(seed: u64) -> Session { Session { game: Game.new(seed), page: Page.new() } }

pub fn Session.open(edit self) -> List<Text> {
  @page.narrate(street.opening)
  chart.draw(edit @page, @game)
  @page.narrate(street.first_advice)
  @page.turn_over()
}

spec fn Session.is_won(self) -> Bool {
  @game.piano.is_up() and every who: Relative { @game.confessed.has(who) }
}

// Whether there's been no new fib since then, and nobody has newly taken offense.
spec fn Session.is_unharmed_since(self, before: Game) -> Bool {
  @game.fibs == before.fibs and every who: Relative {
    @game.state(who) != :sulking(:insulted) or before.state(who) is :sulking(_)
  }
}

pub fn Session.respond(edit self, typed: Str) -> List<Text> {
  // A paper can't be shown before it has fallen.
  claim before Game.play(_, remark) {
    if remark?.act is some(:show(paper)) { (old @game.lid.fallen).has(paper) }
  }

  // Unless the player quits or says to bring it in, the game goes on until it's won.
  claim if @is_over and not old @is_over {
    Session.obey(command: :quit) called
      or (@game.piano.is_up() and Session.obey(command: :finish) called)
      or @is_won()
  }

  // The last remark only ever becomes the line that was just typed, and does just when that's a
  // remark that isn't misheard.
  claim every remarks.read(_, _) returned input {
    if input is :remark(remark) and remark.act is not :mumble(_) {
      @last_said is some(said) and said.typed == typed and said.listener == remark.listener
    } else {
      @last_said == old @last_said
    }
  }

  // A repeat says that remark and no other, to the relative that it's for.
  claim before repeats.read_again(said, listener, _) {
    old @last_said == said and remarks.read returned :repeat(listener)
  }

  // Only a request for their story can take its place, and only if it's put as a question.
  claim before Game.play(_, played) {
    if played is some(remark) {
      remarks.read returned :remark(remark)
        or repeats.read_again returned remark
        or (remarks.read returned :repeat(remark.listener)
          and repeats.is_question(typed)
          and remark.act is :ask_story)
    }
  }

  // It takes a turn, unless it's about a paper that the player doesn't have.
  claim if old @last_said is not none {
    after remarks.read(_, _) returned :repeat(_) {
      Game.play.calls.size == 1 or repeats.read_again failed MissingPaper {}
    }
  }

  // One that's put as a question is never a fib, and offends nobody.
  claim if remarks.read returned :repeat(_) and repeats.is_question(typed) {
    @is_unharmed_since(old @game)
  }

  // With nothing to repeat, no time passes and the player turns to nobody.
  claim if remarks.read returned :repeat(_) and old @last_said is none {
    Game.play never called and @facing == old @facing
  }

  context = Context {
    facing: @facing,
    confessed: @game.confessed,
    papers: @game.lid.fallen,
    speeches: @page.speeches,
    casebook: @game.casebook,
  }

  match remarks.read(typed, context) {
    :command(command) => @obey(command)
    :to_grandfather => @page.narrate(street.not_until_the_toast)
    :missing_paper => @page.narrate(street.no_such_paper)
    :remark(remark) => {
      if remark.act is not :mumble(_) {
        @last_said = Said {
          typed,
          listener: remark.listener,
          is_gossip: remark.act is :tell(_),
          papers_held: context.papers.size,
        }
      }

      @make(remark)
    }
    :repeat(listener) => @repeat_to(listener, repeats.is_question(typed), context)
  }

  @page.turn_over()
}

// Its claims, and those of `Session.make`, restate their share of `Session.respond`'s, so that its
// proof doesn't have to open them. Without them it takes twice as long, and needs the longer
// search.
fn Session.repeat_to(edit self, listener: Relative, is_question: Bool, context: Context) {
  claim if @is_over and not old @is_over { @is_won() }
  claim if is_question { @is_unharmed_since(old @game) }
  claim old @last_said is none
    or Game.play.calls.size == 1
    or repeats.read_again failed MissingPaper {}

  said = @last_said else return @page.narrate(street.nothing_to_repeat)
  remark = repeats.read_again(said, listener, context) catch MissingPaper(_) {
    return @page.narrate(street.no_such_paper)
  }

  is_softened = is_question and is_harmful(remark, @game)
  @make(if is_softened { Remark { listener, act: :ask_story } } else { remark })
}

fn is_harmful(remark: Remark, game: Game) -> Bool {
  remark.act is :insult or fibs.kind_of(remark, game) is not none
}

// Its claims are steps in the proof of `Session.respond`, as those of `Session.repeat_to` are.
fn Session.make(edit self, remark: Remark) {
  claim @is_over == (old @is_over or @is_won())
  claim is_harmful(remark, old @game) or @is_unharmed_since(old @game)
  claim Game.play.calls.size == 1

  @facing = remark.listener
  if remark.act is :show(paper) and remark.is_paper_picked {
    @page.narrate(street.holding_up(paper))
  }

  @take_turn(remark)
}

fn Session.obey(edit self, command: Command) {
  match command {
    :help => {
      @page.gap()
      for line in street.help { @page.line(line) }
    }
    :hint => {
      hint = hints.hint(@game)
      @page.narrate("{hint.reason} Try: {hint.line}")
    }
    :look => chart.draw(edit @page, @game)
    :notes => notebook.write_notes(edit @page, @game)
    :papers => notebook.write_papers(edit @page, @game)
    :finish => if @game.piano.is_up() { @finish() } else { @page.narrate(street.not_up_yet) }
    :wait => @take_turn(none)
    :quit => {
      @page.narrate(street.farewell)
      @is_over = true
    }
  }
}

fn Session.take_turn(edit self, remark: Remark?) {
  claim @is_over == (old @is_over or @is_won())
  claim if remark is some(said) and not is_harmful(said, old @game) {
    @is_unharmed_since(old @game)
  }

  // The remark is played once, and whatever comes of it is written down.
  claim Game.play.calls.size == 1 and Game.play(remark: remark) called
  claim after Game.play(_, _) returned played {
    street.write_papers(turn: played) called
      and if played.reply is some((speaker, said)) {
        replies.write(who: speaker, reply: said) called
      }
      and if played.relay is some(passed) { relays.write(relay: passed) called }
  }

  turn = @game.play(remark)
  if turn.shaken_out is not none { @tilts += 1 }
  @note_who_was_spoken_to(turn)
  if turn.reply is some((who, reply)) { replies.write(edit @page, @game, who, reply) }
  if turn.relay is some(relay) { relays.write(edit @page, @game, relay) }
  if not turn.before.is_up() { chart.draw_turn(edit @page, @game, turn) }
  neighbors.write(edit @page, turn.before, @game.piano)
  street.write_papers(edit @page, @game, turn)
  street.write_new_sulks(edit @page, @game, turn, @spoken_to)
  if not @game.piano.is_up() { return }

  // The piano waits at the window, so that it's never too late to piece the history together.
  if Relative.all.all(who => @game.has_confessed(who)) {
    @finish()
  } else if not turn.before.is_up() {
    @page.narrate(street.at_the_window)
  } else if remark is none {
    @page.narrate(street.still_hanging)
  }
}

// Neither an order nor the answer to their own gossip gets a relative talking again.
fn Session.note_who_was_spoken_to(edit self, turn: Turn) {
  if turn.reply is some((who, :ordered)) { @spoken_to.push_unique(who) }
  if turn.relay is some(relay) { @spoken_to.push_unique(relay.heard.listener) }
  @spoken_to.retain(who => @game.state(who) is not :talking(_, _))
}

fn Session.finish(edit self) {
  toast.write(edit @page, @game, @tilts)
  @is_over = true
}
