import unicode
import ./answers
import ./gossip { Rumor }
import ./helpers { as_one_line, row_of }
import ./moves { Move }
import ./page { Speech }
import ./papers { Paper }
import ./stories
import ./topics { Topic }

// --- How the tests of every module play a whole game ---

// A game that's played by typing lines. Only this file can see inside its session.
pub type Playthrough { session: Session }

pub fn Playthrough.new(seed: u64) -> Playthrough { Playthrough { session: Session.new(seed) } }

pub fn Playthrough.resuming(take game: Game) -> Playthrough {
  Playthrough { session: Session { game, page: Page.new() } }
}

// A new game with --seed 3, after these lines.
pub fn after(lines: [Str]) -> Playthrough {
  var session = Playthrough.new(3)
  for line in lines { _ = session.respond(line) }
  session
}

pub fn played(seed: u64, moves: [Move]) -> Playthrough {
  var session = Playthrough.new(seed)
  session.play_all(moves)
  session
}

pub fn Playthrough.game(self) -> read Game { @session.game }

pub fn Playthrough.speeches(self) -> [Speech] { @session.page.speeches }

pub fn Playthrough.facing(self) -> Relative { @session.facing }

pub fn Playthrough.is_over(self) -> Bool { @session.is_over }

pub fn Playthrough.has_a_last_remark(self) -> Bool { @session.last_said is not none }

pub fn Playthrough.sulkers(self) -> List<Relative> {
  Relative.all.filter(who => @game().state(who) is :sulking(_))
}

pub fn Playthrough.respond(edit self, typed: Str) -> List<Text> { @session.respond(typed) }

// The answer to a line, as one line of text.
pub fn Playthrough.say(edit self, typed: Str) -> Text { as_one_line(@respond(typed)) }

// Plays the moves, apart from any that would leave the game, and checks every answer.
pub fn Playthrough.play_all(edit self, moves: [Move]) {
  for move in moves {
    is_leaving = remarks.read(move.typed(), Context { facing: :ida }) is :command(:quit | :finish)
    if not @is_over() and not is_leaving { _ = @checked_answer(move.typed()) }
  }
}

// Expects an answer that fits the page, and that reads out each paper that fell.
fn Playthrough.checked_answer(edit self, typed: Str) -> List<Text> {
  held = @game().lid.fallen.size
  lines = @respond(typed)
  expect @game().lid.fallen[held..].all(paper => is_printed(paper, lines) or @has_no_use_for(paper))
  expect lines.any(line => not line.is_blank())
  expect lines.all(line => not line.has_controls())
  expect lines.all(
    line => unicode.display_width(line) <= page.width or line.trim().words().count() == 1
  )

  lines
}

// What spills out at the window isn't read aloud if its witness has already owned up.
fn Playthrough.has_no_use_for(self, paper: Paper) -> Bool {
  @game().piano.is_up() and paper.witness is some(who) and @game().has_confessed(who)
}

// A round is "sorry, Ida" and so on for all six.
pub fn Playthrough.play_rounds(edit self, rounds: Int) {
  for _ in 0..rounds { @play_all(Relative.all.map(who => Move.apologize(who))) }
}

// Hauls the piano to the window, with nothing but apologies.
pub fn Playthrough.haul_up(edit self) {
  for _ in 0..200 {
    if @game().piano.is_up() { return }
    _ = @checked_answer(@next_step_up())
  }

  panic("it never got there")
}

// Ends the game with nothing but apologies, and returns the toast. It begins by itself if all six
// have owned up.
pub fn Playthrough.toast(edit self) -> Text {
  for _ in 0..200 {
    lines = @checked_answer(@next_step_up())
    if @is_over() { return as_one_line(lines) }
  }

  panic("it never got there")
}

fn Playthrough.next_step_up(self) -> Text {
  if @game().piano.is_up() { "bring it in" } else { "sorry, {@game().piano.lowest().called}" }
}

// Plays a turn that prints nothing, and leaves the last remark as it was.
pub fn Playthrough.apologize_offstage(edit self, listener: Relative) {
  _ = @session.game.play(Remark { listener, act: :apologize })
}

// The same game, with this line as the one to repeat.
pub fn Playthrough.with_last_remark(self, typed: Str) -> Playthrough {
  var trial = copy @session
  _ = trial.respond(typed)
  Playthrough { session: Session { ..@session, last_said: trial.last_said } }
}

pub fn Playthrough.is_a_fib(self, typed: Str) -> Bool {
  var trial = copy self
  _ = trial.respond(typed)
  trial.game().fibs.size > @game().fibs.size
}

// What a line is heard as telling somebody, if it's gossip.
pub fn Playthrough.rumor_from(self, typed: Str) -> Rumor? {
  var trial = copy self
  _ = trial.respond(typed)
  told = trial.game().grapevine.tellings[@game().grapevine.tellings.size..]
  told.first_where(telling => telling.teller is :player)?.rumor
}

// Each witness's line, and their half of each clue, just as `notes` prints them.
pub fn Playthrough.noted(edit self) -> List<(Relative, Text)> {
  entries = @respond("notes").flat_map(line => Relative.all.filter_map(who => {
    (who, "{try line.strip_prefix("  {who.called}: ")}")
  }))

  clues = @say("notes").cut_text("Your clues: - ").1 else return entries
  halves = clues.split_text(" - ").flat_map(clue => clue.split_text(" yet ").list())
  entries + halves.map(half => {
    (name, rest) = half.cut(' ')
    who = Relative.from_name(name.lower_ascii()) else panic("each half begins with its witness")
    (who, "{rest else panic("there's more than a name")}")
  })
}

pub fn is_printed(paper: Paper, lines: [Text]) -> Bool {
  lines.any(line => line.starts_with("  * {paper.title.upper_ascii()}."))
}

// An answer as `Playthrough.say` gives it.
pub fn answer_of(who: Relative, topic: Topic, has_confessed: Bool = false) -> Text {
  "{who.called.upper_ascii()}: {answers.speech(who, topic, has_confessed).replace("\n", " ")}"
}

pub fn expect_story(who: Relative, line: Str) {
  var session = after([])
  expect session.say(line).contains(stories.verses(who)[0].first_bytes(30))
  expect session.game().state(who) is :talking(:steady, _)
  expect session.toast().contains("you never told one")
}

// --- The session itself ---

test "papers, a call to Grandfather and a hint take no time" {
  var session = after([])
  expect session.say("papers") == "Nothing has fallen out of the piano yet."
  expect session.say("Grandfather, how did you get it?")
    .starts_with("A curtain stirs on the fourth floor.")
  expect session.say("hint")
    == """
      A good jolt would shake something out of that lid. Try: tell Ida that her brother says it was won
      at cards
      """.replace("\n", " ")

  ropes = session.respond("look")
  expect Relative.all.all(who => row_of(who, ropes).contains("|.....:.....:.....:.....:"))
  expect session.game() == Game.new(3)
}

test "the piano waits at the window until it's brought in" {
  var session = Playthrough.new(1)
  expect session.say("bring it in") == street.not_up_yet
  session.haul_up()
  expect session.say("show Otto the freight ticket").contains("There was no bishop.")
  expect not session.is_over()

  ending = session.say("bring it in")
  expect session.is_over() and ending.ends_with("THE END")
  expect ending.contains("I lost my wife's piano") and ending.contains("You got 1 of the six")
  expect ending.contains("Bruno leaves that bit out") and not ending.contains("breathe now, Otto")
  expect ending.contains("you never told one")
}

// Generated moves alone hardly ever get the piano that far.
test "every line is still answered while the piano hangs at the window" (moves: List<Move>) {
  set_time_limit(120s)
  var session = Playthrough.new(1)
  session.haul_up()
  session.play_all(moves)
}

test "waiting at the window gets an answer" {
  var session = after([])
  session.haul_up()
  expect session.say("wait") == street.still_hanging
}

test "a remark that nobody understands is misheard, and does no harm" (
  seed: u64,
  moves: List<Move>,
) {
  set_time_limit(120s)
  var session = played(seed, moves)
  if session.is_over() { return }
  for who in Relative.all {
    var game = copy session.game()
    :remark(remark) = remarks.read("{who.called}, wibble fnord", Context { facing: :ida })
      else panic("it's a remark")
    expect game.play(remark).reply == (who, :misheard("wibble"))
    expect game.fibs == session.game().fibs
    expect game.grapevine.heard_by(who) == session.game().grapevine.heard_by(who)
    expect game.state(who) is not :sulking(_) or game.state(who) == session.game().state(who)
  }
}

test "the help shows asking and confronting" {
  var session = after([])
  help = session.say("help")
  expect help.contains("Zelda, what about the eel?") and help.contains("confront Bruno")
}

expect after([]).say("help").contains("Greta, same question")
