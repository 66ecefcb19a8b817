// The lines that tests type, and that generated games are made of.
import ./commands { Command }
import ./family { Relative }
import ./history
import ./stories
import ./topics { Topic }

// Everything that a player might type. The last two are noise.
pub type Move =
  | ask(Relative)
  | flatter(Relative)
  | insult(Relative)
  | hush(Relative)
  | reminisce(Relative)
  | ask_opinion(Relative, of: Relative)
  | quote_version(Relative, source: Relative, whose: Relative)
  | quote_secret(Relative, source: Relative, whose: Relative)
  | quote_abuse(Relative, source: Relative)
  | show(Relative)
  | ask_topic(Relative, Topic)
  | press(Relative)
  | contradict(Relative)
  | order(Relative)
  | apologize(Relative)
  | ask_for_news(Relative)
  | ask_about_grandfather(Relative)
  | repeat(Relative?)
  | command(Command)
  | wait
  | quote_anything(Relative, source: Relative, Text)
  | anything(Text)

pub fn Move.typed(self) -> Text {
  match self {
    :ask(who) => "{who.called}, how did he get it?"
    :flatter(who) => "{who.called}, you are wonderful"
    :insult(who) => "{who.called}, you fool"
    :hush(who) => "hush, {who.called}"
    :reminisce(who) => "ask {who.called} about Grandmother"
    :ask_opinion(who, of) => "ask {who.called} about {of.called}"
    :quote_version(who, source, whose) => "{who.called}, {source.called} says {stories.gist(whose)}"
    :quote_secret(who, source, whose) => "{who.called}, {source.called} says {history.gist(whose)}"
    :quote_abuse(who, source) => "{who.called}, {source.called} hates you"
    :show(who) => "show {who.called} the paper"
    :ask_topic(who, topic) => "ask {who.called} about {topic.title}"
    :press(who) => "{who.called}, what really happened?"
    :contradict(who) => "{who.called}, that never happened"
    :order(who) => "pull, {who.called}"
    :apologize(who) => "sorry, {who.called}"
    :ask_for_news(who) => "{who.called}, what have you heard?"
    :ask_about_grandfather(who) => "ask {who.called} about Grandfather"
    :repeat(some(who)) => "{who.called}, same question"
    :repeat(none) => "again"
    :command(command) => command.name
    :wait => "wait"
    :quote_anything(who, source, text) => "tell {who.called} that {source.called} says {text}"
    :anything(text) => text
  }
}

// Generated moves alone seldom put a question to its witness.
pub type Probe = ask(Topic) | corner(Relative) | other(Move)

pub fn Probe.lines(self) -> List<Text> {
  match self {
    :ask(topic) => Relative.all
      .filter(who => topics.is_witness(who, topic))
      .map(who => Move.ask_topic(who, topic).typed())
    :corner(who) => [cornering(who)]
    :other(move) => [move.typed()]
  }
}

// A right guess at their chapter, which makes them own up.
pub table cornering(who: Relative) -> Str {
  :ida   => "Ida, was he buying it back?"
  :bruno => "Bruno, did he lose it at cards?"
  :felix => "Felix, was he a horse?"
  :greta => "Greta, did he rescue it?"
  :zelda => "Zelda, was it Grandmother's?"
  :otto  => "Otto, was it forged?"
}
