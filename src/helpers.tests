// What the tests of reading a line, and of wording a reply, have in common.
import ./casebook { Casebook }
import ./family { Relative }
import ./game { Act, Game, Remark }
import ./gossip { Matter, Rumor }
import ./papers { Paper }
import ./remarks { Context }
import ./words { Vocabulary }

fn remark_in(typed: Str, context: Context) -> Remark {
  :remark(remark) = remarks.read(typed, context) else panic("it isn't a remark")
  remark
}

// What a line means while the player is facing Ida.
pub fn act(
  typed: Str,
  confessed: List<Relative> = [],
  papers: List<Paper> = [],
  casebook: Casebook = Casebook.new(),
) -> Act {
  remark_in(typed, Context { facing: :ida, confessed, papers, casebook }).act
}

// Expects a line to reach Ida, though the player is facing Otto, and returns what it means.
pub fn to_ida(typed: Str, context: Context = Context { facing: :otto }) -> Act {
  remark = remark_in(typed, context)
  expect remark.listener == :ida
  remark.act
}

// What a line tells or asks about, if it's gossip.
pub fn matter(typed: Str, confessed: List<Relative> = []) -> Matter? {
  match act(typed, confessed) {
    :tell(rumor) => rumor.matter
    :ask_about(asked) => asked
    else => none
  }
}

pub fn unsourced(take told: Matter) -> Act { :tell(Rumor { source: :nobody, matter: told }) }

pub fn from_bruno(take told: Matter) -> Act {
  :tell(Rumor { source: :relative(:bruno), matter: told })
}

// Every phrase of a vocabulary, as it could be typed.
pub fn phrases_in(phrases: Vocabulary) -> List<Text> {
  phrases.split(',').map(phrase => phrase.trim().replace(" *", " your").replace("*", ""))
}

pub fn all_but(who: Relative) -> List<Relative> { Relative.all.filter(other => other != who) }

// A new game in which just these relatives have owned up.
pub fn after_confessions(witnesses: [Relative]) -> Game {
  var game = Game.new(1)
  for who in witnesses {
    _ = game.play(Remark { listener: who, act: :ask_about(:secret(who)) })
  }

  expect game.confessed == witnesses
  game
}

// What's printed, as one line of text.
pub fn as_one_line(lines: [Text]) -> Text { lines.join(" ").words().list().join(" ") }

// A relative's row of the chart.
pub fn row_of(who: Relative, lines: [Text]) -> Text {
  lines.first_where(line => line.starts_with("{who.called.pad_end(5)} |"))
    else panic("there's no chart")
}

pub fn sentences_in(text: Str) -> List<Text> {
  text.split_in(ascii_set(".!?/")).map(sentence => "{sentence}")
}
