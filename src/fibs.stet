// The fibs that Grandfather has overheard.
import ./family { Relative }
import ./game { Game, Remark }
import ./gossip { Rumor }

// From the mildest to the worst.
pub type Kind = flattery | white_lie | tall_tale | misquote | slander | in_his_name

claim Int(Kind.flattery)
  < Int(Kind.white_lie)
  < Int(Kind.tall_tale)
  < Int(Kind.misquote)
  < Int(Kind.slander)
  < Int(Kind.in_his_name)

pub data Fib { kind: Kind, listener: Relative, quote: Text }

// Returns none for anything honest. Repeating a wrong version is honest until its teller owns up,
// and its true details stay so.
pub fn kind_of(remark: Remark, game: Game) -> Kind? {
  // Neither a question nor a fair quotation is ever held against the player.
  claim remark.act is :flatter(_) | :tell(_) or result is none
  claim if remark.act is :tell(rumor) and rumor.source is :relative(source) {
    (result is none) == game.has_said(source, rumor.matter)
  }

  // What each fib counts as.
  claim (result == :flattery) == (remark.act is :flatter(_))
  claim if remark.act is :tell(Rumor { source, matter }) {
    match (source, matter) {
      (:grandfather, :praise(_)) => result == :white_lie
      (:grandfather, _) => result == :in_his_name
      (:relative(_), :praise(_)) => result is none | some(:white_lie)
      (:relative(_), :abuse(_)) => result is none | some(:slander)
      (:relative(_), _) => result is none | some(:misquote)
      (:nobody, :yarn(_)) => result == :tall_tale
      (:nobody, :version(whose)) if game.confessed.has(whose) and remark.has_false_words =>
        result == :tall_tale
      (:nobody, _) => result is none
    }
  }

  match remark.act {
    :flatter(_) => :flattery
    :tell(rumor) => kind_of_rumor(rumor, remark.has_false_words, game)
    else => none
  }
}

fn kind_of_rumor(rumor: Rumor, has_false_words: Bool, game: Game) -> Kind? {
  match (rumor.source, rumor.matter) {
    (:relative(source), _) if game.has_said(source, rumor.matter) => none
    (:relative(_) | :grandfather, :praise(_)) => :white_lie
    (:relative(_), :abuse(_)) => :slander
    (:relative(_), _) => :misquote
    (:grandfather, _) => :in_his_name
    (:nobody, :yarn(_)) => :tall_tale
    (:nobody, :version(whose)) if game.has_confessed(whose) and has_false_words => :tall_tale
    (:nobody, _) => none
  }
}

// Of equally bad fibs, the first.
pub fn worst(told: [Fib]) -> Fib? {
  claim (result is none) == told.is_empty()
  claim if result is some(chosen) {
    told.has(chosen) and every fib in told { Int(fib.kind) <= Int(chosen.kind) }
  }

  claim if result is some(chosen) {
    any at in 0..told.size {
      told[at] == chosen and every earlier in told[..at] { Int(earlier.kind) < Int(chosen.kind) }
    }
  }

  told.min_by(fib => -Int(fib.kind))
}
