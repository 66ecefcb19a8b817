// The fibs that Grandfather has overheard.
import ./family { Relative }
import ./game { Act, Game }
import ./gossip { Rumor }

// From the mildest to the worst.
pub type Kind = flattery | white_lie | tall_tale | misquote | slander | in_his_name

pub data Fib { kind: Kind, listener: Relative, quote: Text }

// Returns none for anything honest. Repeating a wrong version is honest until its teller owns up.
pub fn kind_of(act: Act, game: Game) -> Kind? {
  // Neither a question nor a fair quotation is ever held against the player.
  claim act is :flatter(_) | :tell(_) or result is none
  claim if act is :tell(rumor) and rumor.source is :relative(source) {
    (result is none) == game.has_said(source, rumor.matter)
  }

  match act {
    :flatter(_) => :flattery
    :tell(rumor) => kind_of_rumor(rumor, game)
    else => none
  }
}

fn kind_of_rumor(rumor: Rumor, game: Game) -> Kind? {
  match (rumor.source, rumor.matter) {
    (:relative(source), _) if game.has_said(source, rumor.matter) => none
    (:relative(_) | :grandfather, :praise(_)) => :white_lie
    (:relative(_), :abuse(_)) => :slander
    (:relative(_), _) => :misquote
    (:grandfather, _) => :in_his_name
    (:nobody, :yarn(_)) => :tall_tale
    (:nobody, :version(whose)) if game.has_confessed(whose) => :tall_tale
    (:nobody, _) => none
  }
}

// Of equally bad fibs, the first.
pub fn worst(told: [Fib]) -> Fib? {
  claim (result is none) == told.is_empty()
  claim if result is some(chosen) {
    told.has(chosen) and every fib in told { Int(fib.kind) <= Int(chosen.kind) }
  }

  told.min_by(fib => -Int(fib.kind))
}
