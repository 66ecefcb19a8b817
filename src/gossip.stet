// Who has been told what, and by whom. Beyond what they witnessed, it's all that a relative knows.
import ./family { Relative }

pub type Matter =
  | version(Relative)  // how that relative says Grandfather got it
  | denial(Relative)   // that their version is wrong
  | praise(Relative)
  | abuse(Relative)
  | yarn(Text)  // something that the player made up, in their own words

// Whose word it's supposed to be, as in "Bruno says".
pub type Source = nobody | relative(Relative) | grandfather

pub data Rumor { source: Source, matter: Matter }

pub type Teller = player | relative(Relative)

pub data Telling { teller: Teller, listener: Relative, rumor: Rumor }

pub type Grapevine { pub readonly tellings: List<Telling> = [] }

pub fn Grapevine.new() -> Grapevine { Grapevine {} }

// Records what the player tells someone.
pub fn Grapevine.tell(edit self, listener: Relative, rumor: Rumor) {
  // The listener remembers it, nobody else learns anything, and nothing is forgotten.
  spec told = Telling { teller: :player, listener, rumor }
  claim @tellings == if (old @tellings).has(told) { old @tellings } else { old @tellings + [told] }

  @tellings.push_unique(Telling { teller: :player, listener, rumor })
}

// All that someone has been told, oldest first.
pub fn Grapevine.heard_by(self, who: Relative) -> List<Telling> {
  claim every telling in result { telling.listener == who and @tellings.has(telling) }
  claim every telling in @tellings { telling.listener != who or result.has(telling) }

  @tellings.filter(telling => telling.listener == who)
}

// How someone first came to hear of a matter, if they have.
pub fn Grapevine.first_heard(self, who: Relative, matter: Matter) -> Telling? {
  claim if result is some(telling) {
    @tellings.has(telling) and telling.listener == who and telling.rumor.matter == matter
  }

  claim (result is not none)
    == @tellings.any(telling => telling.listener == who and telling.rumor.matter == matter)

  @tellings.first_where(telling => telling.listener == who and telling.rumor.matter == matter)
}
