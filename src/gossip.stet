// Who has been told what, and by whom. Beyond what they witnessed, it's all that a relative knows.
import ./family { Relative }

pub type Matter =
  | version(Relative)  // how that relative says Grandfather got it
  | denial(Relative)   // that their version is wrong
  | secret(Relative)   // the chapter of the true history that they witnessed
  | praise(Relative)
  | abuse(Relative)
  | yarn(Text)             // something that the player made up, in their own words
  | aside(Relative, Text)  // a passing remark of theirs, or a report, in the player's words

// Whether it's kept in the player's words.
pub fn Matter.is_verbatim(self) -> Bool { self is :yarn(_) | :aside(_, _) }

// Whose word it's supposed to be, as in "Bruno says".
pub type Source = nobody | relative(Relative) | grandfather

pub data Rumor { source: Source, matter: Matter }

pub type Teller = player | relative(Relative)

pub data Telling { teller: Teller, listener: Relative, rumor: Rumor }

// `unspread` holds the positions of the tellings that their listeners are itching to repeat.
pub type Grapevine {
  pub readonly tellings: List<Telling> = [],
  unspread: List<Size> = [],
  taken_up: Set<(Relative, Rumor)> = Set(),  // Who has passed what on, or is going to.
}
  claim every at in @unspread { at < @tellings.size }

  // A relative only ever passes on what they were told earlier.
  claim every at, told in @tellings {
    if told.teller is :relative(teller) {
      any earlier in 0..at {
        @tellings[earlier].listener == teller and @tellings[earlier].rumor == told.rumor
      }
    }
  }

  // Nobody passes on the same gossip twice.
  claim every at, told in @tellings {
    if told.teller is :relative(teller) { not has_passed_on(teller, told.rumor, @tellings[..at]) }
  }

  // That's because each takes a rumor up once, and it's then either waiting or passed on.
  claim every told in @tellings {
    if told.teller is :relative(teller) { @taken_up.has((teller, told.rumor)) }
  }
  claim every at in @unspread {
    @taken_up.has((@tellings[at].listener, @tellings[at].rumor))
      and not has_passed_on(@tellings[at].listener, @tellings[at].rumor, @tellings)
  }
  claim every place, at in @unspread {
    every other in @unspread[..place] {
      @tellings[other].listener != @tellings[at].listener
        or @tellings[other].rumor != @tellings[at].rumor
    }
  }

  // The true chapters are never passed on.
  claim every at in @unspread { @tellings[at].rumor.matter is not :secret(_) }
  claim every told in @tellings {
    told.teller is :player or told.rumor.matter is not :secret(_)
  }

  // Nobody passes on a quotation of themselves, or hears anything from themselves.
  claim every at in @unspread {
    @tellings[at].rumor.source != :relative(@tellings[at].listener)
  }
  claim every told in @tellings {
    if told.teller is :relative(teller) {
      teller != told.listener and told.rumor.source != :relative(teller)
    }
  }

spec fn has_passed_on(who: Relative, rumor: Rumor, tellings: [Telling]) -> Bool {
  any told in tellings { told.teller == :relative(who) and told.rumor == rumor }
}

pub fn Grapevine.new() -> Grapevine { Grapevine {} }

// Records what the player tells someone.
pub fn Grapevine.tell(edit self, listener: Relative, rumor: Rumor) {
  // The listener remembers it, nobody else learns anything, and nothing is forgotten.
  spec told = Telling { teller: :player, listener, rumor }
  claim @tellings == if (old @tellings).has(told) { old @tellings } else { old @tellings + [told] }

  telling = Telling { teller: :player, listener, rumor }
  if @tellings.has(telling) { return }
  if is_worth_repeating(listener, rumor) and @taken_up.add((listener, rumor)) {
    @unspread.push(@tellings.size)
  }

  @tellings.push(telling)
}

// The truth is kept in confidence, so piecing it together is left to the player.
fn is_worth_repeating(listener: Relative, rumor: Rumor) -> Bool {
  if rumor.source == :relative(listener) { return false }  // It has already reached its source.
  match rumor.matter {
    :secret(_) => false
    :version(whose) => whose != listener or rumor.source is :relative(_)
    :denial(_) | :praise(_) | :abuse(_) | :yarn(_) | :aside(_, _) => true
  }
}

// Whom the listener will repeat it to.
pub fn Telling.next_ear(self) -> Relative {
  if @rumor.source is :relative(source) and @listener.is_blunt {
    source
  } else {
    @listener.neighbor()
  }
}

// Has someone repeat the oldest piece of gossip whose teller and hearer are both free, and returns
// how that teller heard it. What's quoted travels until it reaches its source, and anything else
// goes one rope further.
pub fn Grapevine.spread(edit self, is_free: [Bool; 6]) -> Telling? {
  // Only the next ear learns anything, they remember who told them, and nothing is forgotten.
  claim match result {
    some(heard) => (old @tellings).has(heard) and @tellings == old @tellings + [repeated(heard)]
    none => @tellings == old @tellings
  }

  claim if result is some(heard) {
    is_free[Int(heard.listener)] and is_free[Int(heard.next_ear())]
  }

  place = try @unspread.find_where(at => {
    is_free[Int(@tellings[at].listener)] and is_free[Int(@tellings[at].next_ear())]
  })

  heard = @tellings[@unspread.remove(place)]
  if heard.rumor.source is :relative(source)
      and source != heard.next_ear()
      and @taken_up.add((heard.next_ear(), heard.rumor)) {
    @unspread.push(@tellings.size)
  }

  @tellings.push(repeated(heard))
  heard
}

fn repeated(heard: Telling) -> Telling {
  claim result.teller == :relative(heard.listener) and result.rumor == heard.rumor

  Telling { teller: :relative(heard.listener), listener: heard.next_ear(), rumor: heard.rumor }
}

// All that someone has been told, oldest first.
pub fn Grapevine.heard_by(self, who: Relative) -> List<Telling> {
  claim every telling in result { telling.listener == who and @tellings.has(telling) }
  claim every telling in @tellings { telling.listener != who or result.has(telling) }

  @tellings.filter(telling => telling.listener == who)
}

// How someone first came to hear of a matter, if they have.
pub fn Grapevine.first_heard(self, who: Relative, matter: Matter) -> Telling? {
  claim if result is some(telling) {
    @tellings.has(telling) and telling.listener == who and telling.rumor.matter == matter
  }

  claim (result is not none)
    == @tellings.any(telling => telling.listener == who and telling.rumor.matter == matter)

  @tellings.first_where(telling => telling.listener == who and telling.rumor.matter == matter)
}
