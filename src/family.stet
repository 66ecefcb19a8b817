// The six relatives, in the order in which their ropes go around the piano.

pub type Turns = Int where 0 <= it <= 9

// `stamina` is how long one remark keeps them talking, and `patience` is how long they'll then
// stand in silence before they sulk. Someone who's blunt takes gossip straight to its source.
pub table Relative | called: Str | stamina: Turns | patience: Turns | is_blunt: Bool {
  ida              | "Ida"       | 6              | 6               | true
  bruno            | "Bruno"     | 7              | 7               | true
  felix            | "Felix"     | 8              | 9               | false
  greta            | "Greta"     | 6              | 3               | false
  zelda            | "Zelda"     | 5              | 8               | true
  otto             | "Otto"      | 7              | 9               | false
}

pub fn Relative.neighbor(self) -> Relative { Relative.all[(Int(self) + 1) % 6] }

// One value for each rope.
pub fn for_all<T>(value: fn(Relative) -> T) -> [T; 6] {
  [value(:ida), value(:bruno), value(:felix), value(:greta), value(:zelda), value(:otto)]
}

expect for_all(who => Int(who)) == [0, 1, 2, 3, 4, 5]
