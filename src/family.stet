// The six relatives, in the order in which their ropes go around the piano.

pub type Turns = Int where 0 <= it <= 9

// `stamina` is how long one remark keeps them talking, and `patience` is how long they'll then
// stand in silence before they sulk.
pub table Relative | called: Str | title: Str         | stamina: Turns | patience: Turns {
  ida              | "Ida"       | "Aunt Ida"         | 6              | 6
  bruno            | "Bruno"     | "Uncle Bruno"      | 7              | 7
  felix            | "Felix"     | "Cousin Felix"     | 8              | 9
  greta            | "Greta"     | "Cousin Greta"     | 6              | 3
  zelda            | "Zelda"     | "Great-Aunt Zelda" | 5              | 8
  otto             | "Otto"      | "Uncle Otto"       | 7              | 9
}
