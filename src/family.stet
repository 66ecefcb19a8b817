// The six relatives, in the order in which their ropes go around the piano.

pub table Relative | called: Str | title: Str {
  ida              | "Ida"       | "Aunt Ida"
  bruno            | "Bruno"     | "Uncle Bruno"
  felix            | "Felix"     | "Cousin Felix"
  greta            | "Greta"     | "Cousin Greta"
  zelda            | "Zelda"     | "Great-Aunt Zelda"
  otto             | "Otto"      | "Uncle Otto"
}
