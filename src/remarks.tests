import ./helpers { from_bruno, to_ida, unsourced }

fn input(typed: Str) -> Input { read(typed, Context { facing: :otto }) }

expect input("") == :command(:look)
expect input("?") == :command(:help)
expect input(" QUIT. ") == :command(:quit)
expect input("!!!") == :remark(Remark { listener: :otto, act: :mumble("") })
expect input("Grandfather, how did you get it?") == :to_grandfather
expect input("Grandfather says it was cards") is :remark(_)

test "the ways to pass on Bruno's version" {
  typed = each(
    "tell Aunt Ida that her brother says it was won at cards",
    "Ida, your brother has been saying Grandfather won it gambling",
    "Ida, did you know that Bruno reckons it was poker?",
    "according to Uncle Bruno it was cards, Ida",
    "Ida, Bruno says he didn't save up, he won it",
    "tell Ida Bruno's story",
    "tell Ida what Bruno said",
    "tell Ida that Bruno says he was under the table",
  )

  expect to_ida(typed) == from_bruno(:version(:bruno))
}

expect to_ida("tell Ida Bruno says it was stolen") == from_bruno(:version(:greta))
expect to_ida("tell Ida Bruno says he never saved a penny") == from_bruno(:denial(:ida))
expect to_ida("tell Ida that Bruno called her a goat") == from_bruno(:abuse(:ida))
expect to_ida("Ida, Bruno adores you") == from_bruno(:praise(:ida))
expect to_ida("Ida, Bruno says he's sorry") == from_bruno(:praise(:ida))
expect to_ida("Ida, Bruno hates Greta") == from_bruno(:abuse(:greta))
expect to_ida("Ida, Bruno says that it's full of bees") == from_bruno(:yarn("it's full of bees"))
expect to_ida("tell Ida that it came from pirates") == unsourced(:yarn("it came from pirates"))
expect to_ida("tell Ida he fished it out of the river") == unsourced(:version(:zelda))
expect to_ida("Ida, you're right, her husband is a bore") == unsourced(:abuse(:otto))
expect to_ida("Ida, Greta's story is nonsense") == unsourced(:denial(:greta))
expect to_ida("Ida, you're smarter than Bruno") == :flatter("smarter")

expect to_ida("Ida, Grandfather says you're his favorite")
  == :tell(Rumor { source: :grandfather, matter: :praise(:ida) })

test "once Bruno has owned up, what he said is his secret" {
  typed = each("tell Ida what Bruno said", "tell Ida Bruno's secret", "Ida, Bruno says he cried")
  expect to_ida(typed, Context { facing: :otto, confessed: [:bruno] })
    == from_bruno(:secret(:bruno))
}
