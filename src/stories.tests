import ./vocabulary
import ./words

test "nobody's own story gives away a rival version, or a chapter of the truth" {
  (who, other) = (each(Relative.all), each(Relative.all))
  told = words.split(script(who))
  expect who == other or not words.has(told, vocabulary.version(other))
  expect not words.has(told, vocabulary.secret(other))
}

test "every snatch fits beside its rope" {
  expect snatches(each(Relative.all), each(false, true))
    .all(snatch => 1 <= snatch.size <= 31 and not snatch.has('\n'))
}
