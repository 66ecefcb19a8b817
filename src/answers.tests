import ./words

test "just the witnesses have an answer, and it names its topic" {
  (who, topic, has_confessed) = (each(Relative.all), each(Topic.all), each(false, true))
  is_witness = topics.is_witness(who, topic)
  said = words.split(speech(who, topic, has_confessed))
  expect (of(who, topic, has_confessed) is not none) == is_witness
  expect words.has(said, topic.names) == is_witness
  expect words.has(said, "saw nothing") == not is_witness
}

test "every suspect is franker after owning up" {
  topic = each(Topic.all)
  suspect = topic.suspect else return
  expect speech(suspect, topic, has_confessed: true) != speech(suspect, topic, has_confessed: false)
}
