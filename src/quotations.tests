import ./gossip { Rumor }
import ./history
import ./moves { cornering }
import ./session { after }
import ./stories

test "quoting Greta's old version to her face is no fib, and she doesn't defend it" {
  var session = after([cornering(:greta)])
  for line in [
    "Greta, you said he stole it",
    "Greta, but you told me he stole it",
    "tell Ida that Greta says he stole it",
    "Greta too",
  ] {
    printed = session.say(line)
    expect session.facing() is :ida
      or history.amended_verses(:greta).any(verse => printed.starts_with("GRETA: {verse}"))
  }

  expect session.say("wait").contains("GRETA: I used to say so.")
  expect session.toast().contains("you never told one")
}

test "an old version is a fib with nobody quoted, or when it's put in another's mouth" {
  line = each("Greta, he stole it", "Ida, you said he stole it")
  var session = after([cornering(:greta), line])
  expect session.toast().contains("\"{line}\" You knew better")
}

// A star stands for the name of whoever is quoted, and a hash for what they said.
const ways_to_quote: List<Str> = [
  "* says #",
  "Aunt * has always said that #",
  "* told me #",
  "according to *, #",
  "#, * says",
]

test "anybody's version is heard as theirs when it's quoted to them, and is no fib" {
  set_time_limit(120s)
  (who, has_confessed) = (each(Relative.all), each(false, true))
  (name, other) = (who.called, who.neighbor().called)
  session = after([if has_confessed { cornering(who) } else { "{name}, go on" }])
  theirs = Rumor { source: :relative(who), matter: :version(who) }
  for way in ways_to_quote + ["you said #", "but you told me that #", "you always say #"] {
    said = way.replace("*", name).replace("#", stories.gist(who))
    for line in ["{name}, {said}", "tell {name} that {said}"] {
      expect (line, session.rumor_from(line), session.is_a_fib(line)) == (line, theirs, false)
    }

    var repeating = copy session
    _ = repeating.respond("{other}, {said}")
    expect (said, repeating.rumor_from("{name} too")) == (said, theirs)
    expect not repeating.is_a_fib("{name} too")
  }

  for way in ["*, #", "*, admit that #", "*, you know #", "*, #, whatever you said"] {
    line = way.replace("*", name).replace("#", stories.gist(who))
    expect (line, session.is_a_fib(line)) == (line, has_confessed)
  }
}

test "the name that picks the listener can also quote her" {
  expect after([cornering(:greta), "Ida, go on", "Greta always said he stole it"]).game().fibs == []
}
