import ./answers
import ./game { Game }
import ./gossip { Rumor }
import ./helpers { after_confessions, all_but, phrases_in }
import ./history
import ./moods { Mood }
import ./moves { cornering }
import ./remarks { Context }
import ./session { after }
import ./toast

// Whose version the line is heard as, if it's in nobody's name, and whether it's then a fib.
fn as_a_version(line: Str, take game: Game) -> (Relative, Bool)? {
  context = Context { facing: :ida, confessed: game.confessed }
  :remark(remark) = remarks.read(line, context) else return none
  :tell(Rumor { source: :nobody, matter: :version(whose) }) = remark.act else return none
  _ = game.play(remark)
  (whose, not game.fibs.is_empty())
}

// README.md's rule, for words in lower case with no punctuation. It shares no code with the game.
fn is_false(said: Str, whose: Relative) -> Bool {
  match whose {
    :ida => has_one_of(said, "saved") and has_one_of(said, "bought")
    :bruno => has_one_of(said, "he won/was won/grandfather won")
    :felix => has_one_of(said, "gift/present/love token/affair/romance/lover/mistress")
    :greta => has_one_of(said, "thief/theft/stole/steal/burgl/robb/pinched/nicked")
    :zelda => has_one_of(said, "fished/fishing")
    :otto => has_one_of(said, "mistake/bishop")
  }
}

fn has_one_of(said: Str, phrases: Str) -> Bool {
  phrases.split('/').any(phrase => " {said} ".contains(" {phrase} "))
}

test "a version is a fib just when its teller has owned up and the line has its false words" {
  (whose, telling) = (each(Relative.all), each("tell Ida that", "Felix,"))
  knowing = after_confessions([whose])
  innocent = after_confessions(all_but(whose))
  keywords = phrases_in(vocabulary.version(whose))
  subject = each("he", "grandfather", "it was", "the lady")
  for first in keywords {
    for second in keywords {
      said = "{subject} {first} and {second}"
      line = "{telling} {said}"
      expect (line, as_a_version(line, knowing)) == (line, (whose, is_false(said, whose)))
      expect (line, as_a_version(line, innocent)) == (line, (whose, false))
    }
  }
}

test "no part of the true history is a fib for sounding like a version" {
  game = after_confessions(Relative.all)
  truth = Relative.all.map(who => """
    {history.confession(who)} {history.amended_verses(who).join(" ")} {toast.chapter(who)}
    {history.amended_patter(who)}. {answers.all_by(who, has_confessed: true).join(" ")}
    """)

  var heard = 0
  for clause in truth.join(" ").split_in(ascii_set(".,!?/")) {
    (_, is_fib) = as_a_version("tell Ida that {clause}", game) else continue
    expect (clause, is_fib) == (clause, false)
    heard += 1
  }

  expect heard >= 10
}

fn once_all_is_known(line: Str) -> (Relative, Bool)? {
  as_a_version(line, after_confessions(Relative.all))
}

test once_all_is_known {
  "tell Ida that dear old PAPA won it"                => (:bruno, true)
  "tell Zelda that her brother won it"                => (:bruno, true)
  "tell Ida that her brother won it"                  => (:bruno, false)
  "tell Ida that he had won it"                       => (:bruno, false)
  "tell Ida that he won't play cards"                 => (:bruno, false)
  "tell Ida that the lady won a hand, and he won it"  => (:bruno, true)
  "tell Ida that it was won by the lady"              => (:bruno, true)
  "won at cards"                                      => (:bruno, false)
  "tell Ida that playing cards was a mistake"         => (:bruno, false)
  "tell Otto that he saved up for it"                 => (:ida, false)
  "tell Ida that the soprano was present"             => (:felix, true)
  "tell Ida that he and the soprano were lovers"      => (:felix, false)
  "tell Ida that it was stolen"                       => (:greta, true)
  "Greta, it was a robbery"                           => (:greta, true)
  "tell Ida that he went in stealthily"               => (:greta, false)
  "tell Ida that he had a crowbar but never stole it" => (:greta, true)
  "it was the bishop's, Ida"                          => (:otto, true)
}

test "that the lady won it is heard as Bruno's old version, but is no fib" {
  var session = after([cornering(:bruno), "tell Felix that the lady won it at cards"])
  expect session.game().piano.height(:felix) == Mood.steady.pull + Mood.indignant.pull
  expect session.say("Felix, what have you heard?")
    .contains("You told me that it was won at cards.")

  var flattering = copy session
  expect session.toast().contains("you never told one")
  _ = flattering.say("Otto, you are magnificent")
  expect flattering.toast().contains("\"Otto, you are magnificent\" That's only flattery")
}

test "a true detail is no fib once its witness has owned up" {
  (who, line) = each(
    (Relative.bruno, "tell Felix that Grandfather bet the piano and lost"),
    (Relative.bruno, "tell Ida that he had two sevens"),
    (Relative.felix, "tell Ida that he worked for the soprano"),
    (Relative.felix, "tell Ida that Felix sold violets"),
    (Relative.ida, "Greta, he paid for it"),
    (Relative.greta, "tell Ida that he had a crowbar"),
    (Relative.zelda, "tell Ida that there was a flood"),
    (Relative.zelda, "tell Ida that Zelda ate an eel"),
    (Relative.otto, "tell Ida that Otto was the parcel boy"),
  )

  var session = after([cornering(who), line])
  expect session.game().confessed == [who]
  expect session.game().grapevine.tellings.map(told => told.rumor)
    == [Rumor { source: :nobody, matter: :version(who) }]
  expect session.toast().contains("you never told one")
}

test "what's false in a version is a tall tale, but only once its teller has owned up" {
  (who, listener, said) = each(
    (Relative.ida, "Bruno", "he saved up and bought it"),
    (Relative.bruno, "Ida", "it was won at cards"),
    (Relative.bruno, "Felix", "Grandfather won it at cards"),
    (Relative.felix, "Ida", "he had an affair with the soprano"),
    (Relative.greta, "Ida", "Grandfather stole it with a crowbar"),
    (Relative.zelda, "Ida", "he fished it out of the river"),
    (Relative.otto, "Ida", "it was meant for a bishop"),
  )

  line = "tell {listener} that {said}"
  var knowing = after([cornering(who), line]), innocent = after([line])
  expect knowing.toast().contains("\"{said}\" You knew better")
  expect innocent.toast().contains("you never told one")
}

test "a fib is still quoted if a true detail has made it old news" {
  var session = after([cornering(:greta), "tell Ida that he had a crowbar"])
  expect session.say("tell Ida that he stole it").contains("We have already covered that.")
  expect session.toast().contains("\"he stole it\" You knew better")
  expect session.game().grapevine.tellings.map(told => told.listener) == [:ida, :bruno]
}

test "a whopper or a misquotation needs none of a version's false words" {
  (who, said, verdict) = each(
    (Relative.zelda, "a mermaid brought it down the river", "You knew better"),
    (Relative.greta, "Otto says he had a crowbar", "Not a word of which was ever said."),
  )

  var session = after([cornering(who), "tell Ida that {said}"])
  expect session.toast().contains("\"{said}\" {verdict}")
}
