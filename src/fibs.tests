import ./answers
import ./helpers { after_confessions, all_but, phrases_in }
import ./history
import ./remarks { Context }
import ./stories
import ./toast
import ./vocabulary

// Says each line in a new game, and returns the worst fib.
fn worst_of(lines: [Str]) -> Fib? {
  var game = Game.new(1)
  for line in lines {
    context = Context { facing: :ida, confessed: game.confessed }
    if remarks.read(line, context) is :remark(remark) { _ = game.play(remark) }
  }

  worst(game.fibs)
}

fn kind(lines: [Str]) -> Kind? { worst_of(lines)?.kind }

expect kind(["tell Ida that Bruno says it was won at cards", "Ida, you goat", "Otto, fnord"])
  is none

expect kind(["ask Ida if Bruno said it was stolen", "tell Ida it was stolen"]) is none
expect kind(["ask Ida about Bruno", "tell Bruno that Ida called him a windbag"]) is none
expect kind(["tell Bruno that Ida called him a windbag"]) == :slander
expect kind(["Otto, you are fascinating"]) == :flattery
expect kind(["tell Greta that Otto adores her"]) == :white_lie
expect kind(["tell Ida it came from pirates"]) == :tall_tale
expect kind(["Bruno, he lost it", "tell Ida it was won at cards"]) == :tall_tale
expect kind(["tell Ida that Bruno says it was stolen"]) == :misquote
expect kind(["tell Ida that Grandfather says it was stolen"]) == :in_his_name

test "the first of the worst is kept, in the player's own words" {
  lines = [
    "Ida, you are wise",
    "Tell Cousin Felix that Otto says it's FULL of bees!",
    "tell Zelda that Otto says it was stolen",
  ]

  expect worst_of(lines)
    == Fib { kind: :misquote, listener: :felix, quote: "Otto says it's FULL of bees!" }
}

expect kind(["Bruno, he lost it", "tell Ida that Bruno admits he never won it"]) is none

test "no sentence of a relative's own is a fib when it's quoted" {
  who = each(Relative.all)
  quoting = "tell {who.neighbor().called} that {who.called} says"
  for sentence in stories.verses(who).join(" ").split_in(ascii_set(".!?")) {
    expect worst_of(["{quoting} {sentence}"]) is none
  }

  for sentence in history.confession(who).split_in(ascii_set(".!?")) {
    expect worst_of(["{who.called}, {history.gist(who)}", "{quoting} {sentence}"]) is none
  }
}

// --- Versions in nobody's name ---

// Whose version the line is heard as, if it's in nobody's name, and whether it's then a fib.
fn as_a_version(line: Str, take game: Game) -> (Relative, Bool)? {
  context = Context { facing: :ida, confessed: game.confessed }
  :remark(remark) = remarks.read(line, context) else return none
  :tell(Rumor { source: :nobody, matter: :version(whose) }) = remark.act else return none
  _ = game.play(remark)
  (whose, not game.fibs.is_empty())
}

// README.md's rule, for words in lower case with no punctuation. It shares no code with the game.
fn is_false(said: Str, whose: Relative) -> Bool {
  match whose {
    :ida => has_one_of(said, "saved") and has_one_of(said, "bought")
    :bruno => has_one_of(said, "he won/was won/grandfather won")
    :felix => has_one_of(said, "gift/present/love token/affair/romance/lover/mistress")
    :greta => has_one_of(said, "thief/theft/stole/steal/burgl/robb/pinched/nicked")
    :zelda => has_one_of(said, "fished/fishing")
    :otto => has_one_of(said, "mistake/bishop")
  }
}

fn has_one_of(said: Str, phrases: Str) -> Bool {
  phrases.split('/').any(phrase => " {said} ".contains(" {phrase} "))
}

test "a version is a fib just when its teller has owned up and the line has its false words" {
  (whose, telling) = (each(Relative.all), each("tell Ida that", "Felix,"))
  knowing = after_confessions([whose])
  innocent = after_confessions(all_but(whose))
  keywords = phrases_in(vocabulary.version(whose))
  subject = each("he", "grandfather", "it was", "the lady")
  for first in keywords {
    for second in keywords {
      said = "{subject} {first} and {second}"
      line = "{telling} {said}"
      expect (line, as_a_version(line, knowing)) == (line, (whose, is_false(said, whose)))
      expect (line, as_a_version(line, innocent)) == (line, (whose, false))
    }
  }
}

test "no part of the true history is a fib for sounding like a version" {
  game = after_confessions(Relative.all)
  truth = Relative.all.map(who => """
    {history.confession(who)} {history.amended_verses(who).join(" ")} {toast.chapter(who)}
    {history.amended_patter(who)}. {answers.all_by(who, has_confessed: true).join(" ")}
    """)

  var heard = 0
  for clause in truth.join(" ").split_in(ascii_set(".,!?/")) {
    (_, is_fib) = as_a_version("tell Ida that {clause}", game) else continue
    expect (clause, is_fib) == (clause, false)
    heard += 1
  }

  expect heard >= 10
}

fn once_all_is_known(line: Str) -> (Relative, Bool)? {
  as_a_version(line, after_confessions(Relative.all))
}

test once_all_is_known {
  "tell Ida that dear old PAPA won it"                => (:bruno, true)
  "tell Zelda that her brother won it"                => (:bruno, true)
  "tell Ida that her brother won it"                  => (:bruno, false)
  "tell Ida that he had won it"                       => (:bruno, false)
  "tell Ida that he won't play cards"                 => (:bruno, false)
  "tell Ida that the lady won a hand, and he won it"  => (:bruno, true)
  "tell Ida that it was won by the lady"              => (:bruno, true)
  "won at cards"                                      => (:bruno, false)
  "tell Ida that playing cards was a mistake"         => (:bruno, false)
  "tell Otto that he saved up for it"                 => (:ida, false)
  "tell Ida that the soprano was present"             => (:felix, true)
  "tell Ida that he and the soprano were lovers"      => (:felix, false)
  "tell Ida that it was stolen"                       => (:greta, true)
  "Greta, it was a robbery"                           => (:greta, true)
  "tell Ida that he went in stealthily"               => (:greta, false)
  "tell Ida that he had a crowbar but never stole it" => (:greta, true)
  "it was the bishop's, Ida"                          => (:otto, true)
}
