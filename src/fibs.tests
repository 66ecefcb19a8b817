import ./history
import ./remarks { Context }
import ./stories

// Says each line in a new game, and returns the worst fib.
fn worst_of(lines: [Str]) -> Fib? {
  var game = Game.new(1)
  for line in lines {
    context = Context { facing: :ida, confessed: game.confessed }
    if remarks.read(line, context) is :remark(remark) { _ = game.play(remark) }
  }

  worst(game.fibs)
}

fn kind(lines: [Str]) -> Kind? { worst_of(lines)?.kind }

expect kind(["tell Ida that Bruno says it was won at cards", "Ida, you goat", "Otto, fnord"])
  is none

expect kind(["ask Ida if Bruno said it was stolen", "tell Ida it was stolen"]) is none
expect kind(["ask Ida about Bruno", "tell Bruno that Ida called him a windbag"]) is none
expect kind(["tell Bruno that Ida called him a windbag"]) == :slander
expect kind(["Otto, you are fascinating"]) == :flattery
expect kind(["tell Greta that Otto adores her"]) == :white_lie
expect kind(["tell Ida it came from pirates"]) == :tall_tale
expect kind(["Bruno, he lost it", "tell Ida it was won at cards"]) == :tall_tale
expect kind(["tell Ida that Bruno says it was stolen"]) == :misquote
expect kind(["tell Ida that Grandfather says it was stolen"]) == :in_his_name

test "the first of the worst is kept, in the player's own words" {
  lines = [
    "Ida, you are wise",
    "Tell Cousin Felix that Otto says it's FULL of bees!",
    "tell Zelda that Otto says it was stolen",
  ]

  expect worst_of(lines)
    == Fib { kind: :misquote, listener: :felix, quote: "Otto says it's FULL of bees!" }
}

expect kind(["Bruno, he lost it", "tell Ida that Bruno admits he never won it"]) is none

test "no sentence of a relative's own is a fib when it's quoted" {
  who = each(Relative.all)
  quoting = "tell {who.neighbor().called} that {who.called} says"
  for sentence in stories.verses(who).join(" ").split_in(ascii_set(".!?")) {
    expect worst_of(["{quoting} {sentence}"]) is none
  }

  for sentence in history.confession(who).split_in(ascii_set(".!?")) {
    expect worst_of(["{who.called}, {history.gist(who)}", "{quoting} {sentence}"]) is none
  }
}
