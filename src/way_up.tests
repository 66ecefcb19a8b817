import ./remarks { Context }

// The proof is about remarks, so these show that each one that it makes can be typed.
test "an apology, and showing a paper that's held, are understood in any state" (context: Context) {
  for paper in Paper.all {
    who = paper.witness else continue
    holding = Context { ..context, papers: context.papers + [paper] + context.papers }
    for (quote, act) in [
      ("sorry, {who.called}", game.Act.apologize),
      ("show {who.called} the {paper.title}", game.Act.show(paper)),
    ] {
      expect remarks.read(quote, holding) == :remark(Remark { listener: who, act, quote })
    }
  }
}

test "a new game can be won" (seed: u64) { expect can_be_won(Game.new(seed)) }
