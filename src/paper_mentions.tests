import ./family { Relative }
import ./game { Act, Game, Remark }
import ./helpers { from_bruno, to_ida, unsourced }
import ./remarks { Context }
import ./session { Playthrough, after }
import ./street

test "one word names a paper, which is shown with no notice" {
  var session = after([])
  session.play_rounds(5)
  expect not session.say("Felix, what was the costume like?").contains("You hold up")
  expect session.game().confessed == [:felix]
}

test "a question about a letter that hasn't fallen takes no time" {
  var session = after([])
  expect session.say("Felix, did the soprano write him a letter?")
    .starts_with("You have nothing like that.")
  expect session.game() == Game.new(3)
}

expect Paper.all.all(paper => paper.title.ends_with(paper.kind.name))

test "a paper can be named, or be the latest of its kind, but it has to have fallen" {
  context = Context { facing: :ida, papers: [:laundry, :landlord, :wardrobe, :doctor] }
  for (typed, paper) in [
    ("show Ida the landlord's letter", Paper.landlord),
    ("Ida, what's this about a laundry?", Paper.laundry),
    ("ask Ida about the ticket", Paper.wardrobe),
    ("show Ida", Paper.doctor),
  ] {
    expect to_ida(typed, context) == :show(paper)
  }

  expect remarks.read("show Otto the freight ticket", context) == :missing_paper
  expect remarks.read("read the ticket", context) == :command(:papers)
  expect remarks.read("ask Ida about the letter", Context { facing: :otto }) == :missing_paper
}

// Ways to name each paper besides its title.
table descriptions(paper: Paper) -> List<Str> {
  :perfumed   => [
    "the letter from Madame Orsini",
    "Madame Orsini's letter",
    "the soprano's letter",
    "what the soprano put in her letter",
  ]
  :magistrate => ["the letter from the court", "the Court's letter"]
  :freight    => ["the railway ticket", "the ticket from the railway"]
  else        => []
}

test "a paper that's named is shown if it's held, and no other ever is" (held: List<Paper>) {
  context = Context { facing: :otto, papers: held }
  for paper in Paper.all {
    for name in descriptions(paper) + [paper.title] {
      for line in ["show Ida {name}", "Ida, have you seen {name}?", "tell Ida about {name}"] {
        if held.has(paper) {
          expect (line, to_ida(line, context)) == (line, :show(paper))
        } else {
          expect (line, remarks.read(line, context)) == (line, :missing_paper)
        }
      }
    }
  }
}

test "a sender only names a paper of their own kind, and a title or a quotation comes first" {
  (line, meant) = each(
    ("Ida, what about the soprano?", Act.ask_topic(:orsini, :about(:version(:felix)))),
    ("tell Ida that it came by railway", unsourced(:version(:otto))),
    ("show Ida the soprano's ticket", Act.show(:gallery)),
    ("show Ida the letter about the railway", Act.show(:unposted)),
    ("show Ida the magistrate's letter about Orsini", Act.show(:magistrate)),
    ("tell Ida that Bruno says the soprano sent a letter", from_bruno(:version(:felix))),
  )

  expect to_ida(line, Context { facing: :otto, papers: Paper.all }) == meant
}

test "a whopper isn't lost for speaking of a paper that the player doesn't hold" {
  tale = "he smuggled it past the railway without a ticket"
  expect to_ida("tell Ida that {tale}") == unsourced(:yarn(tale))
}

test "a paper that hasn't fallen gets no confession" {
  paper = each(Paper.all)
  var session = after([])
  expect session.say("show {(paper.witness else :ida).called} the {paper.title}")
    .starts_with("You have nothing like that.")
  expect session.game().confessed.is_empty()
}

// Eight rounds of apologies bring down all six pieces of evidence.
fn holding_all_evidence() -> Playthrough {
  var session = after([])
  session.play_rounds(8)
  expect Paper.all.all(paper => paper.witness is none or session.game().lid.fallen.has(paper))
  session
}

test "a paper can be named by its sender" {
  var session = holding_all_evidence()
  for line in [
    "show Ida the letter from Madame Orsini",
    "show Greta the letter from the court",
    "show Otto the railway ticket",
  ] {
    _ = session.respond(line)
  }

  expect session.game().confessed == [:ida, :greta, :otto]
}

test "no other letter stands in for Madame Orsini's, and asking for it takes no time" {
  var session = after(["tell Ida that Bruno says it was won at cards"])
  before = copy session.game()
  expect before.lid.fallen == [:magistrate]
  for line in ["show Ida the letter from Madame Orsini", "show Ida Madame Orsini's letter"] {
    expect session.say(line) == street.no_such_paper and session.game() == before
  }
}

test "the game says which letter it has picked, before the reply" {
  var session = holding_all_evidence()
  expect session.say("show Ida the letter")
    .starts_with("You hold up the landlord's letter. IDA: I can make nothing of it")
}

// Words for a paper, and the one that they name, if any.
table Wording | text: Str                | paper: Paper? {
  letter      | "the letter"             | none
  ticket      | "the ticket"             | none
  anything    | "this note"              | none
  laundry     | "the laundry ticket"     | :laundry
  landlord    | "the landlord's letter"  | :landlord
  orsini      | "the letter from Orsini" | :perfumed
  court       | "the court's letter"     | :magistrate
  gallery     | "the gallery ticket"     | :gallery
}

// How many rounds of apologies have gone by, which sets the papers that are held.
type Rounds = Int where 0 <= it <= 8

test "a paper that's shown is either the only one that was named, or the one that the game says" (
  rounds: Rounds,
  wordings: List<Wording>,
  is_sulking: Bool,
) {
  set_time_limit(120s)
  var session = after(["tell Ida that Bruno says it was won at cards"])
  for _ in 0..rounds {
    for listener in Relative.all { session.apologize_offstage(listener) }
  }

  if is_sulking { _ = session.respond("Ida, you fool") }
  line = "show Ida " + wordings.first_items(3).map(wording => wording.text).join(" and ")
  named = Set.of(wordings.first_items(3).filter_map(wording => wording.paper)).keys()
  context = Context { facing: :ida, papers: copy session.game().lid.fallen }
  :remark(Remark { act: :show(paper), .. }) = remarks.read(line, context) else {
    expect not session.say(line).contains("You hold up")
    return
  }

  for (typed, speaker) in [(line[..], "IDA: "), ("Otto too", "OTTO: ")] {
    notice: Text = if named == [paper] { "" } else { "You hold up the {paper.title}. " }
    expect session.say(typed).starts_with("{notice}{speaker}")
  }
}
