// What's written on the papers, and what the relatives make of them.
import ./family { Relative }
import ./page { Page }
import ./papers { Paper }

table writing(paper: Paper) -> Str {
  :laundry    => """
    "Z. Pask, Washing Taken In. One piano, dried, six weeks. The name inside the lid is NOT to be
    scrubbed off."
    """
  :landlord   => """
    "Sir, Your boy has left a shoe under our card table. We were all very sorry about the last
    hand. The Blue Goose."
    """
  :wardrobe   => """
    "Municipal Opera. Issued to L. Pask, Thursdays: legs, one pair, brown. Tail to be returned
    brushed. Not to be seen by the boy with the violets."
    """
  :perfumed   => """
    "Dear Mr. Pask, Your last envelope is to hand, still smelling of tea, and we are quits. Collect
    it when the rain stops. V. Orsini."
    """
  :magistrate => """
    "In the matter of one stage door: no case to answer. The Court regrets that the only witness is
    seven, and has mumps."
    """
  :freight    => """
    "DELAYED IN TRANSIT, WITH APOLIGIES." It's written out five times, for practice, and there's a
    currant stuck to it.
    """
  :doctor     => """
    "Mr. Pask, I can find nothing wrong with your back that would not be cured by standing upright.
    Kindly stop eating the apples in my waiting room."
    """
  :unposted   => """
    "Dear Minna, Ludo says the railway is still looking for it. He can't meet my eye, and he has
    begun to shy at umbrellas. I shan't say a word. Rosa."
    """
  :gallery    => "\"Municipal Opera, Thursday, gallery, one seat.\" On the back, in pencil:"
}

const pencilled: List<Str> = [
  "\"Better this week.\"",
  "\"Fell off the ramp. Got up again. Clapped till my gloves split.\"",
  "\"Has a cold. Must knit something, and not say why.\"",
  "\"Front half drunk. Carried the whole scene.\"",
  "\"Lady next to me came for the soprano. Poor soul.\"",
  "\"Did a little kick. I think it was for me, though he doesn't know it.\"",
  "\"Wedding anniversary. Never saw him look handsomer.\"",
  "\"Left knee needs a patch. Can hardly offer.\"",
]

// All that a paper may say when it's read out.
pub fn script(paper: Paper) -> Text {
  notes = if paper is :gallery { pencilled.join(" ") } else { "" }
  "{paper.title} {writing(paper)} {notes}"
}

const falls: List<Str> = [
  "The piano lurches, with a noise like a cow sitting on a harp, and something slips out of the lid.",
  "The piano swings. The lid claps, and a paper comes seesawing down.",
  "A chord of G minor escapes, and so does a scrap of paper.",
  "The piano tips its lid to the street, and drops something.",
]

// `fallen` includes this one.
pub fn write_fall(edit page: Page, paper: Paper, fallen: [Paper]) {
  page.narrate(page.pick(falls))
  write(edit page, paper, earlier: fallen.count(held => held == paper) - 1)
}

// Each paper once, and a gallery ticket for each note that has come down.
pub fn write_all(edit page: Page, fallen: [Paper]) {
  for paper in Paper.all {
    for earlier in 0..min(fallen.count(held => held == paper), pencilled.size) {
      write(edit page, paper, earlier)
    }
  }
}

// The note on a gallery ticket depends on how many of them fell `earlier`.
pub fn write(edit page: Page, paper: Paper, earlier: Int = 0) {
  note = if paper is :gallery { " {pencilled[earlier % pencilled.size]}" } else { "" }
  page.gap()
  page.hang("  * ", "{paper.title.upper_ascii()}. {writing(paper)}{note}")
}

// What someone says of a paper that isn't evidence against them.
pub fn comment(who: Relative, paper: Paper) -> Text {
  if paper.witness is some(witness) { return "{not_mine(who)} {pointer(witness)}" }
  match paper {
    :doctor => "That back of his! It was always worst on a Friday. {not_mine(who)}"
    :unposted => "That's dear Rosa's writing. What was it that she wasn't saying? {moved(who)}"
    else => "I know that pencil. But whatever was Rosa doing in the gallery? {moved(who)}"
  }
}

table not_mine(who: Relative) -> Str {
  :ida   => "I can make nothing of it, and the spacing is slovenly."
  :bruno => "Means nothing to me, and I've had letters from everybody."
  :felix => "What a lovely brown it's gone. It means nothing to me, I'm afraid."
  :greta => "Well, it's not about ME. Naturally."
  :zelda => "Hold it up! No, that's beyond me."
  :otto  => "That's not my department."
}

table pointer(witness: Relative) -> Str {
  :zelda => "Zelda's the one who took in washing."
  :bruno => "But Bruno spent a year of his childhood in one shoe."
  :felix => "Didn't Felix sell flowers, as a boy?"
  :ida   => "Ida was always in charge of the tea things."
  :greta => "Though only one person in this family has ever had mumps AT us. Try Greta."
  :otto  => "Otto has just gone a very odd color, though."
}

table moved(who: Relative) -> Str {
  :ida   => "I have something in my eye. It is not to be remarked on."
  :bruno => "Keep it safe, eh? Don't let it blow about."
  :felix => "Oh, I shall be no use for minutes."
  :greta => "Put it away. I'm trying to be cross."
  :zelda => "She was a deep one."
  :otto  => "Nothing ever got past her, you know."
}
