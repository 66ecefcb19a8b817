// The old tickets and letters in the piano's lid.
import random
import ./family { Relative }
import ./words { Vocabulary }

pub table Kind | noun: Vocabulary {
  ticket       | "ticket*"
  letter       | "letter*"
}

// A paper that has a `witness` makes that relative own up. A line names it by one of its `names`,
// or by one of its `senders` together with the noun for its kind.
pub table Paper | title: Str | kind: Kind | witness: Relative? | senders: Vocabulary?
    | names: Vocabulary {
  laundry    | "laundry ticket"      | :ticket | :zelda | none                | "laundry"
  landlord   | "landlord's letter"   | :letter | :bruno | none                | "landlord*"
  wardrobe   | "wardrobe ticket"     | :ticket | :felix | none                | "wardrobe, costume"
  perfumed   | "perfumed letter"     | :letter | :ida   | "orsini*, soprano*" | "perfume*, madame letter, orsini letter, receipt"
  magistrate | "magistrate's letter" | :letter | :greta | "court, courts"     | "magistrate*"
  freight    | "freight ticket"      | :ticket | :otto  | "railway*"          | "freight"
  doctor     | "doctor's letter"     | :letter | none   | none                | "doctor*"
  unposted   | "unposted letter"     | :letter | none   | none                | "unposted, rosa letter, grandmother letter"
  gallery    | "gallery ticket"      | :ticket | none   | none                | "gallery, opera ticket*"
}

pub type Lid { inside: List<Paper>, pub readonly fallen: List<Paper> = [] }
  // No evidence is ever lost.
  claim every paper: Paper {
    paper.witness is none or @inside.has(paper) or @fallen.has(paper)
  }

// The seed decides the order of the evidence, and the rest comes in between.
pub fn Lid.new(edit rng: random.Rng) -> Lid {
  var inside: List<Paper> = [:laundry, :landlord, :wardrobe, :perfumed, :magistrate, :freight]
  rng.shuffle(edit inside)
  inside.insert(1, :gallery)
  inside.insert(3, :doctor)
  inside.insert(5, :gallery)
  inside.insert(7, :unposted)
  Lid { inside }
}

// Grandmother went to the Opera every week, so her gallery tickets never run out.
pub fn Lid.shake(edit self) -> Paper {
  claim @fallen == old @fallen + [result]

  paper = if @inside.is_empty() { Paper.gallery } else { @inside.remove(0) }
  @fallen.push(paper)
  paper
}

// Drops whatever evidence is left.
pub fn Lid.fly_open(edit self) -> List<Paper> {
  claim @fallen == old @fallen + result
  claim every paper: Paper { paper.witness is none or @fallen.has(paper) }

  evidence = @inside.filter(paper => paper.witness is not none)
  @inside.retain(paper => paper.witness is none)
  @fallen.extend(evidence)
  evidence
}

test "the lid gives up every paper, and then never runs out" (seed: u64) {
  var rng = random.new(seed), lid = Lid.new(edit rng)
  for _ in 0..10 { _ = lid.shake() }
  expect Paper.all.all(paper => lid.fallen.has(paper))
  expect lid.shake() == :gallery and lid.fly_open().is_empty()
}
