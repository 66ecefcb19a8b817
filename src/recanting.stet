// What relatives say once they've owned up, in place of the lines that defended their old version.
// Where a table has none, the old line still fits.
import ./answers
import ./asides
import ./casebook { Casebook }
import ./family { Relative }
import ./gossip { Matter }
import ./history
import ./opinions
import ./page { Speech }
import ./reactions
import ./reports
import ./stories

pub table to_version(who: Relative, whose: Relative) -> Str? {
  :bruno | :felix => "A PRESENT? Nobody was giving Papa ANYTHING that night! I was THERE!"
  :bruno | :zelda => "FISHING? With Papa's luck? The fish would have had the ROD!"
  :bruno | :otto  => "By POST? All those tears on my knees, and it came by POST?"
  :felix | :ida   => "Paid for? Out of THOSE wages? They gave him SMALL CHANGE!"
  :felix | :bruno => "Cards? CARDS? How does one shuffle, with HOOVES?"
  :felix | :greta => "A thief? He never so much as upstaged the FRONT HALF!"
  :felix | :zelda => "Salvage? An artist of the stage, wading about after SALVAGE?"
  :felix | :otto  => "A clerical error? All those Thursdays bent double, for a CLERICAL ERROR?"
  :greta | :ida   => "Bought it! And not one word about the RESCUE, I suppose!"
  :greta | :bruno => "Cards! I finally tell the whole thing, and people want CARDS!"
  :greta | :felix => "A present! Who collects one of those with a RECEIPT in his teeth?"
  :greta | :zelda => "The river! He BEAT the water to it! I was WATCHING!"
  :zelda | :ida   => "Bought it? With Rosa's NAME already in it?"
  :zelda | :greta => "Stole it? Who from, his own WIFE?"
  :otto  | :ida   => "Purchased? Then there was an INVOICE, and I turned to crime for NOTHING?"
  :otto  | :bruno => "Gaming! I forged a document to cover up GAMING? I must PROTEST!"
  :otto  | :felix => "I risked my whole CAREER, and nobody declared a SOPRANO?"
  :otto  | :zelda => "By WATER? And nobody had me put KEEP DRY on the label?"
  _      | _      => none
}

pub table to_yarn(who: Relative) -> Str? {
  :felix => "No! No, no! I've only just got used to the HORSE!"
  else   => none
}

pub table of_grandfather(who: Relative) -> Str? {
  :bruno => "Papa? Lost one piano, and retired. It's still the record."
  :greta => "He knocked, he rescued it, and he waved. You try resenting that."
  else   => none
}

// On being challenged over something that they've taken back.
pub table to_challenge(who: Relative) -> Str {
  :ida   => "I used to say so. The syllabus has since been corrected."
  :bruno => "I used to say so! Loudly! Well, I've changed my tune."
  :felix => "I used to say so. It was prettier than the facts."
  :greta => "I used to say so. Trust this family to start listening when I've STOPPED."
  :zelda => "I used to say so. I've come clean since. Do keep up!"
  :otto  => "I used to say so. That statement has been withdrawn."
}

// Whether owning up takes back something that they could fairly be quoted as saying.
pub fn takes_back(who: Relative, matter: Matter, speeches: [Speech], casebook: Casebook) -> Bool {
  :aside(_, said) = matter else return matter == :version(who)
  if asides.is_from(said, dropped_lines(who)) or is_from_dropped_answer(who, said) { return true }

  // What they haven't said in so many words is a report.
  spoken = speeches.filter_map(speech => if speech.speaker == who { speech.text[..] } else { none })
  not asides.is_from(said, spoken) and reports.is_outdated(said, who, casebook)
}

// A franker answer may repeat part of the first, and they stand by that part.
fn is_from_dropped_answer(who: Relative, said: Str) -> Bool {
  asides.is_from(said, answers.all_by(who, has_confessed: false))
    and not asides.is_from(said, answers.all_by(who, has_confessed: true))
}

// What they only say until they've owned up.
fn dropped_lines(who: Relative) -> List<Str> {
  var lines = stories.verses(who) + stories.snatches(who, has_confessed: false)
  lines.extend([history.evasion(who), reactions.to_contradiction(who)])
  for whose in Relative.all {
    if whose == who or to_version(who, whose) is not none {
      lines.push(reactions.to_version(who, whose))
    }
  }

  if to_yarn(who) is not none { lines.push(reactions.to_yarn(who)) }
  if of_grandfather(who) is not none { lines.push(opinions.of_grandfather(who)) }
  lines
}
