// The one true history. Each relative witnessed a chapter of it, and has kept that part to
// themselves, because it spoils their version.
import ./family { Relative }

// The witnesses, in the order in which their chapters happened.
pub const chapters: [Relative; 6] = [:zelda, :bruno, :felix, :ida, :greta, :otto]

// Hearing the chapter before their own makes someone own up. These go round in a ring, so any one
// chapter leads to all the others.
pub table jogged_by(who: Relative) -> Relative {
  :zelda => :otto
  :bruno => :zelda
  :felix => :bruno
  :ida   => :felix
  :greta => :ida
  :otto  => :greta
}

// Whether one witness's chapter comes just before the other's, where the last comes before the
// first.
pub spec fn leads_to(earlier: Relative, later: Relative) -> Bool {
  any at in 0..6 { chapters[at] == earlier and chapters[(at + 1) % 6] == later }
}

claim every who: Relative {
  every earlier: Relative { leads_to(earlier, who) == (earlier == jogged_by(who)) }
}

pub table gist(witness: Relative) -> Str {
  :zelda => "it was Grandmother's piano all along"
  :bruno => "he lost it at cards"
  :felix => "he played the back half of a horse"
  :ida   => "he was buying it back"
  :greta => "he rescued it from the flood"
  :otto  => "he had a railway label forged"
}

// Each ends by pointing at whoever it would jog.
pub table confession(who: Relative) -> Str {
  :zelda => """
    Oh, all right. The inch I didn't scrub. It's inside the lid, done with a hatpin: ROSA, AGED 6,
    HER PIANO. It was your grandmother's piano all along! Her mother left it to her. Ludo made me
    swear. How he came to be parted from it I never knew, but little Bruno used to trail after him
    everywhere. Try that on him.
    """
  :bruno => """
    ...She had four queens. I could see them from where I was. He didn't win it, he LOST it. He put
    up a luggage ticket for one piano, not even unpacked, and he lost it at cards, and he cried on
    my knees all the way home. She said he might call on her at the Opera. Felix was always mooning
    about there. I suppose you'll be telling him.
    """
  :felix => """
    Oh, very well. I followed him in, and I saw him take off his hat, and bend over, and be buttoned
    up. He was a horse. He was the back half of the horse in Act Two. The sugar lump was meant for
    the front. They paid him in small change, and I never knew what he wanted it for. Ida might. She
    always knew where money went.
    """
  :ida   => """
    I suppose it's a sort of cheating, to leave out a word. The envelopes said, "Madame Orsini,
    toward buying BACK the piano." Back. I have known for fifty years what that word implies, and I
    have declined to parse it. He was buying it back. The last one went the week the rain began, and
    I left for school. Greta was in town. Tell her, she'll be so pleased to be told.
    """
  :greta => """
    FINE. It was raining a LOT. The water was up to the stage door, and he knocked first. For ten
    minutes. He had a receipt in his teeth. He didn't steal it, he rescued it, and he waved to me,
    and it was the best thing I ever saw, and I've never forgiven him. Weeks later it went by on
    a handcart, behind a boy with red ears. You might mention it to Otto.
    """
  :otto  => """
    There was no bishop. Oh, that's a relief. Your grandfather gave me a bun, and I forged a label:
    DELAYED IN TRANSIT, three years, with the Company's apologies. It was never on a train that
    spring at all. We collected it from Zelda's laundry, and she looked as if she knew something. I
    should like her to be informed that I've confessed.
    """
}

// What they say when they're pressed, but have no reason to own up.
pub table evasion(who: Relative) -> Str {
  :zelda => "I swore I'd not say what's inside that lid. You'd need it in writing, from my laundry."
  :bruno => "How did the hand END? It ended... historically. You can't prove anything."
  :felix => "What did he do in there? Something on four... on four occasions. Don't make me."
  :ida   => "I have told you every word on those envelopes but one. Bring me evidence."
  :greta => "I've told you the part I like. If you want the rest, get it from a magistrate."
  :otto  => "Irregular? Who's been talking? Without the paperwork I can't possibly comment."
}

// Once they've owned up, this is the version that they haul to.
pub table amended_verses(who: Relative) -> List<Str> {
  :zelda => [
    "Rosa's own piano, and him poling it down the street. I still say the eel was luck.",
    "Fifty years I kept that in. I thought it was wind.",
    "I gave that lid a coat of wax every spring, just to keep the name nice.",
  ]
  :bruno => [
    "Lost it, yes. But what a loss! People came in from other pubs to look at it.",
    "He's never touched a card since. He leaves the room for Snap.",
    "I told it as a win the very next day. I thought it might cheer him up.",
  ]
  :felix => [
    "The back half. In the dark, every Thursday. Do you know, I think it's MORE romantic.",
    "He was very good. You believed in those legs.",
    "So there was nothing between him and the soprano but the front half.",
  ]
  :ida   => [
    "He bought it back, and on time, and in full. I maintain that it's still character.",
    "One doesn't buy back what one hasn't mislaid. I was a very logical child. It was awful.",
    "I used to put my own pennies in that tin. He was not to know. Nor were you.",
  ]
  :greta => [
    "So he rescued it. He still broke a door. I want that kept in.",
    "He waved, you know. With a piano on him. Nobody else waved, the whole mumps.",
    "I suppose I'll have to find something else to be right about.",
  ]
  :otto  => [
    "One label, forged. I've been expecting the police since I was fifteen.",
    "It was a currant bun. I should like to say that I'd held out for iced.",
    "I joined the railway to make amends. They never knew what they'd been forgiven.",
  ]
}

pub table amended_patter(who: Relative) -> Str {
  :zelda => "Rosa's, all along / done with a hatpin / aged six, bless her / the eel's still true"
  :bruno => "lost it magnificently / four queens! FOUR! / a record loss, mind / even the mayor wept"
  :felix => "the hind legs, for love / such a sensitive tail / in the dark, in felt / clip, clop"
  :ida   => "bought it BACK, then / an adverb, merely / paid in full, note / it's still character"
  :greta => "rescued it, FINE / he did knock first / still a crowbar / he waved, you know"
  :otto  => "forged, by me / there was no bishop / for one currant bun / I feel so light"
}

// On hearing a chapter that isn't the one to jog them.
pub table wonder(who: Relative) -> Str {
  :ida   => "Father did? I... had not been informed. I shall need to go slowly for a moment."
  :bruno => "No. Did he? The old devil. And he never even boasted about it."
  :felix => "Oh. Oh, that's much sadder than mine. May I keep it?"
  :greta => "Huh. So everybody had a piece, and nobody said. That's this family all over."
  :zelda => "Well, I never. Eighty-four years I've known that boy."
  :otto  => "Dear me. That would explain the state of the paperwork."
}
