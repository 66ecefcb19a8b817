// What each relative says when they're told something, and when they're asked what they've heard.
import ./family { Relative }
import ./gossip { Matter, Rumor, Telling }
import ./history
import ./stories

// On first hearing somebody's version, which may be their own.
pub table to_version(who: Relative, whose: Relative) -> Str {
  :ida   | :ida   => "Precisely. Somebody has been paying attention."
  :ida   | :bruno => "CARDS? My father? He wouldn't have Happy Families in the house!"
  :ida   | :felix => "A SOPRANO? Father was a married man, and very nearly tone deaf!"
  :ida   | :greta => "STOLE it? He once walked four miles to return a pencil!"
  :ida   | :zelda => "Out of the RIVER? Like a BOOT? We were never that sort of family!"
  :ida   | :otto  => "A MISTAKE? Three years without jam, and it's called a MISTAKE?"
  :bruno | :ida   => "SAVED UP? That's the dullest thing I ever heard! It's slander!"
  :bruno | :bruno => "That's it! That's the stuff! Did I mention the mayor?"
  :bruno | :felix => "A PRESENT? Where's the skill in a present? I was THERE!"
  :bruno | :greta => "STOLE it? Papa never cheated in his life! He didn't know how!"
  :bruno | :zelda => "FISHING? It's the wrong sport altogether!"
  :bruno | :otto  => "By POST? The greatest night of my life, and it came by POST?"
  :felix | :ida   => "Paid for? With MONEY? Oh, how could anyone be so coarse!"
  :felix | :bruno => "Cards? CARDS? The only suit in it was hearts!"
  :felix | :felix => "Yes. Oh, yes. You feel it too."
  :felix | :greta => "A thief? He stole one thing only, and she was glad to lose it!"
  :felix | :zelda => "Salvage? The tenderest gift of the century, SALVAGE?"
  :felix | :otto  => "A clerical error? LOVE is not a CLERICAL ERROR!"
  :greta | :ida   => "Bought it! At midnight! With a CROWBAR, I suppose!"
  :greta | :bruno => "Oh, and THAT gets believed, does it? Nobody says THAT'S the fever!"
  :greta | :felix => "A gift! Do you usually collect those by taking the DOOR off?"
  :greta | :greta => "...Say that again. Fifty years I've waited. Say it slower."
  :greta | :zelda => "The river! Anything, ANYTHING, sooner than believe a child with mumps!"
  :greta | :otto  => "Delivered! I'll give them delivered! I SAW who was under it!"
  :zelda | :ida   => "Bought it? What shop sells them with an EEL in?"
  :zelda | :bruno => "Cards, my foot! Ludo's ears go red when he's holding a three!"
  :zelda | :felix => "A singer? LUDO? It took him two years to wave at Rosa!"
  :zelda | :greta => "Stole it? You can't steal from a RIVER! It's finders keepers!"
  :zelda | :zelda => "Course he did. You're the only one here with any sense."
  :zelda | :otto  => "By train? Then why was I six weeks WRINGING IT OUT?"
  :otto  | :ida   => "Purchased? There is no INVOICE! I mean to say, it was a bishop's!"
  :otto  | :bruno => "Gaming! On a consignment in the Company's care! I must PROTEST!"
  :otto  | :felix => "A soprano is not a recognized CARRIER!"
  :otto  | :greta => "Stolen goods? On MY handcart? I was a MINOR!"
  :otto  | :zelda => "By WATER? When there's a perfectly good RAILWAY?"
  :otto  | :otto  => "You believe it? Really? I mean: quite so."
}

pub table to_contradiction(who: Relative) -> Str {
  :ida   => "I BEG your pardon? I have never been wrong in my life. I'd have been told!"
  :bruno => "Never happened? Then where's my other SHOE?"
  :felix => "Not true? It's the truest thing that ever nearly happened to me!"
  :greta => "Go on, say it's the fever. SAY it's the fever!"
  :zelda => "Didn't happen? I ATE the EEL!"
  :otto  => "It's in the LEDGER! Don't look in the ledger!"
}

pub table to_praise(who: Relative) -> Str {
  :ida   => "Said that? About me? Well. There may be hope for this family."
  :bruno => "Behind my back, too! That's how you know it's true!"
  :felix => "About me? And I'd thought I was a sort of draft in the room."
  :greta => "Never said it to my FACE. ...What were the exact words?"
  :zelda => "After my money. Still, it's nice to be asked."
  :otto  => "An unsolicited testimonial! I shall need a moment, and a larger hat."
}

pub table to_abuse(who: Relative) -> Str {
  :ida   => "Is that SO? Hold my spectacles. No, I shall want to see this!"
  :bruno => "WHAT? I'll show them! Watch this rope! WATCH it!"
  :felix => "Oh! OH! I feel something! I think it's temper!"
  :greta => "I KNEW it! I've known for YEARS! This is the best day of my life!"
  :zelda => "Right! That's somebody out of the will!"
  :otto  => "That is OUTSIDE the bylaws! I shall write a very stiff MEMORANDUM!"
}

pub table to_yarn(who: Relative) -> Str {
  :ida   => "I have marked nine thousand essays, and that is the WORST thing I've ever heard!"
  :bruno => "WHAT? That's a better story than mine! I won't have it!"
  :felix => "No! No, no! It doesn't go with the violets at ALL!"
  :greta => "And I'M the one they said was delirious!"
  :zelda => "Poppycock! And I've heard poppycock from experts!"
  :otto  => "There is no FORM for that! There isn't even a DRAWER!"
}

// On hearing something that's at somebody else's expense, or none of their business.
pub table to_tidbit(who: Relative) -> Str {
  :ida   => "I never listen to gossip. I merely retain it."
  :bruno => "No! Really? It won't go any further. Who's nearest?"
  :felix => "People are so mysterious. I shall have to tell someone, to bear it."
  :greta => "Well, well. And somebody's told ME something, for once."
  :zelda => "Ooh. Louder, next time, I nearly missed the good bit."
  :otto  => "Received with thanks, and forwarded."
}

pub table to_old_news(who: Relative) -> Str {
  :ida   => "We have already covered that."
  :bruno => "Old news!"
  :felix => "Yes, I've had my feeling about that one."
  :greta => "I KNOW. I do get told SOME things."
  :zelda => "I've had that one."
  :otto  => "That's already on file."
}

pub table heard_nothing(who: Relative) -> Str {
  :ida   => "Nothing of the kind has been reported to me. If you know something, out with it."
  :bruno => "Not a whisper's reached me. Mind you, I was talking. Why, what have you heard?"
  :felix => "Nobody's said. Things don't tend to reach me. You could tell me, if you liked."
  :greta => "How would I know? Nobody tells me ANYTHING."
  :zelda => "Eh? Nobody's told me. Come on, then, cough it up."
  :otto  => "I've had no notification. Do you wish to submit one?"
}

// A memory, as its owner would put it: "You told me that Bruno says it was won at cards."
pub fn recollection(telling: Telling) -> Text {
  teller = match telling.teller {
    :player => "You"
    :relative(teller) => teller.called
  }

  "{teller} told me that {sourced_clause(telling.rumor, telling.listener)}."
}

// A rumor in the words of its speaker, or of the narrator if that's none.
pub fn sourced_clause(rumor: Rumor, speaker: Relative?) -> Text {
  source = match rumor.source {
    :nobody => ""
    :relative(source) if source == speaker => "I'm supposed to have said "
    :relative(source) => "{source.called} says "
    :grandfather => "Grandfather says "
  }

  source + clause(rumor.matter, speaker, none)
}

pub fn clause(matter: Matter, speaker: Relative?, hearer: Relative?) -> Text {
  match matter {
    :version(whose) => stories.gist(whose)
    :denial(whose) => "it isn't true that {stories.gist(whose)}"
    :secret(witness) => history.gist(witness)
    :praise(whom) => "{subject_is(whom, speaker, hearer)} a marvel"
    :abuse(whom) => "{subject_is(whom, speaker, hearer)} a disgrace"
    :yarn(words) | :aside(_, words) => "\"{words}\""
  }
}

fn subject_is(whom: Relative, speaker: Relative?, hearer: Relative?) -> Text {
  if whom == speaker { "I'm" } else if whom == hearer { "you're" } else { "{whom.called} is" }
}

expect recollection(Telling {
  teller: :relative(:otto),
  listener: :ida,
  rumor: Rumor { source: :relative(:greta), matter: :abuse(:ida) },
}) == "Otto told me that Greta says I'm a disgrace."
