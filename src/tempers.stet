// What each relative says when they're flattered, offended, soothed or ordered about.
import ./family { Relative }

pub table flattered(who: Relative) -> List<Str> {
  :ida   => [
    "Flattery is a low art, and you have a gift for it. Now, as I was saying.",
    "That is merely accurate. But it's nice to see accuracy in the young.",
    "Hm. Nine out of ten. Watch how a rope ought to be pulled.",
  ]
  :bruno => [
    "Go on, say it again, the people on the corner missed it. Feel that arm!",
    "You've always been my favorite. Which one are you?",
    "I can't argue with that, and I can argue with anything.",
  ]
  :felix => [
    "Oh. Oh, my. I shall press that in a book.",
    "Do you think so? I've often thought somebody might.",
    "Stop, you'll make me happy, and I haven't the clothes for it.",
  ]
  :greta => [
    "Well, it's a bit late. ...Was there any more?",
    "You're only saying that. Keep only saying it.",
    "I'm not smiling. It's the strain.",
  ]
  :zelda => [
    "Ha! I heard THAT all right. Stand back, I'm going to use both hands.",
    "Three husbands said the same, and I wore out every one.",
    "Cheeky article. There's a peppermint in it for you.",
  ]
  :otto  => [
    "Your remarks have been noted, and will be kept on file. Possibly framed.",
    "Me? Good heavens. I feel like an express.",
    "Nobody's said that since I reorganized Lost Property.",
  ]
}

pub table heard_that_compliment(who: Relative) -> Str {
  :ida   => "You have handed in that compliment before. I expect original work."
  :bruno => "You've used that one. Come on, there's plenty of me to choose from."
  :felix => "Yes, you said. It was lovelier the first time. Everything is."
  :greta => "The same compliment twice. I don't even get a new one."
  :zelda => "I've had that one. I'm old, I'm not a goldfish."
  :otto  => "That appears to be a duplicate. I can only accept originals."
}

pub table offended(who: Relative) -> Str {
  :ida   => "I see. I shall wait until you're ready to be civil. I have all day."
  :bruno => "That's nice. That's very nice. And me with my knee."
  :felix => "No, you're quite right. I've often thought so, at night."
  :greta => "THERE it is. I knew it. I've been waiting all morning."
  :zelda => "I changed your diapers, and I can see I needn't have bothered."
  :otto  => "I regret to announce that this rope is suspended until further notice."
}

pub table ties_off(who: Relative) -> Str {
  :ida   => "Ida ties off with a knot like a full stop, and folds her arms."
  :bruno => "Bruno ties off and sits down on a geranium, with his back to you."
  :felix => "Felix ties off, in a bow, and gazes at the rooftops."
  :greta => "Greta ties off. She does it loudly."
  :zelda => "Zelda ties off and takes out her knitting."
  :otto  => "Otto ties off and hangs his hat on the rope, to show that it's closed."
}

pub table sulks(who: Relative) -> List<Str> {
  :ida   => ["I am not speaking to you. You may use the time to think about why."]
  :bruno => ["No, no. You've made it clear. I'll just sit here, being nobody."]
  :felix => ["Please don't mind me. I'm going to look at this drainpipe for a while."]
  :greta => ["Oh, NOW you want something.", "I'm fine. I said I'm FINE."]
  :zelda => ["I've gone deaf. It comes on when I'm owed an apology."]
  :otto  => ["This window is closed. Complaints may be submitted in writing."]
}

pub table mended(who: Relative) -> List<Str> {
  :ida   => ["Very well. We shall say no more about it until Christmas.", "Better. Resume."]
  :bruno => ["Ah, come here. No, stay there, I'll drop it. Forgiven!", "Forgotten already!"]
  :felix => ["How kind. I was almost enjoying it, but how kind.", "Oh, let's never quarrel again."]
  :greta => ["I'm still hurt. But I can be hurt and pull.", "Fine. It's going on the list, though."]
  :zelda => ["There, my ears have cleared. It's a miracle.", "All right. I'd run out of wool."]
  :otto  => ["Normal service is resumed. We thank you for your patience.", "The line is clear."]
}

pub table nothing_to_forgive(who: Relative) -> Str {
  :ida   => "Sorry? What have you done? Turn out your pockets."
  :bruno => "Never apologize! I never have, and look at me."
  :felix => "So am I, dear. Generally."
  :greta => "What for? No, don't tell me. I'll save it for later."
  :zelda => "What for? Have you trodden on something?"
  :otto  => "I have no grievance on file, but I'll credit your account."
}

pub table reminisces(who: Relative) -> List<Str> {
  :ida   => [
    "Mother played every evening with the window open. She took the hard bits slowly. I... yes.",
    "She used to go out on her own, one night a week, in her good hat. She came home hoarse.",
  ]
  :bruno => [
    "Mama could tell a fib through two doors. She never said a word. She just gave you more soup.",
    "She let me work the pedals. I thought I was driving. Give me a minute, it's the dust.",
  ]
  :felix => [
    "Aunt Rosa bought my last bunch, every time it rained. It rained more then. Better, too.",
    "The summers were longer, you know. They've been taken in.",
  ]
  :greta => [
    "Aunt Rosa did bring me soup, actually. I leave it out because it spoils the story.",
    "She called me her little thundercloud. Nobody calls me anything now.",
  ]
  :zelda => [
    "Rosa. Too good for my brother, and the only one who never noticed. Six years gone, now.",
    "We danced on the ferry till it sank. Well, docked. It felt like sinking.",
  ]
  :otto  => [
    "Your grandmother gave me a biscuit that day, and said I'd done it very nicely. Done what?",
    "They've taken up the branch line, you know. There are lupins where the 3:52 was.",
  ]
}

pub table hushed(who: Relative) -> Str {
  :ida   => "I shall pause. It will be a pause that you can learn from."
  :bruno => "Say no more. Not a word. Silent as the grave, me. Starting now. Now."
  :felix => "Of course. I'll just think the rest."
  :greta => "Fine. But I'm counting."
  :zelda => "Good. I've a toffee to finish."
  :otto  => "Holding at the signal."
}

pub table ordered(who: Relative) -> Str {
  :ida   => "I am not a donkey. If you want the rope, you will have the lecture. Ask me something."
  :bruno => "Can't do it cold! The arms run off the mouth. Ask me about the piano."
  :felix => "In silence? Like a winch? Ask me something, dear."
  :greta => "\"Pull,\" is it? Not \"How are you, Greta?\" Not \"What do YOU think, Greta?\""
  :zelda => "Pull it yourself. I came here to talk."
  :otto  => "Haulage is only available as part of a conversation."
}
