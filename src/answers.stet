// What each witness says of a topic. An answer holds only what its speaker saw, and keeps their
// chapter back until they've owned up.
import ./family { Relative }
import ./topics { Topic }

// The `gist` is for the player's notes. It names no relative, since they may have yet to answer.
pub data Wording { speech: Str, gist: Str }

pub fn speech(who: Relative, topic: Topic, has_confessed: Bool) -> Str {
  of(who, topic, has_confessed)?.speech else saw_nothing(who)
}

// Returns none for somebody who isn't a witness.
pub fn of(who: Relative, topic: Topic, has_confessed: Bool) -> Wording? {
  if has_confessed { franker(who, topic) else first(who, topic) } else { first(who, topic) }
}

pub fn has_franker(who: Relative, topic: Topic) -> Bool { franker(who, topic) is not none }

// Each thing that they say when they're asked about a topic.
pub fn all_by(who: Relative, has_confessed: Bool) -> List<Str> {
  Topic.all.filter_map(topic => of(who, topic, has_confessed)?.speech) + [saw_nothing(who)]
}

table saw_nothing(who: Relative) -> Str {
  :ida   => "I saw nothing of that, and I do not teach outside my subject."
  :bruno => "I saw nothing of that. Pity! I'd have told it tremendously."
  :felix => "I saw nothing of that, I'm afraid. I expect I was looking at a cloud."
  :greta => "I saw nothing of that. I wasn't invited, was I?"
  :zelda => "I heard you, and I saw nothing of that. I had sheets to boil."
  :otto  => "I saw nothing of that. Kindly inquire at another window."
}

table first(who: Relative, topic: Topic) -> Wording? {
  :ida   | :straw       => Wording {
    speech: """
      Father came home with straw in his collar every Thursday night, and right down his back. I
      picked it out myself. By the second winter I had enough for a hat.
      """,
    gist: "picked it out of his collar every week",
  }
  :ida   | :orsini      => Wording {
    speech: """
      Orsini is a name that I may have seen written down. Father's savings went on the piano, and
      pianos come from shops. I decline to think what business he could have had with her.
      """,
    gist: "only a name, since pianos come from shops",
  }
  :ida   | :thursday    => Wording {
    speech: """
      On Thursdays Father went out at six and came home at eleven, bent like a hairpin, with a
      pocketful of coppers. He volunteered no particulars, and I was not brought up to ask.
      """,
    gist: "he came home late and bent, with coppers",
  }
  :ida   | :tin         => Wording {
    speech: """
      A tea tin, second shelf, with a pagoda on it. Coins went in on Thursdays, and once a month
      they came out into an envelope. The envelope is not on the syllabus.
      """,
    gist: "emptied into an envelope once a month",
  }
  :bruno | :green_shoes => Wording {
    speech: """
      A foreign lady, the last one left in against Papa. I had those green shoes by my nose all
      night! Then off they walked, and that's the last she had to do with any piano, the way I tell
      it.
      """,
    gist: "she left the game, and that was the last of her",
  }
  :bruno | :blue_goose  => Wording {
    speech: """
      The Blue Goose! Sawdust, smoke, and a back room with one table. Papa only stopped in for a
      minute, and we left at four in the morning. Very quietly, out of modesty.
      """,
    gist: "they stopped for a minute, and left at four",
  }
  :bruno | :sevens      => Wording {
    speech: """
      Two sevens, a club and a diamond! He held them so low that I could see them from the floor.
      What did SHE have? Oh, some cards. It was dark under there.
      """,
    gist: "saw Papa's hand, and is vague about hers",
  }
  :felix | :green_shoes => Wording {
    speech: """
      Madame Orsini wore green shoes, always, even as a shepherdess. She kept them in her dressing
      room, under the piano. This very piano. They looked so happy together.
      """,
    gist: "they stood in her dressing room, under this piano",
  }
  :felix | :straw       => Wording {
    speech: """
      One doesn't pick up straw in a dressing room. It was all velvet and lamplight in there, and
      where else should he have been? Do let's talk about the velvet.
      """,
    gist: "it was all velvet where he went",
  }
  :felix | :orsini      => Wording {
    speech: """
      Ah, Madame Orsini. Once a month he brought her a little packet, scented with tea. Sonnets, I
      assume. They clinked, and she counted them.
      """,
    gist: "he brought her a clinking packet every month",
  }
  :felix | :door        => Wording {
    speech: """
      The stage door had a little lamp over it, and I stood under the lamp. He always wiped his
      feet, and sighed, and went in. What lay beyond it I prefer to leave in shadow.
      """,
    gist: "stood outside it, and watched him go in",
  }
  :felix | :thursday    => Wording {
    speech: """
      Every Thursday he went to the Opera, round the back, in time for Act Two. He never sat in the
      audience. He came out at the end quite worn away with feeling.
      """,
    gist: "he went to the Opera, round the back",
  }
  :felix | :violets     => Wording {
    speech: """
      I sold violets on the Opera steps, a penny a bunch, when I was nine. Your grandfather never
      had a penny to spare, so I let him sniff them on his way in.
      """,
    gist: "sold them on the Opera steps, aged nine",
  }
  :felix | :sugar       => Wording {
    speech: """
      She patted his neck and held out a sugar lump, on the flat of her hand. I'm sure that's how
      it's done abroad. He looked so humble, crunching it.
      """,
    gist: "she gave it to him on the flat of her hand",
  }
  :greta | :flood       => Wording {
    speech: """
      People make such a fuss about that flood. It was raining a bit. I was watching a burglary at
      the Opera, and I don't see what a few puddles have to do with it.
      """,
    gist: "a bit of rain, and some puddles",
  }
  :greta | :handcart    => Wording {
    speech: """
      Weeks later, that piano went by on a handcart, behind a boy with red ears. It was coming from
      our end of town. The station's the other way. Nobody asked me, naturally.
      """,
    gist: "saw it go by, and not from the station",
  }
  :greta | :door        => Wording {
    speech: """
      It was the stage door, and he had it off its hinges at midnight. I'm not going into what came
      before. It slows the story down.
      """,
    gist: "he had it off its hinges at midnight",
  }
  :greta | :mumps       => Wording {
    speech: """
      Mumps on both sides, at seven. Three weeks in that ward, with a face like a pudding, and
      nothing to look at but the back of the Opera. Thank you for asking, fifty years late.
      """,
    gist: "three weeks in bed, facing the Opera",
  }
  :greta | :crowbar     => Wording {
    speech: """
      A crowbar as long as I was. Nobody takes one of those out at midnight to pay a call. Whatever
      else he had with him is beside the point.
      """,
    gist: "he had one, and never mind what else",
  }
  :zelda | :inch        => Wording {
    speech: """
      One inch, inside the lid, and I didn't scrub it. Can't a woman miss a bit? What would there
      be to spare, on a piano that came out of a river?
      """,
    gist: "just missed a bit, inside the lid",
  }
  :zelda | :flood       => Wording {
    speech: """
      Biggest flood in a hundred years, and it came up all in one night. It took the Opera first.
      By the time it reached my bedknobs it had half their scenery in it, and a kettledrum.
      """,
    gist: "it took the Opera first, scenery and all",
  }
  :zelda | :handcart    => Wording {
    speech: """
      A boy came with a handcart, once the piano had dried, and wheeled it out of my laundry. Ludo
      held the gate. It squeaked the whole length of Tanner Street.
      """,
    gist: "a boy wheeled the piano out of her laundry",
  }
  :zelda | :door        => Wording {
    speech: """
      Ludo was steering with it. A big black door, with STAGE painted on. I had it for an ironing
      board for thirty years.
      """,
    gist: "he steered with it, and it had STAGE on it",
  }
  :zelda | :mumps       => Wording {
    speech: """
      Greta had the mumps that spring, and swelled up like a bolster. They put her in the hospital
      behind the Opera, and wouldn't let me in. I stood under that window every dry evening. Don't
      let on.
      """,
    gist: "wasn't let into the hospital, and stood outside",
  }
  :zelda | :eel         => Wording {
    speech: """
      The eel was in the bass, as long as my arm, and it played a low F whenever it turned over. I
      got it out with the coal tongs. It fed five of us, with parsley sauce.
      """,
    gist: "it was in the bass, and it fed five",
  }
  :otto  | :inch        => Wording {
    speech: """
      I inspected the goods, as one does. They were spotless, apart from one inch inside the lid,
      which had been washed around most carefully. There was something like writing on it. I don't
      read other people's correspondence.
      """,
    gist: "washed around with care, and written on",
  }
  :otto  | :handcart    => Wording {
    speech: """
      The handcart was Number 4, with a squeak. The approved route is from the station straight to
      the doorstep, calling nowhere. I refer you to the approved route.
      """,
    gist: "the approved route is straight from the station",
  }
  :otto  | :bishop      => Wording {
    speech: """
      The bishop? One doesn't disclose an addressee. I never met him personally. I don't know that
      anybody has. Is it warm, for the time of year?
      """,
    gist: "never met him personally",
  }
  _      | _            => none
}

// Where there's none, they had nothing to hide, and their first answer still fits.
table franker(who: Relative, topic: Topic) -> Wording? {
  :ida   | :orsini      => Wording {
    speech: """
      Every envelope went to Madame Orsini. Father was buying it back from her, by the month. I
      checked his spelling.
      """,
    gist: "he was buying the piano back from her",
  }
  :ida   | :thursday    => Wording {
    speech: """
      I never saw where he went on Thursdays. I only knew what they were for. Each one went toward
      buying it back, and I kept the total in my copybook.
      """,
    gist: "each one went toward buying it back",
  }
  :ida   | :tin         => Wording {
    speech: """
      The tin was for buying it back. Every month he emptied it into an envelope for Madame Orsini.
      It always held a few pennies too many, and I went without licorice.
      """,
    gist: "it held the money for buying it back",
  }
  :bruno | :green_shoes => Wording {
    speech: """
      The lady in the green shoes had four queens, and he lost the piano to her. She tucked her
      winnings into her glove, and stepped over me on the way out.
      """,
    gist: "she had four queens, and got the piano",
  }
  :bruno | :blue_goose  => Wording {
    speech: """
      The Blue Goose is where he lost the piano, and I lost a shoe. Papa has crossed the road there
      ever since. I've asked them to put up a plaque.
      """,
    gist: "that's where he lost the piano",
  }
  :bruno | :sevens      => Wording {
    speech: """
      Two sevens, against four queens. I could see both hands, and I tugged his trouser leg till
      the cuff came off. He passed me down a lemonade.
      """,
    gist: "they were up against four queens",
  }
  :felix | :straw       => Wording {
    speech: """
      The horse was stuffed with straw, wherever it wasn't stuffed with your grandfather. It worked
      its way in at the buttons. He rustled all the way home.
      """,
    gist: "the horse was stuffed with it",
  }
  :felix | :orsini      => Wording {
    speech: """
      Madame Orsini sang, and he stood behind her, being half a horse. But once a month he did
      bring her a little packet, scented with tea. It clinked, and she counted it. I never knew
      what for.
      """,
    gist: "she only sang, but took a clinking packet every month",
  }
  :felix | :door        => Wording {
    speech: """
      I went through that stage door just once, behind him. He stopped to gaze at the piano, and
      then went on to where the horse hung on its peg.
      """,
    gist: "followed him through it, as far as the horse",
  }
  :felix | :thursday    => Wording {
    speech: """
      On Thursdays they gave the opera with the horse, and he was the back half. Three years, and
      he never missed a performance, or saw one.
      """,
    gist: "that was his night as the horse",
  }
  :felix | :sugar       => Wording {
    speech: """
      The sugar lump was meant for the front half of the horse. She could never tell them apart,
      once they were unbuttoned. He ate it anyway, so as not to embarrass her.
      """,
    gist: "it was meant for the front half",
  }
  :greta | :flood       => Wording {
    speech: """
      The flood was up to the stage door, and climbing. Another hour and that piano would have been
      under. He went in up to his waist and rescued it. There. Happy?
      """,
    gist: "it was rising, and he rescued the piano",
  }
  :greta | :door        => Wording {
    speech: """
      He knocked on that door for ten minutes, with the water rising and a receipt in his teeth.
      THEN he broke it. I'd have given it five.
      """,
    gist: "he knocked for ten minutes first",
  }
  :greta | :crowbar     => Wording {
    speech: """
      He only used the crowbar when nobody came, and the water was over his boots. It was a rescue.
      He even left the screws on the windowsill.
      """,
    gist: "he only used it when nobody came",
  }
  :zelda | :inch        => Wording {
    speech: """
      That inch is where Rosa scratched her name, with a hatpin, aged six. I knew whose piano it
      was the moment the mud came off. I went round it with a rag on a matchstick.
      """,
    gist: "spared it, because Rosa's name is there",
  }
  :zelda | :handcart    => Wording {
    speech: """
      A boy wheeled it out of my laundry on a handcart, with Ludo holding the gate. Rosa's own
      piano, and me sworn to say nothing. I bit clean through a clothes peg.
      """,
    gist: "a boy wheeled Rosa's own piano out of her laundry",
  }
  :otto  | :inch        => Wording {
    speech: """
      I saw it in the laundry, when we came to collect. One inch inside the lid had been washed
      around, and had something like writing on it. Zelda shut the lid on my fingers.
      """,
    gist: "saw writing on it, when he came to the laundry",
  }
  :otto  | :handcart    => Wording {
    speech: """
      I took the handcart out empty, and we loaded it at Zelda's laundry. I stuck the forged label
      on behind the gasworks. It was not the approved route.
      """,
    gist: "took it out empty, and loaded it at the laundry",
  }
  :otto  | :bishop      => Wording {
    speech: """
      There was no bishop. I invented him afterward, when people began to ask. I made him tall, so
      that there would be more to hide behind.
      """,
    gist: "there wasn't one",
  }
  _      | _            => none
}
