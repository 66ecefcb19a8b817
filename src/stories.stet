// Each relative's own version. It holds only what they saw for themselves, and what they made of
// it.
import ./family { Relative }
import ./history

pub table gist(who: Relative) -> Str {
  :ida   => "he saved up and bought it"
  :bruno => "it was won at cards"
  :felix => "it was a love gift from an opera singer"
  :greta => "he stole it"
  :zelda => "he fished it out of the river"
  :otto  => "the railway delivered it by mistake"
}

// They tell one of these each time they're asked, in order.
pub table verses(who: Relative) -> List<Str> {
  :ida   => [
    """
      Father saved up and bought it, like a gentleman and a ratepayer. Every Thursday night he came
      in late and put his coins in the tea tin. I watched through the banisters. Stand up straight.
      """,
    """
      Three years of Thursdays. He came home so stiff that he couldn't unbend until Saturday, with
      straw in his collar. That is what honest work looks like. I never asked what kind.
      """,
    """
      Then I went away to school, and when I came home the tin was empty and there was a piano. Tin,
      piano. I taught arithmetic for thirty-one years, and I know a sum when I see one.
      """,
    "Once a month he emptied the tin into an envelope. Never you mind what he wrote on it.",
  ]
  :bruno => [
    """
      Won it at cards! Back room of the Blue Goose. I was seven, I was under the table, and I had the
      best seat in the house, if you like ankles.
      """,
    """
      Three in the morning. Everyone's folded but Papa and a foreign lady in green shoes. And I hear
      Papa say, cool as a herring, "Very well, madam. Let's play for the piano."
      """,
    """
      Two sevens, he had! Who goes in on two sevens? A genius, that's who. I've played the same way
      all my life, and I've been very unlucky.
      """,
    "He carried me home on his shoulders and never said a word. Speechless with joy, I've decided.",
  ]
  :felix => [
    """
      It was a love gift. From Madame Orsini, the soprano. I was nine, and I sold violets outside the
      Opera, and every Thursday your grandfather went in at the stage door with his hat in his hands.
      """,
    """
      There was a piano in her dressing room, this very one, and he used to look at it through the
      doorway as if his heart would break. I assume she was standing behind it.
      """,
    """
      He always came out flushed, and bent double with feeling. Once she patted his neck and gave him
      a sugar lump. Nobody has ever given me a sugar lump.
      """,
    "I did follow him in, just once. But one shouldn't look too closely at love. It has seams.",
  ]
  :greta => [
    """
      He stole it. There. I was seven, I was in the fever ward with mumps, and my window faced the
      back of the Opera. Not that anyone came to see how I was.
      """,
    """
      Midnight. He had a crowbar. He took the stage door clean off, and ten minutes later out comes
      this piano with your dear old grandfather underneath it.
      """,
    """
      I told the nurse, and she said it was the fever. I told the doctor, and he said it was the
      fever. I'd have told the family, but you try getting a word in.
      """,
    "Yes, it was raining a bit. I don't see what the weather has to do with it. Don't fish.",
  ]
  :zelda => [
    """
      My brother fished it out of the river! Spring of the great flood. I look out at dawn, and
      there's Ludo coming down Tanner Street on top of a piano, steering with a door.
      """,
    """
      Everybody else got a drowned hen or somebody's gate. Ludo gets a piano. He was always the
      lucky one. I got the feet.
      """,
    """
      Six weeks it stood in my laundry, dripping. There was an eel in the bass. We had it on the
      Friday.
      """,
    "I scrubbed every inch of it, inside and out. Except one inch. Mind your own business.",
  ]
  :otto  => [
    """
      The railway delivered it by mistake. I was the parcel boy, so I speak with authority. It was,
      ah, intended for a bishop.
      """,
    """
      It arrived on the ninth of June at eleven minutes past four, by handcart. Your grandmother
      signed for it. She looked at the label for a long time, and then at me. I have never been so warm.
      """,
    """
      Which bishop? A tall one. He never wrote in. Under Bylaw 12, goods unclaimed by a bishop
      revert to the doorstep.
      """,
    "Forty-four years on the railway without one irregular form. As an adult, I mean. Lovely day.",
  ]
}

// What drifts down to the street while they haul.
pub fn snatches(who: Relative, has_confessed: Bool) -> List<Str> {
  script = if has_confessed { history.amended_patter(who) } else { patter(who) }
  script.split('/').map(snatch => snatch.trim())
}

// All that they say of their own version.
pub fn script(who: Relative) -> Text { "{verses(who).join(" ")} {patter(who)}" }

table patter(who: Relative) -> Str {
  :ida   => """
    he saved up for it, of course / a coin at a time / every Thursday, in the tin /
    went without jam / straw in his collar / which is called CHARACTER /
    couldn't stand up straight / are you attending? / three years of it / not a penny wasted /
    I shall be asking questions
    """
  :bruno => """
    won it at cards, he did / so I'm under the table / smoke like gravy / green shoes, she had /
    raise you, says Papa / two sevens! TWO! / you could hear a pin sweat / forty onlookers /
    no, sixty onlookers / and the mayor / I lost a shoe that night
    """
  :felix => """
    a love gift, from a soprano / violets, a penny a bunch / always on a Thursday /
    her top C broke a lamp / his hat in his hands / the way he looked at it /
    lamplight on wet cobbles / a single sugar lump / ah, well / I nearly married, once /
    where was I
    """
  :greta => """
    stole it, plain and simple / with a crowbar / not that anyone listens /
    mumps on BOTH sides / door right off its hinges / it was NOT the fever / midnight, it was /
    nobody brought me soup / I got the scratchy rope, too / I know what I saw
    """
  :zelda => """
    fished it out of the river / water up to the bedknobs / steering with a door /
    tipped his hat to me / an eel THIS long / six weeks in my laundry / you call this heavy? /
    played Chopin when it dripped / eighty-four, and my own knees / with parsley sauce
    """
  :otto  => """
    a railway error, regrettably / by the 3:52 goods / meant for a bishop /
    Form 9, in triplicate / or possibly an archdeacon / all perfectly regular /
    the handcart had a squeak / see Bylaw 12, part four / nobody was to blame /
    is it warm, or is it me?
    """
}
