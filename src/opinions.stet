// What the relatives think of each other, which is there to be asked for and passed on.
import ./family { Relative }

pub table is_fond(who: Relative, whom: Relative) -> Bool {
  :ida   | :ida or :otto or :zelda    => true
  :bruno | :bruno or :ida or :greta   => true
  :felix | :greta or :zelda or :otto  => true
  :greta | :felix or :otto            => true
  :zelda | :zelda or :greta or :bruno => true
  :otto  | :otto or :ida or :felix    => true
  _      | _                          => false
}

pub table of(who: Relative, whom: Relative) -> Str {
  :ida   | :ida   => "I was the finest headmistress in the county. Ask anyone who recovered."
  :ida   | :bruno => "My brother is a windbag. At birth he interrupted the midwife."
  :ida   | :felix => "A drip. One could grow cress on him."
  :ida   | :greta => "A sourpuss. She once sent back a birthday."
  :ida   | :zelda => "Magnificent. I intend to be exactly like her, only correct."
  :ida   | :otto  => "The best man I know. You are not to tell him. It would go to his hat."
  :bruno | :ida   => "Cleverest woman alive. Did my homework for nine years, and marked it."
  :bruno | :bruno => "Me? A legend. I'd say more, but it's better coming from you."
  :bruno | :felix => "Hopeless. I took him to the races, and he felt sorry for the fences."
  :bruno | :greta => "Greta's a treasure. Buried, but a treasure."
  :bruno | :zelda => "A menace. She arm-wrestled me for my own dinner."
  :bruno | :otto  => "A bore. He's got a second-favorite timetable."
  :felix | :ida   => "A tyrant, I'm afraid. I wrote her a poem, and she gave it a C."
  :felix | :bruno => "A blowhard. It's like being related to a brass band."
  :felix | :felix => "Oh, I'm hopeless. But it's a living."
  :felix | :greta => "She's beautiful when she's cross. So, always."
  :felix | :zelda => "Splendid. Like a ruined abbey that shouts."
  :felix | :otto  => "A gentle soul. He waves at trains, and means it."
  :greta | :ida   => "Bossy. She corrected my get-well card. It was TO her."
  :greta | :bruno => "A windbag. He got the drumstick in 1981, and we all know it."
  :greta | :felix => "He's sweet. He's the only one who looks as bad as I feel."
  :greta | :greta => "Me? Miserable, thank you for finally asking."
  :greta | :zelda => "Mother's a dragon. She'll outlive me out of spite."
  :greta | :otto  => "Kind. He remembers my birthday. It's in a ledger, but still."
  :zelda | :ida   => "Bossy little thing. She used to line up her dolls and expel them."
  :zelda | :bruno => "Handsome lump. Not a thought in him. I do like that in a man."
  :zelda | :felix => "A drip. I've wrung out drier sheets."
  :zelda | :greta => "Best thing I ever made. Never told her. It'd only upset her."
  :zelda | :zelda => "I'm marvelous. The doctor's furious."
  :zelda | :otto  => "Dull. I was talking to him once for an hour, and it was the coat stand."
  :otto  | :ida   => "Wonderful. Forty years, and she has never once been late, or let me finish."
  :otto  | :bruno => "A braggart. He travels first class on a platform ticket."
  :otto  | :felix => "A poet. He misses trains on purpose, to see them go."
  :otto  | :greta => "A misery, strictly between ourselves. She has her own complaints book."
  :otto  | :otto  => "I like to think that I'm reliable. I think it at ten past six."
  :otto  | :zelda => "A menace. She pulls the emergency cord to look at cows."
}

pub table of_grandfather(who: Relative) -> Str {
  :ida   => "Ninety, and he still won't say where he went on Thursdays. He just blows out his lips."
  :bruno => "Papa? Never touched a card since. Retired undefeated, that's my reading."
  :felix => "Such a romantic. Even now, when a band strikes up, he paws the ground."
  :greta => "Oh, everybody LOVES him. Ask him why he owns a crowbar."
  :zelda => "Ludo? Soft as a bun, and ears like a bat. He can hear every word of this, you know."
  :otto  => "We have an understanding. We've never discussed it, and we're both very grateful."
}
