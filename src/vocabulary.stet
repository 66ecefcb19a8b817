// The words that the family understands.
import ./family { Relative }
import ./words { Vocabulary }

pub const story: Vocabulary = """
  piano, story, version, tale, happen*, go on, carry on, continue, more, next, then, keep going,
  keep talking, get it, got it, come by, came by, come from, talk, speak, explain, hello, hi, hey,
  how are you, good morning, good afternoon, thank*, why, how, when, where, yes, and so, remember,
  recall, did he, was he, keep it up, are you ok*, all right, birthday, go ahead, what else
  """

// What's left of a line that only gets someone's attention.
pub const attention: Vocabulary = "ask, tell, question, greet, and, so, well, tell me, tell us, ok,"

pub const praise: Vocabulary = """
  flatter, praise, compliment, wonderful, marvel*, magnificent, splendid, brilliant, clever*,
  smart*, wise*, genius, strong*, mighty, muscle*, beautiful*, handsome, lovely, pretty, gorgeous,
  radiant, elegant, dashing, charming, graceful, stunning, young*, amazing, awesome, fantastic,
  excellent, superb, terrific, incredible, fabulous, impressive, perfect*, best, favorite,
  favourite, finest, great, nice*, kind, kindest, sweet*, good, brave*, hero*, angel, saint,
  treasure, star, legend, talent*, fascinating, interesting, funny, witty, reliable, dependable,
  honest, right, bravo, well done, look well, love you, love your, loves, like you, like your,
  likes, adore*, admire*, proud of, believe you, trust you, misses, darling, poet, sharp*,
  gentle*, tough*, love her, love him, believes you, believes her, believes him, need you,
  needs you
  """

// These are abuse in "you're awful", but sympathy in "how awful".
pub const dismay: Vocabulary = "awful, terrible, horrible"

pub const abuse: Vocabulary = """
  insult, tease, liar, lying, lies, fool*, idiot*, stupid, dumb, moron, silly, daft, mad, crazy,
  senile, bore, boring, dull*, windbag, blowhard, braggart, bossy, tyrant, dragon, goat, cow, bat,
  hag, witch, pig, donkey, ugly, fat, lazy, weak*, feeble, useless, hopeless, pathetic, {dismay},
  worst, wrong, nonsense, rubbish, fraud, drip, misery, miserable, sourpuss,
  menace, coward, snob, nag, smell*, stink*, suck*, hate*, despise*, shut up, annoying, drunk,
  making it up, made it up, made that up, making it all up, made it all up
  """

// These only look like praise or abuse.
pub const not_opinions: Vocabulary = """
  good morning, good afternoon, good day, kind of, were young and *, were young, what wrong,
  is wrong with, all right, right now, that right, great aunt
  """

pub const negations: Vocabulary = """
  not, never, isnt, wasnt, arent, werent, dont, doesnt, didnt, aint, hardly, cant
  """

// Most of a line is enough for a report, so "there was no flood" would otherwise pass for one.
pub const negations_in_reports: Vocabulary = """
  {negations}, no, nobody, nothing, cannot, hasnt, hadnt, havent, couldnt, wouldnt, wont
  """

// In "never seen anyone so strong" and "can't believe how strong", the praise stands.
pub const comparisons: Vocabulary = "so, such, more, how, anyone, anybody, enough"

pub const apologies: Vocabulary = """
  sorry, apolog*, forgive, my fault, my mistake, i was wrong, take it back, take that back,
  comfort, didnt mean, i lied, make up with, make peace, cheer up, there there, hug,
  please come back, please untie, dont sulk, stop sulking, dont be cross, dont be upset,
  dont be angry
  """

// Beside an apology, these show that the quotation after them is what it's for.
pub const retractions: Vocabulary = """
  i said, i told, i lied, i made, i was wrong, for saying, for telling, sorry that,
  sorry about what, take it back, take that back, didnt mean, my fault, my mistake
  """

pub const hushing: Vocabulary = """
  hush, shush, shh*, quiet, stop, hold on, hold it, hang on, wait, pause, rest, take a break,
  whoa, too high, too fast, lower your, hold * horses
  """

pub const old_days: Vocabulary = """
  grandmother, grandma, granny, gran, rosa, mother, mama, old days, old times, childhood, youth,
  were young, were little, miss, slow*, gently, easy, calm down
  """

pub const orders: Vocabulary = "pull*, haul*, heave, faster, hurry, harder, lift, higher, speed up"

pub const saying: Vocabulary = """
  say, says, said, saying, thinks, thought, claim*, reckon*, told, tells, telling, calls, called,
  calling, swears, swore, insist*, believes, admit*, confess*, saw, maintains, remembers, mentioned
  """

pub const feeling: Vocabulary = "loves, adores, admires, hates, despises, misses, likes, finds"

// In "Zelda found an eel", only the eel has to be in her story.
pub const witnessing: Vocabulary = """
  found, went, watched, noticed, spotted, heard, knew, knows, once, hid, sat, stood, worked, ate,
  caught, was at
  """

pub const accounts: Vocabulary = "story, version, tale, side, secret, confession"

pub const owning_up: Vocabulary = "confessed, owned up, came clean, come clean"

pub const before_owning_up: Vocabulary = "finally, just, already"

// What may stand between someone's name and "says".
pub const before_verbs: Vocabulary = """
  has, had, been, is, was, just, always, keeps, also, now, once, really, actually, still, secretly
  """

// After "Grandfather's", these show that it means "Grandfather is" or "Grandfather has".
pub const after_is: Vocabulary = """
  a, an, the, been, got, had, not, never, always, really, secretly, in, on, at, from
  """

pub const thieving: Vocabulary = "stole*, steal*, theft, thief, burgl*, pinched, nicked, robb*"

const break_in: Vocabulary = "{thieving}, crowbar, broke in*"

pub table version(whose: Relative) -> Vocabulary {
  :ida   => "saved, save up, saving*, bought, buy, paid for, pay for, purchase*, tin, coin*, thrift*"
  :bruno => "card, cards, poker, gambl*, won, win it, bet, sevens, blue goose"
  :felix => """
    singer, soprano, diva, orsini, romance, affair, lover, mistress, in love, gift, a present,
    love token, violets, sugar lump
    """
  :greta => break_in
  :zelda => "river, fished, fishing, fish it, flood, float*, washed up, eel"
  :otto  => "railway, railroad, train, by mistake, a mistake, bishop, deliver*, parcel, handcart"
}

pub const tall_tales: Vocabulary = """
  pirate*, alien*, martian*, ghost*, haunted, curse*, devil, wizard, magic*, fairy, fairies, king,
  queen, tsar, emperor, pope, spy, spies, smuggl*, duel, murder*, mafia, lottery, raffle, circus,
  mermaid*, vampire*, beethoven, mozart, from the sky, the moon, built it, made it himself
  """

// Words of three letters or more that say nothing of their own.
pub const padding: Vocabulary = """
  that, this, with, they, were, have, been, from, about, there, really, grandfather, piano, your,
  what, tell, youre, please, dont, didnt, think, does, when, where, which, would, could, the, and, but,
  for, was, are, has, had, did, got, his, him, her, she, you, its, not, all, too
  """

pub const question_starts: Vocabulary = """
  ask, what, who, why, how, when, where, which, is, was, were, are, do, does, did, have, has, can,
  could, would, any, whose, had, will, should, isnt, wasnt, werent, arent, doesnt, didnt, hasnt,
  hadnt, couldnt, wouldnt
  """

// What stands before the "you" of a phrase like "did you".
pub const auxiliaries: Vocabulary = """
  am, is, isnt, are, arent, was, wasnt, were, werent, do, dont, does, doesnt, did, didnt, have,
  havent, has, hasnt, had, hadnt, can, cant, could, couldnt, will, wont, would, wouldnt, shall,
  should, shouldnt, may, might, must
  """

// These make a question of a line, wherever they stand.
pub const inquiries: Vocabulary = "tell me, tell us, i wonder, dont you think"

// These may come before the word that starts a question.
pub const openers: Vocabulary = "and, but, so, well, oh, hey, please, now, ok"

pub const open_question_starts: Vocabulary = """
  what, how, when, where, which, who, whats, hows, whens, wheres, whos, whatd, howd, whered, whod,
  whatre, howre
  """

pub const before_open_questions: Vocabulary = "{openers}, then, okay, anyway"

// These start like questions, but ask nothing.
pub const exclamations: Vocabulary = """
  what a, what an, what nonsense, what rubbish, what lies, what utter, what absolute, have a, do shut,
  ask to shut
  """

pub const you: Vocabulary = "you, your, yours, yourself, youre, youve, youd, youll"

pub const me: Vocabulary = "i, me, my, mine, myself, im, ive, id, ill"

// The "you" in these only puts a question, and says nothing of the listener.
pub const asking: Vocabulary = """
  you think, you know, you remember, you recall, you suppose, you reckon, you tell me, you tell us,
  you heard, you hear, would you say, would you believe
  """

// These start like questions, but bring news.
pub const bringing_news: Vocabulary = """
  did you know, you know that, you hear that, you heard that, guess what, would you believe
  """

// Before a quotation, these only introduce it.
pub const lead_ins: Vocabulary = """
  {bringing_news}, {openers}, say, inform, remind, assure, hear, heard, according
  """

pub const asking_who_told: Vocabulary = "who told, who said, who says"

pub const asking_for_news: Vocabulary = """
  {asking_who_told}, you heard, you hear, you know, been told, gossip, news, rumor*, rumour*
  """

pub table secret(witness: Relative) -> Vocabulary {
  :zelda => """
    grandmother piano, grandma piano, rosa piano, was grandmother, was grandma, was rosa, was hers,
    was her mother, was your mother, her own piano, belonged to, hatpin, name inside, name in the lid,
    hers all along, his all along, her piano all along, wife piano, wife all along, rosa all along,
    grandm* all along, granny all along, granny piano, mother all along, family all along,
    owner all along, own* it all along, had it all along, have it all along, had the piano all along,
    was* it grandmother's, was* it grandma's, was* it rosa's, was* it hers, was* it her mother's,
    was* it your mother's, was* it grandm* rosa's, was* it * mother rosa's
    """
  :bruno => """
    he lost, grandfather lost, grandpa lost, father lost, ludo lost, lost it, lost the piano, lost at,
    lose it, lose the, he lose, gambled it away, four queens
    """
  :felix => "horse, horses, horsey, hind legs, back legs, back half, pony"
  :ida   => """
    buy* it back, bought it back, buy* back, bought back, buy* the piano back, pay* it off,
    earn* it back, get it back, instalment*, installment*
    """
  :greta => "rescu*, sav* it from, sav* the piano, saved it, saving it"
  :otto  => "forge, forged, forgery, forging, fake*, false label, bribe*, no bishop, delayed in transit"
}

// These share a word with a chapter, and are never a guess at it.
pub const stock_phrases: Vocabulary = """
  right all along, wrong all along, knew it all along, you had it all along, youve lost it,
  you have lost it, have you lost it, los* the plot, hold * horses, high horse, dark horse,
  gift horse, dead horse, wrong horse, wild horses, horse mouth, horse sense, horse around,
  horse about, horse to water, eat a horse, before the horse, back on the horse, strong as a horse,
  work* like a horse, horse of a different, horse of another, kingdom for a horse,
  man about a horse, one horse town, one horse race, pony up, trick pony, onetrick pony,
  hind legs off, your hind legs, get it back up, get it back level, sav* it for later, rescu* me,
  rescu* us, rescu* you, forg* ahead, forg* on, fake it till, fake it until, can i bribe,
  use it or lose it
  """

// These are only a guess at a chapter in a remark that also speaks of the history.
pub const everyday: Vocabulary = """
  belonged to, was grandmother, was grandma, was rosa, was her mother, was your mother, lost it,
  lost at, lose it, lose the, horses, as a horse, like a horse, get it back,
  next instal*, to the rescue, saved it, saving it, fake*
  """

// What speaks of the history, besides Grandfather himself.
pub const props: Vocabulary = """
  it, piano, instrument, that was, this was, cards, opera, flood, label, ticket, bishop
  """

pub const pressing: Vocabulary = """
  really happen*, really see, really saw, truth, secret, hiding, holding back, leaving out,
  left out, own up, confess, admit, come clean, you see, you saw, envelope*, what inch,
  which inch, one inch, the lid, last hand, follow him, followed him, rain*, label, really win,
  who won, hand end, whose piano
  """

pub const papers: Vocabulary = "ticket*, letter*, paper, papers, the note, this note, look at this"

pub const contradictions: Vocabulary = """
  not true, isnt true, cant be true, dont think so, i doubt, never happened, no way, are you sure
  """
