// The words that the family understands.
import ./words { Vocabulary }

pub const story: Vocabulary = """
  piano, story, version, tale, happen*, go on, carry on, continue, more, next, then, keep going,
  keep talking, get it, got it, come by, came by, come from, talk, speak, explain, hello, hi, hey,
  how are you, good morning, good afternoon, thank*, why, how, when, where, yes, and so
  """

// What's left of a line that only gets someone's attention.
pub const attention: Vocabulary = "ask, tell, question, greet, and, so, well, tell me, tell us, ok,"

pub const praise: Vocabulary = """
  flatter, praise, compliment, wonderful, marvel*, magnificent, splendid, brilliant, clever*, smart*,
  wise*, genius, strong*, mighty, muscle*, beautiful*, handsome, lovely, pretty, gorgeous, radiant,
  elegant, dashing, charming, graceful, stunning, young*, amazing, awesome, fantastic, excellent,
  superb, terrific, incredible, fabulous, impressive, perfect*, best, favorite, favourite, finest,
  great, nice*, kind, kindest, sweet*, good, brave*, hero*, angel, saint, treasure, star, legend,
  talent*, fascinating, interesting, funny, witty, reliable, dependable, honest, right, bravo,
  well done, look well, love you, love your, loves, like you, like your, likes, adore*, admire*,
  proud of, believe you, trust you, misses, darling, poet, sharp*, gentle*, tough*
  """

pub const abuse: Vocabulary = """
  insult, tease, liar, lying, lies, fool*, idiot*, stupid, dumb, moron, silly, daft, mad, crazy,
  senile, bore, boring, dull*, windbag, blowhard, braggart, bossy, tyrant, dragon, goat, cow, bat,
  hag, witch, pig, donkey, ugly, fat, lazy, weak*, feeble, useless, hopeless, pathetic, awful,
  terrible, horrible, worst, wrong, nonsense, rubbish, fraud, drip, misery, miserable, sourpuss,
  menace, coward, snob, nag, smell*, stink*, suck*, hate*, despise*, shut up, annoying, drunk,
  making it up, made it up, made that up
  """

// These only look like praise or abuse.
pub const not_opinions: Vocabulary = """
  good morning, good afternoon, good day, kind of, were young, what wrong, is wrong with,
  all right, right now, that right
  """

pub const negations: Vocabulary = """
  not, never, isnt, wasnt, arent, werent, dont, doesnt, didnt, aint, hardly, cant
  """

// In "never seen anyone so strong" and "can't believe how strong", the praise stands.
pub const comparisons: Vocabulary = "so, such, more, how, anyone, anybody, enough"

pub const apologies: Vocabulary = """
  sorry, apolog*, forgive, my fault, my mistake, i was wrong, take it back, take that back, comfort,
  didnt mean, i lied, make up with, make peace, cheer up, there there, hug
  """

pub const hushing: Vocabulary = """
  hush, shush, shh*, quiet, stop, hold on, hold it, hang on, wait, pause, rest, take a break, whoa
  """

pub const old_days: Vocabulary = """
  grandmother, grandma, granny, gran, rosa, mother, mama, old days, old times, childhood, youth,
  were young, were little, miss, slow*, gently, easy, calm down
  """

pub const orders: Vocabulary = "pull*, haul*, heave, faster, hurry, harder, lift, higher, speed up"
