// Reads a statement that names its own listener as a bystander would, so that "Otto stole my hat"
// is the same tale to Otto as to anybody else.
import ./gossip { Rumor }
import ./keywords
import ./meanings { Utterance }
import ./opinions
import ./page { Speech }
import ./paper_mentions { MissingPaper }
import ./people { Address }
import ./quotations
import ./remarks { Context }

// Returns none unless a bystander would hear a tale, a report or a fair quotation of the listener.
pub fn rumor_about_listener(heard: Utterance, context: Context) -> Rumor? {
  listener = heard.address.listener
  if not heard.may_be_about_listener() { return none }
  if not heard.address.body.any(word => people.meant_by(word, listener) == listener) { return none }

  line = people.in_third_person(heard.line, listener)
  address = Address { ..heard.address, body: people.in_third_person(heard.address.body, listener) }
  overheard = Utterance { ..heard, line, address }
  act = meanings.ordinary_act(overheard, context) catch MissingPaper(_) { return none }
  :tell(rumor) = act else return none
  if stands(rumor, overheard, context) { rumor } else { none }
}

// Whether the listener takes it as the bystander did.
fn stands(rumor: Rumor, overheard: Utterance, context: Context) -> Bool {
  (address, listener) = (overheard.address, overheard.address.listener)
  is_quoted = quotations.attribution(address.message(), listener)?.source == :relative(listener)
  match rumor.matter {
    :version(whose) => is_quoted and whose == listener
    :secret(witness) => is_quoted and witness == listener and context.confessed.has(listener)
    :praise(whom) | :abuse(whom) => is_quoted
      and not keywords.speaks_of_listener(address.body)
      and context.speeches.has(Speech { speaker: listener, text: opinions.of(listener, whom) })
      and opinions.is_fond(listener, whom) == (rumor.matter is :praise(_))
    // "Ida, Ida, say something else" tells no tale.
    :yarn(_) => address.told() is not none or overheard.origin is :gossip_repeated
    :aside(_, _) => true
    :denial(_) => false
  }
}
