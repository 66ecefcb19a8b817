// Finds the gossip in a remark: whose word it's given as, and what it says.
import ./family { Relative }
import ./gossip { Matter, Rumor, Source }
import ./history
import ./matters
import ./overlap
import ./people
import ./quotations { Attribution }
import ./stories
import ./tales
import ./tones
import ./vocabulary
import ./words { Word }

// Returns none if the remark holds nothing that a relative could pass on.
pub fn rumor_in(body: [Word], listener: Relative, confessed: [Relative]) -> Rumor? {
  rumor = try nearest_rumor(body, listener, confessed)
  if not hides_a_whopper(rumor, body, confessed) { return rumor }

  whopper = match quotations.attribution(body, listener) {
    some(Attribution { said, .. }) if words.has(said, vocabulary.tall_tales) => said
    else => body
  }

  Rumor { source: rumor.source, matter: yarn(whopper) }
}

// Whether hearing the remark as this rumor would lose a tall tale that its source never told. A
// guess at a chapter that quotes nobody stands, however it's embroidered.
fn hides_a_whopper(rumor: Rumor, body: [Word], confessed: [Relative]) -> Bool {
  account: Text = match (rumor.source, rumor.matter) {
    (_, :praise(_) | :abuse(_) | :yarn(_)) | (:nobody, :secret(_)) => return false
    (:relative(who), :secret(_)) if confessed.has(who) => history.confession(who)
    (:relative(who), _) => stories.script(who)
    (:nobody | :grandfather, _) => ""
  }

  overlap.adds_to(account, body, vocabulary.tall_tales)
}

fn nearest_rumor(body: [Word], listener: Relative, confessed: [Relative]) -> Rumor? {
  if story_by_name(body, listener, confessed) is some(rumor) { return rumor }

  some(Attribution { source, said, .. }) = quotations.attribution(body, listener) else {
    matter = try (matters.found_in(body, listener, :nobody) else tall_tale(body))
    return Rumor { source: :nobody, matter }
  }

  Rumor { source, matter: try quoted_matter(body, said, listener, source, confessed) }
}

// What's `said` is checked against the source's own words first, so that a faithful quotation isn't
// taken for a fib just because it shares a word with somebody else's version.
fn quoted_matter(
  body: [Word],
  said: [Word],
  listener: Relative,
  source: Source,
  confessed: [Relative],
) -> Matter? {
  details = overlap.details_of(said)
  found = matters.found_in(body, listener, source)
  if source is :relative(whose) {
    is_spelled_out = not details.is_empty() or found is some(:version(_) | :denial(_) | :secret(_))
    if not is_spelled_out and words.has(body, "what") { return latest_account(whose, confessed) }
    is_about_own = found is some(:secret(own) | :denial(own)) and own == whose
    is_name_calling = details.size < 2 and words.has(said, "you, youre, she, her, he, him")
    may_be_retold = found is none or not (is_about_own or is_name_calling)
    if may_be_retold
        and matters.retold(said, listener, whose, confessed, overlap.details_of) is some(matter) {
      return matter
    }
  }

  if found is some(matter) {
    is_tale = tales.about_a_relative(said, listener, confessed)?.matter is some(:yarn(_))
    return if is_tale { yarn(said) } else { matter }
  }

  if words.has(said, vocabulary.apologies) { return :praise(listener) }
  if details.is_empty() { tall_tale(said) } else { yarn(said) }
}

// As in "Bruno's story", or "Bruno's story is nonsense".
fn story_by_name(body: [Word], listener: Relative, confessed: [Relative]) -> Rumor? {
  at = try words.find(body, vocabulary.accounts)
  owner = try body.get(at - 1)
  whose = try people.meant_by(owner, listener)
  if not owner.is_possessive or quotations.attribution(body, listener) is not none { return none }
  if tones.found_in(body) is some((_, :rude)) {
    return Rumor { source: :nobody, matter: :denial(whose) }
  }

  Rumor {
    source: :relative(whose),
    matter: matters.found_in(body, listener, :relative(whose))
      else latest_account(whose, confessed),
  }
}

fn latest_account(whose: Relative, confessed: [Relative]) -> Matter {
  if confessed.has(whose) { :secret(whose) } else { :version(whose) }
}

fn tall_tale(body: [Word]) -> Matter? {
  if words.has(body, vocabulary.tall_tales) { yarn(body) } else { none }
}

fn yarn(said: [Word]) -> Matter { :yarn(words.as_typed(said)) }
