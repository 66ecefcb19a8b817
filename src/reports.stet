// Recognizes a report of an answer that the player has been given, which is no fib.
import ./answers
import ./casebook { Answer, Casebook, Clue }
import ./false_words
import ./family { Relative }
import ./game { Game }
import ./gossip { Matter, Rumor }
import ./matters
import ./notebook
import ./people
import ./points { Point }
import ./quotations
import ./tones
import ./topics { Topic }
import ./vocabulary
import ./words { Word }

// Corrects a misquotation, or a tale that begins with a relative's name, if it's a report.
pub fn as_reported(
  take rumor: Rumor,
  message: [Word],
  listener: Relative,
  confessed: [Relative],
  casebook: Casebook,
) -> Rumor {
  // A report is in the name of a witness who has given the player an answer.
  claim result == rumor
    or (result.source is :relative(who)
      and result.matter is :aside(whose, _)
      and whose == who
      and any answer in casebook.answers { answer.witness == who })

  // It only ever replaces a tall tale or a misquotation, and then quotes the same relative.
  claim every game: Game {
    if game.confessed == confessed and result != rumor {
      match rumor.source {
        :relative(who) => result.source == rumor.source
          and not game.has_said(who, rumor.matter)
          and rumor.matter is not :praise(_) | :abuse(_)
        :nobody => rumor.matter is :yarn(_)
        :grandfather => false
      }
    }
  }

  witness = wronged_by(rumor, message, listener, confessed) else return rumor
  given = casebook.answers.filter(answer => answer.witness == witness)
  if given.is_empty() { return rumor }

  records = given.map(answer => record_of(answer, casebook.clues))
  report = report_in(message, listener, witness, records) else return rumor
  Rumor { source: :relative(witness), matter: :aside(witness, report) }
}

// The relative whom a rumor misquotes, or whose name begins it if it's a tall tale.
fn wronged_by(
  rumor: Rumor,
  message: [Word],
  listener: Relative,
  confessed: [Relative],
) -> Relative? {
  match (rumor.source, rumor.matter) {
    (:relative(who), matter) if is_misquoted(who, matter, confessed) => who
    (:nobody, :yarn(_)) => people.subject(message, listener)?.0
    else => none
  }
}

fn is_misquoted(who: Relative, matter: Matter, confessed: [Relative]) -> Bool {
  match matter {
    :version(whose) | :aside(whose, _) => whose != who
    :denial(whose) => whose == who and not confessed.has(who)
    :secret(witness) => witness != who or not confessed.has(who)
    :yarn(_) => true
    :praise(_) | :abuse(_) => false
  }
}

// The words to remember, if the message is a report of one of the witness's records.
fn report_in(message: [Word], listener: Relative, witness: Relative, records: [Record]) -> Text? {
  // A tale that only begins with their name quotes nobody, so all of it counts.
  (lead, kept, has_verb) = match quotations.attribution(message, listener) {
    some(found) if found.source == :relative(witness) => (found.lead, found.kept, found.has_verb)
    else => (message[..0], message, false)
  }

  if records.any(record => record.has_as_a_line(kept, listener)) {
    return if is_loaded(lead, listener) { none } else { words.as_typed(kept) }
  }

  // As in "there wasn't one, Otto says".
  if records.any(record => record.has_as_a_line(lead + kept, listener)) {
    return words.as_typed(message)
  }

  leading = points_that_count(words.blank_out(lead, vocabulary.lead_ins), listener)
  reported = leading + points_that_count(kept, listener)
  needed = max(reported.size / 2 + 1, if has_verb { 1 } else { 2 })
  record = try records.first_where(record => record.count_borne_out(reported) >= needed)
  if is_loaded(message, listener) { return none }
  words.as_typed(if record.count_borne_out(leading) > 0 { message } else { kept })
}

// Whether a line has a chapter, a whopper, praise, abuse or any version's false words.
fn is_loaded(line: [Word], listener: Relative) -> Bool {
  words.has(line, vocabulary.tall_tales)
    or Relative.all.any(whose => false_words.are_in(line, listener, whose))
    or tones.found_in(line) is not none
    or matters.has_a_chapter(line, listener)
}

// Whether a report has more of an answer that a franker one replaces than of any that still holds.
pub fn is_outdated(report: Str, witness: Relative, casebook: Casebook) -> Bool {
  reported = points_that_count(words.split(report), witness)

  // Their own weak point goes with their first answer.
  standing_clues = casebook.clues.filter(clue => clue.suspect != witness)
  var most_replaced = 0, most_standing = 0
  for answer in casebook.answers {
    if answer.witness != witness { continue }

    // Nobody stands by a word that they now negate.
    standing = record_of(Answer { ..answer, has_confessed: true }, standing_clues)
    most_standing = max(most_standing, reported.count(point => standing.has(point)))
    if not answer.has_confessed and answers.has_franker(witness, answer.topic) {
      most_replaced =
        max(most_replaced, record_of(answer, casebook.clues).count_borne_out(reported))
    }
  }

  most_replaced > most_standing
}

// The points that count toward a report, which leaves out names with their titles, and "saw".
fn points_that_count(said: [Word], hearer: Relative) -> List<Point> {
  var is_name = List.filled(said.size + 1, false)
  for at, word in reverse said {
    is_name[at] =
      people.person(word, hearer) is not none or (is_name[at + 1] and word.is_in(people.titles))
  }

  points.made_in(
    said,
    vocabulary.negations_in_reports,
    at => not is_name[at] and said[at].key != "saw",
  )
}

// All that the player has from one answer. The `lines` are the ones in their notes.
data Record { topic: Topic, lines: List<Str>, points: Set<Point> }

fn record_of(answer: Answer, clues: [Clue]) -> Record {
  Answer { witness, topic, has_confessed } = answer
  wording = answers.of(witness, topic, has_confessed) else panic("every witness has an answer")
  var lines: List<Str> = [wording.gist]
  for clue in clues {
    if clue.topic == topic and notebook.half_of(clue, witness) is some(half) { lines.push(half) }
  }

  made = (lines + [wording.speech]).flat_map(text => points_that_count(words.split(text), witness))
  Record { topic, lines, points: Set.of(made) }
}

// A word that isn't negated counts even if the record negates it.
fn Record.count_borne_out(self, reported: [Point]) -> Int {
  reported.count(point => @has(point) or @points.has(Point { ..point, is_negated: true }))
}

fn Record.has(self, point: Point) -> Bool {
  @points.has(point) or (not point.is_negated and @topic.has_in_a_name(point.key))
}

// Whether the words are one of its lines, whole, and add nothing to it.
fn Record.has_as_a_line(self, said: [Word], listener: Relative) -> Bool {
  @lines.any(line => {
    phrase = words.split(line).map(word => word.key).join(" ")
    if not words.has(said, phrase) { return false }

    rest = words.blank_out(copy said, phrase)
    points_that_count(rest, listener).is_empty()
      and not words.has(rest, vocabulary.negations_in_reports)
  })
}
