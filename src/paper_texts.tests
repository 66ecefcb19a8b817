import ./moves { Move }
import ./session { Playthrough, after, is_printed, played }

fn paragraphs(edit page: Page) -> Set<Text> {
  Set.of(page.turn_over().split_where(line => line.is_empty()).map(rows => rows.join(" ")))
}

// A game seldom tilts often enough for Rosa's notes to come round again.
test "papers read the same again, in any number and order" (others: List<Paper>, tickets: u8) {
  fallen = others + List.filled(Int(tickets) % 20, Paper.gallery)
  var page = Page.new()
  for at, paper in fallen { write_fall(edit page, paper, fallen[..at + 1]) }
  read_out = paragraphs(edit page).filter(text => text.starts_with("  * "))

  write_all(edit page, fallen)
  expect paragraphs(edit page).filter(text => not text.is_empty()) == read_out
}

test "the papers that can be read again are the ones that have fallen" (seed: u64) {
  var session = played(seed, [Move.quote_version(:ida, :bruno, :bruno)])
  lines = session.respond("papers")
  expect session.game().lid.fallen.size == 1
  expect Paper.all.filter(paper => is_printed(paper, lines)) == session.game().lid.fallen
}

test "a gallery ticket says the same when it's read again" {
  var session = after(["tell Ida it was cards"])
  expect session.say("tell Ida it was stolen").contains("Better this week.")
  expect session.say("papers").contains("Better this week.")
}

// Each paper on a page, with all that's written on it.
fn papers_in(lines: [Text]) -> Set<Text> {
  paragraphs = lines.split_where(line => line.is_empty()).map(rows => rows.join(" "))
  Set.of(paragraphs.filter(paragraph => paragraph.starts_with("  * ")))
}

// Whoever is lowest is jolted, and whoever is highest is hushed, so that it keeps tilting.
test "what can be read again is just what was read out, however much has fallen" {
  var session = Playthrough.new(each(1, 2, 3)), read_out = Set<Text>()
  for turn in 0..120 {
    (high, low) = (session.game().piano.highest(), session.game().piano.lowest())
    is_silent = session.game().state(high) is not :talking(_, _)
    line = if session.game().state(low) is :sulking(_) {
      "sorry, {low.called}"
    } else if is_silent or turn % 3 > 0 {
      "tell {low.called} that a pirate had {turn} legs"
    } else {
      "hush, {high.called}"
    }

    read_out.add_all(papers_in(session.respond(line)))
    expect papers_in(session.respond("papers")) == read_out
  }

  expect session.game().lid.fallen.count(paper => paper is :gallery) >= 2
}
