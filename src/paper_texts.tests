fn paragraphs(edit page: Page) -> Set<Text> {
  Set.of(page.turn_over().split_where(line => line.is_empty()).map(rows => rows.join(" ")))
}

// A game seldom tilts often enough for Rosa's notes to come round again.
test "papers read the same again, in any number and order" (others: List<Paper>, tickets: u8) {
  fallen = others + List.filled(Int(tickets) % 20, Paper.gallery)
  var page = Page.new()
  for at, paper in fallen { write_fall(edit page, paper, fallen[..at + 1]) }
  read_out = paragraphs(edit page).filter(text => text.starts_with("  * "))

  write_all(edit page, fallen)
  expect paragraphs(edit page).filter(text => not text.is_empty()) == read_out
}
