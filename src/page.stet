// Collects the lines to print, and remembers what's been said so that it doesn't repeat too soon.
import unicode
import unicode/wrapping
import ./family { Relative }

pub const width = 78

pub data Speech { speaker: Relative, text: Text }

pub type Page {
  lines: List<Text> = [],
  uses: Map<Text, Int> = Map(),
  pub readonly speeches: List<Speech> = [],  // What the relatives can fairly be quoted as saying.
}

pub fn Page.new() -> Page { Page {} }

// Returns each of the choices in turn, and then starts again.
pub fn Page.pick(edit self, choices: [Str]) -> Text {
  require not choices.is_empty()

  edit used = @uses.get_or_insert(choices[0], 0)
  choice = choices[used.floor_mod(choices.size)]
  used += 1
  choice
}

pub fn Page.line(edit self, text: Str) { @lines.push(text.trim_end()) }

// Leaves one blank line.
pub fn Page.gap(edit self) {
  if @lines.last() is none or @lines.last() is some(last) and not last.is_empty() { @line("") }
}

// Wraps the text, and indents every row but the first.
pub fn Page.hang(edit self, first: Str, text: Str) {
  room = F64(width - first.size)
  rows = wrapping.at_spaces(text.replace("\n", " "), room, word => F64(unicode.display_width(word)))
  indent = " ".repeat(first.size)
  for at, row in rows { @line("{if at == 0 { first } else { indent[..] }}{row}") }
}

// Each paragraph of the text, after a blank line.
pub fn Page.narrate(edit self, text: Str) {
  for paragraph in text.split_text("\n\n") {
    @gap()
    @hang("", paragraph)
  }
}

// Notes that a relative has said this, without printing it.
pub fn Page.overhear(edit self, speaker: Relative, text: Str) {
  @speeches.push_unique(Speech { speaker, text })
}

pub fn Page.speak(edit self, who: Relative, text: Str) {
  @overhear(who, text)
  @speak_hearsay(who, text)
}

// For hearsay, which isn't the speaker's own word.
pub fn Page.speak_hearsay(edit self, who: Relative, text: Str) {
  @gap()
  @hang("{who.called.upper_ascii()}: ", text)
}

pub fn Page.speak_one_of(edit self, who: Relative, choices: [Str]) { @speak(who, @pick(choices)) }

// Returns all that's been written since the last call.
pub fn Page.turn_over(edit self) -> List<Text> {
  @gap()
  replace(edit @lines, [])
}

test "speech wraps under its first word" {
  var page = Page.new()
  page.speak(:ida, "word\n".repeat(16))
  expect page.turn_over() == ["", "IDA:" + " word".repeat(14), "     word word", ""]
}

test "choices take turns" {
  var page = Page.new()
  expect List.filled_by(3, _ => page.pick(["a", "b"])) == ["a", "b", "a"]
}
