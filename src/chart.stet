// Draws the six ropes, one to a line.
import ./family { Relative }
import ./game { Game, Turn }
import ./moods { State }
import ./page { Page }
import ./piano { Piano }
import ./stories

const notches_per_cell = 2

// Shows how far each rope rose in a turn, and what its relative was saying meanwhile.
pub fn draw_turn(edit page: Page, game: Game, turn: Turn) {
  page.gap()
  for who in Relative.all {
    (from, to) = (turn.before.height(who), game.piano.height(who))
    state = turn.states[Int(who)]
    label = if state is :talking(_, _) and game.state(who) is :silent(_) {
      "flagging"
    } else {
      label_of(state)
    }

    aside = if to > from {
      snatch = page.pick(stories.snatches(who, game.has_confessed(who)))
      page.overhear(who, snatch)
      "\"{snatch}\""
    } else {
      why_still(state, to)
    }

    gain = if to > from { "+{to - from}" } else { "  " }
    page.line("{who.called.pad_end(5)} {bar(from, to)} {gain} {label.pad_end(9)} {aside}")
  }

  page.line(summary(game.piano))
}

pub fn draw(edit page: Page, game: Game) {
  page.gap()
  for who in Relative.all {
    height = game.piano.height(who)
    page.line("{who.called.pad_end(5)} {bar(height, height)}    {label_of(game.state(who))}")
  }

  page.line(summary(game.piano))
}

fn label_of(state: State) -> Str {
  match state {
    :talking(:steady, _) => "talking"
    :talking(mood, _) => mood.name
    :silent(_) => "silent"
    :sulking(_) => "SULKING"
  }
}

fn why_still(state: State, height: Int) -> Text {
  if height == piano.top { return "(at the top)" }
  match state {
    :talking(_, _) => "(too far ahead: jammed)"
    :silent(_) => ""
    :sulking(_) => "(tied off)"
  }
}

// The street is on the left, and each colon is a floor.
fn bar(from: Int, to: Int) -> Text {
  var cells = "|"
  for cell in 1..=piano.top / notches_per_cell {
    height = cell * notches_per_cell
    is_floor = height % piano.floor_height == 0
    cells.add(
      if height <= from { "#" } else if height <= to { ">" } else if is_floor { ":" } else { "." }
    )
  }

  cells
}

table place(floor: Int) -> Str {
  0    => "below the first floor"
  1    => "past the first floor"
  2    => "past the second floor"
  3    => "past the third floor"
  else => "at Grandfather's window"
}

fn summary(piano: Piano) -> Text {
  corners = "{piano.highest().called} high, {piano.lowest().called} low"
  lean = match piano.lean() {
    :level => "level"
    :tilted => "tilted ({corners})"
    :steep => "tilted STEEPLY ({corners})"
  }

  "The piano is {lean}, {place(piano.floor())}."
}

expect bar(0, 0) == "|.....:.....:.....:.....:"
expect bar(10, 17) == "|#####>>>...:.....:.....:"
expect bar(48, 48) == "|########################"
