fn pulls(who: Relative, mood: Mood) -> List<Int> {
  var state = stirred(who, mood), found = List<Int>()
  while state.pull() > 0 {
    found.push(state.pull())
    state = state.later(who, false)
  }

  found
}

expect pulls(:ida, :steady) == [2, 2, 2, 2, 2, 2]
expect pulls(:ida, :indignant) == [7, 2, 2, 2, 2, 2]
expect pulls(:ida, :proud) == [3, 3, 3, 3, 2, 2]
expect pulls(:zelda, :wistful) == [1, 1, 1, 1, 1]
expect pulls(:felix, :steady) == [2, 2, 2, 2, 1, 1, 1, 1]

test "Greta sulks after three silent turns, unless her rope is up" {
  is_up = each(false, true)
  var state: State = :silent(0)
  for _ in 0..3 {
    expect state is :silent(_)
    state = state.later(:greta, is_up)
  }

  expect state == if is_up { :silent(0) } else { :sulking(:ignored) }
}
