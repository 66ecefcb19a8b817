fn hauled(turns: [[Pull; 6]]) -> Piano {
  var piano = Piano {}
  for pulls in turns { piano.haul(pulls) }
  piano
}

test "even pulls take it up level" {
  var piano = Piano {}
  for turn in 0..24 {
    expect piano.floor() == turn / 6 and not piano.is_up()
    piano.haul([2; 6])
    expect piano.lean() == :level
  }

  expect piano.is_up() and piano.floor() == 4
}

test "a rope that runs ahead jams until the lowest catches up" {
  var piano = hauled([[9, 0, 0, 0, 0, 0], [9, 0, 0, 0, 0, 0]])
  expect piano.height(:ida) == 14 and piano.lean() == :steep
  piano.haul([2; 6])
  piano.haul([2; 6])
  expect piano.heights == [16, 4, 4, 4, 4, 4]
}

test "leaning further or another way is a tilt, and holding or righting a lean isn't" {
  leaning = hauled([[5, 0, 0, 0, 0, 0]])
  expect is_tilt(Piano {}, leaning)
  expect not is_tilt(Piano {}, hauled([[4, 0, 0, 0, 0, 0]]))
  expect is_tilt(leaning, hauled([[10, 0, 0, 0, 0, 0]]))
  expect is_tilt(leaning, hauled([[5, 0, 0, 7, 0, 0]]))
  expect not is_tilt(hauled([[0, 0, 0, 5, 0, 0]]), hauled([[5, 0, 0, 5, 0, 0]]))
  expect not is_tilt(leaning, hauled([[7, 2, 2, 2, 2, 2]]))
  expect not is_tilt(leaning, hauled([[5, 6, 2, 2, 2, 2]]))
}
