import ./studio { FakeCrew, duo, mina, shot, wide, yuna }

with Crew = FakeCrew {}

// Camera 0 is off air for one second.
const there_and_back = [shot(0, mina, 0, 3), shot(1, wide, 3, 5), shot(0, yuna, 5, 8)]

test "a camera may have just the time that it needs, and no less" {
  expect are_obeyed(duo(8, 2), there_and_back)
  with Crew = FakeCrew { reframe_time: 1s + 1us } {
    expect not are_obeyed(duo(8, 2), there_and_back)
  }
}

test "the time to move follows the song's tempo" {
  var show = duo(8, 2)
  show.beat_times[5] -= 1ms
  expect not are_obeyed(show, there_and_back)
}

test "a move is from the last beat of one shot to the first of the next" {
  _ = move_between(duo(8, 2), there_and_back[0], there_and_back[2])
  question = Crew.move_time.calls[0].args
  expect question.from == Aim { camera: 0, framing: mina, beat: 2 }
  expect question.to == Aim { camera: 0, framing: yuna, beat: 5 }
}

test "gaps, overlaps and overruns are refused" {
  show = duo(8, 2)
  expect not are_obeyed(show, [])
  expect not are_obeyed(show, [shot(0, wide, 1, 8)])
  expect not are_obeyed(show, [shot(0, wide, 0, each(7, 9))])
  expect not are_obeyed(show, [shot(0, wide, 0, 4), shot(1, wide, each(3, 5), 8)])
}

test "a short shot is refused" {
  expect not are_obeyed(Show { ..duo(8, 2), min_shot: 3 }, there_and_back)
}

test "a pin has to be kept exactly" {
  expect are_obeyed(Show { ..duo(8, 2), pins: [shot(1, wide, 3, 5)] }, there_and_back)
  pin = each(shot(1, mina, 3, 5), shot(0, wide, 3, 5), shot(0, mina, 0, 2))
  expect not are_obeyed(Show { ..duo(8, 2), pins: [pin] }, there_and_back)
}
