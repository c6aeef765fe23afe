import ./show { Camera }
import ./studio { duo, line, mina, shot, span, wide }

test "a show may use its last beat, member, camera and framing" {
  show = Show {
    ..duo(8, 2),
    lines: [line(1, 7, 8)],
    key_moves: [span(0, 8)],
    pins: [shot(1, wide, 6, 8)],
  }

  expect check(show) succeeds
}

test "a song needs beats, whose times rise from zero or later" {
  expect check(Show { ..duo(8, 2), beat_times: [] }) fails :no_beats
  expect check(duo(0, 2)) fails :no_beats
  expect check(Show { ..duo(8, 2), beat_times: [-1us, 1s] }) fails :beat_time(0)
  expect check(Show { ..duo(8, 2), beat_times: [0s, 2s, each(1s, 2s)] }) fails :beat_time(2)
}

test "there has to be something to put on air" {
  expect check(duo(8, 0)) fails :no_framings
  expect check(Show { ..duo(8, 0), cameras: [Camera { framings: [] }] }) fails :no_framings
}

test "a framing features known members, once each" {
  var show = duo(8, 2)
  show.cameras[1].framings[0].features.push(each(mina, 2))
  expect check(show) fails :framing(FramingId { camera: 1, framing: 0 })
}

test "lines, key moves and pins are inside the song" {
  (start, end) = each((4, 4), (5, 3), (6, 9))
  expect check(Show { ..duo(8, 2), lines: [line(mina, start, end)] }) fails :line(0)
  expect check(Show { ..duo(8, 2), key_moves: [span(0, 1), span(start, end)] }) fails :key_move(1)
  expect check(Show { ..duo(8, 2), pins: [shot(0, wide, start, end)] }) fails :pin(0)
}

test "lines and pins name what exists" {
  expect check(Show { ..duo(8, 2), lines: [line(2, 0, 4)] }) fails :line(0)
  expect check(Show { ..duo(8, 2), pins: [shot(2, wide, 0, 4)] }) fails :pin(0)
  expect check(Show { ..duo(8, 2), pins: [shot(0, 3, 0, 4)] }) fails :pin(0)
}

expect check(Show { ..duo(8, 2), min_shot: 0 }) fails :zero_min_shot
