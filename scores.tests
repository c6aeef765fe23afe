import ./studio { FakeCrew, duo, line, mina, shot, span, wide, yuna }

with Crew = FakeCrew { views: [(shot(0, yuna, 0, 1), :blocked), (shot(0, yuna, 1, 2), :clear(99))] }

const weights = Wishes {
  longest_shot: 4,
  singer_weight: 1000,
  key_move_weight: 10_000,
  drag_weight: 7,
  cut_weight: 1,
}

fn score(framing: Size, start: Size, end: Size) -> Score {
  show = Show { ..duo(12, 1), lines: [line(mina, 1, 3), line(yuna, 0, 2)], key_moves: [span(3, 6)] }
  angles_of(show, weights)[framing].score(span(start, end), weights)
}

test "a shot earns its quality, and more for singers and key moves" {
  expect score(mina, 0, 4) == Score { clear_beats: 4, points: 2200 }
  expect score(wide, 0, 4) == Score { clear_beats: 4, points: 10_200 }
}

test "a blocked beat earns nothing" {
  expect score(yuna, 0, 2) == Score { clear_beats: 1, points: 1099 }
}

test "a shot pays for its cut, and for each beat that it drags" {
  expect score(mina, 6, 10).points == 200 - 1
  expect score(mina, 6, 12).points == 300 - 1 - 14
}

expect Score { clear_beats: 2, points: -5 } > Score { clear_beats: 1, points: 1_000_000 }

test "a shot changes each beat that had another camera or framing, unless it's opened" {
  baseline = Baseline([shot(0, yuna, 0, 4), shot(1, wide, 4, 12)], [span(3, 6), span(5, 7)])
  angles = angles_of(duo(12, 2), weights, baseline)
  expect angles.map(angle => angle.score(span(0, 12), weights).steadiness)
    == [-8, -5, -8, -8, -8, -3]
  expect baseline.beats_changed_by(shot(0, yuna, 2, 9)) == 2
}

test "opened spans are put in order, and joined where they touch or overlap" {
  baseline = Baseline([shot(0, yuna, 0, 12)], [span(9, 12), span(2, 5), span(0, 2), span(4, 8)])
  expect baseline.opened_spans() == [span(0, 8), span(9, 12)]
}

expect Score { freshness: 0, steadiness: -1_000 } > Score { freshness: -1, steadiness: 0 }
expect Score { steadiness: 0, points: -5 } > Score { steadiness: -1, points: 1_000_000 }
