import ./studio { duo, mina, shot, wide, yuna }

const weights = Wishes { attention: 3, attention_weight: 1000 }

fn scored(next: Shot, clear_beats: Int) -> ScoredShot {
  ScoredShot { shot: next, score: Score { clear_beats, points: 1 } }
}

test "a draft remembers its shots, and where each camera was left" {
  show = duo(12, 3)
  shots = [shot(0, mina, 0, 2), shot(2, wide, 2, 4), shot(0, yuna, 4, 6)]
  var draft = Draft.empty(show, weights)
  for next in shots { draft = draft.followed_by(scored(next, 2), show) }
  expect draft.shots() == shots
  expect draft.latest == [some(shots[2]), none, some(shots[1])]
}

test "attention is paid by clear beats, and only until it's no longer owed" {
  show = duo(12, 2)
  draft = Draft.empty(show, weights).followed_by(scored(shot(0, mina, 0, 4), 2), show)
  outlook = Outlook(show, weights, [], [])
  expect draft.merit_with(scored(shot(1, mina, 4, 12), 4), show, outlook).points == 2 - 3000
  expect draft.merit_with(scored(shot(1, yuna, 4, 12), 4), show, outlook).points == 2 - 1000
}
