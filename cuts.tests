import ./crew { Crew }
import ./studio { FakeCrew, duo, line, mina, shot, span, wide, yuna }

with Crew = FakeCrew {}

const no_attention = Wishes { attention: 0 }

fn shots_for(show: Show, wishes: Wishes = no_attention) -> List<Shot> {
  plan(show, wishes, 8).shots
}

test "the plan follows the singers, and goes wide for a key move" {
  show = Show {
    ..duo(12, 2),
    lines: [line(mina, 0, 4), line(yuna, 4, 12)],
    key_moves: [span(8, 12)],
  }

  planned = plan(show, no_attention, 8)
  expect planned.shots.map(shot => (Int(shot.framing), shot.beats))
    == [(mina, span(0, 4)), (yuna, span(4, 8)), (wide, span(8, 12))]
  expect planned.unmet == [UnmetWish { kind: :singer, subject: 1, beats: 4 }]
}

test "a member who never sings still gets attention" {
  planned = plan(Show { ..duo(16, 2), lines: [line(mina, 0, 16)] }, Wishes { attention: 4 }, 8)
  expect planned.unmet == [UnmetWish { kind: :singer, subject: 0, beats: 4 }]
}

test "the plan cuts away from a blocked view, even to a worthless one" {
  show = Show { ..duo(8, 2), lines: [line(mina, 0, 8)] }
  var crew = FakeCrew { views: [(shot(0, mina, 3, 5), :blocked)] }
  for framing in [mina, yuna, wide] { crew.views.push((shot(1, framing, 0, 8), :clear(0))) }
  with Crew = crew {
    expect shots_for(
      Show { ..show, pins: [shot(0, mina, 0, 3)] },
      Wishes { attention: 0, cut_weight: 0 },
    ) == [shot(0, mina, 0, 3), shot(1, mina, 3, 5), shot(0, mina, 5, 8)]
  }
}

test "the best camera leaves early, to be ready for its pin" {
  show = Show { ..duo(12, 2), lines: [line(mina, 0, 8)], pins: [shot(0, wide, 8, 12)] }
  with Crew = FakeCrew { reframe_time: 1.5s, views: [(shot(0, mina, 0, 12), :clear(100))] } {
    expect shots_for(show) == [shot(0, mina, 0, 5), shot(1, mina, 5, 8), shot(0, wide, 8, 12)]
  }
}

test "there's no plan for a show with a mistake, or with pins that conflict" {
  expect shots_for(duo(8, 0)) fails :mistake(:no_framings)
  expect shots_for(Show { ..duo(8, 2), pins: [shot(0, wide, 0, 1)] }) fails :conflict(:short_pin(0))
}

test "there's no plan if no camera can cover for one that's moving between pins" {
  show = Show { ..duo(12, 1), pins: [shot(0, mina, 0, 4), shot(0, yuna, 8, 12)] }
  expect shots_for(show) fails :unfilled(_)
}
