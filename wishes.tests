import ./studio { FakeCrew, duo, line, mina, shot, span, wide, yuna }

with Crew = FakeCrew {}

const shots = [shot(0, mina, 0, 4), shot(1, wide, 4, 10), shot(0, yuna, 10, 12)]

fn report(wishes: Wishes, show: Show) -> List<(WishKind, Int, Int)> {
  wishes.unmet_by(show, shots).map(wish => (wish.kind, Int(wish.subject), Int(wish.beats)))
}

test "wishes that are just met aren't reported" {
  show = Show { ..duo(12, 2), lines: [line(mina, 0, 4)], key_moves: [span(4, 10)] }
  expect report(Wishes { attention: 2, longest_shot: 6 }, show).is_empty()
}

test "each unmet wish says how many beats it's missed by" {
  show = Show {
    ..duo(12, 2),
    lines: [line(mina, 0, 4), line(yuna, 2, 11)],
    key_moves: [span(2, 6)],
  }

  expect report(Wishes { attention: 3, longest_shot: 4 }, show)
    == [(:singer, 1, 8), (:key_move, 0, 2), (:attention, yuna, 1), (:pace, 1, 2)]
}

test "a blocked beat meets no wish, even in a pinned shot" {
  show = Show { ..duo(12, 2), lines: [line(mina, 0, 4)], key_moves: [span(4, 10)], pins: shots }
  blocked = FakeCrew { views: [(shot(0, mina, 1, 6), :blocked), (shot(1, wide, 9, 10), :blocked)] }
  with Crew = blocked {
    expect report(Wishes { attention: 2 }, show) == [
      (:clear_view, 0, 3),
      (:clear_view, 1, 1),
      (:singer, 0, 3),
      (:key_move, 0, 1),
      (:attention, mina, 1),
    ]
  }
}

test "a pinned shot never drags" {
  show = Show { ..duo(12, 2), pins: [shots[1]] }
  expect report(Wishes { attention: 0, longest_shot: 3 }, show) == [(:pace, 0, 1)]
}
