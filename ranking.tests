import ./studio { FakeCrew, duo, line, mina, shot, span, wide }

with Crew = FakeCrew { views: [(shot(0, mina, 1, 2), :blocked)] }

const weights = Wishes {
  attention: 5,
  longest_shot: 4,
  singer_weight: 1000,
  key_move_weight: 10_000,
  attention_weight: 30_000,
  drag_weight: 7,
  cut_weight: 1,
}

const list = [shot(0, mina, 0, 2), shot(0, mina, 2, 4), shot(1, wide, 4, 10), shot(0, mina, 10, 12)]

fn song() -> Show {
  Show { ..duo(12, 2), lines: [line(mina, 0, 6)], key_moves: [span(3, 6)] }
}

test "a list's score counts its clear beats, repeats, changed beats and points" {
  // Mina is seen singing for 3 beats, and the key move for 2. Yuna is owed all of her attention.
  expect scored(list, song(), weights, [shot(0, mina, 0, 12)], [span(4, 6)]).score == Score {
    clear_beats: 11,
    freshness: -1,
    steadiness: -4,
    points: 11 * 50 + 3 * 1000 + 2 * 10_000 - 5 * 30_000 - 2 * 7 - 3,
  }
}

test "scoring a list looks up each view that it airs once, and no others" {
  _ = scored(list, song(), weights, list, [])
  expect Crew.view.calls.map(call => Int(call.args.aim.beat))
    == List.filled_by(12, beat => Int(beat))
}
