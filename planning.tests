import ./crew { Aim, Crew, Models, MoveTime }
import ./studio { FakeCrew, duo, line, mina, shot, span, wide, yuna }

with Crew = FakeCrew { reframe_time: 10s }

// Camera 0 is moving between its pins from beat 12 to 32, so camera 1 has to cover for it. It's too
// slow for that if it has followed the singer, and the search only learns that afterward.
fn tempting_show() -> Show {
  Show {
    ..duo(36, 2),
    lines: [line(yuna, 0, 8)],
    pins: [shot(0, mina, 8, 12), shot(0, wide, 32, 36)],
  }
}

// Only camera 0 can come back at once to the same framing. Any other move takes 10 s.
type OneQuickCameraCrew {}

OneQuickCameraCrew is Crew {
  forward view

  fn move_time(self, _models: Models, from: Aim, to: Aim) -> MoveTime {
    if from.camera == 0 and from.framing == to.framing { 0s } else { 10s }
  }
}

test "a search that meets a dead end tries again, more broadly" with Crew = OneQuickCameraCrew {} {
  show = tempting_show()
  expect best_shots(show, Wishes {}, show.pins, Effort {
    breadth: 1,
    max_breadth: 1,
  }) fails DeadEnd { gap: Span { start: 12, end: 32 }, pruned_at: some(1) }

  expect best_shots(show, Wishes {}, show.pins, Effort { breadth: 1 })
    == [shot(0, mina, 0, 8), show.pins[0], shot(1, yuna, 12, 32), show.pins[1]]
}

test "a gap that the pins rule out is certain, however late in the song it comes" {
  ordered = [
    shot(0, mina, 100, 104),
    shot(1, mina, 104, 108),
    shot(0, wide, 124, 128),
    shot(1, wide, 128, 132),
  ]
  show = Show { ..duo(140, 2), pins: ordered }
  expect best_shots(show, Wishes {}, ordered, Effort { breadth: 8, max_breadth: 8 }) fails DeadEnd {
    gap: Span { start: 108, end: 124 },
    pruned_at: none,
  }
}

test "a long gap is ruled out if every camera has to leave it for a pin"
    with Crew = OneQuickCameraCrew {} {
  var show = Show { ..duo(108, 3), pins: [shot(1, mina, 100, 104), shot(2, mina, 104, 108)] }
  show.cameras[0].framings.clear()
  expect best_shots(show, Wishes {}, show.pins, Effort {}) fails DeadEnd {
    gap: Span { start: 0, end: 100 },
    pruned_at: none,
  }
}

// Every camera needs 10 s between any two of its shots.
type SluggishCrew {}

SluggishCrew is Crew {
  forward view

  fn move_time(self, _models: Models, _from: Aim, _to: Aim) -> MoveTime { 10s }
}

test "late pins that need a spare camera twice are refused for certain"
    with Crew = SluggishCrew {} {
  // Only camera 2 could cover the beats just before the last two pins, or those between them.
  ordered = [shot(2, wide, 20, 24), shot(0, mina, 100, 102), shot(1, mina, 104, 106)]
  show = Show { ..duo(106, 3), pins: ordered }
  expect best_shots(show, Wishes {}, ordered, Effort {}) fails DeadEnd {
    gap: Span { start: 102, end: 104 },
    pruned_at: none,
  }
}

test "a long gap that no camera is ready for is refused for certain" with Crew = SluggishCrew {} {
  // Cameras 2 and 3 cover the beats before and between the pins, which leaves none for after them.
  ordered = [shot(0, mina, 100, 102), shot(1, mina, 104, 106)]
  show = Show { ..duo(400, 4), pins: ordered }
  expect best_shots(show, Wishes {}, ordered, Effort {}) fails DeadEnd {
    gap: Span { start: 106, end: 400 },
    pruned_at: none,
  }
}

test "a search keeps to its baseline, except where that's opened" {
  show = Show { ..duo(12, 2), lines: [line(mina, 0, 12)] }
  baseline = Baseline([shot(0, wide, 0, 12)], [span(4, 8)])
  expect best_shots(show, Wishes { attention: 0 }, [], Effort {}, baseline)
    == [shot(0, wide, 0, 4), shot(1, mina, 4, 8), shot(0, wide, 8, 12)]
}

// Only a move from beat 1 to beat 8 is too slow, and it can be made by way of another shot.
type DetourCrew {}

DetourCrew is Crew {
  forward view

  fn move_time(self, _models: Models, from: Aim, to: Aim) -> MoveTime {
    if from.beat == 1 and to.beat == 8 { 10s } else { 0s }
  }
}

test "a baseline's shots stay if they're a detour to a new pin" with Crew = DetourCrew {} {
  earlier = List.filled_by(5, at => shot(at % 2, mina, 2 * at, 2 * at + 2))
  show = Show { ..duo(10, 2), pins: [shot(0, wide, 8, 10)] }
  expect best_shots(show, Wishes {}, show.pins, Effort {}, Baseline(earlier, []))
    == earlier[..4] + show.pins
}
