import ./crew { Crew }
import ./studio { FakeCrew, duo, mina, shot, span, wide, yuna }

with Crew = FakeCrew {}

fn pinned(pins: [Shot]) -> Show { Show { ..duo(16, 2), pins } }

test "pins are sorted, and a repeat is dropped" {
  (first, second) = (shot(0, mina, 0, 4), shot(0, yuna, 6, 8))
  show = pinned([second, first, second])
  expect in_order(show) == [first, second]
  expect gaps(show, in_order(show)) == [span(0, 0), span(4, 6), span(8, 16)]
}

test "a conflict names pins by their positions in the caller's list" {
  expect in_order(pinned([shot(0, wide, 8, 9), shot(1, wide, 0, 4)])) fails :short_pin(0)
  expect in_order(pinned([shot(0, wide, 3, 8), shot(1, wide, 0, 4)])) fails :overlap(PinPair {
    earlier: 1,
    later: 0,
  })
}

test "two cameras can't be pinned to the same beats" {
  expect in_order(pinned([shot(0, wide, 0, 4), shot(1, wide, 0, 4)])) fails :overlap(_)
}

test "every gap has room for a shot" {
  expect in_order(pinned([shot(0, wide, 1, 4)])) fails :short_gap(Span { start: 0, end: 1 })
  expect in_order(pinned([shot(0, wide, 4, 15)])) fails :short_gap(Span { start: 15, end: 16 })
  expect in_order(pinned([shot(0, wide, 0, 4), shot(1, wide, 5, 8)])) fails :short_gap(Span {
    start: 4,
    end: 5,
  })

  expect in_order(duo(1, 2)) fails :short_gap(Span { start: 0, end: 1 })
}

test "a camera needs time between its pins" {
  show = pinned([shot(0, mina, 0, 4), shot(1, wide, 4, 6), shot(0, yuna, 6, 8)])
  with Crew = FakeCrew { reframe_time: 1.5s } {
    message = {
      _ = in_order(show)
      ""
    } catch conflict {
      conflict.text()
    }

    expect message == "the camera needs 1.5s to get from pin 0 to pin 2, but has 1s"
  }
}
