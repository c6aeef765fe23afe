// A close-up follows a dancer who crosses the stage faster than its camera could pan off air.

import /crew { Aim, Crew, Models, MoveTime, View }
import /cuts
import /dead_ends { Unfilled }
import /pins { PinPair, RushedMove }
import /rules { Move }
import /show { Camera, Framing, Shot, Show, Span }
import /studio { duo, mina, shot }
import /wishes { Wishes }

// Each beat's aim, as the time that it takes to pan there from where the dancer began.
type PanningCrew { aims: List<Duration>, blocked: List<Aim> = [] }

PanningCrew is Crew {
  // Camera 0 has the worst picture, so only its pins could get it on air.
  fn view(self, _models: Models, aim: Aim) -> View {
    if @blocked.has(aim) { return :blocked }
    :clear(if aim.camera == 0 { 0 } else { 100 })
  }

  fn move_time(self, _models: Models, from: Aim, to: Aim) -> MoveTime {
    max(@aims[from.beat], @aims[to.beat]) - min(@aims[from.beat], @aims[to.beat])
  }
}

with Crew = PanningCrew { aims: [0s, 0s, 0s, 1s, 2s, 3s, 3s, 3s] }

fn close_up(camera: Size, start: Size, end: Size) -> Shot { shot(camera, mina, start, end) }

fn shots_for(beats: Size, cameras: Size, pins: [Shot]) -> List<Shot> {
  camera = Camera { framings: [Framing { features: [mina] }] }
  show = Show { ..duo(beats, 0), cameras: List.filled(cameras, camera), pins }
  cuts.plan(show, Wishes {}).shots
}

fn refusal_for(beats: Size, cameras: Size, pins: [Shot]) -> Text? {
  _ = shots_for(beats, cameras, pins) catch refusal { return refusal.message() }
  none
}

const ends = [close_up(0, 0, 2), close_up(0, 6, 8)]

test "a camera that can't move between its pins in time follows the dancer on air" {
  expect shots_for(8, each(1, 2, 3), ends) == [ends[0], close_up(0, 2, 6), ends[1]]
}

test "the detour begins just where the direct move stops fitting" {
  (last, camera) = each((2s, 1), (2s + 1us, 0))
  with Crew = PanningCrew { aims: [0s, 0s, 0s, 0s, 0s, last, last, last] } {
    expect shots_for(8, 2, ends).any(shot => shot.beats.end == 6 and shot.camera == camera)
  }
}

test "pins are rushed just where the detour stops fitting too" {
  // The dancer moves at one of the cuts, which leaves the camera no time at all.
  aims = each([0s, 0s, 1us, 1s, 2s, 3s, 3s, 3s], [0s, 0s, 0s, 1s, 2s, 3s - 1us, 3s, 3s])
  with Crew = PanningCrew { aims } {
    expect shots_for(8, 2, ends) fails :conflict(:rushed(RushedMove {
      pins: PinPair { earlier: 0, later: 1 },
      move: Move { needed: 3s, available: 2s },
    }))
  }
}

test "a detour may take several shots, on both sides of another camera's pin" {
  pins = [close_up(0, 0, 2), close_up(1, 4, 6), close_up(0, 8, 10)]
  with Crew = PanningCrew { aims: [0s, 0s, 0s, 5s, 5s, 5s, 5s, 10s, 10s, 10s] } {
    expect shots_for(10, 2, pins)
      == [pins[0], close_up(0, 2, 4), pins[1], close_up(0, 6, 8), pins[2]]
  }
}

test "a detour can't use another camera's pinned beats" {
  expect shots_for(8, 2, [ends[0], ends[1], close_up(1, 2, 4)]) fails :conflict(:rushed(_))
}

test "if two cameras need the same beats for their detours, the refusal names those beats" {
  pins = [close_up(0, 0, 2), close_up(1, 2, 4), close_up(0, 6, 8), close_up(1, 8, 10)]
  with Crew = PanningCrew { aims: [0s, 0s, 0s, 0s, 0s, 9s, 9s, 9s, 9s, 9s] } {
    expect shots_for(10, 2, pins) fails :unfilled(Unfilled {
      beats: Span { start: 4, end: 6 },
      is_certain: true,
    })
  }
}

test "a camera takes a detour to keep a blocked view off the air" {
  pins = [close_up(1, 2, 4), close_up(0, 6, 8)]
  blocked = [Aim { camera: 1, framing: mina, beat: 0 }]
  with Crew = PanningCrew { aims: [0s, 0s, 0s, 0s, 0s, 5s, 5s, 5s], blocked } {
    expect shots_for(8, 2, pins) == [close_up(0, 0, 2), pins[0], close_up(0, 4, 6), pins[1]]
  }
}

test "a refusal doesn't blame a gap that's easy to cover" {
  // Cameras 0 and 1 both need beats 4 to 6 for a detour. Camera 2 could cover beats 8 to 10.
  pins = [
    close_up(0, 0, 2),
    close_up(1, 2, 4),
    close_up(2, 6, 8),
    close_up(0, 10, 12),
    close_up(1, 12, 14),
  ]
  with Crew = PanningCrew { aims: List.filled_by(14, beat => if beat < 5 { 0s } else { 9s }) } {
    expect refusal_for(14, 3, pins)
      == "the cameras can't reposition in time for every pin, "
        + "because of the gap between beats 8 and 10 or an earlier one"
  }
}

test "a refusal gives no time for a move that can't be made at all" {
  // This is the longest Duration, which is what Time::max() becomes.
  endless = Duration.from_seconds(Int.max_value())
  with Crew = PanningCrew { aims: List.filled_by(8, beat => if beat < 2 { 0s } else { endless }) } {
    expect refusal_for(8, 2, ends) == "the camera can't get from pin 0 to pin 1 at all"
  }
}
