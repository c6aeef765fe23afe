// With slow cameras, a tempting shot can lead to a dead end many cuts later. These shows all have a
// plan, and far more sequences of shots than the search can keep.

import random
import /crew { Aim, Crew, Models, MoveTime, View }
import /cuts
import /show { Shot, Show }
import /studio { duo, mina, shot, wide }
import /wishes { Wishes }
import ./helpers/slow_planner { may_follow }

const crane = 2

// The crane has the best view of the opening, but needs a minute to swing back after any shot.
type CraneCrew {}

CraneCrew is Crew {
  fn view(self, _models: Models, aim: Aim) -> View {
    :clear(if aim.camera == crane and aim.beat < 8 { 100 } else { 50 })
  }

  fn move_time(self, _models: Models, from: Aim, to: Aim) -> MoveTime {
    if from.camera == crane { 1m } else if from.framing == to.framing { 0s } else { 4s }
  }
}

test "a slow camera is saved for the beats that no other can cover" with Crew = CraneCrew {} {
  // The other two cameras are both reframing between their pins from beat 40 to 44.
  pins = [
    shot(0, mina, 32, 36),
    shot(1, mina, 36, 40),
    shot(0, wide, 44, 48),
    shot(1, wide, 48, 52),
  ]
  shots = cuts.plan(Show { ..duo(52, 3), pins }, Wishes {}).shots
  expect shots.filter(each => each.camera == crane).map(each => Int(each.beats.start)) == [40]
}

// The dancers change places every 8 beats. A camera needs up to 15 s to pan, and 4 s to reframe.
type SlowCrew { seed: u32 }

fn SlowCrew.bearing(self, aim: Aim) -> Int {
  var rng = random.new(Int(@seed) * 1_000 + aim.beat / 8 * 10 + aim.framing)
  rng.below(16)
}

SlowCrew is Crew {
  fn view(self, _models: Models, aim: Aim) -> View {
    var rng = random.new(Int(@seed) * 100_000 + aim.beat / 4 * 100 + aim.camera * 10 + aim.framing)
    :clear(rng.below(101))
  }

  fn move_time(self, _models: Models, from: Aim, to: Aim) -> MoveTime {
    ((@bearing(from) - @bearing(to)).abs() + if from.framing == to.framing { 0 } else { 4 }) * 1s
  }
}

// Cuts at random to cameras that are ready, and pins some of those shots. So there's a plan.
fn show_with_a_plan(seed: u32, beats: Size, cameras: Size) -> Show {
  var rng = random.new(seed), shots: List<Shot> = [shot(0, wide, 0, 2)]
  show = duo(beats, cameras)
  for start in 2..beats by 2 {
    next = shot(rng.below(cameras), rng.below(3), start, start + 2)
    if may_follow(show, shots, next) {
      shots.push(next)
    } else {
      shots[shots.size - 1].beats.end += 2
    }
  }

  Show { ..show, pins: shots.filter(_ => rng.below(2) == 0) }
}

// While one camera is on air, the other has at most 3 × 40 places to be, and max_breadth is 128.
test "a plan is always found if there's breadth for every place that a camera can be" (seed: u32) {
  with Crew = SlowCrew { seed } {
    expect cuts.plan(show_with_a_plan(seed, 40, 2), Wishes {}) succeeds
  }
}

test "none of a thousand shows that have a plan is refused" {
  set_time_limit(120s)
  var refused = List<u32>()
  for seed in u32(0)..1_000 {
    with Crew = SlowCrew { seed } {
      _ = cuts.plan(show_with_a_plan(seed, 80, 2 + seed % 4), Wishes {}) catch _ {
        refused.push(seed)
      }
    }
  }

  expect refused == []
}
