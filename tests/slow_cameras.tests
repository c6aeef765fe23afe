// With slow cameras, a tempting shot can lead to a dead end many cuts later. These shows all have a
// plan, and far more sequences of shots than the search can keep.

import /crew { Aim, Crew, Models, MoveTime, View }
import /cuts
import /show { Show }
import /studio { duo, mina, shot, wide }
import /wishes { Wishes }

const crane = 2

// The crane has the best view of the opening, but needs a minute to swing back after any shot.
type CraneCrew {}

CraneCrew is Crew {
  fn view(self, _models: Models, aim: Aim) -> View {
    :clear(if aim.camera == crane and aim.beat < 8 { 100 } else { 50 })
  }

  fn move_time(self, _models: Models, from: Aim, to: Aim) -> MoveTime {
    if from.camera == crane { 1m } else if from.framing == to.framing { 0s } else { 4s }
  }
}

test "a slow camera is saved for the beats that no other can cover" with Crew = CraneCrew {} {
  // The other two cameras are both reframing between their pins from beat 40 to 44.
  pins = [
    shot(0, mina, 32, 36),
    shot(1, mina, 36, 40),
    shot(0, wide, 44, 48),
    shot(1, wide, 48, 52),
  ]
  shots = cuts.plan(Show { ..duo(52, 3), pins }, Wishes {}).shots
  expect shots.filter(each => each.camera == crane).map(each => Int(each.beats.start)) == [40]
}
