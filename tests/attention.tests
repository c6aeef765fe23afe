// Mina sings the whole song, and Yuna can only be seen well for a part of it.

import random
import /crew { Aim, Crew, Models, MoveTime, View }
import /cuts
import /show { Shot, Show, Span }
import /studio { duo, line, mina, span, yuna }
import /wishes { Wishes }

type GlimpseCrew { glimpse: Span, otherwise: View = :blocked }

GlimpseCrew is Crew {
  fn view(self, _models: Models, aim: Aim) -> View {
    is_seen = aim.framing == mina or @glimpse.start <= aim.beat < @glimpse.end
    if is_seen { :clear(70) } else { @otherwise }
  }

  fn move_time(self, _models: Models, _from: Aim, _to: Aim) -> MoveTime { 0s }
}

fn solo(beats: Size, cameras: Size) -> Show {
  var show = Show { ..duo(beats, cameras), lines: [line(mina, 0, beats)] }
  show.beat_times = List.filled_by(beats + 1, beat => beat * 480ms)
  for edit camera in show.cameras { camera.framings.truncate(2) }
  show
}

fn beats_of_yuna(shots: [Shot]) -> Int {
  shots.filter(shot => shot.framing == yuna).sum(shot => shot.beats.length())
}

test "a member is shown whether they're visible early, midway or late" {
  with Crew = GlimpseCrew { glimpse: each(span(0, 100), span(60, 160), span(300, 400)) } {
    planned = cuts.plan(solo(400, 3), Wishes {})
    expect beats_of_yuna(planned.shots) == 12
    expect planned.unmet.all(wish => wish.kind is not :attention and wish.kind is not :clear_view)
  }
}

// Each beat of Yuna earns 120 points and loses the singer's 60. Outside her glimpse, a picture of
// quality 5 would lose more than it earns.
test "a member gets all the attention that their chances allow, wherever those fall" (seed: u32) {
  var rng = random.new(seed)
  (beats, length) = (60 + rng.below(100), 4 + rng.below(30))

  // The glimpse is at an end of the song, or leaves room for a shot on each side.
  start = [0, beats - length, 2 + rng.below(beats - length - 3)][min(rng.below(5), 2)]
  glimpse = span(start, start + length)
  otherwise: View = if rng.below(2) == 0 { :blocked } else { :clear(5) }
  with Crew = GlimpseCrew { glimpse, otherwise } {
    shots = cuts.plan(solo(beats, 2 + rng.below(2)), Wishes {}).shots
    expect shots.filter(shot => shot.framing == yuna).sum(shot => shot.beats.overlap(glimpse))
      >= min(length, 12)
  }
}
