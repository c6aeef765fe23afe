// Mina sings the whole song, and Yuna can only be seen well for a part of it.

import /crew { Aim, Crew, Models, MoveTime, View }
import /cuts
import /show { Shot, Show, Span }
import /studio { duo, line, mina, span, yuna }
import /wishes { Wishes }

type GlimpseCrew { glimpse: Span, otherwise: View = :blocked }

GlimpseCrew is Crew {
  fn view(self, _models: Models, aim: Aim) -> View {
    is_seen = aim.framing == mina or @glimpse.start <= aim.beat < @glimpse.end
    if is_seen { :clear(70) } else { @otherwise }
  }

  fn move_time(self, _models: Models, _from: Aim, _to: Aim) -> MoveTime { 0s }
}

fn solo(beats: Size, cameras: Size) -> Show {
  var show = Show { ..duo(beats, cameras), lines: [line(mina, 0, beats)] }
  show.beat_times = List.filled_by(beats + 1, beat => beat * 480ms)
  for edit camera in show.cameras { camera.framings.truncate(2) }
  show
}

fn beats_of_yuna(shots: [Shot]) -> Int {
  shots.filter(shot => shot.framing == yuna).sum(shot => shot.beats.length())
}

test "a member is shown whether they're visible early, midway or late" {
  with Crew = GlimpseCrew { glimpse: each(span(0, 100), span(60, 160), span(300, 400)) } {
    planned = cuts.plan(solo(400, 3), Wishes {})
    expect beats_of_yuna(planned.shots) == 12
    expect planned.unmet.all(wish => wish.kind is not :attention and wish.kind is not :clear_view)
  }
}
