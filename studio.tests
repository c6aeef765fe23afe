// A small show and a fake of the crew's tool, which the tests share.

import ./cards { Cue, CueCard }
import ./crew { Aim, Crew, Models, MoveTime, Quality, View }
import ./paperwork { Plan }
import ./show { Camera, Framing, Line, Shot, Show, Span }

// Each camera in `duo` has these framings. A close-up has the same number as its member.
pub const mina = 0
pub const yuna = 1
pub const wide = 2

pub fn span(start: Size, end: Size) -> Span { Span { start, end } }

pub fn line(member: Size, start: Size, end: Size) -> Line {
  Line { member, beats: span(start, end) }
}

pub fn shot(camera: Size, framing: Size, start: Size, end: Size) -> Shot {
  Shot { camera, framing, beats: span(start, end) }
}

// A plan that has only its labeled shots and its retired labels.
pub fn listing(labeled: [(Text, Shot)], retired: List<Text> = []) -> Plan {
  Plan {
    shots: labeled.map(each => each.1),
    labels: labeled.map(each => each.0),
    retired,
    cards: [],
    unmet: [],
  }
}

// Adds cards for that many cameras, with a beat every half second and no moves.
pub fn with_cards(plan: Plan, cameras: Size) -> Plan {
  var cards = List.filled(cameras, CueCard { cues: [] })
  for number, shot in plan.shots {
    (label, on_air, off_air) =
      (plan.labels[number], shot.beats.start * 500ms, shot.beats.end * 500ms)
    cards[shot.camera].cues.push(Cue { number, label, shot, on_air, off_air, move: none })
  }

  Plan { ..plan, cards }
}

// Two members, with a beat every half second, and shots of at least two beats.
pub fn duo(beats: Size, cameras: Size) -> Show {
  camera = Camera {
    framings: [
      Framing { features: [mina] },
      Framing { features: [yuna] },
      Framing { is_wide: true },
    ],
  }

  Show {
    beat_times: List.filled_by(beats + 1, beat => beat * 500ms),
    member_count: 2,
    cameras: List.filled(cameras, camera),
    min_shot: 2,
    models: Models(0),
  }
}

// Every picture is of middling quality, and only a change of framing takes time.
pub data FakeCrew {
  reframe_time: MoveTime = 1s,
  // The exceptions, each of which is the view throughout one shot.
  views: List<(Shot, View)> = [],
}

pub FakeCrew is Crew {
  fn view(self, _models: Models, aim: Aim) -> View {
    for (shot, view) in @views {
      is_during = shot.beats.start <= aim.beat < shot.beats.end
      if is_during and shot.aim_at(aim.beat) == aim { return view }
    }

    :clear(50)
  }

  fn move_time(self, _models: Models, from: Aim, to: Aim) -> MoveTime {
    if from.framing == to.framing { 0s } else { @reframe_time }
  }
}
