// A small show and a fake of the crew's tool, which the tests share.

import ./crew { Aim, Crew, Models, MoveTime, Quality, View }
import ./show { Camera, Framing, Line, Shot, Show, Span }

// Each camera in `duo` has these framings. A close-up has the same number as its member.
pub const mina = 0
pub const yuna = 1
pub const wide = 2

pub fn span(start: Size, end: Size) -> Span { Span { start, end } }

pub fn line(member: Size, start: Size, end: Size) -> Line {
  Line { member, beats: span(start, end) }
}

pub fn shot(camera: Size, framing: Size, start: Size, end: Size) -> Shot {
  Shot { camera, framing, beats: span(start, end) }
}

// Two members, with a beat every half second, and shots of at least two beats.
pub fn duo(beats: Size, cameras: Size) -> Show {
  camera = Camera {
    framings: [
      Framing { features: [mina] },
      Framing { features: [yuna] },
      Framing { is_wide: true },
    ],
  }

  Show {
    beat_times: List.filled_by(beats + 1, beat => beat * 500ms),
    member_count: 2,
    cameras: List.filled(cameras, camera),
    min_shot: 2,
    models: Models(0),
  }
}
