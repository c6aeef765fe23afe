// Refuses a show that contradicts itself, so that the other modules can rely on its positions.

import ./show { Show }

pub data FramingId { camera: Size, framing: Size }

// Each number is the position of the item that's wrong, in its own list.
pub type Mistake =
  | no_beats
  | beat_time(Size)
  | no_framings
  | framing(FramingId)
  | line(Size)
  | key_move(Size)
  | pin(Size)
  | zero_min_shot

Mistake is Shown {
  fn text(self) -> Text {
    match self {
      :no_beats => "the song has no beats"
      :beat_time(at) => "beat time {at} is negative, or isn't later than the one before"
      :no_framings => "no camera has a framing"
      :framing(id) =>
        "framing {id.framing} of camera {id.camera} features an unknown member, or one twice"
      :line(at) => "line {at} has an unknown singer, has no beats or runs past the song"
      :key_move(at) => "key move {at} has no beats or runs past the song"
      :pin(at) => "pin {at} has an unknown camera or framing, has no beats or runs past the song"
      :zero_min_shot => "the minimum shot has to be at least one beat"
    }
  }
}

pub fn check(show: Show) fails Mistake {
  if show.beat_count() < 1 { fail :no_beats }
  for at, time in show.beat_times {
    if time < 0s or (at > 0 and time <= show.beat_times[at - 1]) { fail :beat_time(at) }
  }

  check_cameras(show)
  for at, line in show.lines {
    if line.member >= show.member_count or not show.has_beats(line.beats) { fail :line(at) }
  }

  for at, beats in show.key_moves {
    if not show.has_beats(beats) { fail :key_move(at) }
  }

  for at, pin in show.pins {
    if not show.has_framing(pin) or not show.has_beats(pin.beats) { fail :pin(at) }
  }

  if show.min_shot == 0 { fail :zero_min_shot }
}

fn check_cameras(show: Show) fails Mistake {
  if show.cameras.all(camera => camera.framings.is_empty()) { fail :no_framings }
  for camera in 0..show.cameras.size {
    for at, framing in show.cameras[camera].framings {
      members = framing.features
      has_repeat = Set.of(members).size < members.size
      if has_repeat or members.any(member => member >= show.member_count) {
        fail :framing(FramingId { camera, framing: at })
      }
    }
  }
}
