// The rules that every plan obeys. Each is stated once in the spec's terms, for claims, and then
// tested by `are_obeyed`, which is proved to accept just the lists that obey them all.

import ./crew { Aim, Crew }
import ./show { Shot, Show }

// The shots are in the order that they air, inside the song, and use framings that exist.
pub spec fn is_running_list(show: Show, shots: [Shot]) -> Bool {
  (every at in 1..shots.size { shots[at - 1].beats.end == shots[at].beats.start })
    and every shot in shots { is_possible(show, shot) }
}

pub spec fn is_possible(show: Show, shot: Shot) -> Bool {
  shot.beats.start < shot.beats.end < show.beat_times.size
    and shot.camera < show.cameras.size
    and shot.framing < show.cameras[shot.camera].framings.size
}

pub spec fn times_covered(shots: [Shot], beat: Int) -> Int {
  shots.count(shot => shot.beats.start <= beat < shot.beats.end)
}

pub spec fn covers_every_beat_once(show: Show, shots: [Shot]) -> Bool {
  every beat in 0..show.beat_times.size - 1 { times_covered(shots, beat) == 1 }
}

pub spec fn has_no_short_shot(show: Show, shots: [Shot]) -> Bool {
  every shot in shots { shot.beats.end - shot.beats.start >= show.min_shot }
}

pub spec fn keeps_pins(show: Show, shots: [Shot]) -> Bool {
  every pin in show.pins { shots.has(pin) }
}

pub spec fn is_next_on_camera(shots: [Shot], earlier: Int, later: Int) -> Bool {
  0 <= earlier < later < shots.size
    and shots[earlier].camera == shots[later].camera
    and every between in earlier + 1..later { shots[between].camera != shots[later].camera }
}

pub spec fn has_time_between(show: Show, earlier: Shot, later: Shot) -> Bool {
  (off_air, on_air) = (earlier.beats.end, later.beats.start)
  if not 1 <= off_air <= on_air < show.beat_times.size { return false }
  from = Aim { camera: earlier.camera, framing: earlier.framing, beat: off_air - 1 }
  to = Aim { camera: later.camera, framing: later.framing, beat: on_air }
  ready = show.beat_times[off_air].micros() + Crew.move_time(show.models, from, to).micros()
  ready <= show.beat_times[on_air].micros()
}

pub spec fn lets_cameras_reposition(show: Show, shots: [Shot]) -> Bool {
  every later in 0..shots.size {
    every earlier in 0..later {
      if is_next_on_camera(shots, earlier, later) {
        has_time_between(show, shots[earlier], shots[later])
      }
    }
  }
}

pub spec fn is_plan(show: Show, shots: [Shot]) -> Bool {
  is_running_list(show, shots)
    and covers_every_beat_once(show, shots)
    and has_no_short_shot(show, shots)
    and keeps_pins(show, shots)
    and lets_cameras_reposition(show, shots)
}

pub spec fn has_no_plan(show: Show) -> Bool {
  opaque
  every shots: List<Shot> { not is_plan(show, shots) }
}

pub proof fn shots_are_in_order(show: Show, shots: [Shot]) {
  require is_running_list(show, shots)
  claim every later in 0..shots.size {
    every earlier in 0..later { shots[earlier].beats.end <= shots[later].beats.start }
  }
}

// What a camera has to do while it's off air between two of its shots.
pub data Move { needed: Duration, available: Duration }

pub fn Move.fits(self) -> Bool { @needed <= @available }

pub fn move_between(show: Show, earlier: Shot, later: Shot) -> Move {
  move_from(show, earlier.last_aim(), later.first_aim())
}

// The camera is on air throughout both aims' beats.
pub fn move_from(show: Show, from: Aim, to: Aim) -> Move {
  Move {
    needed: Crew.move_time(show.models, from, to),
    available: show.beat_times[to.beat] - show.beat_times[from.beat + 1],
  }
}

pub fn are_obeyed(show: Show, shots: [Shot]) -> Bool {
  claim if result { is_running_list(show, shots) }
  claim if result { covers_every_beat_once(show, shots) }
  claim if result { has_no_short_shot(show, shots) }
  claim if result { keeps_pins(show, shots) }
  claim if result { lets_cameras_reposition(show, shots) }
  claim if show.beat_times.size > 0 and is_plan(show, shots) { result }

  shots.all(shot => show.has_beats(shot.beats) and show.has_framing(shot))
    and fills_song(show, shots)
    and shots.all(shot => shot.beats.length() >= show.min_shot)
    and show.pins.all(pin => shots.has(pin))
    and all_moves_fit(show, shots)
}

fn fills_song(show: Show, shots: [Shot]) -> Bool {
  claim if result { covers_every_beat_once(show, shots) }
  claim if result {
    every at in 1..shots.size { shots[at - 1].beats.end == shots[at].beats.start }
  }

  claim if show.beat_times.size > 0
      and is_running_list(show, shots)
      and covers_every_beat_once(show, shots) {
    result
  }

  var covered = 0
  for at, shot in shots {
    invariant covered == if at == 0 { 0 } else { shots[at - 1].beats.end }
    invariant every beat in 0..show.beat_count() {
      times_covered(shots[..at], beat) == if beat < covered { 1 } else { 0 }
    }

    if shot.beats.start != covered or shot.beats.end <= covered { return false }
    covered = shot.beats.end
  }

  covered == show.beat_count()
}

fn all_moves_fit(show: Show, shots: [Shot]) -> Bool {
  claim if result { lets_cameras_reposition(show, shots) }
  claim if is_running_list(show, shots) and lets_cameras_reposition(show, shots) { result }

  for at in 0..shots.size {
    if not is_ready_for(show, shots, at) { return false }
  }

  true
}

fn is_ready_for(show: Show, shots: [Shot], at: Size) -> Bool {
  require at < shots.size
  claim if result {
    every earlier in 0..at {
      if is_next_on_camera(shots, earlier, at) { has_time_between(show, shots[earlier], shots[at]) }
    }
  }

  claim if is_running_list(show, shots) and lets_cameras_reposition(show, shots) { result }

  shot = shots[at]
  previous = shots[..at].last_where(other => other.camera == shot.camera) else return true
  previous.beats.end <= shot.beats.start and move_between(show, previous, shot).fits()
}
