// Terms and lemmas about lists of shots that obey the rules. Only proofs use them.

import ../mistakes
import ../rules
import ../show { Shot, Show }

pub spec fn end_of(shots: [Shot]) -> Int { shots.last()?.beats.end else 0 }

// The shots obey every rule as far as they go.
pub spec fn is_start(show: Show, shots: [Shot]) -> Bool {
  opaque
  (shots.size == 0 or shots[0].beats.start == 0)
    and rules.is_running_list(show, shots)
    and rules.has_no_short_shot(show, shots)
    and rules.lets_cameras_reposition(show, shots)
    and every pin in show.pins {
      if pin.beats.start < end_of(shots) { shots.has(pin) }
    }
}

pub spec fn is_ready_after(show: Show, shots: [Shot], next: Shot) -> Bool {
  latest = shots.last_where(shot => shot.camera == next.camera) else return true
  rules.has_time_between(show, latest, next)
}

// The shot obeys the rules that don't depend on the other shots.
pub spec fn is_allowed(show: Show, shot: Shot) -> Bool {
  rules.is_possible(show, shot)
    and shot.beats.end - shot.beats.start >= show.min_shot
    and every pin in show.pins {
      pin == shot or pin.beats.end <= shot.beats.start or shot.beats.end <= pin.beats.start
    }
}

pub spec fn can_follow(show: Show, shots: [Shot], next: Shot) -> Bool {
  is_start(show, shots)
    and next.beats.start == end_of(shots)
    and is_allowed(show, next)
    and is_ready_after(show, shots, next)
}

pub proof fn start_has_no_later_shot(show: Show, shots: [Shot]) {
  require is_start(show, shots)
  claim every shot in shots { 1 <= shot.beats.end <= end_of(shots) < show.beat_times.size }
}

pub proof fn one_more_shot(show: Show, shots: [Shot], next: Shot) {
  require mistakes.is_plannable(show)
  require can_follow(show, shots, next)
  claim is_start(show, shots + [next])
}

pub proof fn whole_start_is_plan(show: Show, shots: [Shot]) {
  require mistakes.is_plannable(show)
  require is_start(show, shots), end_of(shots) == show.beat_times.size - 1
  claim rules.is_plan(show, shots)

  covers_up_to_end(show, shots)
}

pub proof fn plan_is_whole(show: Show, shots: [Shot]) {
  require rules.is_running_list(show, shots), rules.covers_every_beat_once(show, shots)
  require show.beat_times.size >= 2
  claim shots.size > 0 and shots[0].beats.start == 0 and end_of(shots) == show.beat_times.size - 1
}

proof fn covers_up_to_end(show: Show, shots: [Shot]) {
  require rules.is_running_list(show, shots), shots.size == 0 or shots[0].beats.start == 0
  claim every beat in 0..show.beat_times.size - 1 {
    rules.times_covered(shots, beat) == if beat < end_of(shots) { 1 } else { 0 }
  }

  if shots.size > 0 { covers_up_to_end(show, shots[..shots.size - 1]) }
}

// Some plan for the show has this shot.
pub spec fn can_air(show: Show, shot: Shot) -> Bool {
  opaque
  any shots: List<Shot> { rules.is_plan(show, shots) and shots.has(shot) }
}

pub proof fn aired_shot_is_allowed(show: Show, shot: Shot) {
  about can_air(show, shot)
  claim if can_air(show, shot) { is_allowed(show, shot) }
}

pub proof fn pins_can_air(show: Show) {
  claim rules.has_no_plan(show) or every pin in show.pins { can_air(show, pin) }
}

pub proof fn beat_can_air(show: Show, beat: Size) {
  require beat < show.beat_times.size - 1
  claim rules.has_no_plan(show) or any shot: Shot {
    can_air(show, shot) and shot.beats.start <= beat < shot.beats.end
  }

  prove every shots: List<Shot> {
    if rules.is_plan(show, shots) {
      any shot in shots {
        can_air(show, shot) and shot.beats.start <= beat < shot.beats.end
      }
    }
  } by {
    prove rules.times_covered(shots, beat) == 1
  }
}

pub spec fn can_cut_at(show: Show, beat: Int) -> Bool {
  any shot: Shot { can_air(show, shot) and shot.beats.end == beat }
}

pub proof fn has_shot_before(show: Show, shot: Shot) {
  require can_air(show, shot), shot.beats.start > 0
  claim can_cut_at(show, shot.beats.start)

  prove every shots: List<Shot> {
    if rules.is_plan(show, shots) and shots.has(shot) {
      any before in shots {
        can_air(show, before) and before.beats.end == shot.beats.start
      }
    }
  }
}

// A shot after its camera's pin is reached from the pin, or from a shot between them.
pub proof fn has_earlier_stop(show: Show, pin: Shot, shot: Shot) {
  require show.pins.has(pin), can_air(show, shot)
  require pin.camera == shot.camera, pin.beats.end <= shot.beats.start
  claim any stop: Shot {
    is_stop_between(show, pin, stop, shot) and rules.has_time_between(show, stop, shot)
  }

  prove every shots: List<Shot> {
    if rules.is_plan(show, shots) and shots.has(shot) {
      any stop: Shot {
        is_stop_between(show, pin, stop, shot) and rules.has_time_between(show, stop, shot)
      }
    }
  } by {
    rules.shots_are_in_order(show, shots)
    if shots.find(shot) is some(at)
        and shots[..at].last_where(other => other.camera == shot.camera) is some(stop) {
      prove is_stop_between(show, pin, stop, shot)
    }
  }
}

// A shot before its camera's pin leads to the pin, or to a shot between them.
pub proof fn has_later_stop(show: Show, pin: Shot, shot: Shot) {
  require show.pins.has(pin), can_air(show, shot)
  require pin.camera == shot.camera, shot.beats.end <= pin.beats.start
  claim any stop: Shot {
    is_stop_between(show, shot, stop, pin) and rules.has_time_between(show, shot, stop)
  }

  unfold can_air(show, shot)
  prove every shots: List<Shot> {
    if rules.is_plan(show, shots) and shots.has(shot) {
      any stop: Shot {
        is_stop_between(show, shot, stop, pin) and rules.has_time_between(show, shot, stop)
      }
    }
  } by {
    rules.shots_are_in_order(show, shots)
    if shots.find(shot) is some(at)
        and shots[at + 1..].first_where(other => other.camera == shot.camera) is some(stop) {
      prove is_stop_between(show, shot, stop, pin)
      prove rules.has_time_between(show, shot, stop)
    }
  }
}

// The stop is one of these two shots of a camera, or another that it could take between them.
pub spec fn is_stop_between(show: Show, first: Shot, stop: Shot, last: Shot) -> Bool {
  can_air(show, stop)
    and stop.camera == first.camera
    and (stop == first or first.beats.end <= stop.beats.start)
    and (stop == last or stop.beats.end <= last.beats.start)
}
