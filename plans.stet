// Terms and lemmas about lists of shots that obey the rules. Only proofs use them.

import ./mistakes
import ./rules
import ./show { Shot, Show }

pub spec fn end_of(shots: [Shot]) -> Int { shots.last()?.beats.end else 0 }

// The shots obey every rule as far as they go.
pub spec fn is_start(show: Show, shots: [Shot]) -> Bool {
  opaque
  (shots.size == 0 or shots[0].beats.start == 0)
    and rules.is_running_list(show, shots)
    and rules.has_no_short_shot(show, shots)
    and rules.lets_cameras_reposition(show, shots)
    and every pin in show.pins {
      if pin.beats.start < end_of(shots) { shots.has(pin) }
    }
}

pub spec fn is_ready_after(show: Show, shots: [Shot], next: Shot) -> Bool {
  latest = shots.last_where(shot => shot.camera == next.camera) else return true
  rules.has_time_between(show, latest, next)
}

// The shot obeys the rules that don't depend on the other shots.
pub spec fn is_allowed(show: Show, shot: Shot) -> Bool {
  rules.is_possible(show, shot)
    and shot.beats.end - shot.beats.start >= show.min_shot
    and every pin in show.pins {
      pin == shot or pin.beats.end <= shot.beats.start or shot.beats.end <= pin.beats.start
    }
}

pub spec fn can_follow(show: Show, shots: [Shot], next: Shot) -> Bool {
  is_start(show, shots)
    and next.beats.start == end_of(shots)
    and is_allowed(show, next)
    and is_ready_after(show, shots, next)
}

pub proof fn start_has_no_later_shot(show: Show, shots: [Shot]) {
  require is_start(show, shots)
  claim every shot in shots { 1 <= shot.beats.end <= end_of(shots) < show.beat_times.size }

  unfold is_start(show, shots)
  rules.shots_are_in_order(show, shots)
}

pub proof fn one_more_shot(show: Show, shots: [Shot], next: Shot) {
  require mistakes.is_plannable(show)
  require can_follow(show, shots, next)
  claim is_start(show, shots + [next])

  unfold is_start(show, shots)
  unfold is_start(show, shots + [next])
}

pub proof fn whole_start_is_plan(show: Show, shots: [Shot]) {
  require mistakes.is_plannable(show)
  require is_start(show, shots), end_of(shots) == show.beat_times.size - 1
  claim rules.is_plan(show, shots)

  unfold is_start(show, shots)
  covers_up_to_end(show, shots)
}

proof fn covers_up_to_end(show: Show, shots: [Shot]) {
  require rules.is_running_list(show, shots), shots.size == 0 or shots[0].beats.start == 0
  claim every beat in 0..show.beat_times.size - 1 {
    rules.times_covered(shots, beat) == if beat < end_of(shots) { 1 } else { 0 }
  }

  if shots.size > 0 { covers_up_to_end(show, shots[..shots.size - 1]) }
}
