// A tidy plan only cuts to the same picture beside a pin, and has no cut before its first pin. A
// probe tries no others, and these lemmas show that it loses nothing by that. Nor does a search,
// which tries more. Only proofs use them.

import ../mistakes
import ../rules
import ../show { Shot, Show, Span }
import ./sequences { end_of }

// These shots could be one, since no pin needs the cut between them. A camera's first shot needs no
// time to reposition, so the song's second shot could just as well start it.
pub spec fn is_needless_cut(show: Show, before: Shot, after: Shot) -> Bool {
  (before.looks_like(after) or before.beats.start == 0)
    and not show.pins.has(before)
    and not show.pins.has(after)
}

spec fn is_tidy_plan(show: Show, shots: [Shot]) -> Bool {
  rules.is_plan(show, shots)
    and every at in 1..shots.size { not is_needless_cut(show, shots[at - 1], shots[at]) }
}

// Some tidy plan begins with these shots.
pub spec fn is_viable(show: Show, start: [Shot]) -> Bool {
  opaque
  any shots: List<Shot> { is_tidy_plan(show, shots) and start.is_prefix_of(shots) }
}

pub spec fn can_end_at(show: Show, end: Int) -> Bool {
  any start: List<Shot> { is_viable(show, start) and end_of(start) == end }
}

// If there's any plan, a viable start reaches the end of each pin and of the song.
pub proof fn passes_every_pin(show: Show, end: Size) {
  require mistakes.is_plannable(show)
  require end == show.beat_count() or any pin in show.pins { pin.beats.end == end }
  claim rules.has_no_plan(show) or can_end_at(show, end)

  prove every shots: List<Shot> {
    if rules.is_plan(show, shots) { has_tidy_plan(show) }
  } by {
    tidy_up(show, shots)
  }

  prove every shots: List<Shot> {
    if is_tidy_plan(show, shots) { can_end_at(show, end) }
  } by {
    sequences.plan_is_whole(show, shots)
    if shots.find_where(shot => shot.beats.end == end) is some(at) {
      prove is_viable(show, shots[..at + 1]) and end_of(shots[..at + 1]) == end
    }
  }
}

// The start is a shorter one that's viable, and then a shot that the search would let follow it.
pub spec fn has_good_last_step(show: Show, start: [Shot]) -> Bool {
  last = start.last() else return true
  earlier = start[..start.size - 1]
  is_viable(show, earlier)
    and end_of(earlier) == last.beats.start
    and sequences.can_air(show, last)
    and sequences.is_ready_after(show, earlier, last)
    and not (earlier.last() is some(before) and is_needless_cut(show, before, last))
}

pub proof fn last_steps(show: Show) {
  require mistakes.is_plannable(show)
  claim every start: List<Shot> {
    if is_viable(show, start) { has_good_last_step(show, start) }
  }
}

// A viable start that ends before any pin begins is a single shot.
pub proof fn lead_in_is_one_shot(show: Show, end: Size) {
  require mistakes.is_plannable(show), end > 0
  require every pin in show.pins { end <= pin.beats.start }
  claim every start: List<Shot> {
    if is_viable(show, start) and end_of(start) == end {
      start.size == 1 and start[0].beats.start == 0
    }
  } by {
    prove every shots: List<Shot> {
      if is_tidy_plan(show, shots) and start.is_prefix_of(shots) {
        start.size == 1 and start[0].beats.start == 0
      }
    } by {
      sequences.plan_is_whole(show, shots)
      rules.shots_are_in_order(show, shots)
    }
  }
}

spec fn has_tidy_plan(show: Show) -> Bool {
  any shots: List<Shot> { is_tidy_plan(show, shots) }
}

proof fn tidy_up(show: Show, shots: List<Shot>) {
  require mistakes.is_plannable(show), rules.is_plan(show, shots), shots.size <= 1 << 48
  decreases shots.size
  claim has_tidy_plan(show)

  prove every at in 1..shots.size {
    if is_needless_cut(show, shots[at - 1], shots[at]) { has_tidy_plan(show) }
  } by {
    joining_keeps_rules(show, shots, at)
    tidy_up(show, joined_at(shots, at))
  }
}

// Leaves out the cut before a shot.
spec fn joined_at(shots: [Shot], at: Int) -> [Shot] {
  opaque

  require 1 <= at < shots.size
  claim result.size == shots.size - 1
  claim every k in 0..at - 1 { result[k] == shots[k] }
  claim result[at - 1] == joined(shots[at - 1], shots[at])
  claim every k in at..result.size { result[k] == shots[k + 1] }

  shots[..at - 1] + [joined(shots[at - 1], shots[at])] + shots[at + 1..]
}

spec fn joined(before: Shot, after: Shot) -> Shot {
  Shot { ..after, beats: Span { start: before.beats.start, end: after.beats.end } }
}

proof fn joining_keeps_rules(show: Show, shots: [Shot], at: Int) {
  require mistakes.is_plannable(show), rules.is_plan(show, shots)
  require 1 <= at < shots.size, is_needless_cut(show, shots[at - 1], shots[at])
  claim rules.is_plan(show, joined_at(shots, at))

  fewer = joined_at(shots, at)
  prove every later in 0..fewer.size {
    every earlier in 0..later {
      if rules.is_next_on_camera(fewer, earlier, later) {
        rules.has_time_between(show, fewer[earlier], fewer[later])
      }
    }
  } by {
    joining_keeps_neighbors(shots, at, earlier, later)
  }
}

proof fn joining_keeps_neighbors(shots: [Shot], at: Int, earlier: Int, later: Int) {
  require 1 <= at < shots.size, at == 1 or shots[at - 1].camera == shots[at].camera
  require rules.is_next_on_camera(joined_at(shots, at), earlier, later)
  claim rules.is_next_on_camera(shots, earlier + Int(earlier >= at - 1), later + Int(later >= at))
}
