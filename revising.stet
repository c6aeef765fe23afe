// Chooses a revision's shots. The search may miss the best, or find nothing, so what's certain
// about a revision is decided here.

import ./baseline { Baseline, is_change, is_unbroken }
import ./crew { Crew }
import ./drafts
import ./pins
import ./rules
import ./search { Effort, Unfilled }
import ./show { Shot, Show, Span }
import ./wishes { Wishes }

// The shots are no worse than the earlier ones by blocked beats, then repeats, then changed beats.
// If nothing is opened they're the very same, unless they're better by one of the first two.
pub spec fn are_no_worse(shots: [Shot], earlier: [Shot], opened: [Span], show: Show) -> Bool {
  (blocked, blocked_before) = (blocked_beats(shots, show), blocked_beats(earlier, show))
  if blocked != blocked_before { return blocked < blocked_before }
  if repeats_in(shots) != repeats_in(earlier) { return repeats_in(shots) < repeats_in(earlier) }
  if opened.size == 0 { shots == earlier } else { change_no_beat(shots, earlier, opened) }
}

// The blocked beats, the repeats and the changed beats. Fewer are better, in that order.
pub spec fn flaws_in(
  shots: [Shot],
  earlier: [Shot],
  opened: [Span],
  show: Show,
) -> (Int, Int, Int) {
  changed = shots.sum(shot => changed_until(shot.beats.end, shot, earlier, opened))
  (blocked_beats(shots, show), repeats_in(shots), changed)
}

spec fn changed_until(end: Int, shot: Shot, earlier: [Shot], opened: [Span]) -> Int {
  range_list(shot.beats.start, end)
    .count(beat => Size.of(beat) is some(at) and is_change(shot.aim_at(at), earlier, opened))
}

spec fn blocked_beats(shots: [Shot], show: Show) -> Int {
  shots.sum(shot => blocked_until(shot.beats.end, shot, show))
}

spec fn blocked_until(end: Int, shot: Shot, show: Show) -> Int {
  range_list(shot.beats.start, end).count(
    beat => Size.of(beat) is some(at) and Crew.view(show.models, shot.aim_at(at)) is :blocked
  )
}

spec fn repeats_in(shots: [Shot]) -> Int {
  if shots.size < 2 { return 0 }
  rest = shots[..shots.size - 1]
  repeats_in(rest) + Int(shots[rest.size].looks_like(rest[rest.size - 1]))
}

spec fn change_no_beat(shots: [Shot], earlier: [Shot], opened: [Span]) -> Bool {
  every shot in shots {
    every beat in shot.beats.start..shot.beats.end {
      not is_change(shot.aim_at(beat), earlier, opened)
    }
  }
}

pub fn best_shots(
  show: Show,
  wishes: Wishes,
  ordered_pins: [Shot],
  effort: Effort,
  earlier: [Shot],
  opened: [Span],
) -> List<Shot> fails Unfilled {
  proved require search.is_searchable(show, ordered_pins) and is_unbroken(earlier)
  claim if rules.is_plan(show, earlier) { succeeds and are_no_worse(result, earlier, opened, show) }
  claim if succeeds { rules.is_plan(show, result) }
  claim if fails Unfilled(unfilled) { pins.is_gap(show, unfilled.beats) }
  claim if fails Unfilled(unfilled) and unfilled.is_certain { rules.has_no_plan(show) }
  claim if pins.is_unconstrained(show) { succeeds }

  baseline = Baseline(earlier, opened)
  can_stay = rules.are_obeyed(show, earlier)
  found = search.best_shots(show, wishes, ordered_pins, effort, baseline) catch _ {
    if can_stay { return earlier }

    // Keeping to the earlier shots can lead into a dead end that a first plan would avoid.
    return search.best_shots(show, wishes, ordered_pins, effort)
  }

  if not can_stay { return found }
  proof rules.shots_are_in_order(show, earlier)
  (after, before) = (flaws_of(found, show, baseline), flaws_of(earlier, show, baseline))

  // Only opened beats may be replanned just for points.
  is_better = after < before
    or (after == before
      and not opened.is_empty()
      and drafts.points_of(found, show, wishes) > drafts.points_of(earlier, show, wishes))

  if is_better { found } else { earlier }
}

// Counts the blocked beats, the repeats and the changed beats.
fn flaws_of(shots: [Shot], show: Show, baseline: Baseline) -> (Int, Int, Int) {
  claim result.0 == blocked_beats(shots, show) and result.1 == repeats_in(shots) and result.2 >= 0
  claim (result.2 == 0) == baseline.is_kept_by(shots)

  var blocked = 0, repeats = 0, changed = 0
  for at, shot in shots {
    invariant blocked == blocked_beats(shots[..at], show) and repeats == repeats_in(shots[..at])

    for beat in shot.beats.start..shot.beats.end {
      invariant blocked == blocked_beats(shots[..at], show) + blocked_until(beat, shot, show)

      if Crew.view(show.models, shot.aim_at(beat)) is :blocked { blocked += 1 }
    }

    if at > 0 and shot.looks_like(shots[at - 1]) { repeats += 1 }
    changed += baseline.beats_changed_by(shot)
  }

  (blocked, repeats, changed)
}
