// Chooses a revision's shots. The search may miss the best, or find nothing, so what's certain
// about a revision is decided here.

import ./baseline { Baseline }
import ./crew { Crew }
import ./drafts
import ./pins
import ./rules
import ./search { Effort, Unfilled }
import ./show { Shot, Show, Span }
import ./wishes { Wishes }

pub fn best_shots(
  show: Show,
  wishes: Wishes,
  ordered_pins: [Shot],
  effort: Effort,
  earlier: [Shot],
  opened: [Span],
) -> List<Shot> fails Unfilled {
  proved require search.is_searchable(show, ordered_pins)
  claim if succeeds { rules.is_plan(show, result) }
  claim if fails Unfilled(unfilled) { pins.is_gap(show, unfilled.beats) }
  claim if fails Unfilled(unfilled) and unfilled.is_certain { rules.has_no_plan(show) }
  claim if pins.is_unconstrained(show) { succeeds }

  baseline = Baseline(earlier, opened)
  can_stay = rules.are_obeyed(show, earlier)
  found = search.best_shots(show, wishes, ordered_pins, effort, baseline) catch _ {
    if can_stay { return earlier }

    // Keeping to the earlier shots can lead into a dead end that a first plan would avoid.
    return search.best_shots(show, wishes, ordered_pins, effort)
  }

  if not can_stay { return found }
  (after, before) = (flaws_of(found, show, baseline), flaws_of(earlier, show, baseline))

  // Only opened beats may be replanned just for points.
  is_better = after < before
    or (after == before
      and not opened.is_empty()
      and drafts.points_of(found, show, wishes) > drafts.points_of(earlier, show, wishes))

  if is_better { found } else { earlier }
}

// Counts the blocked beats, the repeats and the changed beats.
fn flaws_of(shots: [Shot], show: Show, baseline: Baseline) -> (Int, Int, Int) {
  var blocked = 0, repeats = 0, changed = 0
  for at, shot in shots {
    for beat in shot.beats.start..shot.beats.end {
      if Crew.view(show.models, shot.aim_at(beat)) is :blocked { blocked += 1 }
    }

    if at > 0 and shot.looks_like(shots[at - 1]) { repeats += 1 }
    changed += baseline.beats_changed_by(shot)
  }

  (blocked, repeats, changed)
}
