// The terms in which the search is proved to keep only drafts that obey the rules, and to keep all
// that could lead to a plan until it prunes.

part of search

// Each draft obeys the rules so far, and ends at this beat.
spec fn are_sound(best: [Ranked], show: Show, end: Int) -> Bool {
  every ranked in best {
    sequences.is_start(show, ranked.draft.list()) and sequences.end_of(ranked.draft.list()) == end
  }
}

// The shots before it obey the rules, its camera is ready, and the gap has room for it.
spec fn Cut.is_sound(self, show: Show, angle: Angle, gap: Span) -> Bool {
  sequences.is_start(show, @before.list())
    and sequences.end_of(@before.list()) == @start
    and gap.start <= @start <= gap.end - show.min_shot
    and sequences.is_ready_after(show, @before.list(), angle.shot(@until(gap.end)))
}

spec fn all_are_sound(cuts: [List<Cut>], show: Show, angles: [Angle], gap: Span) -> Bool {
  cuts.size == angles.size and every at, angle in angles {
    every cut in cuts[at] { cut.is_sound(show, angle, gap) }
  }
}

spec fn has_empty_draft(best: [Ranked]) -> Bool { best.size > 0 and best[0].draft.list().size == 0 }

spec fn is_among(cut: Cut, cuts: [Cut]) -> Bool {
  any other in cuts { identical(other, cut) }
}

// Every viable start that ends at this beat is among the drafts.
spec fn are_complete(best: [Ranked], show: Show, end: Int) -> Bool {
  every start: List<Shot> {
    if tidy.is_viable(show, start) and sequences.end_of(start) == end { has_draft(best, start) }
  }
}

// The same, for the starts whose last shot is on this angle.
spec fn are_complete_for(angle: Angle, best: [Ranked], show: Show, end: Int) -> Bool {
  every start: List<Shot> {
    if tidy.is_viable(show, start)
        and start.last() is some(last)
        and angle.has(last)
        and last.beats.end == end {
      has_draft(best, start)
    }
  }
}

spec fn has_draft(best: [Ranked], shots: [Shot]) -> Bool {
  any ranked in best { ranked.draft.list() == shots }
}

// Every viable start whose last shot is on this angle, and begins at this beat, has its cut.
spec fn has_cuts_at(beat: Int, cuts: [Cut], show: Show, angle: Angle) -> Bool {
  every start: List<Shot> {
    if tidy.is_viable(show, start)
        and start.last() is some(last)
        and angle.has(last)
        and last.beats.start == beat {
      has_cut(cuts, start[..start.size - 1], beat)
    }
  }
}

// The same, for each of the gap's beats before `end` that leaves room for a shot.
spec fn has_all_cuts(cuts: [Cut], show: Show, angle: Angle, gap: Span, end: Int) -> Bool {
  every start: List<Shot> {
    if tidy.is_viable(show, start)
        and start.last() is some(last)
        and angle.has(last)
        and gap.start <= last.beats.start < min(end, gap.end - show.min_shot + 1) {
      has_cut(cuts, start[..start.size - 1], last.beats.start)
    }
  }
}

spec fn has_cut(cuts: [Cut], before: [Shot], start: Int) -> Bool {
  any cut in cuts { cut.start == start and cut.before.list() == before }
}

spec fn may_cut_to(shot: Shot, before: [Shot], show: Show, gap: Span) -> Bool {
  is_repeat = before.last() is some(last) and last.looks_like(shot)
  sequences.is_ready_after(show, before, shot) and (shot.beats.start == gap.start or not is_repeat)
}

proof fn angles_are_enough(angles: [Angle], best: [Ranked], show: Show, end: Int) {
  require mistakes.is_plannable(show), scores.are_angles_of(angles, show), end > 0
  claim if every angle in angles { are_complete_for(angle, best, show, end) } {
    are_complete(best, show, end)
  }

  prove every start: List<Shot> {
    if tidy.is_viable(show, start) and start.size > 0 {
      any angle in angles { angle.has(start[start.size - 1]) }
    }
  } by {
    scores.shot_has_angle(angles, show, start[start.size - 1])
  }
}

// Each draft whose camera is ready has been followed by the pin.
spec fn go_on_to(pin: Shot, best: [Ranked], pinned: [Ranked], show: Show) -> Bool {
  every ranked in best {
    shots = ranked.draft.list()
    if sequences.is_ready_after(show, shots, pin) { has_draft(pinned, shots + [pin]) }
  }
}

proof fn pin_is_enough(pin: Shot, best: [Ranked], pinned: [Ranked], show: Show) {
  require mistakes.is_plannable(show), show.pins.has(pin)
  claim if are_complete(best, show, pin.beats.start) and go_on_to(pin, best, pinned, show) {
    are_complete(pinned, show, pin.beats.end)
  }

  tidy.last_steps(show)
}
