// Chooses a revision's shots. The search may miss the best, or find nothing, so what's certain
// about a revision is decided here.

import ./baseline { Baseline, is_change, is_unbroken }
import ./crew { Crew }
import ./dead_ends
import ./drafts
import ./effort { Effort }
import ./mistakes
import ./pins
import ./planning
import ./rules
import ./search { DeadEnd }
import ./show { Shot, Show, Span }
import ./wishes { Wishes }

// The shots are no worse than the earlier ones by blocked beats, then repeats, then changed beats.
// If nothing is opened they're the very same, unless they're better by one of the first two.
pub spec fn are_no_worse(shots: [Shot], earlier: [Shot], opened: [Span], show: Show) -> Bool {
  (blocked, blocked_before) = (blocked_beats(shots, show), blocked_beats(earlier, show))
  if blocked != blocked_before { return blocked < blocked_before }
  if repeats_in(shots) != repeats_in(earlier) { return repeats_in(shots) < repeats_in(earlier) }
  if opened.size == 0 { shots == earlier } else { change_no_beat(shots, earlier, opened) }
}

// The shots have fewer flaws than the others, or the same flaws and more points.
pub spec fn outranks(
  shots: [Shot],
  other: [Shot],
  show: Show,
  wishes: Wishes,
  earlier: [Shot],
  opened: [Span],
) -> Bool {
  flaws = flaws_in(shots, earlier, opened, show)
  other_flaws = flaws_in(other, earlier, opened, show)
  if flaws != other_flaws { return flaws < other_flaws }
  drafts.points_of(shots, show, wishes) > drafts.points_of(other, show, wishes)
}

// The blocked beats, the repeats and the changed beats. Fewer are better, in that order.
spec fn flaws_in(shots: [Shot], earlier: [Shot], opened: [Span], show: Show) -> (Int, Int, Int) {
  changed = shots.sum(shot => changed_until(shot.beats.end, shot, earlier, opened))
  (blocked_beats(shots, show), repeats_in(shots), changed)
}

spec fn changed_until(end: Int, shot: Shot, earlier: [Shot], opened: [Span]) -> Int {
  range_list(shot.beats.start, end)
    .count(beat => Size.of(beat) is some(at) and is_change(shot.aim_at(at), earlier, opened))
}

spec fn blocked_beats(shots: [Shot], show: Show) -> Int {
  shots.sum(shot => blocked_until(shot.beats.end, shot, show))
}

spec fn blocked_until(end: Int, shot: Shot, show: Show) -> Int {
  range_list(shot.beats.start, end).count(
    beat => Size.of(beat) is some(at) and Crew.view(show.models, shot.aim_at(at)) is :blocked
  )
}

spec fn repeats_in(shots: [Shot]) -> Int {
  if shots.size < 2 { return 0 }
  rest = shots[..shots.size - 1]
  repeats_in(rest) + Int(shots[rest.size].looks_like(rest[rest.size - 1]))
}

spec fn change_no_beat(shots: [Shot], earlier: [Shot], opened: [Span]) -> Bool {
  every shot in shots {
    every beat in shot.beats.start..shot.beats.end {
      not is_change(shot.aim_at(beat), earlier, opened)
    }
  }
}

pub fn best_shots(
  show: Show,
  wishes: Wishes,
  ordered_pins: [Shot],
  effort: Effort,
  earlier: [Shot],
  opened: [Span],
) -> List<Shot> fails DeadEnd {
  proved require search.is_searchable(show, ordered_pins) and is_unbroken(earlier)
  claim if rules.is_plan(show, earlier) { succeeds and are_no_worse(result, earlier, opened, show) }
  claim if succeeds { rules.is_plan(show, result) }
  claim if fails DeadEnd(dead_end) { dead_ends.justifies_refusal(dead_end, show, effort) }
  claim if pins.is_unconstrained(show) { succeeds }

  // Opening beats can only improve on opening none.
  claim if closed_shots(show, wishes, ordered_pins, effort, earlier) is some(closed) {
    succeeds
      and (result == closed
        or (opened.size > 0 and outranks(result, closed, show, wishes, earlier, opened)))
  } else if opened.size == 0 {
    fails
  }

  closed = with_nothing_opened(show, wishes, ordered_pins, effort, earlier) catch refusal {
    if opened.is_empty() or refusal.is_certain() { fail refusal }

    // The opened beats may lead this search around the dead end.
    baseline = Baseline(earlier, opened)
    return planning.best_shots(show, wishes, ordered_pins, effort, baseline) catch _ {
      fail refusal
    }
  }

  if opened.is_empty() { return closed }
  replanned(closed, show, wishes, effort, earlier, opened)
}

// The revision with nothing opened, unless that's refused.
pub spec fn closed_shots(
  show: Show,
  wishes: Wishes,
  ordered_pins: [Shot],
  effort: Effort,
  earlier: [Shot],
) -> List<Shot>? {
  require search.is_searchable(show, ordered_pins) and is_unbroken(earlier)

  with_nothing_opened(show, wishes, ordered_pins, effort, earlier) catch _ { return none }
}

fn with_nothing_opened(
  show: Show,
  wishes: Wishes,
  ordered_pins: [Shot],
  effort: Effort,
  earlier: [Shot],
) -> List<Shot> fails DeadEnd {
  proved require search.is_searchable(show, ordered_pins) and is_unbroken(earlier)
  claim if rules.is_plan(show, earlier) { succeeds and are_no_worse(result, earlier, [], show) }
  claim if succeeds { rules.is_plan(show, result) }
  claim if fails DeadEnd(dead_end) { dead_ends.justifies_refusal(dead_end, show, effort) }
  claim if pins.is_unconstrained(show) { succeeds }

  baseline = Baseline(earlier, [])
  if not rules.are_obeyed(show, earlier) {
    // Keeping to the earlier shots can lead into a dead end that a first plan would avoid.
    return planning.best_shots(show, wishes, ordered_pins, effort, baseline) catch _ {
      planning.best_shots(show, wishes, ordered_pins, effort)
    }
  }

  proof rules.shots_are_in_order(show, earlier)
  before = flaws_of(earlier, earlier, [], show)
  if before == (0, 0, 0) { return earlier }
  found = planning.best_shots(show, wishes, ordered_pins, effort, baseline) catch _ {
    return earlier
  }

  if flaws_of(found, earlier, [], show) < before { found } else { earlier }
}

// Improves on the revision that has nothing opened.
fn replanned(
  closed: [Shot],
  show: Show,
  wishes: Wishes,
  effort: Effort,
  earlier: [Shot],
  opened: [Span],
) -> List<Shot> {
  proved require mistakes.is_plannable(show) and is_unbroken(earlier)
  proved require rules.is_running_list(show, closed) and rules.keeps_pins(show, closed)
  claim result == closed
    or (rules.is_plan(show, result) and outranks(result, closed, show, wishes, earlier, opened))

  baseline = Baseline(earlier, opened)
  var best = copy closed, tried = List<List<Shot>>()
  for scope in scopes_for(baseline.opened_spans()) {
    // Whatever a search finds, it only replaces shots that it outranks.
    invariant best == closed
      or (rules.is_plan(show, best) and outranks(best, closed, show, wishes, earlier, opened))

    held = best.filter(shot => show.pins.has(shot) or not scope.frees(shot.beats))
    if tried.has(held) { continue }
    tried.push(held)
    found = best_around(held, show, wishes, effort, baseline) else continue
    if is_better(found, best, show, wishes, earlier, opened) { best = found }
  }

  best
}

// Which shots a search may replace. A search only looks ahead to pins, and would strand the cameras
// that the shots after an opened span need, so the others are pinned for it.
type Scope = inside(List<Span>) | touching(List<Span>) | everywhere

fn Scope.frees(self, beats: Span) -> Bool {
  match self {
    :inside(spans) => spans.any(span => span.start <= beats.start and beats.end <= span.end)
    :touching(spans) => spans.any(span => span.start <= beats.end and beats.start <= span.end)
    :everywhere => true
  }
}

// Each search passes over the whole song, so if there are more spans than this, they share them.
const most_groups = 8

// A wider scope allows more, but often finds less, and a dead end in one span spoils the search for
// all of them. So several are tried in turn.
fn scopes_for(opened: [Span]) -> List<Scope> {
  var scopes: List<Scope> = [:inside(opened)]
  for group in opened.chunks(max(opened.size.ceil_div(most_groups), 1)) {
    scopes.push(:inside(group))
    scopes.push(:touching(group))
  }

  scopes + [:everywhere]
}

// Searches with these shots pinned, which include the show's own pins.
fn best_around(
  held: [Shot],
  show: Show,
  wishes: Wishes,
  effort: Effort,
  baseline: Baseline,
) -> List<Shot>? {
  proved require mistakes.is_plannable(show)
  proved require every shot in held { rules.is_possible(show, shot) }
  proved require every pin in show.pins { held.has(pin) }
  claim if result is some(shots) { rules.is_plan(show, shots) }

  tighter = Show { ..show, pins: held }
  ordered_pins = pins.in_order(tighter) catch _ { return none }
  planning.best_shots(tighter, wishes, ordered_pins, effort, baseline) catch _ { return none }
}

fn is_better(
  shots: [Shot],
  other: [Shot],
  show: Show,
  wishes: Wishes,
  earlier: [Shot],
  opened: [Span],
) -> Bool {
  proved require is_unbroken(earlier)
  claim result == outranks(shots, other, show, wishes, earlier, opened)

  flaws = flaws_of(shots, earlier, opened, show)
  other_flaws = flaws_of(other, earlier, opened, show)
  flaws < other_flaws
    or (flaws == other_flaws
      and drafts.points_of(shots, show, wishes) > drafts.points_of(other, show, wishes))
}

fn flaws_of(shots: [Shot], earlier: [Shot], opened: [Span], show: Show) -> (Int, Int, Int) {
  proved require is_unbroken(earlier)
  claim result == flaws_in(shots, earlier, opened, show)
  claim result.0 >= 0 and result.1 >= 0 and result.2 >= 0
  claim (result.2 == 0) == change_no_beat(shots, earlier, opened)

  baseline = Baseline(earlier, opened)
  var blocked = 0, repeats = 0, changed = 0
  for at, shot in shots {
    invariant (blocked, repeats, changed) == flaws_in(shots[..at], earlier, opened, show)
    invariant blocked >= 0 and repeats >= 0 and changed >= 0

    spec changed_before = changed
    for beat in shot.beats.start..shot.beats.end {
      invariant blocked == blocked_beats(shots[..at], show) + blocked_until(beat, shot, show)
      invariant changed == changed_before + changed_until(beat, shot, earlier, opened)
      invariant changed >= changed_before
        and (changed == changed_before) == every done in shot.beats.start..beat {
          not is_change(shot.aim_at(done), earlier, opened)
        }

      if Crew.view(show.models, shot.aim_at(beat)) is :blocked { blocked += 1 }
      if baseline.is_changed_by(shot.aim_at(beat)) { changed += 1 }
    }

    if at > 0 and shot.looks_like(shots[at - 1]) { repeats += 1 }
  }

  (blocked, repeats, changed)
}
