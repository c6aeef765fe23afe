// Chooses a revision's shots. The search may miss the best, or find nothing, so what's certain
// about a revision is decided here.

import ./baseline { Baseline, is_unbroken }
import ./dead_ends { justifies_refusal }
import ./effort { Effort }
import ./pins
import ./planning
import ./ranking { ScoredList, are_no_worse, better }
import ./rules
import ./scores { Score }
import ./search { DeadEnd, is_searchable }
import ./show { Shot, Show, Span }
import ./wishes { Wishes }

// The show as it now stands, with its pins in order, and the earlier shots that it should keep to.
pub type Reviser { show: read Show, wishes: Wishes, pins: [Shot], effort: Effort, earlier: [Shot] }
  claim is_searchable(@show, @pins) and is_unbroken(@earlier)

pub fn Reviser.new(
  show: Show,
  wishes: Wishes,
  ordered_pins: [Shot],
  effort: Effort,
  earlier: [Shot],
) -> Reviser {
  proved require is_searchable(show, ordered_pins) and is_unbroken(earlier)

  Reviser { show, wishes, pins: ordered_pins, effort, earlier }
}

pub fn Reviser.best_shots(self, opened: [Span]) -> List<Shot> fails DeadEnd {
  claim if rules.is_plan(@show, @earlier) {
    succeeds and are_no_worse(result, @earlier, opened, @show)
  }

  claim if succeeds { rules.is_plan(@show, result) }
  claim if fails DeadEnd(dead_end) { justifies_refusal(dead_end, @show, @effort) }
  claim if pins.is_unconstrained(@show) { succeeds }

  // Opening beats can only improve on opening none.
  claim if @with_nothing_opened() returns unopened {
    succeeds and (result == unopened or (opened.size > 0 and @outranks(result, unopened, opened)))
  }

  claim if opened.size == 0 and @with_nothing_opened() fails _ { fails }

  unopened = @with_nothing_opened() catch refusal {
    if opened.is_empty() or refusal.is_certain() { fail refusal }

    // The opened beats may lead this search around the dead end.
    return @search(Baseline(@earlier, opened)) catch _ { fail refusal }
  }

  if opened.is_empty() { unopened } else { @replanned(unopened, opened) }
}

pub fn Reviser.with_nothing_opened(self) -> List<Shot> fails DeadEnd {
  claim if rules.is_plan(@show, @earlier) { succeeds and are_no_worse(result, @earlier, [], @show) }
  claim if succeeds { rules.is_plan(@show, result) }
  claim if fails DeadEnd(dead_end) { justifies_refusal(dead_end, @show, @effort) }
  claim if pins.is_unconstrained(@show) { succeeds }

  if not rules.are_obeyed(@show, @earlier) {
    // Keeping to the earlier shots can lead into a dead end that a first plan would avoid.
    return @search(Baseline(@earlier, [])) catch _ { @search(Baseline.empty()) }
  }

  // Points alone are no reason to change a list that can stay.
  proof rules.shots_are_in_order(@show, @earlier)
  to_beat = @scored(@earlier, []).score.without_points()
  if to_beat == Score { clear_beats: @show.beat_count() } { return @earlier }
  found = @search(Baseline(@earlier, [])) catch _ { return @earlier }
  if @scored(found, []).score.without_points() > to_beat { found } else { @earlier }
}

// Improves on the revision that has nothing opened.
fn Reviser.replanned(self, unopened: [Shot], opened: [Span]) -> List<Shot> {
  proved require rules.is_running_list(@show, unopened) and rules.keeps_pins(@show, unopened)
  proved require rules.covers_every_beat_once(@show, unopened)
  claim result == unopened or (rules.is_plan(@show, result) and @outranks(result, unopened, opened))

  baseline = Baseline(@earlier, opened)
  var best = @scored(unopened, opened), tried = List<List<Shot>>()
  spec first = best
  for scope in scopes_for(baseline.opened_spans()) {
    // Whatever a search finds, it only replaces shots that it outranks.
    invariant best.is_true(@show, @wishes, @earlier, opened)
    invariant best == first or (rules.is_plan(@show, best.shots) and best.score > first.score)

    held = best.shots.filter(shot => @show.pins.has(shot) or not scope.frees(shot.beats))
    if tried.has(held) { continue }
    tried.push(held)
    found = @search_around(held, baseline) else continue
    best = better(best, @scored(found, opened))
  }

  best.shots
}

fn Reviser.search(self, baseline: Baseline) -> List<Shot> fails DeadEnd {
  planning.best_shots(@show, @wishes, @pins, @effort, baseline)
}

// Searches with these shots pinned, which include the show's own pins.
fn Reviser.search_around(self, held: [Shot], baseline: Baseline) -> List<Shot>? {
  proved require every shot in held { rules.is_possible(@show, shot) }
  proved require every pin in @show.pins { held.has(pin) }
  claim if result is some(shots) { rules.is_plan(@show, shots) }

  tighter = Show { ..@show, pins: held }
  ordered_pins = pins.in_order(tighter) catch _ { return none }
  planning.best_shots(tighter, @wishes, ordered_pins, @effort, baseline) catch _ { return none }
}

fn Reviser.scored(self, shots: [Shot], opened: [Span]) -> ScoredList {
  proved require rules.is_running_list(@show, shots) and rules.covers_every_beat_once(@show, shots)

  ranking.scored(shots, @show, @wishes, @earlier, opened)
}

spec fn Reviser.outranks(self, shots: [Shot], other: [Shot], opened: [Span]) -> Bool {
  ranking.outranks(shots, other, @show, @wishes, @earlier, opened)
}

// Which shots a search may replace. A search only looks ahead to pins, and would strand the cameras
// that the shots after an opened span need, so the others are pinned for it.
type Scope = inside(List<Span>) | touching(List<Span>) | everywhere

fn Scope.frees(self, beats: Span) -> Bool {
  match self {
    :inside(spans) => spans.any(span => span.start <= beats.start and beats.end <= span.end)
    :touching(spans) => spans.any(span => span.start <= beats.end and beats.start <= span.end)
    :everywhere => true
  }
}

// Each search passes over the whole song, so if there are more spans than this, they share them.
const most_groups = 8

// A wider scope allows more, but often finds less, and a dead end in one span spoils the search for
// all of them. So several are tried in turn.
fn scopes_for(opened: [Span]) -> List<Scope> {
  var scopes: List<Scope> = [:inside(opened)]
  for group in opened.chunks(max(opened.size.ceil_div(most_groups), 1)) {
    scopes.push(:inside(group))
    scopes.push(:touching(group))
  }

  scopes + [:everywhere]
}
