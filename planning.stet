// Chooses a plan's shots, by deciding which searches to run.
//
// Moving each camera straight to and from its pins leads to far fewer dead ends, so that's tried
// first. A search that allows detours comes next if that finds no plan, or a poor one. Only such a
// search can tell that there's no plan at all.

import ./baseline { Baseline }
import ./dead_ends { justifies_refusal }
import ./drafts { Draft }
import ./effort { Effort }
import ./pins
import ./ranking { ScoredList, better }
import ./routes { Routes }
import ./rules
import ./scores
import ./search { DeadEnd, Search, is_searchable }
import ./show { Shot, Show, Span }
import ./wishes { Wishes }

pub fn best_shots(
  show: Show,
  wishes: Wishes,
  ordered_pins: [Shot],
  effort: Effort,
  baseline: Baseline = Baseline.empty(),
) -> List<Shot> fails DeadEnd {
  proved require is_searchable(show, ordered_pins)
  claim if succeeds { rules.is_plan(show, result) }
  claim if fails DeadEnd(dead_end) { justifies_refusal(dead_end, show, effort) }
  claim if pins.is_unconstrained(show) { succeeds }

  angles = scores.angles_of(show, wishes, baseline)
  var search = Search(show, wishes, ordered_pins, Routes.direct(ordered_pins), angles)
  if not ordered_pins.all(pin => search.routes.can_leave_last_pin(show, pin)) {
    return rescued_by_detours(search, effort, suspect: none).shots
  }

  direct = best_along(edit search, effort) catch dead_end {
    return rescued_by_detours(search, effort, suspect: dead_end.gap).shots
  }

  if not is_worth_detours(show, wishes, baseline, direct.shots) { return direct.shots }
  improved_by_detours(direct, search, effort).shots
}

// A quick sketch shows that there's a plan and who'll be seen anyway, which guides the full walk.
fn best_along(edit search: Search, effort: Effort) -> ScoredList fails DeadEnd {
  claim if succeeds { rules.is_plan(search.show, result.shots) }
  claim if fails DeadEnd(dead_end) { pins.is_gap(search.show, dead_end.gap) }
  claim if search.allows_detours() and fails DeadEnd(dead_end) {
    justifies_refusal(dead_end, search.show, effort)
  }

  claim if pins.is_unconstrained(search.show) { succeeds }

  search.check_gaps()
  sketch = finished(dead_ends.run_probing(edit search, effort).value, search.wishes)
  search.guide_by(sketch.shots)

  // The sketch obeys every rule, so it will do if the wish for attention only leads to dead ends.
  full = dead_ends.widening(effort, beam => search.run(beam)) catch _ { return sketch }
  better(finished(full.value, search.wishes), sketch)
}

// Plans a show for which direct moves gave no plan. The suspect is any gap where they ran out.
fn rescued_by_detours(search: Search, effort: Effort, suspect: Span?) -> ScoredList fails DeadEnd {
  proved require if suspect is some(gap) { pins.is_gap(search.show, gap) }
  claim if succeeds { rules.is_plan(search.show, result.shots) }
  claim if fails DeadEnd(dead_end) { justifies_refusal(dead_end, search.show, effort) }

  // Exact routes can take far longer to work out, and most refusals don't need them.
  rough = search.along(Routes.with_detours(search.show, search.pins, effort.patience()))
  rough.check_gaps()
  if suspect is some(gap) { dead_ends.probe_gap(rough, gap, effort) }

  var exact = search.along(Routes.with_detours(search.show, search.pins))
  best_along(edit exact, effort)
}

// A search with detours can ask the crew's tool many times as many questions, and seldom gains many
// points. So it only tries to improve on a plan that has had to use a last resort, or to change a
// rehearsed beat that no pin asked for.
fn is_worth_detours(show: Show, wishes: Wishes, baseline: Baseline, shots: [Shot]) -> Bool {
  proved require rules.is_running_list(show, shots) and rules.covers_every_beat_once(show, shots)

  if show.pins.is_empty() { return false }
  if shots.any(shot => baseline.beats_changed_by(shot) > 0 and not show.pins.has(shot)) {
    return true
  }

  wishes.unmet_by(show, shots).any(wish => match wish.kind {
    :clear_view => not show.pins.has(shots[wish.subject])
    :visible_cut => true
    :singer | :key_move | :attention | :pace => false
  })
}

fn improved_by_detours(direct: ScoredList, search: Search, effort: Effort) -> ScoredList {
  claim if rules.is_plan(search.show, direct.shots) { rules.is_plan(search.show, result.shots) }

  // With a plan in hand, exact routes aren't worth their cost, and nor is a broader search.
  var rough = search.along(Routes.with_detours(search.show, search.pins, effort.patience()))
  no_wider = Effort { ..effort, max_breadth: effort.breadth }
  with_detours = best_along(edit rough, no_wider) catch _ { return direct }
  better(direct, with_detours)
}

fn finished(draft: Draft, wishes: Wishes) -> ScoredList {
  ScoredList { shots: draft.shots(), score: draft.final_merit(wishes) }
}
