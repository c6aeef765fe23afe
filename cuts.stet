// Plans a performance's camera shots on musical beats.

part proofs/cuts

import ./baseline
import ./cards
import ./changes { Change }
import ./crew { Crew }
import ./dead_ends { Unfilled }
import ./effort { Effort }
import ./labels
import ./mistakes { Mistake }
import ./paperwork { Plan }
import ./pins { Conflict }
import ./planning
import ./ranking
import ./renumbering { LabelChange }
import ./revising { Reviser }
import ./rules
import ./show { Shot, Show, Span }
import ./wishes { UnmetWish, Wishes }

pub data Revision {
  plan: Plan,
  changes: List<Change>,
  // The cameras whose cards have to be reprinted, in order.
  reprints: List<Size>,
}

pub data Renumbering {
  plan: Plan,
  // The old and new label of each shot whose label changed, in running order.
  changes: List<LabelChange>,
  // The cameras that have such a shot, in order.
  reprints: List<Size>,
}

pub type NoPlan = mistake(Mistake) | conflict(Conflict) | unfilled(Unfilled)

NoPlan is Shown {
  fn text(self) -> Text {
    match self {
      :mistake(mistake) => "{mistake}"
      :conflict(conflict) => "{conflict}"
      :unfilled(unfilled) => "{unfilled}"
    }
  }
}

// What both `plan` and `revise` promise of a plan. Its shots obey the hard rules, its cards are
// true to them, and it reports every unmet wish.
spec fn is_right_plan(made: Plan, show: Show, wishes: Wishes) -> Bool {
  rules.is_plan(show, made.shots)
    and made.cards.size == show.cameras.size
    and (every camera, card in made.cards {
      cards.is_card_for(card, camera, show, made.shots, made.labels)
        and cards.has_true_moves(card, show)
        and cards.is_never_rushed(card)
    })
    and wishes.is_full_report(made.unmet, show, made.shots)
}

// What they both promise of a refusal that blames the pins. Each has its own claim about mistakes.
spec fn is_true_of_pins(refusal: NoPlan, show: Show) -> Bool {
  match refusal {
    :mistake(_) => true
    :conflict(conflict) => conflict.is_true_of(show) and rules.has_no_plan(show)
    :unfilled(unfilled) => pins.is_gap(show, unfilled.beats)
      and if unfilled.is_certain { rules.has_no_plan(show) }
  }
}

// Says why there's no plan, in words for the crew.
export fn NoPlan.message(self) -> Text { "{self}" }

// A C struct has no defaults, so a caller starts from these.
export fn default_wishes() -> Wishes { Wishes {} }
export fn default_effort() -> Effort { Effort {} }

// Plans the show's shots, asking the crew's tool about views and moves as it goes.
export fn plan(show: Show, wishes: Wishes, effort: Effort = Effort {}) -> Plan fails NoPlan {
  claim if succeeds { is_right_plan(result, show, wishes) }
  claim if fails NoPlan(refusal) { is_true_of_pins(refusal, show) }
  claim if fails :unfilled(unfilled) {
    any dead_ends.refusal_for(dead_end) returned refusal {
      refusal == unfilled and dead_ends.justifies_refusal(dead_end, show, effort)
    }
  }

  // A show is refused for a mistake just when it has one, and that's the one that's named.
  claim if fails :mistake(mistake) { mistake.is_true_of(show) } else { mistakes.has_none(show) }
  claim if mistakes.has_none(show) and pins.is_unconstrained(show) { succeeds }
  claim terminates

  // The search's own shots obey the rules. They're checked in case the crew's answers change.
  claim stop_at_broken_rule never called

  mistakes.check(show) catch mistake { fail :mistake(mistake) }
  ordered_pins = pins.in_order(show) catch conflict { fail :conflict(conflict) }
  shots = planning.best_shots(show, wishes, ordered_pins, effort) catch dead_end {
    fail :unfilled(dead_ends.refusal_for(dead_end))
  }

  write_up(show, wishes, shots, labels.by_position(shots.size), [])
}

// Plans the show as it now stands, changing as little of an earlier plan as it can outside the
// opened spans.
export fn revise(
  show: Show,
  wishes: Wishes,
  earlier: Plan,
  opened: [Span] = [],
  effort: Effort = Effort {},
) -> Revision fails NoPlan {
  spec is_valid = mistakes.revision_has_none(show, earlier, opened)

  claim if succeeds { is_right_plan(result.plan, show, wishes) }
  claim if fails NoPlan(refusal) { is_true_of_pins(refusal, show) }
  claim if fails :unfilled(unfilled) {
    any dead_ends.refusal_for(dead_end) returned refusal {
      refusal == unfilled and dead_ends.justifies_refusal(dead_end, show, effort)
    }
  }

  // An earlier list that still obeys the rules is never refused, and is never made worse.
  claim if is_valid and rules.is_plan(show, earlier.shots) {
    succeeds and ranking.are_no_worse(result.plan.shots, earlier.shots, opened, show)
  }

  // This is what `opening_does_no_harm` follows from.
  claim if is_valid {
    if shots_with_nothing_opened(show, wishes, earlier, effort) is some(unopened) {
      succeeds
        and (result.plan.shots == unopened
          or (opened.size > 0
            and ranking.outranks(result.plan.shots, unopened, show, wishes, earlier.shots, opened)))
    } else if opened.size == 0 {
      fails
    }
  }

  claim if succeeds {
    result.plan.is_labeled() and labels.are_honored(earlier, result.plan)
  }

  claim if succeeds { changes.are_exact(result.changes, earlier, result.plan) }
  claim if succeeds {
    cards.are_outdated(result.reprints, earlier.cards, result.plan.cards)
  }

  claim if fails :mistake(mistake) {
    mistake.is_true_of_revision(show, earlier, opened)
  } else {
    is_valid
  }

  claim if is_valid and pins.is_unconstrained(show) { succeeds }
  claim if is_valid and fails { is_refused(show, wishes, effort) }
  claim terminates
  claim stop_at_broken_rule never called

  mistakes.check(show) catch mistake { fail :mistake(mistake) }
  mistakes.check_revision(show, earlier, opened) catch mistake { fail :mistake(mistake) }
  ordered_pins = pins.in_order(show) catch conflict { fail :conflict(conflict) }
  reviser = Reviser(show, wishes, ordered_pins, effort, earlier.shots)
  shots = reviser.best_shots(opened) catch dead_end {
    fail :unfilled(dead_ends.refusal_for(dead_end))
  }

  shot_labels = labels.for_revision(earlier, shots)
  revised = write_up(show, wishes, shots, shot_labels, labels.retired_after(earlier, shot_labels))
  Revision {
    changes: changes.between(earlier, revised),
    reprints: cards.to_reprint(earlier.cards, revised.cards),
    plan: revised,
  }
}

// Labels a stored plan's shots with plain numbers that count up from the first. The result is a
// revision that changes no shot.
export fn renumber(stored: Plan, first: Int) -> Renumbering fails NoPlan {
  claim if succeeds { renumbering.changes_only_labels(stored, result.plan) }
  claim if succeeds { result.plan.has_true_cues() }
  claim if succeeds { labels.count_up_from(first, result.plan.labels) }
  claim if succeeds {
    result.plan.is_labeled() and labels.are_honored(stored, result.plan)
  }

  claim if succeeds {
    result.plan.retired
      == stored.retired + stored.labels.filter(label => not result.plan.labels.has(label))
  }

  claim if succeeds {
    result.changes == renumbering.differences(stored.labels, result.plan.labels)
  }

  claim if succeeds {
    cards.are_outdated(result.reprints, stored.cards, result.plan.cards)
  }

  claim if succeeds {
    every camera: Size {
      result.reprints.has(camera) == renumbering.has_changed_label(camera, stored, result.plan)
    }
  }

  claim if fails :mistake(mistake) {
    mistake.is_true_of_renumbering(stored, first)
  } else {
    succeeds and mistakes.renumbering_has_none(stored, first)
  }

  // The result has no mistake of its own, so it can be stored and brought back.
  claim if succeeds { mistakes.renumbering_has_none(result.plan, first) }

  claim never uses Crew
  claim never panics
  claim terminates

  mistakes.check_stored(stored) catch mistake { fail :mistake(mistake) }
  mistakes.check_first_number(stored, first) catch mistake { fail :mistake(mistake) }
  renumbered = renumbering.relabeled(stored, labels.counting_from(u64(first), stored.shots.size))
  proof mistakes.renumbering_adds_none(stored, renumbered, first)
  Renumbering {
    changes: renumbering.changes_between(stored, renumbered),
    reprints: cards.to_reprint(stored.cards, renumbered.cards),
    plan: renumbered,
  }
}

// Opening beats never causes a refusal. It gives the same shots as opening none, or better ones.
pub proof fn opening_does_no_harm(
  show: Show,
  wishes: Wishes,
  earlier: Plan,
  opened: [Span],
  effort: Effort,
) {
  require mistakes.revision_has_none(show, earlier, opened)
  claim if revise(show, wishes, earlier, [], effort) returns _
      and is_revised(show, wishes, earlier, opened, effort) returns is_accepted {
    is_accepted
  }

  claim if revise(show, wishes, earlier, [], effort) returns unopened
      and revise(show, wishes, earlier, opened, effort) returns revision {
    revision.plan.shots == unopened.plan.shots
      or ranking.outranks(
        revision.plan.shots, unopened.plan.shots, show, wishes, earlier.shots, opened,
      )
  }
}

// Checks the shots, and adds the rest of the paperwork.
fn write_up(
  show: Show,
  wishes: Wishes,
  take shots: List<Shot>,
  take shot_labels: List<Text>,
  take retired: List<Text>,
) -> Plan {
  if not rules.are_obeyed(show, shots) { stop_at_broken_rule() }

  // The cards ask about each move again.
  cue_cards = cards.for_each_camera(show, shots, shot_labels)
  if cue_cards.any(card => card.is_rushed()) { stop_at_broken_rule() }
  unmet = wishes.unmet_by(show, shots)
  Plan { shots, labels: shot_labels, retired, cards: cue_cards, unmet }
}

fn stop_at_broken_rule() -> never {
  panic("the plan breaks a rule, as it can if the crew's tool changes its answers")
}
