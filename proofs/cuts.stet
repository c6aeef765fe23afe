// The terms in which one call of the library is compared with another. Only proofs use them.

part of cuts

fn is_revised(show: Show, wishes: Wishes, earlier: Plan, opened: [Span], effort: Effort) -> Bool {
  _ = revise(show, wishes, earlier, opened, effort) catch _ { return false }
  true
}

spec fn is_refused(show: Show, wishes: Wishes, effort: Effort) -> Bool {
  _ = plan(show, wishes, effort) catch _ { return true }
  false
}

spec fn shots_with_nothing_opened(
  show: Show,
  wishes: Wishes,
  earlier: Plan,
  effort: Effort,
) -> List<Shot>? {
  if not mistakes.is_plannable(show) or not baseline.is_unbroken(earlier.shots) { return none }
  ordered_pins = pins.in_order(show) catch _ { return none }
  reviser = Reviser(show, wishes, ordered_pins, effort, earlier.shots)
  reviser.with_nothing_opened() catch _ { return none }
}
