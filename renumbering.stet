// Gives a plan's shots new labels, and tells the crew which ones have changed.

import ./cards
import ./labels
import ./paperwork { Plan }

// One shot's old and new label.
pub data LabelChange { before: Text, after: Text }

pub fn relabeled(stored: Plan, take shot_labels: List<Text>) -> Plan {
  proved require stored.is_labeled()

  Plan {
    ..stored,
    retired: labels.retired_after(stored, shot_labels),
    cards: stored.cards.map(card => card.with_labels(shot_labels)),
    labels: shot_labels,
  }
}

// Lists the shots whose labels differ, in running order.
pub fn changes_between(stored: Plan, renumbered: Plan) -> List<LabelChange> {
  var changes = List<LabelChange>()
  for at, before in stored.labels {
    after = renumbered.labels[at]
    if before != after { changes.push(LabelChange { before, after }) }
  }

  changes
}
