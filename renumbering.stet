// Gives a plan's shots new labels, and tells the crew which ones have changed.

import ./cards { Cue }
import ./labels
import ./paperwork { Plan }

// One shot's old and new label.
pub data LabelChange { before: Text, after: Text }

// No shot, position, time, move or unmet wish differs.
pub spec fn changes_only_labels(stored: Plan, renumbered: Plan) -> Bool {
  renumbered.shots == stored.shots
    and renumbered.unmet == stored.unmet
    and renumbered.cards.size == stored.cards.size
    and every camera, card in renumbered.cards {
      card.cues.size == stored.cards[camera].cues.size and every at, cue in card.cues {
        cue == Cue { ..stored.cards[camera].cues[at], label: cue.label }
      }
    }
}

// The camera has a shot whose label differs.
pub spec fn has_changed_label(camera: Int, stored: Plan, renumbered: Plan) -> Bool {
  any at, shot in stored.shots {
    shot.camera == camera and stored.labels.get(at) != renumbered.labels.get(at)
  }
}

// The pairs of labels that are at the same position and differ, in order.
pub spec fn differences(befores: [Text], afters: [Text]) -> [LabelChange] {
  at = befores.size - 1
  before = befores.get(at) else return []
  after = afters.get(at) else return []
  differences(befores[..at], afters)
    + if before == after { [] } else { [LabelChange { before, after }] }
}

pub fn relabeled(stored: Plan, take shot_labels: List<Text>) -> Plan {
  proved require stored.is_labeled()
    and stored.has_true_cues()
    and labels.can_replace(stored, shot_labels)
  claim changes_only_labels(stored, result) and result.has_true_cues()
  claim result.is_labeled() and labels.are_honored(stored, result)

  Plan {
    ..stored,
    retired: labels.retired_after(stored, shot_labels),
    cards: stored.cards.map(card => card.with_labels(shot_labels)),
    labels: shot_labels,
  }
}

// Lists the shots whose labels differ, in running order.
pub fn changes_between(stored: Plan, renumbered: Plan) -> List<LabelChange> {
  claim result == differences(stored.labels, renumbered.labels)

  var changes = List<LabelChange>()
  for at, before in stored.labels {
    after = renumbered.labels[at]
    if before != after { changes.push(LabelChange { before, after }) }
  }

  changes
}
