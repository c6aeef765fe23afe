// Tells the crew how a revision differs from the plan that they rehearsed.

import ./paperwork { Plan }
import ./show { Shot }

pub type ChangeKind =
  | new
  | dropped
  // The shot has kept its label, but is on different beats.
  | retimed

pub data Change {
  kind: ChangeKind,
  label: Text,
  // The earlier plan's shot, unless it's new.
  before: Shot?,
  // The revision's shot, unless it's dropped.
  after: Shot?,
}

// Lists the changes by their first beats, with dropped shots first in a tie.
pub fn between(earlier: Plan, revised: Plan) -> List<Change> {
  (befores, afters) = (shots_by_label(earlier), shots_by_label(revised))
  var changes = List<Change>()
  for label, before in befores {
    if not afters.has(label) {
      changes.push(Change { kind: :dropped, label, before, after: none })
    }
  }

  for label, after in afters {
    match befores.get(label) {
      none => changes.push(Change { kind: :new, label, before: none, after })
      some(before) if before != after =>
        changes.push(Change { kind: :retimed, label, before, after })
      some(_) => {}
    }
  }

  changes.sorted_by(change => change.first_beat())
}

fn shots_by_label(plan: Plan) -> Map<Text, Shot> {
  var shots = Map<Text, Shot>()
  for at, label in plan.labels { shots[label] = plan.shots[at] }
  shots
}

fn Change.first_beat(self) -> Size {
  (@after else @before else panic("a change has no shot")).beats.start
}
