// Tells the crew how a revision differs from the plan that they rehearsed.

import ./paperwork { Plan }
import ./show { Shot }

pub type ChangeKind =
  | new
  | dropped
  // The shot has kept its label, but is on different beats.
  | retimed

pub data Change {
  kind: ChangeKind,
  label: Text,
  // The earlier plan's shot, unless it's new.
  before: Shot?,
  // The revision's shot, unless it's dropped.
  after: Shot?,
}

// There's one change for each label whose shot differs, and it has both plans' shots. So making the
// changes turns the earlier list into the revised one.
pub spec fn are_exact(changes: [Change], earlier: Plan, revised: Plan) -> Bool {
  (every change in changes { change.is_true_of(earlier, revised) })
    and changes.all_distinct(change => change.label)
    and every label: Text {
      if shot_called(label, earlier) != shot_called(label, revised) {
        any change in changes { change.label == label }
      }
    }
}

spec fn Change.is_true_of(self, earlier: Plan, revised: Plan) -> Bool {
  @before == shot_called(@label, earlier)
    and @after == shot_called(@label, revised)
    and @before != @after
    and (@kind is :new) == (@before is none)
    and (@kind is :dropped) == (@after is none)
}

pub spec fn shot_called(label: Text, plan: Plan) -> Shot? {
  plan.shots.get(try plan.labels.find(label))
}

// Lists the changes by their first beats, with dropped shots first in a tie.
pub fn between(earlier: Plan, revised: Plan) -> List<Change> {
  proved require earlier.is_labeled() and revised.is_labeled()
  claim are_exact(result, earlier, revised)

  (befores, afters) = (shots_by_label(earlier), shots_by_label(revised))
  labels = earlier.labels.filter(label => not afters.has(label)) + revised.labels
  prove labels.all_distinct(label => label)
  prove every label: Text {
    labels.has(label) or shot_called(label, earlier) == shot_called(label, revised)
  }

  var changes = List<Change>()
  for at, label in labels {
    invariant every change in changes {
      change.is_true_of(earlier, revised) and labels[..at].has(change.label)
    }

    invariant changes.all_distinct(change => change.label)
    invariant every done in labels[..at] {
      shot_called(done, earlier) == shot_called(done, revised)
        or any change in changes { change.label == done }
    }

    before: Shot? = befores.get(label)
    after: Shot? = afters.get(label)
    if before == after { continue }
    kind: ChangeKind = if before is none {
      :new
    } else if after is none {
      :dropped
    } else {
      :retimed
    }

    changes.push(Change { kind, label, before, after })
  }

  changes.sorted_by(change => change.first_beat())
}

pub fn shots_by_label(plan: Plan) -> Map<Text, Shot> {
  proved require plan.is_labeled()
  claim every label: Text { result.get(label) == shot_called(label, plan) }

  var shots = Map<Text, Shot>()
  for at, label in plan.labels { shots[label] = plan.shots[at] }
  shots
}

fn Change.first_beat(self) -> Size {
  (@after else @before else panic("a change has no shot")).beats.start
}
