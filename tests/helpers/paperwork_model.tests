// A model of a revision's labels, changes and cards, which is written from the rules in NOTES.md.
// It uses the library's types, but none of its functions.

import /cards { Cue }
import /changes { Change }
import /cuts { Revision }
import /paperwork { Plan }
import /show { Shot }

fn all_letters() -> List<Text> {
  alphabet = "ABCDEFGHIJKLMNOPQRSTUVWXYZ".char_list().map(letter => "{letter}")
  alphabet + alphabet.flat_map(first => alphabet.map(second => first + second))
}

fn expected_labels(earlier: Plan, shots: [Shot]) -> List<Text> {
  var given = List<Text>()
  for shot in shots {
    var candidates = List<Text>()
    for at, other in earlier.shots {
      shares_a_beat = other.beats.start < shot.beats.end and shot.beats.start < other.beats.end
      if shares_a_beat and (other.camera, other.framing) == (shot.camera, shot.framing) {
        candidates.push(earlier.labels[at])
      }
    }

    number = (given.last() else "0").bytes.filter(byte => byte.is_digit()).utf8_lossy() + ""
    fresh = all_letters().map(letters => number + letters)
    candidates.append(
      fresh.filter(label => not earlier.labels.has(label) and not earlier.retired.has(label))
    )
    given.push(candidates.first_where(label => not given.has(label)) else panic("no label is left"))
  }

  given
}

// Corrects a running list by hand, as the crew would.
fn corrected(earlier: Plan, changes: [Change]) -> List<(Text, Shot)> {
  var rows = rows_of(earlier)
  for change in changes {
    expect change.before != change.after
    expect (change.kind is :new) == (change.before is none)
    expect (change.kind is :dropped) == (change.after is none)
    if change.before is some(before) {
      _ = rows.remove(rows.find((change.label, before)) else panic("there's no such row"))
    }

    if change.after is some(after) { rows.push((change.label, after)) }
  }

  rows.sorted_by(row => row.1.beats.start)
}

pub fn rows_of(plan: Plan) -> List<(Text, Shot)> {
  List.filled_by(plan.shots.size, at => (plan.labels[at], plan.shots[at]))
}

fn printed_card(plan: Plan, camera: Int) -> List<Cue> {
  card = plan.cards.get(camera) else return []
  card.cues.map(cue => Cue { ..cue, number: 0 })
}

pub fn check_paperwork(earlier: Plan, revision: Revision) {
  Revision { plan, changes, reprints } = revision
  expect plan.labels == expected_labels(earlier, plan.shots)
  expect plan.retired
    == earlier.retired + earlier.labels.filter(label => not plan.labels.has(label))
  expect corrected(earlier, changes) == rows_of(plan)
  expect Set.of(changes.map(change => change.label)).size == changes.size
  expect changes
    .map(
      change => ((change.after else change.before)?.beats.start else 0, change.kind is not :dropped)
    )
    .is_sorted()
  cameras = List.filled_by(plan.cards.size, camera => Size(camera))
  expect reprints
    == cameras.filter(camera => printed_card(plan, camera) != printed_card(earlier, camera))
}
