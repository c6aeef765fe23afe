// Compares renumberings in random chains of revisions with a model that's written from the rules in
// README.md. The model uses the library's types, but none of its functions.

import random
import /crew { Crew }
import /cuts { Renumbering }
import /effort { Effort }
import /paperwork { Plan }
import /renumbering { LabelChange }
import /show { Show }
import /wishes { Wishes }
import ./helpers/paperwork_model { check_paperwork, rows_of }
import ./helpers/random_shows { RandomCrew, random_show, random_span, random_wishes }

const narrowest = Effort { breadth: 1, max_breadth: 1 }

// Renumbers by hand, with no thought of what the new labels used to mean.
fn expected_renumbering(stored: Plan, first: Int) -> Renumbering {
  var plan = stored, changes = List<LabelChange>(), reprints = List<Size>()
  for at, shot in stored.shots {
    (before, after) = (stored.labels[at], "{first + at}")
    if before == after { continue }
    plan.labels[at] = after
    for edit cue in plan.cards[shot.camera].cues {
      if cue.shot == shot { cue.label = after }
    }

    changes.push(LabelChange { before, after })
    reprints.push_unique(shot.camera)
  }

  plan.retired += stored.labels.filter(label => not plan.labels.has(label))
  Renumbering { plan, changes, reprints: reprints.sorted() }
}

test "in a chain of revisions, renumbering is refused just when the crew would be misled" (
  seed: u32,
) {
  var rng = random.new(seed), show = Show { ..random_show(edit rng, 12, 2), pins: [] }
  var pictures = Map<Text, (Size, Size)>(), gone = Set<Text>(), first = 0
  with Crew = RandomCrew { seed } {
    var plan = cuts.plan(show, Wishes {}, narrowest)
    for _ in 0..16 {
      for (label, shot) in rows_of(plan) { pictures[label] = (shot.camera, shot.framing) }
      next = if rng.below(3) == 0 {
        opened = [random_span(edit rng, 12)]
        revision = cuts.revise(show, random_wishes(edit rng), plan, opened, narrowest)
        check_paperwork(plan, revision)
        revision.plan
      } else {
        first = max(first + rng.below(8) - 3, 0)
        expected = expected_renumbering(plan, first)
        renumbering = cuts.renumber(plan, first) catch refusal {
          expect refusal is :mistake(:retired_number(_) | :taken_number(_))
          expect is_misleading(expected.plan, pictures, gone)
          continue
        }

        expect renumbering == expected
        renumbering.plan
      }

      expect not is_misleading(next, pictures, gone)
      gone.extend(plan.labels.filter(label => not next.labels.has(label)))
      plan = next
    }
  }
}

fn is_misleading(plan: Plan, pictures: Map<Text, (Size, Size)>, gone: Set<Text>) -> Bool {
  rows_of(plan).any(((label, shot)) => {
    gone.has(label) or (pictures.get(label) is some(known) and known != (shot.camera, shot.framing))
  })
}
