// Renumbers the short song in the ways that a director might.

import /crew { Crew }
import /cuts { Renumbering, renumber }
import /mistakes { CueId, LabelId }
import /paperwork { Plan }
import /show { Show }
import /studio { line, shot, span }
import /wishes { UnmetWish }
import ./helpers/short_song { StageCrew, changes_in, no_attention, rehearsed, revise, song }

with Crew = StageCrew {}

// Its labels are 0, 0A, 1, 2 and 3.
fn with_extra_shot() -> Plan { revise(song([shot(2, 1, 4, 6)])).plan }

fn relabelings(renumbering: Renumbering) -> Text {
  renumbering.changes.map(change => "{change.before} to {change.after}").join(", ")
}

test "the labels count up from the first number, and the old ones retire" {
  renumbering = renumber(with_extra_shot(), 100)
  Plan { shots, labels, retired, cards, .. } = renumbering.plan
  expect shots
    == [shot(1, 0, 0, 4), shot(2, 1, 4, 6), shot(0, 0, 6, 8), shot(2, 1, 8, 12), shot(1, 0, 12, 16)]
  expect labels == ["100", "101", "102", "103", "104"]
  expect relabelings(renumbering) == "0 to 100, 0A to 101, 1 to 102, 2 to 103, 3 to 104"
  expect retired == ["0", "0A", "1", "2", "3"]
  expect cards[2].cues.map(cue => cue.label) == ["101", "103"]
  expect renumbering.reprints == [0, 1, 2]
}

test "renumbering again from the same number changes nothing" {
  plan = renumber(with_extra_shot(), 100).plan
  expect renumber(plan, 100) == Renumbering { plan, changes: [], reprints: [] }
}

test "a renumbered plan can be revised, and renumbered again" {
  first = renumber(with_extra_shot(), 100).plan
  second = cuts.revise(song([shot(0, 0, 4, 8)]), no_attention, first)
  expect changes_in(second) == "101 dropped, 102 retimed" and second.reprints == [0, 2]

  third = cuts.revise(song([shot(2, 1, 4, 6)]), no_attention, second.plan).plan
  expect third.labels == ["100", "100A", "102", "103", "104"]

  fourth = renumber(third, 200).plan
  expect fourth.labels == ["200", "201", "202", "203", "204"]
  expect fourth.retired.join(", ") == "0, 0A, 1, 2, 3, 101, 100, 100A, 102, 103, 104"
}

test "only a label that changes is listed, retired and reprinted" {
  stored = revise(song([shot(0, 0, 14, 16)])).plan
  expect stored.labels == ["0", "1", "2", "3", "3A"]

  renumbering = renumber(stored, 0)
  expect relabelings(renumbering) == "3A to 4"
  expect renumbering.plan.retired == ["3A"] and renumbering.reprints == [0]
}

// Its labels are 0, 2 and 3.
fn with_dropped_shot() -> Plan {
  revise(Show { ..song(), lines: [line(1, 4, 8), line(1, 12, 16)] }, [span(4, 8)]).plan
}

test "unmet wishes are kept, and an empty card isn't reprinted" {
  Renumbering { plan, reprints, .. } = renumber(with_dropped_shot(), 98)
  expect plan.shots == [shot(1, 0, 0, 4), shot(2, 1, 4, 12), shot(1, 0, 12, 16)]
  expect plan.labels == ["98", "99", "100"] and plan.retired == ["1", "0", "2", "3"]
  expect plan.unmet == [UnmetWish { kind: :singer, subject: 1, beats: 4 }]
  expect reprints == [1, 2] and plan.cards[0].cues == []
}

test "a damaged plan is refused as a mistake" {
  var repeated = rehearsed(), gapped = rehearsed(), cut_short = rehearsed(), misplaced = rehearsed()
  repeated.labels[3] = "2"
  gapped.shots[1].beats.start = 5
  cut_short.cards[1].cues.truncate(1)
  misplaced.cards[0].cues[0].number = 9

  expect renumber(repeated, 100) fails :mistake(:repeated_label(LabelId { position: 3, .. }))
  expect renumber(gapped, 100) fails :mistake(:earlier_shot(1))
  expect renumber(cut_short, 100) fails :mistake(:missing_cue(3))
  expect renumber(misplaced, 100) fails :mistake(:wrong_cue(CueId { camera: 0, position: 0 }))
  expect renumber(Plan { ..rehearsed(), cards: [] }, 100) fails :mistake(:missing_cue(0))
}

test "mistakes are looked for in the list, then the labels, then the cards, then the first number" {
  var stored = rehearsed()
  stored.shots[1].beats.start = 5
  stored.retired = ["2"]
  stored.cards[1].cues.truncate(1)
  expect renumber(stored, -1) fails :mistake(:earlier_shot(1))

  stored.shots = rehearsed().shots
  expect renumber(stored, -1) fails :mistake(:repeated_label(LabelId {
    position: 0,
    is_retired: true,
  }))

  stored.retired = []
  expect renumber(stored, -1) fails :mistake(:missing_cue(3))

  stored.cards = rehearsed().cards
  expect renumber(stored, -1) fails :mistake(:negative_number)
}

test "a retired label doesn't return, and none passes to another camera or framing" {
  expect renumber(with_dropped_shot(), 0) fails :mistake(:retired_number(1))
  expect renumber(renumber(rehearsed(), 100).plan, 0) fails :mistake(:retired_number(0))
  expect renumber(with_extra_shot(), 0) fails :mistake(:taken_number(1))
  expect renumber(rehearsed(), 1) fails :mistake(:taken_number(1))
}

test "a label that passes between two shots of the same picture isn't retired" {
  renumbering = renumber(rehearsed(), 3)
  expect relabelings(renumbering) == "0 to 3, 1 to 4, 2 to 5, 3 to 6"
  expect renumbering.plan.retired == ["0", "1", "2"]
}

test "the count may start at the largest number" {
  expect renumber(rehearsed(), Int.max_value()).plan.labels[3] == "9223372036854775810"
}
