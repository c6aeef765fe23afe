// Revises the short song in the ways that a director might. "2: 2/1 8-12" is the shot labeled 2, on
// camera 2 with framing 1, from beat 8 up to 12.

import /crew { Aim, Crew }
import /cuts
import /mistakes { LabelId }
import /paperwork { Plan }
import /pins { PinPair, RushedMove }
import /rules { Move }
import /show { Show }
import /studio { line, shot, span }
import /wishes { UnmetWish }
import ./helpers/short_song { StageCrew, changes_in, listed, no_attention, rehearsed, revise, song }

with Crew = StageCrew {}

const as_rehearsed = "0: 1/0 0-4, 1: 0/0 4-8, 2: 2/1 8-12, 3: 1/0 12-16"

test "a new line changes no shot, and is reported as missed" {
  revision = revise(Show { ..song(), lines: [line(1, 4, 8)] })
  expect listed(revision) == as_rehearsed
  expect revision.changes == [] and revision.reprints == []
  expect revision.plan.unmet == [UnmetWish { kind: :singer, subject: 0, beats: 4 }]
}

test "a slower move reprints a card, though no shot changes"
    with Crew = StageCrew { settling_time: 1s } {
  revision = revise(song())
  expect listed(revision) == as_rehearsed
  expect revision.changes == [] and revision.reprints == [1]
}

test "a new pin leaves alone a card on which only a position moves" {
  revision = revise(song([shot(2, 1, 4, 6)]))
  expect listed(revision) == "0: 1/0 0-4, 0A: 2/1 4-6, 1: 0/0 6-8, 2: 2/1 8-12, 3: 1/0 12-16"
  expect changes_in(revision) == "0A new, 1 retimed"
  expect revision.reprints == [0, 2]
  expect revision.plan.cards[1].cues.map(cue => "{cue.label} at {cue.number}")
    == ["0 at 0", "3 at 4"]
}

test "a shot that's dropped and then brought back gets a new label" {
  first = revise(song([shot(2, 1, 4, 6)]))
  second = cuts.revise(song([shot(0, 0, 4, 8)]), no_attention, first.plan)
  expect listed(second) == as_rehearsed
  expect changes_in(second) == "0A dropped, 1 retimed"
  expect second.plan.retired == ["0A"]

  third = cuts.revise(song([shot(2, 1, 4, 6)]), no_attention, second.plan)
  expect listed(third) == "0: 1/0 0-4, 0B: 2/1 4-6, 1: 0/0 6-8, 2: 2/1 8-12, 3: 1/0 12-16"
  expect changes_in(third) == "0B new, 1 retimed"
  expect third.reprints == [0, 2] and third.plan.retired == ["0A"]
}

test "a camera leaves early for a new pin, and the singer is kept on air" {
  revision = revise(Show { ..song([shot(1, 1, 6, 8)]), lines: [line(0, 0, 4)] })
  expect listed(revision)
    == "0: 1/0 0-2, 0A: 2/0 2-4, 1: 0/0 4-6, 1A: 1/1 6-8, 2: 2/1 8-12, 3: 1/0 12-16"
  expect changes_in(revision) == "0 retimed, 0A new, 1 retimed, 1A new"
  expect revision.reprints == [0, 1, 2]
}

test "a view that's now blocked is cut short" {
  with Crew = StageCrew {
    blocked: [Size(10), 11].map(beat => Aim { camera: 2, framing: 1, beat }),
  } {
    revision = revise(song())
    expect listed(revision) == "0: 1/0 0-4, 1: 0/0 4-8, 2: 2/1 8-10, 3: 1/0 10-16"
    expect changes_in(revision) == "2 retimed, 3 retimed"
    expect revision.reprints == [1, 2]
  }
}

test "a shot whose framing has gone is dropped" {
  var show = song()
  show.cameras[2].framings.clear()
  revision = revise(show)
  expect listed(revision) == "0: 1/0 0-4, 1: 0/0 4-8, 3: 1/0 8-16"
  expect changes_in(revision) == "2 dropped, 3 retimed"
  expect revision.reprints == [1, 2]
}

test "a framing that's blocked throughout is taken out, and the others keep their numbers" {
  blocked = List.filled_by(16, beat => Aim { camera: 2, framing: 1, beat })
  with Crew = StageCrew { blocked } {
    revision = revise(song())
    expect listed(revision) == "0: 1/0 0-4, 1: 0/0 4-8, 3: 1/0 8-16"
    expect changes_in(revision) == "2 dropped, 3 retimed"
    expect revision.reprints == [1, 2] and revision.plan.unmet == []
  }
}

test "two revisions of one plan know nothing of each other" {
  one = revise(song([shot(0, 0, 14, 16)]))
  expect listed(one) == "0: 1/0 0-4, 1: 0/0 4-8, 2: 2/1 8-12, 3: 1/0 12-14, 3A: 0/0 14-16"
  expect changes_in(one) == "3 retimed, 3A new" and one.reprints == [0, 1]

  other = revise(song([shot(2, 1, 14, 16)]))
  expect listed(other) == "0: 1/0 0-4, 1: 0/0 4-8, 2: 2/1 8-12, 3: 1/0 12-14, 3A: 2/1 14-16"
  expect changes_in(other) == "3 retimed, 3A new" and other.reprints == [1, 2]
}

test "opened spans may overlap, repeat and come in any order" {
  show = Show { ..song(), lines: [line(1, 4, 8)] }
  expect revise(show, [span(6, 8), span(4, 7)]) == revise(show, [span(4, 8)])
  expect revise(show, [span(4, 6), span(6, 8), span(4, 6)]) == revise(show, [span(4, 8)])
}

test "opened beats are replanned for points" {
  revision = revise(Show { ..song(), lines: [line(1, 4, 8)] }, [span(4, 8)])
  expect listed(revision) == "0: 1/0 0-4, 2: 2/1 4-12, 3: 1/0 12-16"
  expect changes_in(revision) == "1 dropped, 2 retimed"
  expect revision.reprints == [0, 2] and revision.plan.cards[0].cues == []
}

test "pins that can't be kept are refused as they are in planning" {
  expect revise(song([shot(1, 0, 0, 4), shot(1, 1, 6, 8)])) fails :conflict(:rushed(RushedMove {
    pins: PinPair { earlier: 0, later: 1 },
    move: Move { needed: 2s, available: 1s },
  }))
}

test "a mistake in the show, the earlier plan or the opened spans is refused" {
  var cut_short = rehearsed()
  cut_short.shots.truncate(3)
  cut_short.labels.truncate(3)
  expect cuts.revise(song(), no_attention, cut_short) fails :mistake(:earlier_end)
  expect cuts.revise(song(), no_attention, Plan { ..rehearsed(), retired: ["2"] }) fails :mistake(
    :repeated_label(LabelId { position: 0, is_retired: true })
  )
  expect revise(song(), [span(14, 18)]) fails :mistake(:opened_span(0))
  expect revise(Show { ..song(), min_shot: 0 }) fails :mistake(:zero_min_shot)
}

test "a shot that's now too short can't stay" {
  earlier = revise(song([shot(2, 1, 4, 6)])).plan
  revision = cuts.revise(Show { ..song(), min_shot: 3 }, no_attention, earlier)
  expect revision.plan.shots.all(each => each.beats.length() >= 3)
  expect listed(revision) == "0: 1/0 0-4, 0A: 2/1 4-12, 3: 1/0 12-16"
}

test "a repeat that no pin needs any more becomes one shot" {
  pins = [shot(1, 0, 0, 4), shot(1, 0, 4, 16)]
  revision = cuts.revise(song(), no_attention, cuts.plan(song(pins), no_attention))
  expect listed(revision) == "0: 1/0 0-16"
  expect changes_in(revision) == "0 retimed, 1 dropped"
}
