// The claims say nothing about a call that panics, so these try to make one panic.

import /cards { Cue, CueCard }
import /crew { Crew, MoveTime }
import /cuts
import /effort { Effort }
import /paperwork { Plan }
import /show { Camera, Framing, Shot, Show, Span }
import /studio { FakeCrew, duo, line, mina, shot, span, wide, yuna }
import /wishes { UnmetWish, Wishes }

with Crew = FakeCrew {}

const largest_size = 1 << 56

fn busy_show() -> Show {
  Show {
    ..duo(12, 2),
    lines: [line(mina, 0, 12), line(yuna, 11, 12)],
    key_moves: [span(0, 12), span(0, 1)],
    pins: [shot(0, wide, 4, 8)],
  }
}

test "any wishes and any time to reframe get a plan" (wishes: Wishes, reframe_time: MoveTime) {
  with Crew = FakeCrew { reframe_time } { expect cuts.plan(busy_show(), wishes) succeeds }
}

test "the smallest and largest wishes get a plan" {
  weight: u16 = each(0, 65_535)
  wishes = Wishes {
    attention: each(0, largest_size),
    longest_shot: each(0, largest_size),
    singer_weight: weight,
    key_move_weight: weight,
    attention_weight: weight,
    drag_weight: weight,
    cut_weight: weight,
  }

  effort = Effort { breadth: each(1, largest_size), max_breadth: largest_size }
  expect cuts.plan(busy_show(), wishes, effort) succeeds
}

test "the minimum may be the whole song, and no more" {
  expect cuts.plan(Show { ..duo(12, 2), min_shot: 12 }, Wishes {}).shots.size == 1
  too_long = Show { ..duo(12, 2), min_shot: each(13, largest_size) }
  expect cuts.plan(too_long, Wishes {}) fails :conflict(:short_gap(_))
}

test "one beat, no members and idle cameras are enough for a plan" {
  (idle, working) = (Camera { framings: [] }, Camera { framings: [Framing {}] })
  show = Show { ..duo(1, 0), member_count: 0, min_shot: 1, cameras: [idle, working, idle] }
  expect cuts.plan(show, Wishes {}).shots == [shot(1, 0, 0, 1)]
}

type Slip =
  | beat_time(Duration)
  | last_beat_time(Duration)
  | line(Size, Size, Size)
  | key_move(Size, Size)
  | pin(Size, Size, Size, Size)
  | feature(Size)
  | min_shot(Size)

test "a show with any one number slipped in is planned or refused" (slip: Slip) {
  var show = busy_show()
  match slip {
    :beat_time(time) => show.beat_times[0] = time
    :last_beat_time(time) => show.beat_times.push(time)
    :line(member, start, end) => show.lines.push(line(member, start, end))
    :key_move(start, end) => show.key_moves.push(span(start, end))
    :pin(camera, framing, start, end) => show.pins.push(shot(camera, framing, start, end))
    :feature(member) => show.cameras[1].framings[mina].features.push(member)
    :min_shot(beats) => show.min_shot = beats
  }

  planned = cuts.plan(show, Wishes {}) catch refusal {
    expect not refusal.message().is_empty()
    return
  }

  expect planned.shots.has(show.pins[0])
}

test "any wishes and any stored cards get a revision" (wishes: Wishes, cards: List<CueCard>) {
  earlier = Plan { ..cuts.plan(busy_show(), Wishes {}), cards }
  expect cuts.revise(busy_show(), wishes, earlier, [span(0, 12)]) succeeds
}

type Damage =
  | shot(Shot)
  | picture(Size, Size)
  | label(Text)
  | retired(List<Text>)
  | opened(Span)
  | whole_plan(Plan)

test "a stored plan with any one part damaged is revised or refused as a mistake" (damage: Damage) {
  var earlier = cuts.plan(busy_show(), Wishes {}), opened = List<Span>()
  match damage {
    :shot(other) => earlier.shots[0] = other
    :picture(camera, framing) => earlier.shots[0] = Shot { ..earlier.shots[0], camera, framing }
    :label(label) => earlier.labels[0] = label
    :retired(labels) => earlier.retired = labels
    :opened(beats) => opened.push(beats)
    :whole_plan(other) => earlier = other
  }

  revision = cuts.revise(busy_show(), Wishes {}, earlier, opened) catch refusal {
    expect refusal is :mistake(_) and not refusal.message().is_empty()
    return
  }

  expect revision.plan.shots.has(busy_show().pins[0])
}

test "any damaged plan and first number are renumbered or refused as a mistake" (
  other: Plan,
  cue: Cue,
  first: Int,
) {
  var stored = cuts.plan(busy_show(), Wishes {})
  match each(0..7) {
    0 => stored.shots = other.shots
    1 => stored.labels = other.labels
    2 => stored.retired = other.retired
    3 => stored.cards = other.cards
    4 => stored.shots[0] = cue.shot
    5 => stored.cards[0].cues[0] = cue
    else => stored = other
  }

  renumbering = cuts.renumber(stored, first) catch refusal {
    expect refusal is :mistake(_) and not refusal.message().is_empty()
    return
  }

  expect renumbering.plan.shots == stored.shots
}

test "renumbering copies any times, move and unmet wishes" (other: Cue, unmet: List<UnmetWish>) {
  var stored = Plan { ..cuts.plan(busy_show(), Wishes {}), unmet }
  cue = Cue {
    ..stored.cards[0].cues[0],
    on_air: other.on_air,
    off_air: other.off_air,
    move: other.move,
  }

  stored.cards[0].cues[0] = cue

  plan = cuts.renumber(stored, 100).plan
  expect plan.cards[0].cues[0] == Cue { ..cue, label: "{100 + cue.number}" } and plan.unmet == unmet
}
