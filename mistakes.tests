import ./cards { Cue }
import ./show { Camera }
import ./studio { duo, line, listing, mina, shot, span, wide, with_cards }

test "a show may use its last beat, member, camera and framing" {
  show = Show {
    ..duo(8, 2),
    lines: [line(1, 7, 8)],
    key_moves: [span(0, 8)],
    pins: [shot(1, wide, 6, 8)],
  }

  expect check(show) succeeds
}

test "a song needs beats, whose times rise from zero or later" {
  expect check(Show { ..duo(8, 2), beat_times: [] }) fails :no_beats
  expect check(duo(0, 2)) fails :no_beats
  expect check(Show { ..duo(8, 2), beat_times: [-1us, 1s] }) fails :beat_time(0)
  expect check(Show { ..duo(8, 2), beat_times: [0s, 2s, each(1s, 2s)] }) fails :beat_time(2)
}

test "there has to be something to put on air" {
  expect check(duo(8, 0)) fails :no_framings
  expect check(Show { ..duo(8, 0), cameras: [Camera { framings: [] }] }) fails :no_framings
}

test "a framing features known members, once each" {
  var show = duo(8, 2)
  show.cameras[1].framings[0].features.push(each(mina, 2))
  expect check(show) fails :framing(FramingId { camera: 1, framing: 0 })
}

test "lines, key moves and pins are inside the song" {
  (start, end) = each((4, 4), (5, 3), (6, 9))
  expect check(Show { ..duo(8, 2), lines: [line(mina, start, end)] }) fails :line(0)
  expect check(Show { ..duo(8, 2), key_moves: [span(0, 1), span(start, end)] }) fails :key_move(1)
  expect check(Show { ..duo(8, 2), pins: [shot(0, wide, start, end)] }) fails :pin(0)
}

test "lines and pins name what exists" {
  expect check(Show { ..duo(8, 2), lines: [line(2, 0, 4)] }) fails :line(0)
  expect check(Show { ..duo(8, 2), pins: [shot(2, wide, 0, 4)] }) fails :pin(0)
  expect check(Show { ..duo(8, 2), pins: [shot(0, 3, 0, 4)] }) fails :pin(0)
}

expect check(Show { ..duo(8, 2), min_shot: 0 }) fails :zero_min_shot

// Checks an earlier plan with these shots, for a song of 8 beats.
fn check_spans(spans: [(Size, Size)]) {
  labeled = List.filled_by(spans.size, at => ("{at}", shot(0, wide, spans[at].0, spans[at].1)))
  check_revision(duo(8, 2), listing(labeled), [])
}

test "an earlier list covers the song's beats exactly once, in order" {
  expect check_spans([(1, 8)]) fails :earlier_shot(0)
  expect check_spans([(4, 8), (0, 4)]) fails :earlier_shot(0)
  expect check_spans([(0, 4), each((5, 8), (3, 8), (4, 4), (4, 2)), (4, 8)]) fails :earlier_shot(1)
  expect check_spans([(0, 4), (4, each(7, 9))]) fails :earlier_end
  expect check_spans([]) fails :earlier_end
}

fn halves() -> Plan {
  listing([("0", shot(0, wide, 0, 4)), ("2A", shot(1, wide, 4, 8))])
}

fn check_with(in_use: List<Text>, retired: List<Text>) {
  check_revision(duo(8, 2), Plan { ..halves(), labels: in_use, retired }, [])
}

test "each earlier shot has one label" {
  expect check_with(["0"], []) fails :missing_label(1)
  expect check_with(["", "1"], []) fails :missing_label(0)
  expect check_with(["0", "1", "2"], []) fails :spare_label(2)
}

test "labels are well formed and all different, whether they're in use or retired" {
  expect check_with(["0", "a"], []) fails :malformed_label(LabelId {
    position: 1,
    is_retired: false,
  })

  expect check_with(["0", "1"], [""]) fails :malformed_label(LabelId {
    position: 0,
    is_retired: true,
  })

  expect check_with(["1", "1"], []) fails :repeated_label(LabelId {
    position: 1,
    is_retired: false,
  })

  expect check_with(["0", "1"], ["2", each("1", "2")]) fails :repeated_label(LabelId {
    position: 1,
    is_retired: true,
  })
}

test "opened spans are inside the song, but may overlap and come in any order" {
  expect check_revision(duo(8, 2), halves(), [span(7, 8), span(0, 8)]) succeeds
  wrong = each(span(4, 4), span(5, 3), span(6, 9))
  expect check_revision(duo(8, 2), halves(), [span(0, 1), wrong]) fails :opened_span(1)
}

test "an earlier shot may be too short, or have a camera or framing that's gone" {
  earlier = listing([("0", shot(0, wide, 0, 1)), ("1", shot(9, 0, 1, 4)), ("2", shot(0, 9, 4, 8))])
  expect check_revision(duo(8, 2), earlier, []) succeeds
}

fn thirds(cameras: Size = 2) -> Plan {
  plan =
    listing([("0", shot(0, wide, 0, 4)), ("0A", shot(1, wide, 4, 6)), ("1", shot(0, mina, 6, 8))])
  with_cards(plan, cameras)
}

test "a stored plan may have any number of idle cameras" {
  expect check_stored(thirds(each(2, 3, 9))) succeeds
}

test "a stored list has shots, which follow each other from beat 0" {
  expect check_stored(with_cards(listing([]), each(0, 2))) fails :no_shots

  var stored = thirds()
  (at, beats) =
    each((0, span(1, 4)), (1, span(5, 6)), (1, span(3, 6)), (2, span(6, 6)), (2, span(6, 2)))
  stored.shots[at].beats = beats
  expect check_stored(with_cards(stored, 2)) fails :earlier_shot(at)
}

test "stored labels are checked as they are for a revision" {
  expect check_stored(Plan { ..thirds(), labels: ["0", "0A"] }) fails :missing_label(2)
  expect check_stored(Plan { ..thirds(), labels: ["0", "0A", "1", "2"] }) fails :spare_label(3)
  expect check_stored(Plan { ..thirds(), retired: ["07"] }) fails :malformed_label(_)
  expect check_stored(Plan { ..thirds(), retired: ["0A"] }) fails :repeated_label(_)
}

test "a stored cue has its shot's position, label, picture and beats" {
  var stored = thirds()
  cue = stored.cards[0].cues[1]
  stored.cards[0].cues[1] = each(
    Cue { ..cue, number: 1 },
    Cue { ..cue, number: 3 },
    Cue { ..cue, label: "0A" },
    Cue { ..cue, shot: shot(1, mina, 6, 8) },
    Cue { ..cue, shot: shot(0, wide, 6, 8) },
    Cue { ..cue, shot: shot(0, mina, 6, 9) },
  )

  expect check_stored(stored) fails :wrong_cue(CueId { camera: 0, position: 1 })
}

test "a stored cue is on its own camera's card, once and in order" {
  var stored = thirds()
  (first, last, other) = (stored.cards[0].cues[0], stored.cards[0].cues[1], stored.cards[1].cues[0])
  stored.cards[0].cues = each([last, first], [first, first, last], [first, other, last])
  expect check_stored(stored) fails :wrong_cue(CueId { camera: 0, position: 1 })
}

test "every stored shot has a cue" {
  var stored = thirds()
  stored.cards[0].cues.truncate(1)
  expect check_stored(stored) fails :missing_cue(2)
  stored.cards.truncate(1)
  expect check_stored(stored) fails :missing_cue(1)
}

expect check_first_number(thirds(), each(-1, Int.min_value())) fails :negative_number

test "a first number is refused just if the count would reach a retired label" {
  stored = Plan { ..thirds(), retired: ["7A", "10"] }
  expect check_first_number(stored, each(8, 9, 10)) fails :retired_number(10)
  expect check_first_number(stored, each(7, 11)) succeeds
}

test "a number may pass to another shot only with the same camera and framing" {
  (last, may_pass) =
    each((shot(0, mina, 6, 8), true), (shot(0, wide, 6, 8), false), (shot(1, mina, 6, 8), false))

  stored = listing([("0", shot(0, mina, 0, 4)), ("1", shot(1, wide, 4, 6)), ("2", last)])
  if may_pass {
    expect check_first_number(stored, 2) succeeds
  } else {
    expect check_first_number(stored, 2) fails :taken_number(2)
  }

  expect check_first_number(stored, each(0, 3)) succeeds
}
