import ./crew { Crew, Quality }
import ./show { Camera, Framing, Span }
import ./studio { FakeCrew, duo, line, mina, shot, span, wide, yuna }

with Crew = FakeCrew {}

const no_attention = Wishes { attention: 0 }

fn shots_for(show: Show, wishes: Wishes = no_attention) -> List<Shot> { plan(show, wishes).shots }

test "the plan follows the singers, and goes wide for a key move" {
  show = Show {
    ..duo(12, 2),
    lines: [line(mina, 0, 4), line(yuna, 4, 12)],
    key_moves: [span(8, 12)],
  }

  planned = plan(show, no_attention)
  expect planned.shots.map(shot => (Int(shot.framing), shot.beats))
    == [(mina, span(0, 4)), (yuna, span(4, 8)), (wide, span(8, 12))]
  expect planned.unmet == [UnmetWish { kind: :singer, subject: 1, beats: 4 }]
}

test "in a first plan, each shot and its cue are labeled with the shot's position" {
  pins = List.filled_by(11, at => shot(at % 2, wide, 2 * at, 2 * at + 2))
  planned = plan(Show { ..duo(22, 2), pins }, no_attention)
  expect planned.labels == ["0", "1", "2", "3", "4", "5", "6", "7", "8", "9", "10"]
  expect planned.cards[1].cues.map(cue => cue.label) == ["1", "3", "5", "7", "9"]
  expect planned.retired == []
}

fn duet(quality_of_both: Quality) -> Plan {
  cameras: List<Camera> = [
    Camera { framings: [Framing { features: [mina] }] },
    Camera { framings: [Framing { features: [mina, yuna] }] },
  ]
  show = Show { ..duo(8, 0), cameras, lines: [line(mina, 0, 8), line(yuna, 0, 8)] }
  with Crew = FakeCrew {
    reframe_time: 0s,
    views: [(shot(0, 0, 0, 8), :clear(80)), (shot(1, 0, 0, 8), :clear(quality_of_both))],
  } {
    plan(show, no_attention)
  }
}

test "a duet's second singer is worth a singer's weight in quality" {
  expect duet(21).shots == [shot(1, 0, 0, 8)] and duet(21).unmet == []
  expect duet(19).shots == [shot(0, 0, 0, 8)]
  expect duet(19).unmet == [UnmetWish { kind: :singer, subject: 1, beats: 8 }]
}

test "a member who never sings still gets attention" {
  planned = plan(Show { ..duo(16, 2), lines: [line(mina, 0, 16)] }, Wishes { attention: 4 })
  expect planned.unmet == [UnmetWish { kind: :singer, subject: 0, beats: 4 }]
}

test "no singer is left for a member who'll be seen later anyway" {
  show = Show { ..duo(96, 3), lines: [line(mina, 0, 64), line(yuna, 64, 96)] }
  expect plan(show, Wishes {}).unmet.is_empty()
}

test "a member whose pinned close-up is blocked gets attention elsewhere" {
  pin = shot(2, yuna, 48, 64)
  show = Show { ..duo(64, 3), lines: [line(mina, 0, 48)], pins: [pin] }
  with Crew = FakeCrew { views: [(pin, :blocked)] } {
    expect plan(show, Wishes {}).unmet.filter(wish => wish.kind is :attention) == []
  }
}

test "the plan cuts away from a blocked view, even to a worthless one" {
  show = Show { ..duo(8, 2), lines: [line(mina, 0, 8)] }
  var crew = FakeCrew { views: [(shot(0, mina, 3, 5), :blocked)] }
  for framing in [mina, yuna, wide] { crew.views.push((shot(1, framing, 0, 8), :clear(0))) }
  with Crew = crew {
    expect shots_for(
      Show { ..show, pins: [shot(0, mina, 0, 3)] },
      Wishes { attention: 0, cut_weight: 0 },
    ) == [shot(0, mina, 0, 3), shot(1, mina, 3, 5), shot(0, mina, 5, 8)]
  }
}

test "the best camera leaves early, to be ready for its pin" {
  show = Show { ..duo(12, 2), lines: [line(mina, 0, 8)], pins: [shot(0, wide, 8, 12)] }
  with Crew = FakeCrew { reframe_time: 1.5s, views: [(shot(0, mina, 0, 12), :clear(100))] } {
    expect shots_for(show) == [shot(0, mina, 0, 5), shot(1, mina, 5, 8), shot(0, wide, 8, 12)]
  }
}

test "there's no plan for a show with a mistake, or with pins that conflict" {
  expect shots_for(duo(8, 0)) fails :mistake(:no_framings)
  expect shots_for(Show { ..duo(8, 2), pins: [shot(0, wide, 0, 1)] }) fails :conflict(:short_pin(0))
}

test "there's no plan if no camera can cover for one that's moving between pins" {
  show = Show { ..duo(12, 1), pins: [shot(0, mina, 0, 4), shot(0, yuna, 8, 12)] }
  expect shots_for(show) fails :unfilled(Unfilled {
    beats: Span { start: 4, end: 8 },
    is_certain: true,
  })
}

test "the best picture can't avoid dragging by a cut to itself" {
  with Crew = FakeCrew { views: [(shot(0, wide, 0, 18), :clear(80))] } {
    shots = shots_for(duo(18, 2))
    expect shots.size == 3 and shots[0] == shot(0, wide, 0, 8) and shots[2] == shot(0, wide, 10, 18)
  }
}

test "a pin's cuts can be seen, however good its picture is" {
  pin = shot(0, wide, 4, 8)
  with Crew = FakeCrew { views: [(shot(0, wide, 0, 12), :clear(100))] } {
    shots = shots_for(Show { ..duo(12, 2), pins: [pin] })
    for at in 1..shots.size { expect not shots[at].looks_like(shots[at - 1]) }
  }
}

test "a lone camera holds its pinned picture throughout, and the plan says so" {
  planned = plan(Show { ..duo(12, 1), pins: [shot(0, yuna, 4, 9)] }, no_attention)
  expect planned.shots == [shot(0, yuna, 0, 4), shot(0, yuna, 4, 9), shot(0, yuna, 9, 12)]
  expect planned.unmet == [
    UnmetWish { kind: :visible_cut, subject: 1, beats: 5 },
    UnmetWish { kind: :visible_cut, subject: 2, beats: 3 },
  ]
}

fn message(refusal: NoPlan) -> Text { refusal.message() }

test message {
  :mistake(:no_beats)      => "the song has no beats"
  :mistake(:beat_time(3))  => "beat time 3 is negative, or isn't later than the one before"
  :mistake(:no_framings)   => "no camera has a framing"
  :mistake(:line(3))       => "line 3 has an unknown singer, has no beats or runs past the song"
  :mistake(:key_move(3))   => "key move 3 has no beats or runs past the song"
  :mistake(:zero_min_shot) => "the minimum shot has to be at least one beat"
  :conflict(:short_pin(3)) => "pin 3 is shorter than the minimum shot"
}

test "a message puts each number in its place" {
  expect message(:mistake(:pin(3)))
    == "pin 3 has an unknown camera or framing, has no beats or runs past the song"
  expect message(:mistake(:framing(mistakes.FramingId { camera: 1, framing: 2 })))
    == "framing 2 of camera 1 features an unknown member, or one twice"
  expect message(:conflict(:overlap(pins.PinPair { earlier: 2, later: 1 })))
    == "pins 2 and 1 overlap"
  expect message(:conflict(:short_gap(span(4, 5))))
    == "the minimum shot doesn't fit between beats 4 and 5"
}

test "a message names what's wrong with a revision's input" {
  in_use = mistakes.LabelId { position: 3, is_retired: false }
  retired = mistakes.LabelId { position: 3, is_retired: true }
  expect message(:mistake(:earlier_shot(3)))
    == "the earlier plan's shot at position 3 has no beats, or leaves a gap or an overlap before it"
  expect message(:mistake(:earlier_end)) == "the earlier plan doesn't end where the song does"
  expect message(:mistake(:missing_label(3)))
    == "the earlier plan's shot at position 3 has no label"
  expect message(:mistake(:spare_label(3))) == "the earlier plan's label at position 3 has no shot"
  expect message(:mistake(:malformed_label(in_use)))
    == "the earlier plan's label at position 3 isn't a number with no leading zero, "
      + "and then only capital letters"
  expect message(:mistake(:repeated_label(retired)))
    == "the earlier plan's retired label at position 3 occurs twice, counting retired ones"
  expect message(:mistake(:opened_span(3))) == "opened span 3 has no beats or runs past the song"
}

test "a message only says that the pins can't be kept if that's certain" {
  expect message(:unfilled(Unfilled { beats: span(4, 8), is_certain: true }))
    == "the cameras can't reposition in time for every pin, "
      + "because of the gap between beats 4 and 8 or an earlier one"
  expect message(:unfilled(Unfilled { beats: span(4, 8), is_certain: false }))
    == "the search reached max_breadth without finding cameras to cover the gap between beats 4 and 8"
}
