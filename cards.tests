import ./crew { Crew }
import ./studio { FakeCrew, duo, mina, shot, wide, yuna }

with Crew = FakeCrew {}

const shots = [
  shot(0, mina, 0, 2),
  shot(2, wide, 2, 5),
  shot(0, yuna, 5, 8),
  shot(2, wide, 8, 10),
  shot(0, yuna, 10, 12),
]

const labels: List<Text> = ["0", "0A", "1", "2", "4"]

test "a card gives each shot's number, label and times" {
  cues = for_each_camera(duo(12, 3), shots, labels)[2].cues
  expect cues.map(cue => Int(cue.number)) == [1, 3]
  expect cues[0]
    == Cue { number: 1, label: "0A", shot: shots[1], on_air: 1s, off_air: 2.5s, move: none }
}

test "each move starts from the camera's latest shot" {
  cues = for_each_camera(duo(12, 3), shots, labels)[0].cues
  expect cues[1].move == Move { needed: 1s, available: 1.5s }
  expect cues[2].move == Move { needed: 0s, available: 1s }
}

test "a camera that's never on air has an empty card" {
  expect for_each_camera(duo(12, 3), shots, labels)[1].cues.is_empty()
}

test "a card is reprinted for a difference in anything but positions" {
  cards = for_each_camera(duo(12, 3), shots, labels)
  cue = cards[2].cues[1]
  (stored, is_outdated) = each(
    (Cue { ..cue, number: 99 }, false),
    (Cue { ..cue, label: "2A" }, true),
    (Cue { ..cue, shot: shot(2, mina, 8, 10) }, true),
    (Cue { ..cue, on_air: 0s }, true),
    (Cue { ..cue, off_air: 0s }, true),
    (Cue { ..cue, move: none }, true),
    (Cue { ..cue, move: Move { needed: 1us, available: 1.5s } }, true),
    (Cue { ..cue, move: Move { needed: 0s, available: 2s } }, true),
  )

  var earlier = copy cards
  earlier[2].cues[1] = stored
  expect to_reprint(earlier, cards) == if is_outdated { [2] } else { [] }
}

test "a missing card counts as empty, and a camera that has left the show gets none" {
  cards = for_each_camera(duo(12, 3), shots, labels)
  expect to_reprint([], cards) == [0, 2]
  expect to_reprint(cards, cards[..2]) == []
}
