import ./crew { Crew }
import ./studio { FakeCrew, duo, mina, shot, span }

with Crew = FakeCrew {}

// There are two free beats before each pin, and the song ends with this many more.
fn probes_after(pin_count: Size, last_gap: Size) -> List<(Int, Bool)> {
  ordered = List.filled_by(pin_count, at => shot(at % 2, mina, 4 * at + 2, 4 * at + 4))
  suspect = span(4 * pin_count, 4 * pin_count + last_gap)
  probes_for(suspect, duo(suspect.end, 2), ordered).map(probe => (probe.beats, probe.is_trusted))
}

test "probes double in length, up to an eighth of the free beats so far" {
  expect probes_after(159, 2)
    == [(2, true), (4, true), (8, true), (16, true), (32, true), (40, true)]
}

test "early in a song, a probe may fill half of the free beats, but isn't trusted if it prunes" {
  expect probes_after(9, 2) == [(2, true), (4, false), (8, false), (10, false)]
}

test "a long gap adds nothing to a probe's length" {
  expect probes_after(8, 13) == [(0, true), (2, true), (4, false), (8, false)]
}

test "a show with no pins has nothing to probe" { expect probes_after(0, 8) == [] }
