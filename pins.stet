// Puts the director's pins in order, and finds the conflicts that no search could get around.

import ./crew { Aim, Crew }
import ./mistakes
import ./proofs/sequences
import ./reach { Reach }
import ./rules { Move }
import ./show { Shot, Show, Span }

// Two positions in the show's pins.
pub data PinPair { earlier: Size, later: Size }

pub data RushedMove { pins: PinPair, move: Move }

pub type Conflict =
  | short_pin(Size)
  | overlap(PinPair)
  // These beats lie between pins or the ends of the song, and are too few for a shot.
  | short_gap(Span)
  // A camera can't make this move between two of its pins, and no detour would get it there either.
  | rushed(RushedMove)

Conflict is Shown {
  fn text(self) -> Text {
    match self {
      :short_pin(at) => "pin {at} is shorter than the minimum shot"
      :overlap(pins) => "pins {pins.earlier} and {pins.later} overlap"
      :short_gap(gap) => "the minimum shot doesn't fit between beats {gap.start} and {gap.end}"
      :rushed(RushedMove { pins, move }) if move.needed == crew.impossible_move =>
        "the camera can't get from pin {pins.earlier} to pin {pins.later} at all"
      :rushed(RushedMove { pins, move }) =>
        "the camera needs {move.needed} to get from pin {pins.earlier} to pin {pins.later}, "
          + "but has {move.available}"
    }
  }
}

// What each conflict's message says.
pub spec fn Conflict.is_true_of(self, show: Show) -> Bool {
  match self {
    :short_pin(at) =>
      show.pins.get(at) is some(pin) and pin.beats.end - pin.beats.start < show.min_shot
    :overlap(pair) => show.pins.get(pair.earlier) is some(a)
      and show.pins.get(pair.later) is some(b)
      and a != b
      and max(a.beats.start, b.beats.start) < min(a.beats.end, b.beats.end)
    :short_gap(gap) => is_gap(show, gap) and 0 < gap.end - gap.start < show.min_shot
    :rushed(RushedMove { pins, move }) => show.pins.get(pins.earlier) is some(a)
      and show.pins.get(pins.later) is some(b)
      and is_move_between(move, a, b, show)
      and move.needed > move.available
  }
}

spec fn is_move_between(move: Move, earlier: Shot, later: Shot, show: Show) -> Bool {
  (off_air, on_air) = (earlier.beats.end, later.beats.start)
  if not 1 <= off_air <= on_air < show.beat_times.size { return false }
  from = Aim { camera: earlier.camera, framing: earlier.framing, beat: off_air - 1 }
  to = Aim { camera: later.camera, framing: later.framing, beat: on_air }
  from.camera == to.camera
    and move.needed == Crew.move_time(show.models, from, to)
    and move.available == show.beat_times[on_air] - show.beat_times[off_air]
}

// No pin has these beats, and there's a pin or the song's edge on each side of them.
pub spec fn is_gap(show: Show, gap: Span) -> Bool {
  gap.start <= gap.end < show.beat_times.size
    and (every pin in show.pins { pin.beats.end <= gap.start or gap.end <= pin.beats.start })
    and (gap.start == 0 or any pin in show.pins { pin.beats.end == gap.start })
    and (gap.end == show.beat_times.size - 1 or any pin in show.pins { pin.beats.start == gap.end })
}

// These are the show's pins, each is long enough, and each ends before the next ones start.
pub spec fn are_in_order(show: Show, pins: [Shot]) -> Bool {
  (every pin in show.pins { pins.has(pin) })
    and (every pin in pins { show.pins.has(pin) })
    and rules.has_no_short_shot(show, pins)
    and every later in 0..pins.size {
      every earlier in 0..later { pins[earlier].beats.end <= pins[later].beats.start }
    }
}

// Nothing is pinned and the song is long enough for a shot, so one shot throughout would do.
pub spec fn is_unconstrained(show: Show) -> Bool {
  show.pins.size == 0 and show.min_shot < show.beat_times.size
}

// Returns the pins in the order that they air. A shot that's pinned twice is listed once.
pub fn in_order(show: Show) -> List<Shot> fails Conflict {
  proved require mistakes.is_plannable(show)
  claim if fails Conflict(conflict) { conflict.is_true_of(show) }
  claim if fails { rules.has_no_plan(show) }
  claim if succeeds { are_in_order(show, result) }
  claim if is_unconstrained(show) { succeeds }

  proof sequences.pins_can_air(show)
  pins = sorted_once_each(show.pins)
  for at, pin in pins {
    if pin.beats.length() < show.min_shot { fail :short_pin(position_of(show, pin)) }
    if at > 0 and pin.beats.start < pins[at - 1].beats.end {
      fail :overlap(pair_of(show, pins[at - 1], pin))
    }

    if pins[..at].last_where(other => other.camera == pin.camera) is some(earlier) {
      move = rules.move_between(show, earlier, pin)
      if not move.fits() and not Reach.with_detours(show, earlier, :after).allows(show, pin) {
        fail :rushed(RushedMove { pins: pair_of(show, earlier, pin), move })
      }
    }
  }

  for gap in gaps(show, pins) {
    if 0 < gap.length() < show.min_shot {
      proof sequences.beat_can_air(show, gap.start)
      fail :short_gap(gap)
    }
  }

  pins
}

fn sorted_once_each(pins: [Shot]) -> List<Shot> {
  claim every pin in pins { result.has(pin) }
  claim every pin in result { pins.has(pin) }
  claim every at in 1..result.size { result[at - 1] != result[at] }
  claim every later in 0..result.size {
    every earlier in 0..later { result[earlier].beats.start <= result[later].beats.start }
  }

  var sorted = pins.sorted_by(pin => pin.beats.start)
  sorted.dedup()
  sorted
}

// Returns the free beats before each of the ordered pins, and then those after the last. Any of
// these may be empty.
pub fn gaps(show: Show, pins: [Shot]) -> List<Span> {
  claim if mistakes.is_plannable(show) and are_in_order(show, pins) {
    every gap in result { is_gap(show, gap) }
  }

  List.filled_by(pins.size + 1, at => Span {
    start: if at == 0 { 0 } else { pins[at - 1].beats.end },
    end: if at == pins.size { show.beat_count() } else { pins[at].beats.start },
  })
}

fn position_of(show: Show, pin: Shot) -> Size { show.pins.find(pin) else panic("it isn't a pin") }

fn pair_of(show: Show, earlier: Shot, later: Shot) -> PinPair {
  PinPair { earlier: position_of(show, earlier), later: position_of(show, later) }
}
