// Puts the director's pins in order, and finds the conflicts that no search could get around.

import ./reach { Reach }
import ./rules { Move }
import ./show { Shot, Show, Span }

// Two positions in the show's pins.
pub data PinPair { earlier: Size, later: Size }

pub data RushedMove { pins: PinPair, move: Move }

pub type Conflict =
  | short_pin(Size)
  | overlap(PinPair)
  // These beats lie between pins or the ends of the song, and are too few for a shot.
  | short_gap(Span)
  // A camera can't make this move between two of its pins, and no detour would get it there either.
  | rushed(RushedMove)

Conflict is Shown {
  fn text(self) -> Text {
    match self {
      :short_pin(at) => "pin {at} is shorter than the minimum shot"
      :overlap(pins) => "pins {pins.earlier} and {pins.later} overlap"
      :short_gap(gap) => "the minimum shot doesn't fit between beats {gap.start} and {gap.end}"
      :rushed(RushedMove { pins, move }) =>
        "the camera needs {move.needed} to get from pin {pins.earlier} to pin {pins.later}, "
          + "but has {move.available}"
    }
  }
}

// Returns the pins in the order that they air. A shot that's pinned twice is listed once.
pub fn in_order(show: Show) -> List<Shot> fails Conflict {
  var pins = show.pins.sorted_by(pin => pin.beats.start)
  pins.dedup()
  for at, pin in pins {
    if pin.beats.length() < show.min_shot { fail :short_pin(position_of(show, pin)) }
    if at > 0 and pin.beats.start < pins[at - 1].beats.end {
      fail :overlap(pair_of(show, pins[at - 1], pin))
    }

    if pins[..at].last_where(other => other.camera == pin.camera) is some(earlier) {
      move = rules.move_between(show, earlier, pin)
      if not move.fits() and not Reach.with_detours(show, earlier, :after).allows(show, pin) {
        fail :rushed(RushedMove { pins: pair_of(show, earlier, pin), move })
      }
    }
  }

  for gap in gaps(show, pins) {
    if 0 < gap.length() < show.min_shot { fail :short_gap(gap) }
  }

  pins
}

// Returns the free beats before each of the ordered pins, and then those after the last. Any of
// these may be empty.
pub fn gaps(show: Show, pins: [Shot]) -> List<Span> {
  List.filled_by(pins.size + 1, at => Span {
    start: if at == 0 { 0 } else { pins[at - 1].beats.end },
    end: if at == pins.size { show.beat_count() } else { pins[at].beats.start },
  })
}

fn position_of(show: Show, pin: Shot) -> Size { show.pins.find(pin) else panic("it isn't a pin") }

fn pair_of(show: Show, earlier: Shot, later: Shot) -> PinPair {
  PinPair { earlier: position_of(show, earlier), later: position_of(show, later) }
}
