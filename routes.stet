// Works out which shots a camera could take around its pins, if the other cameras are ignored.

import ./mistakes
import ./reach { Reach }
import ./scores { Angle }
import ./show { Shot, Show, Span }

pub type Routes { pinned: List<Pinned> }

type Pinned { pin: Shot, before: Reach, after: Reach }

pub spec fn Routes.pins(self) -> [Shot] { @pinned.map(each => each.pin) }

// Each camera moves straight to and from its pins, which have to be in order.
pub fn Routes.direct(pins: [Shot]) -> Routes {
  pinned = pins.map(pin => Pinned {
    pin,
    before: Reach.direct(pin, :before),
    after: Reach.direct(pin, :after),
  })

  Routes { pinned }
}

// A camera may take other shots on its way to or from its pins, which have to be in order.
pub fn Routes.with_detours(show: Show, pins: [Shot]) -> Routes {
  proved require mistakes.is_plannable(show) and every pin in pins { show.pins.has(pin) }

  pinned = pins.map(pin => Pinned {
    pin,
    before: Reach.with_detours(show, pin, :before),
    after: Reach.with_detours(show, pin, :after),
  })

  Routes { pinned }
}

// Whether a camera could come from its last pin to this shot in time.
pub fn Routes.can_leave_last_pin(self, show: Show, shot: Shot) -> Bool {
  last = @pinned.last_where(
    each => each.pin.camera == shot.camera and each.pin.beats.end <= shot.beats.start
  ) else return true
  last.after.allows(show, shot)
}

// Whether a camera could go from this shot to its next pin in time.
pub fn Routes.can_reach_next_pin(self, show: Show, shot: Shot) -> Bool {
  next = @pinned.first_where(
    each => each.pin.camera == shot.camera and each.pin.beats.start >= shot.beats.end
  ) else return true
  next.before.allows(show, shot)
}

// Whether a gap can't be filled even if each shot only has to suit its own camera's pins. That's
// the usual reason for there being no plan, and a search would take far longer to give up.
pub fn Routes.rule_out(self, show: Show, angles: [Angle], gap: Span) -> Bool {
  spec is_open = @pins().size == 0 and angles.size > 0

  claim if is_open and gap.length() >= show.min_shot { not result }

  var earliest_starts = List<Size?>.filled(angles.size, none), can_cut = true
  for beat in gap.start..gap.end {
    invariant if is_open and beat > gap.start { earliest_starts[0] == gap.start }
    invariant if is_open and beat == gap.start { can_cut and earliest_starts[0] is none }
    invariant if is_open and beat - gap.start >= show.min_shot { can_cut }

    var can_end = false
    for at, angle in angles {
      invariant if is_open {
        earliest_starts[0] == if beat > gap.start or at > 0 { some(gap.start) } else { none }
      }

      invariant if is_open and at > 0 and beat + 1 - gap.start >= show.min_shot { can_end }

      if can_cut and earliest_starts[at] is none {
        shot = angle.shot(Span { start: beat, end: gap.end })
        if @can_leave_last_pin(show, shot) { earliest_starts[at] = beat }
      }

      start = earliest_starts[at] else continue
      shot = angle.shot(Span { start, end: beat + 1 })
      can_end =
        can_end or (shot.beats.length() >= show.min_shot and @can_reach_next_pin(show, shot))
    }

    can_cut = can_end
  }

  not can_cut
}
