// Works out which shots a camera could take around its pins, if the other cameras are ignored.

import ./mistakes
import ./pins { are_in_order, is_gap }
import ./proofs/sequences
import ./reach { Patience, Reach }
import ./rules
import ./scores { Angle }
import ./show { Shot, Show, Span }

pub type Routes { pinned: List<Pinned>, pub readonly are_direct: Bool }

type Pinned { pin: Shot, before: Reach, after: Reach }

pub spec fn Routes.pins(self) -> [Shot] { @pinned.map(each => each.pin) }

// The routes rule out no shot of any plan.
pub spec fn Routes.are_complete(self, show: Show) -> Bool {
  opaque
  mistakes.is_plannable(show) and are_in_order(show, @pins()) and every each in @pinned {
    each.before.is_complete(show, each.pin, :before)
      and each.after.is_complete(show, each.pin, :after)
  }
}

// Each camera moves straight to and from its pins, which have to be in order.
pub fn Routes.direct(pins: [Shot]) -> Routes {
  pinned = pins.map(pin => Pinned {
    pin,
    before: Reach.direct(pin, :before),
    after: Reach.direct(pin, :after),
  })

  Routes { pinned, are_direct: true }
}

// A camera may take other shots on its way to or from its pins, which have to be in order.
pub fn Routes.with_detours(show: Show, pins: [Shot], patience: Patience = none) -> Routes {
  proved require mistakes.is_plannable(show) and are_in_order(show, pins)
  claim result.are_complete(show) and result.pins() == pins

  pinned = pins.map(pin => Pinned {
    pin,
    before: Reach.with_detours(show, pin, :before, patience),
    after: Reach.with_detours(show, pin, :after, patience),
  })

  Routes { pinned, are_direct: false }
}

// Whether a camera could come from its last pin to this shot in time.
pub fn Routes.can_leave_last_pin(self, show: Show, shot: Shot) -> Bool {
  claim if @are_complete(show) and not result {
    every aired: Shot {
      not (sequences.can_air(show, aired)
        and aired.looks_like(shot)
        and aired.beats.start == shot.beats.start)
    }
  }

  proof unfold @are_complete(show)
  last = @pinned.last_where(each => each.pin.camera == shot.camera and each.pin.is_before(shot))
    else return true

  last.after.allows(show, shot)
}

// Whether a camera could go from this shot to its next pin in time.
pub fn Routes.can_reach_next_pin(self, show: Show, shot: Shot) -> Bool {
  claim if @are_complete(show) and not result {
    every aired: Shot {
      not (sequences.can_air(show, aired)
        and aired.looks_like(shot)
        and aired.beats.end == shot.beats.end)
    }
  }

  proof unfold @are_complete(show)
  next = @pinned.first_where(each => each.pin.camera == shot.camera and shot.is_before(each.pin))
    else return true

  next.before.allows(show, shot)
}

// Whether a gap can't be filled even if each shot only has to suit its own camera's pins. That's
// the usual reason for there being no plan, and a search would take far longer to give up.
pub fn Routes.rule_out(self, show: Show, angles: [Angle], gap: Span) -> Bool {
  spec is_unpinned = @pins().size == 0 and angles.size > 0
  spec is_complete = @are_complete(show)

  proved require is_gap(show, gap)
    and scores.are_angles_of(angles, show)
    and mistakes.is_plannable(show)
  claim if is_complete and result { rules.has_no_plan(show) }
  claim if is_unpinned and gap.length() >= show.min_shot { not result }

  prove every shot: Shot {
    if sequences.can_air(show, shot) {
      any angle in angles { angle.has(shot) }
    }
  } by {
    scores.shot_has_angle(angles, show, shot)
  }

  var earliest_starts = List<Size?>.filled(angles.size, none), can_cut = true
  for beat in gap.start..gap.end {
    invariant if is_unpinned and beat > gap.start { earliest_starts[0] == gap.start }
    invariant if is_unpinned and beat == gap.start { can_cut and earliest_starts[0] is none }
    invariant if is_unpinned and beat - gap.start >= show.min_shot { can_cut }

    invariant if beat == gap.start { can_cut }
    invariant every earliest in earliest_starts { (earliest else 0) <= beat }
    invariant if is_complete and sequences.can_cut_at(show, beat) { can_cut }
    invariant if is_complete {
      every k, each in angles {
        is_early_enough(earliest_starts[k], show, each, gap.start, beat)
      }
    }

    prove every shot: Shot {
      if sequences.can_air(show, shot) and shot.beats.start == beat and beat > 0 {
        sequences.can_cut_at(show, beat)
      }
    } by {
      sequences.has_shot_before(show, shot)
    }

    var can_end = false
    for at, angle in angles {
      invariant if is_complete {
        every k, each in angles {
          is_early_enough(earliest_starts[k], show, each, gap.start, beat + Int(k < at))
        }
      }

      invariant if is_complete and not can_end {
        every k in 0..at { never_ends_at(show, angles[k], beat + 1) }
      }

      invariant if is_unpinned and at > 0 and beat + 1 - gap.start >= show.min_shot { can_end }

      if can_cut and earliest_starts[at] is none {
        shot = angle.shot(Span { start: beat, end: gap.end })
        if @can_leave_last_pin(show, shot) { earliest_starts[at] = beat }
      }

      start = earliest_starts[at] else continue
      shot = angle.shot(Span { start, end: beat + 1 })
      can_end =
        can_end or (shot.beats.length() >= show.min_shot and @can_reach_next_pin(show, shot))
    }

    can_cut = can_end
  }

  proof if gap.start < gap.end { sequences.beat_can_air(show, gap.end - 1) }
  not can_cut
}

// No plan starts a shot on this angle from `from` up to `to`, unless it's at `earliest` or later.
spec fn is_early_enough(earliest: Size?, show: Show, angle: Angle, from: Int, to: Int) -> Bool {
  every shot: Shot {
    if sequences.can_air(show, shot) and angle.has(shot) and from <= shot.beats.start < to {
      earliest is some(start) and start <= shot.beats.start
    }
  }
}

spec fn never_ends_at(show: Show, angle: Angle, end: Int) -> Bool {
  every shot: Shot {
    if sequences.can_air(show, shot) and angle.has(shot) { shot.beats.end != end }
  }
}
