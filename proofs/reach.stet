// The terms and the lemma that show that a reach with detours misses no shot.

part of reach

spec fn Reach.has_way_to(self, show: Show, aim: Aim) -> Bool {
  @is_past_horizon(aim) or any stop in @stops {
    if @side is :after { can_move(show, stop, aim) } else { can_move(show, aim, stop) }
  }
}

spec fn can_move(show: Show, from: Aim, to: Aim) -> Bool {
  if not from.beat < to.beat < show.beat_times.size { return false }
  ready = show.beat_times[from.beat + 1].micros() + Crew.move_time(show.models, from, to).micros()
  ready <= show.beat_times[to.beat].micros()
}

// Counts the beats between a pin and a shot. It's negative if the shot isn't on this side.
spec fn Side.distance(self, pin: Shot, shot: Shot) -> Int {
  if self is :after { shot.beats.start - pin.beats.end } else { pin.beats.start - shot.beats.end }
}

spec fn Side.can_air(self, show: Show, pin: Shot, shot: Shot) -> Bool {
  sequences.can_air(show, shot) and shot.camera == pin.camera and @distance(pin, shot) >= 0
}

spec fn Side.is_within_room(self, show: Show, pin: Shot, beats: Int) -> Bool {
  every other in show.pins {
    other.camera != pin.camera or not 0 <= @distance(pin, other) < beats
  }
}

spec fn Side.near_aim(self, shot: Shot) -> Aim {
  shot.aim_at(if self is :after { shot.beats.start } else { max(shot.beats.end - 1, 0) })
}

spec fn Side.far_aim(self, shot: Shot) -> Aim {
  shot.aim_at(if self is :after { max(shot.beats.end - 1, 0) } else { shot.beats.start })
}

// There's a stop for the pin, and for each shot that could air wholly within `steps` beats of it.
spec fn Reach.has_stops_within(self, steps: Int, show: Show, pin: Shot) -> Bool {
  @stops.has(@side.far_aim(pin)) and every shot: Shot {
    if @side.can_air(show, pin, shot) and @side.distance(pin, shot) + shot.beats.length() <= steps {
      @stops.has(@side.far_aim(shot))
    }
  }
}

// After this many steps along its framing, a shot that has been entered is being held, and one that
// has just been passed has its stop.
spec fn Reach.has_followed(self, shot: Shot, steps: Int, held: [Int], pin: Shot) -> Bool {
  walked = steps - @side.distance(pin, shot)
  (if 0 < walked <= shot.beats.length() { (held.get(shot.framing) else 0) >= walked })
    and if walked == shot.beats.length() { @stops.has(@side.far_aim(shot)) }
}

proof fn stops_lead_on(reach: Reach, steps: Int, show: Show, pin: Shot) {
  require show.pins.has(pin), reach.has_stops_within(steps, show, pin)
  claim every shot: Shot {
    if reach.side.can_air(show, pin, shot) and reach.side.distance(pin, shot) <= steps {
      reach.has_way_for(show, shot)
    }
  } by {
    if reach.side is :after {
      sequences.has_earlier_stop(show, pin, shot)
    } else {
      sequences.has_later_stop(show, pin, shot)
    }
  }
}
