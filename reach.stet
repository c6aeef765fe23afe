// Works out where a camera can be before or after one of its pins.
//
// A camera follows its dancer while it's on air, and may be carried further than it could have
// repositioned in that time. So a detour through other shots can be quicker than a direct move.

part proofs/reach

import ./crew { Aim, Crew }
import ./mistakes
import ./proofs/sequences
import ./rules
import ./show { Shot, Show }

pub type Side = before | after

pub type Reach {
  side: Side,
  // After a pin, these are the aims with which its camera could go off air. Before one, they're
  // those with which it could go on air, and still keep the pin. The first is the pin's own.
  stops: List<Aim>,
  // If the walk away from the pin was cut short, anything is allowed from this beat outward.
  horizon: Size? = none,
}

// Finding that a framing is out of reach takes a question for every stop, and so for one that's
// never in reach, they grow with the square of the song. A patience limits those questions, as an
// average for each beat and framing. With none, the reach is exact.
pub type Patience = Int?

// The reach allows every shot that any plan gives the camera on this side of its pin, as far as the
// nearest of its other pins.
pub spec fn Reach.is_complete(self, show: Show, pin: Shot, side: Side) -> Bool {
  @side == side and every shot: Shot {
    if side.can_air(show, pin, shot) and side.is_within_room(show, pin, side.distance(pin, shot)) {
      @has_way_for(show, shot)
    }
  }
}

// What `allows` returns, for claims.
pub spec fn Reach.has_way_for(self, show: Show, shot: Shot) -> Bool {
  @has_way_to(show, @side.near_aim(shot))
}

// The camera moves straight to or from its pin.
pub fn Reach.direct(pin: Shot, side: Side) -> Reach {
  Reach { side, stops: [if side is :after { pin.last_aim() } else { pin.first_aim() }] }
}

// The camera may take any shots on the way, on beats that aren't pinned.
pub fn Reach.with_detours(show: Show, pin: Shot, side: Side, patience: Patience = none) -> Reach {
  proved require mistakes.is_plannable(show) and show.pins.has(pin)
  claim result.is_complete(show, pin, side)

  var reach = Reach.direct(pin, side)

  // Walking away from the pin, the most beats in a row that each framing could be on air for.
  var held = List.filled(show.cameras[pin.camera].framings.size, 0)
  var wasted = 0
  room = side.room(show, pin)
  for step in 0..room {
    invariant reach.side == side and reach.horizon is none

    // Each shot that a plan could fit in so far has its stop, so any that starts here is found too.
    invariant reach.has_stops_within(step, show, pin)

    beat = if side is :after { pin.beats.end + step } else { pin.beats.start - 1 - step }
    if patience is some(limit) and wasted / (room * held.size) > limit {
      proof stops_lead_on(reach, step, show, pin)
      return Reach { ..reach, horizon: beat }
    }

    is_free = show.is_free(beat)
    for framing in 0..held.size {
      invariant every beats in held { beats >= 0 }
      invariant every shot: Shot {
        if side.can_air(show, pin, shot) {
          reach.has_followed(shot, step + Int(shot.framing < framing), held, pin)
        }
      }

      proof stops_lead_on(reach, step, show, pin)
      aim = Aim { camera: pin.camera, framing, beat }
      can_air = is_free and (held[framing] > 0 or reach.connects_with(show, aim))
      if is_free and not can_air { wasted += reach.stops.size }

      held[framing] = if can_air { held[framing] + 1 } else { 0 }
      if held[framing] >= show.min_shot { reach.stops.push(aim) }
    }
  }

  proof stops_lead_on(reach, room, show, pin)
  reach
}

// Whether the camera has time for both this shot and the pin, with none of its other pins between.
pub fn Reach.allows(self, show: Show, shot: Shot) -> Bool {
  claim result == @has_way_for(show, shot)

  @connects_with(show, if @side is :after { shot.first_aim() } else { shot.last_aim() })
}

fn Reach.connects_with(self, show: Show, aim: Aim) -> Bool {
  claim result == @has_way_to(show, aim)

  @is_past_horizon(aim) or @stops.any(stop => {
    (from, to) = if @side is :after { (stop, aim) } else { (aim, stop) }
    from.beat < to.beat and rules.move_from(show, from, to).fits()
  })
}

fn Reach.is_past_horizon(self, aim: Aim) -> Bool {
  @horizon is some(beat) and if @side is :after { aim.beat >= beat } else { aim.beat <= beat }
}

// Counts the beats from a pin to its camera's nearest pin on this side, or else to the song's edge.
fn Side.room(self, show: Show, pin: Shot) -> Int {
  proved require rules.is_possible(show, pin)
  claim result >= 0 and @is_within_room(show, pin, result)
  claim every shot: Shot {
    if rules.is_possible(show, shot) and @is_within_room(show, pin, @distance(pin, shot)) {
      @distance(pin, shot) <= result
    }
  }

  var room = if self is :after { show.beat_count() - pin.beats.end } else { pin.beats.start }
  for other in show.pins {
    (earlier, later) = if self is :after { (pin, other) } else { (other, pin) }
    between = later.beats.start - earlier.beats.end
    if other.camera == pin.camera and between >= 0 { room = min(room, between) }
  }

  room
}
