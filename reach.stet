// Works out where a camera can be before or after one of its pins.
//
// A camera follows its dancer while it's on air, and may be carried further than it could have
// repositioned in that time. So a detour through other shots can be quicker than a direct move.

import ./crew { Aim }
import ./rules
import ./show { Shot, Show }

pub type Side = before | after

pub type Reach {
  side: Side,
  // After a pin, these are the aims with which its camera could go off air. Before one, they're
  // those with which it could go on air, and still keep the pin. The first is the pin's own.
  stops: List<Aim>,
}

// The camera moves straight to or from its pin.
pub fn Reach.direct(pin: Shot, side: Side) -> Reach {
  Reach { side, stops: [if side is :after { pin.last_aim() } else { pin.first_aim() }] }
}

// The camera may take any shots on the way, on beats that aren't pinned.
pub fn Reach.with_detours(show: Show, pin: Shot, side: Side) -> Reach {
  var reach = Reach.direct(pin, side)

  // The most beats in a row that each framing could have been on air for, walking away from the
  // pin.
  var held = List.filled(show.cameras[pin.camera].framings.size, 0)
  for step in 0..side.room(show, pin) {
    beat = if side is :after { pin.beats.end + step } else { pin.beats.start - 1 - step }
    is_free = show.is_free(beat)
    for framing in 0..held.size {
      aim = Aim { camera: pin.camera, framing, beat }
      can_air = is_free and (held[framing] > 0 or reach.connects_with(show, aim))
      held[framing] = if can_air { held[framing] + 1 } else { 0 }
      if held[framing] >= show.min_shot { reach.stops.push(aim) }
    }
  }

  reach
}

// Whether the camera has time for both this shot and the pin, with none of its other pins between.
pub fn Reach.allows(self, show: Show, shot: Shot) -> Bool {
  @connects_with(show, if @side is :after { shot.first_aim() } else { shot.last_aim() })
}

fn Reach.connects_with(self, show: Show, aim: Aim) -> Bool {
  @stops.any(stop => {
    (from, to) = if @side is :after { (stop, aim) } else { (aim, stop) }
    from.beat < to.beat and rules.move_from(show, from, to).fits()
  })
}

// Counts the beats from a pin to its camera's nearest pin on this side, or else to the song's edge.
fn Side.room(self, show: Show, pin: Shot) -> Int {
  var room = if self is :after { show.beat_count() - pin.beats.end } else { pin.beats.start }
  for other in show.pins {
    (earlier, later) = if self is :after { (pin, other) } else { (other, pin) }
    between = later.beats.start - earlier.beats.end
    if other.camera == pin.camera and between >= 0 { room = min(room, between) }
  }

  room
}
