// A model of planning, which tries every sequence of shots. It uses the library's types, but none
// of its functions.

import /crew { Aim, Crew }
import /show { Framing, Shot, Show, Span }
import /wishes { WishKind, Wishes }

// Whether the next shot's camera has had time to reposition, since its last one among these.
pub fn may_follow(show: Show, shots: [Shot], next: Shot) -> Bool {
  for shot in reverse shots {
    if shot.camera != next.camera { continue }
    from = Aim { camera: shot.camera, framing: shot.framing, beat: shot.beats.end - 1 }
    to = Aim { camera: next.camera, framing: next.framing, beat: next.beats.start }
    ready = show.beat_times[shot.beats.end] + Crew.move_time(show.models, from, to)
    return ready <= show.beat_times[next.beats.start]
  }

  true
}

// Whether a camera has a shot from which it couldn't go straight to its next pin.
pub fn has_detour(show: Show, shots: [Shot]) -> Bool {
  for at, from in shots {
    pin = shots[at + 1..].first_where(to => to.camera == from.camera and show.pins.has(to))
      else continue
    if not may_follow(show, [from], pin) { return true }
  }

  false
}

// Lists every plan that obeys the rules and begins with these shots.
pub fn all_plans(show: Show, shots: List<Shot>) -> List<List<Shot>> {
  start = shots.last()?.beats.end else 0
  if show.pins.any(pin => pin.beats.start < start and not shots.has(pin)) { return [] }
  if start == show.beat_times.size - 1 { return [shots] }

  var plans = List<List<Shot>>()
  for camera in 0..show.cameras.size {
    for framing in 0..show.cameras[camera].framings.size {
      for end in start + show.min_shot..show.beat_times.size {
        next = Shot { camera, framing, beats: Span { start, end } }
        if may_follow(show, shots, next) { plans.append(all_plans(show, shots + [next])) }
      }
    }
  }

  plans
}

pub data Review { quality: Int, misses: Map<(WishKind, Int), Int> }

// Watches a plan a beat at a time.
pub fn review(show: Show, wishes: Wishes, shots: [Shot]) -> Review {
  var quality = 0, misses = Map<(WishKind, Int), Int>(), seen = List.filled(show.member_count, 0)
  for at, shot in shots {
    Shot { camera, framing, beats } = shot
    is_repeat = at > 0 and (shots[at - 1].camera, shots[at - 1].framing) == (camera, framing)
    for beat in beats.start..beats.end {
      var picture = Framing {}
      match Crew.view(show.models, Aim { camera, framing, beat }) {
        :blocked => misses.increment((:clear_view, at))
        :clear(points) =>
          (quality, picture) = (quality + points, show.cameras[camera].framings[framing])
      }

      if is_repeat { misses.increment((:visible_cut, at)) }
      if beat - beats.start >= wishes.longest_shot and not show.pins.has(shot) {
        misses.increment((:pace, at))
      }

      for member in picture.features { seen[member] += 1 }
      for miss in misses_at(show, beat, picture) { misses.increment(miss) }
    }
  }

  for member, beats in seen {
    if beats < wishes.attention { misses[(:attention, member)] = wishes.attention - beats }
  }

  Review { quality, misses }
}

fn misses_at(show: Show, beat: Int, picture: Framing) -> List<(WishKind, Int)> {
  var misses = List<(WishKind, Int)>()
  for at, line in show.lines {
    is_singing = line.beats.start <= beat < line.beats.end
    if is_singing and not picture.features.has(line.member) { misses.push((:singer, at)) }
  }

  for at, beats in show.key_moves {
    if beats.start <= beat < beats.end and not picture.is_wide { misses.push((:key_move, at)) }
  }

  misses
}

// Returns a plan's blocked beats, its repeats and the points that it loses. Less is better.
pub fn badness(show: Show, wishes: Wishes, shots: [Shot]) -> (Int, Int, Int) {
  Review { quality, misses } = review(show, wishes, shots)
  var blocked = 0, repeats = 0, lost = (shots.size - 1) * wishes.cut_weight - quality
  for (kind, _), beats in misses {
    match kind {
      :clear_view => blocked += beats
      :visible_cut => repeats += 1
      :singer => lost += beats * wishes.singer_weight
      :key_move => lost += beats * wishes.key_move_weight
      :attention => lost += beats * wishes.attention_weight
      :pace => lost += beats * wishes.drag_weight
    }
  }

  (blocked, repeats, lost)
}
