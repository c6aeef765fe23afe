// Compares the planner's refusals with a model that only looks for any plan, on small shows with
// many pins and a crew whose times follow no pattern. Random pins would mostly just overlap.

import /crew { Crew }
import /cuts
import /effort { Effort }
import /show { Shot, Show, Span }
import /studio { shot }
import /wishes { Wishes }
import ./helpers/random_shows { JumpyCrew, pinned_show }
import ./helpers/slow_planner { has_detour, may_follow }

// Whether any plan begins with these shots.
fn has_plan(show: Show, shots: List<Shot>) -> Bool {
  start = shots.last()?.beats.end else 0
  if show.pins.any(pin => pin.beats.start < start and not shots.has(pin)) { return false }
  for camera in 0..show.cameras.size {
    for framing in 0..show.cameras[camera].framings.size {
      for end in start + show.min_shot..show.beat_times.size {
        next = shot(camera, framing, start, end)
        if may_follow(show, shots, next) and has_plan(show, shots + [next]) { return true }
      }
    }
  }

  start == show.beat_times.size - 1
}

// Whether these are all of the beats between two neighboring pins, or a pin and the song's edge.
fn is_gap(show: Show, beats: Span) -> Bool {
  beats.start < beats.end
    and show.pins.all(pin => pin.beats.end <= beats.start or beats.end <= pin.beats.start)
    and (beats.start == 0 or show.pins.any(pin => pin.beats.end == beats.start))
    and (beats.end == show.beat_times.size - 1
      or show.pins.any(pin => pin.beats.start == beats.end))
}

type Outcome = direct | detour | rushed | certain | uncertain

fn checked_outcome(seed: u32, max_breadth: Size) -> Outcome {
  show = pinned_show(seed)
  with Crew = JumpyCrew { seed } {
    planned = cuts.plan(show, Wishes {}, Effort { breadth: 1, max_breadth }) catch refusal {
      if refusal is :unfilled(gap) {
        expect is_gap(show, gap.beats)
        if not gap.is_certain { return :uncertain }
      } else {
        expect refusal is :conflict(:rushed(_))
      }

      expect not has_plan(show, [])
      return if refusal is :unfilled(_) { :certain } else { :rushed }
    }

    expect has_plan(show, [])
    if has_detour(show, planned.shots) { :detour } else { :direct }
  }
}

test "a search that may widen freely finds a plan, or is rightly certain that there's none" (
  seed: u32,
) {
  expect checked_outcome(seed, 1_000_000) != :uncertain
}

test "no refusal is wrongly certain, in enough shows to meet every outcome often" {
  var outcomes = List<Outcome>()
  for seed in 0..10_000 {
    outcomes.push(checked_outcome(u32(seed), 1))
    expect checked_outcome(u32(seed), 1_000_000) != :uncertain
  }

  for outcome in Outcome.all { expect outcomes.count(other => other == outcome) >= 10 }
}
